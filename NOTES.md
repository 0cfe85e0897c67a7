# Notes

## Open questions
SPEC.md is silent on these. Each has the answer that the package gives today.
- **May a machine change over before the job arrives?** Yes. A changeover needs only the machine, so
  it can run while the job is still on its previous step.
- **What does a pair of kinds that isn't listed cost?** Nothing, so that a shop needn't list every
  pair. The price is that a misspelled kind gets no changeover, and no error.
- **Does a machine need a changeover before its first operation?** No. Every machine and every job
  is ready at time 0.
- **Do changeovers differ from machine to machine?** No, they depend on the two kinds alone. A kind
  belongs to a step, so machines that differ can be given different kinds.

## Rules that must always hold
1. Every step that I give is scheduled exactly once, on its machine, for its full duration.
2. A machine never runs two operations at once.
3. A machine never skips a changeover.
4. Every job keeps its route order.
5. A swap that would create a circular wait is rejected, and leaves my schedule as it was.
6. The critical chain has no slack, and its durations and changeovers add up exactly to the
   finishing time.
7. Improving a schedule never makes it finish later.
