# Notes

## Open questions
None.

## Rules that must always hold
1. Every step that I give is scheduled exactly once, on its machine, for its full duration.
2. A machine never runs two operations at once.
3. A machine never skips a changeover.
4. Every job keeps its route order.
5. A swap that would create a circular wait is rejected, and leaves my schedule as it was.
6. The critical chain has no slack, and its durations and changeovers add up exactly to the
   finishing time.
7. Improving a schedule never makes it finish later.
8. Every valid shop is accepted and gets a schedule, with no panic and no overflow.
9. No accepted shop has both a listed and an unlisted kind on one machine. A kind is listed if any
   changeover names it.

## Other rules
- A machine may change over before the job arrives, while the job is still on its previous step.
- A machine needs no changeover before its first operation. Every machine and every job is ready at
  time 0.
- A changeover depends on the two kinds alone. A kind belongs to a step, so machines that differ can
  be given different kinds.
- Tens of thousands of jobs on one machine needn't be quick, so long as README.md gives the limit.
- The search may go beyond the swaps on the chain that SPEC.md describes, and needn't find the best.
- If a shop has an unlisted kind and other faults too, any real one may be named.
- A step may take no time. It still has a place in its machine's sequence, needs its changeovers, and
  can be part of a circular wait.
- A job may have no steps, and may visit a machine more than once. Two steps in a row on one machine
  need their changeover like any others.
- A changeover from a kind to itself applies if it's listed. A step with no kind has the kind "".
- A changeover may name kinds that no step has, and may be listed again with the same time.
- Job names are only labels, and may repeat. Machine and kind names are compared exactly as written.
- A shop is refused if its durations, plus the longest listed changeover once for each step, come to
  more than 10^18.
- A shop with no work finishes at 0, and has an empty chain.
- In the first schedule, the operation that can start soonest goes next. Ties go to the job with the
  most work left, and then to the one that was listed first.
- Where several chains are critical, the one returned ends at the first listed operation that ends
  last. Going back from there, it follows the job rather than the machine when both were ready
  together, and stops at an operation that starts at 0.
- `improve` leaves a schedule exactly as it was unless it finds an earlier finish.
- Looking up an id that isn't in the shop panics, as a bad index does. `swap` and `Schedule.new` fail
  with an error instead. A negative number isn't an `OperationId` at all, so passing one to any call
  panics in the caller's code.
