# Notes

## Rules that must always hold
1. Every step that I give is scheduled exactly once, on its machine, for its full duration.
2. A machine never runs two operations at once, and never skips a changeover.
3. Every job keeps its route order. No step starts before the one before it has ended and dried.
4. Nothing starts before its job's release, or before its machine is free and changed over.
5. A swap that would create a circular wait is rejected, and leaves my schedule as it was.
6. The critical chain has no slack, and its opening wait, durations, changeovers and drying times
   add up exactly to the finishing time.
7. Improving a schedule either makes it finish earlier, or leaves it exactly as it was.
8. Every valid shop is accepted and gets a schedule, with no panic and no overflow.
9. No accepted shop has both a listed and an unlisted kind on one machine. A kind is listed if any
   changeover names it, and the kind that a machine is set up for counts as one of its kinds.
10. Unedited, what's left of a schedule is always a valid shop, and its remaining sequences start
    every operation exactly when the old schedule did.

## Other rules
These are the ones that neither SPEC.md nor README.md gives.

### The shop
- Job names are only labels, and may repeat.
- A job may have no steps, and may visit a machine more than once. Two steps in a row on one machine
  need their changeover like any others.
- A step may take no time. It still has a place in its machine's sequence, needs its changeovers, and
  can be part of a circular wait.
- A changeover depends on the two kinds alone, so machines that differ have to be given different
  kinds. It may be from a kind to itself, and may name kinds that no step has.
- A changeover or a machine's state may be given again if it's exactly the same.
- A machine that has a state but no steps gets no number and no sequence.
- Jobs and machines with no steps count toward the limit of 10^18, and so does drying after a job's
  last step. The refusal gives the limit and names all that counts, whichever part is too large.
- If a shop has an unlisted kind and other faults too, any real one may be named.

### Schedules
- A shop with no work finishes at 0, and has an empty chain, whatever its releases and free times.
- In the first schedule, the operation that can start soonest goes next. Ties go to the job with the
  most work left, and then to the one that was listed first. Drying doesn't count as work there.
- Where several chains are critical, the one returned ends at the first listed operation that ends
  last. Going back from there, it follows the job or its release rather than the machine when both
  were ready together, and a job is ready once it's dry. It stops with no opening wait at an operation
  that starts at 0.
- In the rule for tomorrow's jobs, a job with no steps counts as neither early nor late.

### What's left of a schedule
- An operation that starts at just the given time, with no changeover, hasn't begun, even if it takes
  no time.
- If a kept step is still drying, the new chain shows what remains of that as a wait for the release.
- The states are first those of the machines that had steps, in the old shop's order, and then the
  others as they were given.
