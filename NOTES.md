# Notes

## Open questions
- When jobs are released only after the first schedule has done the others, which should give way if
  the earliest finish needs those others to be done over 5% later? "The finish still comes first", so
  for now the 5% does, even for a small gain. In drawn paint lines with more jobs released just after
  the first schedule's end, that happened in 22 of 100 lines of 3 jobs, 4 of 100 lines of 6, and none
  of 12 or more.

## Rules that must always hold
1. Every step that I give is scheduled exactly once, on its machine, for its full duration.
2. A machine never runs two operations at once.
3. A machine never skips a changeover.
4. Every job keeps its route order. No step starts before the one before it has ended and dried.
5. A swap that would create a circular wait is rejected, and leaves my schedule as it was.
6. The critical chain has no slack, and its opening wait, durations, changeovers and drying times
   add up exactly to the finishing time.
7. Improving a schedule never makes it finish later.
8. Every valid shop is accepted and gets a schedule, with no panic and no overflow.
9. No accepted shop has both a listed and an unlisted kind on one machine. A kind is listed if any
   changeover names it, and the kind that a machine is set up for counts as one of its kinds.
10. Nothing starts before its job's release, or before its machine is free and changed over.
11. Unedited, what's left of a schedule is always a valid shop, and its remaining sequences start
    every operation exactly when the old schedule did.

## Other rules
- A machine may change over before the job arrives, while the job is still on its previous step, is
  drying or isn't yet released.
- Drying holds up only the job's next step. The machine is free when the step ends, and any number of
  pieces may dry at once. Drying after a job's last step changes no start and no finish.
- A machine's state may be given again if it's exactly the same. A state for a machine with no steps
  gives it no number and no sequence.
- A changeover depends on the two kinds alone. A kind belongs to a step, so machines that differ can
  be given different kinds.
- Tens of thousands of jobs on one machine needn't be quick, so long as README.md gives the limit.
- The search may go beyond the swaps on the chain that SPEC.md describes, and needn't find the best.
- If a shop has an unlisted kind and other faults too, any real one may be named.
- A step may take no time. It still has a place in its machine's sequence, needs its changeovers, and
  can be part of a circular wait.
- A job may have no steps, and may visit a machine more than once. Two steps in a row on one machine
  need their changeover like any others.
- A changeover from a kind to itself applies if it's listed. A step with no kind has the kind "".
- A changeover may name kinds that no step has, and may be listed again with the same time.
- Job names are only labels, and may repeat. Machine and kind names are compared exactly as written.
- A shop is refused if its durations and drying times, plus the longest listed changeover once for
  each step, plus the latest release or free time, come to more than 10^18. Jobs and machines with no
  steps count too, and so does drying after a job's last step.
- A shop with no work finishes at 0, and has an empty chain, whatever its releases and free times.
- In the first schedule, the operation that can start soonest goes next. Ties go to the job with the
  most work left, and then to the one that was listed first. Drying doesn't count as work there.
- Where several chains are critical, the one returned ends at the first listed operation that ends
  last. Going back from there, it follows the job or its release rather than the machine when both
  were ready together, and a job is ready once it's dry. It stops with no opening wait at an operation
  that starts at 0.
- In the rest of a schedule, an operation that starts at just that time, with no changeover, hasn't
  begun, even if it takes no time.
- In what's left, a job isn't released until its last kept step has dried, even if it has no steps
  left, since I may add one. The new chain shows what remains of that drying as a wait for the release.
- What's left has one state for each machine: first those that had steps, in the old shop's order,
  and then the others as they were given.
- Jobs that are released just as the first schedule has done all the others count as released after
  it. Jobs with no steps count as neither early nor late.
- The refusal for too much time gives the limit and names all that counts toward it, whichever part is
  too large.
- `improve` leaves a schedule exactly as it was unless it finds an earlier finish.
- Looking up an id that isn't in the shop panics, as a bad index does. `swap` and `Schedule.new` fail
  with an error instead. A negative number isn't an `OperationId` at all, so passing one to any call
  panics in the caller's code.
