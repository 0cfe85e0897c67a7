# Notes

## Open questions
SPEC.md is silent on these. Each has the answer that the package gives today.
- **May the search do more than reverse neighbors on the chain?** Today it doesn't, since that's the
  method in SPEC.md. With long changeovers, it can finish far later than it might:
  - It can't move a whole batch. Take ten one-minute jobs each of red, pink and white on one booth,
    where going darker takes 5, a shade lighter 60, and red to white 90. Listed with red first, they
    get 150, and the best is 40.
  - It stops if every swap on the chain is a circular wait. Take one job of booth (red) and oven, and
    another of saw, oven and booth (white). The saw takes 2 and the other steps 1. Red to white takes
    60, and white to red 1. They get 62, and the best is 7.

  The alternative is to move batches too, and to swap off the chain at a dead end.
- **Does it have to be quick for tens of thousands of jobs on one machine?** Today it isn't. The first
  schedule for 200,000 such jobs takes about four minutes. The search also uses all its steps when a
  machine is already busy from start to finish, so 10,000 jobs on one machine take about a minute for
  no gain. The alternatives are a queue for each kind, and stopping at such a bound.
- **May a machine change over before the job arrives?** Yes. A changeover needs only the machine, so
  it can run while the job is still on its previous step.
- **Does a machine need a changeover before its first operation?** No. Every machine and every job
  is ready at time 0.
- **Do changeovers differ from machine to machine?** No, they depend on the two kinds alone. A kind
  belongs to a step, so machines that differ can be given different kinds.

## Rules that must always hold
1. Every step that I give is scheduled exactly once, on its machine, for its full duration.
2. A machine never runs two operations at once.
3. A machine never skips a changeover.
4. Every job keeps its route order.
5. A swap that would create a circular wait is rejected, and leaves my schedule as it was.
6. The critical chain has no slack, and its durations and changeovers add up exactly to the
   finishing time.
7. Improving a schedule never makes it finish later.
8. Every valid shop is accepted and gets a schedule, with no panic and no overflow.
9. No accepted shop has both a listed and an unlisted kind on one machine. A kind is listed if any
   changeover names it.

## Other rules
- A step may take no time. It still has a place in its machine's sequence, needs its changeovers, and
  can be part of a circular wait.
- A job may have no steps, and may visit a machine more than once. Two steps in a row on one machine
  need their changeover like any others.
- A changeover from a kind to itself applies if it's listed. A step with no kind has the kind "".
- A changeover may name kinds that no step has, and may be listed again with the same time.
- Job names are only labels, and may repeat. Machine and kind names are compared exactly as written.
- A shop is refused if its durations, plus the longest listed changeover once for each step, come to
  more than 10^18.
- A shop with no work finishes at 0, and has an empty chain.
- In the first schedule, the operation that can start soonest goes next. Ties go to the job with the
  most work left, and then to the one that was listed first.
- Where several chains are critical, the one returned ends at the first listed operation that ends
  last. Going back from there, it follows the job rather than the machine when both were ready
  together, and stops at an operation that starts at 0.
- `improve` leaves a schedule exactly as it was unless it finds an earlier finish.
- Looking up an id that isn't in the shop panics, as a bad index does. `swap` and `Schedule.new` fail
  with an error instead. A negative number isn't an `OperationId` at all, so passing one to any call
  panics in the caller's code.
