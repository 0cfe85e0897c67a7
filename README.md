# jobshop

A Stet package that orders operations on several machines when each job follows its own route. You
give it the routes, the durations and the changeover times between kinds of work. It builds a first
schedule, and improves it by reversing neighbors on the critical chain, by moving batches of one kind
and by trying the orders that a planner would. It returns each machine's sequence, the start times and
the chain that explains the finishing time. A step may need time to dry. It can plan from the shop as
it stands, and tell you what's left of a schedule to plan again.

## Using it
In your project, run `stet add PATH/TO/THIS/FOLDER local/jobshop`. It needs no grants.

```stet
import local/jobshop { Changeover, Job, Shop, Step }

fn main() {
  table_route: List<Step> = [
    Step { machine: "saw", duration: 3 },
    Step { machine: "booth", duration: 2, kind: "red" },
  ]

  sign_route: List<Step> = [
    Step { machine: "booth", duration: 4, kind: "white" },
    Step { machine: "saw", duration: 1 },
  ]

  shop = Shop.new(
    [Job { name: "table", route: table_route }, Job { name: "sign", route: sign_route }],
    [Changeover { from: "white", to: "red", time: 1 }],
  )

  schedule = jobshop.solve(shop)
  for machine, sequence in schedule.sequences {
    runs = sequence.map(id => "{shop.job_of(id).name} at {schedule.starts[id]}")
    Console.print("{shop.machines[machine]}: {runs.join(", ")}")
  }

  Console.print("Finished at {schedule.finish}, because of:")
  for link in schedule.chain {
    name = shop.job_of(link.operation).name
    Console.print("  {name}: changeover {link.changeover}, work {link.duration}")
  }
}
```
```text
saw: table at 0, sign at 4
booth: sign at 0, table at 5
Finished at 7, because of:
  sign: changeover 0, work 4
  table: changeover 1, work 2
```

Times are whole numbers, in any one unit. A changeover has a direction, and a pair of kinds that
isn't listed needs none.

A kind is *listed* if any changeover names it, on either side, even with a time of 0. A step with no
kind has the kind "". Changeovers only apply between one step and the next, so a step of an unlisted
kind could be put between two others to dodge theirs. `Shop.new` therefore refuses a shop in which one
machine has both listed and unlisted kinds. It fails with `:unlisted_kind(job, step, machine, kind)`
for the first such unlisted step. The kind that a machine is set up for counts too, and if that's the
unlisted one, the error is `:unlisted_setup(machine, kind)`. A machine with only unlisted kinds is
fine.

To allow a kind that needs no changeover, list it with a time of 0, as in
`Changeover { from: "clear", to: "clear", time: 0 }`. It may then be run between red and white in
place of their changeover. If it can't stand in for that, list its real times.

These slips aren't caught:
- A pair that you left out, or listed in only one direction, when both of its kinds are listed. It
  costs nothing.
- A kind that's misspelled in a changeover, if the right spelling is listed in another. That too
  leaves a pair out.
- A wrong kind that's listed as well, even if only for another machine. Once "" is listed, that
  includes every step whose kind you forgot.
- A machine on which no kind is listed, because all of its steps, or all of its changeovers, are
  misspelled or missing. It gets no changeovers at all.
- A misspelled machine, which is taken to be another machine.
- A misspelled machine in a state. That's a state for a machine with no steps, which affects no
  schedule, so the real machine is planned as free at 0 and set up for nothing.

An operation is one step of one job, and its id is its position in `shop.operations`, which lists the
jobs' steps in order. demo/main.stet is a larger program that draws a chart. Build it with
`stet build demo/main.stet -o tmp/demo`, and run `tmp/demo`.

| Call | What it does |
|-|-|
| `Shop.new(jobs, changeovers, states)` | Checks and numbers the work. It refuses a negative time, two different times for one changeover, two different states for one machine, listed and unlisted kinds on one machine, and work so long that it could overflow. |
| `jobshop.solve(shop, options)` | Builds a first schedule and improves it. Jobs that are released much later don't hold up the others, as "Tomorrow's jobs" says below. |
| `Schedule.first(shop)` | Builds a schedule in one pass, with no search. |
| `Schedule.new(shop, sequences)` | Times sequences of your own, one for each of `shop.machines`. |
| `schedule.improve(options)` | Searches for an earlier finish, starting from this schedule. |
| `schedule.swap(a, b)` | Exchanges two neighbors on a machine. It fails with `:circular_wait(ids)` if those operations would then wait for each other. |
| `schedule.sequences`, `.starts`, `.end(id)`, `.finish` | Each machine's operations in order, and their times. |
| `schedule.chain` | The critical chain. Each link has an `operation`, what it `waited_for` (`:nothing`, `:release` or `:free_time` for the first, and `:job` or `:machine` for the others), a `wait`, a `changeover`, a `drying` time and a `duration`. Those four add up to the finish, over the whole chain. |
| `schedule.rest(time)` | Says what's kept at a time, and what's left. It fails with `TimeOutOfRange` below 0 or above 10^18. |
| `shop.operation_id(job, step)`, `.job_of(id)`, `.step_of(id)`, `.changeover(from, to)`, `.first_changeover(id)`, `.free_at(machine)` | Go between ids and what you gave. |

The options can be left out, and are `Options { max_steps: 100_000, seed: 0 }` by default. The same
options always give the same schedule, and a `max_steps` of 0 changes nothing. The search finds a good
schedule, which may not be the best:
- Each step swaps neighbors on the chain, as a tabu search.
- In the first 20,000 steps, one in every 100 also draws an order for all the jobs, as a planner would:
  slow-drying pieces first, kind by kind on up to three machines, or starting with the jobs that are
  quick on the early machines. That's what puts a long line in order, so give one a few thousand steps.
- If there are changeovers, one step in every 50 to 150 also tries to move a batch to another place on
  its machine, and replans the other machines to suit. So a search of a few hundred steps moves few
  batches. It gains most where the changeovers are on a few machines, as in a paint line, and little
  where every machine has them and the routes all differ.
- If every swap on the chain is a circular wait, each step tries to move a batch instead. The search
  gives up after 1,000 such tries with no gain, and each costs as much as dozens of swaps.

Its time grows with the steps times the operations, so lower `max_steps` for large shops. With
changeovers, and the work spread over 15 to 100 machines, the default steps took 0.2 s for 225
operations, 2 s for 2,000, 9 s for 10,000 and two minutes for 100,000. A paint line of 200 jobs took
about a second.

**It's only quick for up to a few thousand jobs on one machine.** With all the work on one, the default
steps took 10 to 20 s for 2,000 jobs, and a minute and a half for 10,000. The first schedule's time
grows with the square of a machine's queue. It was 0.07 s for 1,000 jobs on 100 machines, but on one
machine it was 7 s for 30,000 jobs and four minutes for 200,000.

## Drying
A step may have a `drying` time, which is 0 by default. Its job's next step can't start until that
long after it ends. The machine is free as soon as the step ends, any number of pieces may dry at
once, and a changeover may run meanwhile. Drying isn't part of an operation, so it doesn't move
`end(id)`, and drying after a job's last step delays nothing.

A link that waited for its `:job` has the `drying` of the step *before* it. Any other link's is 0.

```stet
import local/jobshop { Job, Shop, Step }

fn main() {
  door: List<Step> = [
    Step { machine: "booth", duration: 5, drying: 30 },
    Step { machine: "sander", duration: 4 },
  ]

  fence: List<Step> = [Step { machine: "booth", duration: 20 }]
  shop = Shop.new([Job { name: "door", route: door }, Job { name: "fence", route: fence }])
  schedule = jobshop.solve(shop)
  Console.print("Starts: {schedule.starts}, and the finish is {schedule.finish}")
  for link in schedule.chain { Console.print("  drying {link.drying}, work {link.duration}") }
}
```
```text
Starts: [0, 35, 5], and the finish is 39
  drying 0, work 5
  drying 30, work 4
```

`Shop.new` refuses a negative drying time with `:negative_drying(job, step)`. Every drying time counts
toward the limit of 10^18, as a duration does.

## Planning from the shop as it stands
A job may have a `release`, and none of its steps starts before then. A `MachineState` says when a
machine is free, and which kind it's set up for. Its first operation needs the changeover from that
kind, which can't begin before the machine is free, but may run before the job arrives. By default, a
job is released at 0, and a machine is free at 0 and set up for nothing, so it needs no first
changeover. That differs from being set up for the kind "".

The chain may then open with a wait from time 0, which is its first link's `wait`. That link's
`waited_for` says whether it's for the job's `:release` or for the machine's `:free_time`. After a
wait for a machine, even one of 0, the link's `changeover` is the machine's first.

```stet
import local/jobshop { Changeover, Job, MachineState, Shop, Step }

fn painting(name: Str, duration: Int, kind: Str, release: Int) -> Job {
  Job { name, route: [Step { machine: "booth", duration, kind }], release }
}

fn main() {
  shop = Shop.new(
    [painting("table", 10, "red", 0), painting("door", 10, "white", 50)],
    [Changeover { from: "red", to: "white", time: 60 }],
    [MachineState { machine: "booth", free_at: 20, set_up_for: "red" }],
  )

  morning = jobshop.solve(shop)
  Console.print("Starts: {morning.starts}, after a wait of {morning.chain[0].wait}")

  // At 25, a rush order comes.
  var rest = morning.rest(25)
  rest.jobs.push(painting("sign", 5, "red", 25))
  replanned = jobshop.solve(Shop.new(rest.jobs, rest.changeovers, rest.states))
  Console.print("Kept: {rest.kept}, and the others start at {replanned.starts}")
}
```
```text
Starts: [20, 90], after a wait of 20
Kept: [0], and the others start at [95, 30]
```

For `rest`, a changeover runs just before its operation. An operation is kept if it or its changeover
starts before the time, and so is everything before a kept one, in its job or on its machine. What's
left is on the same clock, and is yours to edit:

| Field | What it holds |
|-|-|
| `kept` | The kept operations, by their ids in the old shop. |
| `jobs` | Every job, with its name and place and only its unkept steps, perhaps none. Its release is the latest of the time, its old release and when its last kept step has ended and dried. |
| `changeovers` | The same as before. |
| `states` | One for every machine that had a step or a state. It's free at the latest of the time, its old free time and the end of its last kept operation. It's set up for that operation's kind, or as before if it has none. |
| `sequences` | The remaining sequences, for `Schedule.new`. They use the ids and machine numbers of the unedited new shop, which aren't those of the old one. |

Give a job that you add a release, and give a state to any machine that only it uses. Otherwise
they're taken to be ready at 0, which is in the past.

## Tomorrow's jobs
The finish comes first. But suppose that some jobs are released only after the first schedule has done
all the others. `solve` then gets those others done at most 5% later than it would with the late jobs
left out. That goes for each day of several. Otherwise only the finish counts, so a job that doesn't
decide it may be done late. `improve` only ever counts the finish, and may reorder today's jobs for it.

The 5% gives way where keeping it would make the finish later, which takes changeovers. Today may have
to end on the color that tomorrow starts with, or a piece may be held over until tomorrow to save a
changeover, however little that gains. The search then keeps the others as early as it can. If two
days that aren't the last can't both be within 5%, the earlier one is.

`solve` searches each such day as a shop of its own, and then makes a short search across them. So
five days take about five times as long as one. After the first, a day gets at most 1,000 steps for
each of its operations, however high `max_steps` is. 1,000 days of two jobs took 4 s.

## What's proved
These hold for every schedule, whichever call made it:
- Its shop has exactly the steps, drying times, releases, changeover times and machine states that
  you gave, and each step is in its machine's sequence exactly once.
- Nothing starts before its job's release, or before its machine is free. A machine then has the full
  changeover from the kind that it's set up for, before its first operation.
- A machine never runs two operations at once, and always has the full changeover between one
  operation and the next.
- Every job keeps its route order, and no step starts before the one before it has ended and dried.
- Nothing waits in a circle, and with the same sequences no operation could start earlier.
- The critical chain runs from time 0 to the finish, and its opening wait, durations, changeovers and
  drying times add up exactly to the finishing time. With the same sequences, delaying an operation on
  the chain delays the finish.
- Each link really waited for what it says. An opening wait is for the job's release or the machine's
  free time. A link that waited for its job has the drying time of the step before, and no other link
  has any.
- Every start and end is between 0 and the finish, which is when the last operation ends, and is at
  most 10^18. After a replan, that covers only what was left, so kept work may end after the new
  finish.

And these hold for the calls:
- `Shop.new` accepts a shop exactly when all of these hold:
  - No time is negative, and no changeover has two different times.
  - No machine has two different states, or both a listed and an unlisted kind.
  - The durations and drying times, plus the longest listed changeover once for each step, plus the
    latest release or free time, come to at most 10^18.
- When `Shop.new` refuses a shop, the fault that it names is really there. `:unlisted_kind` names the
  first step with that fault, in the order that you gave them.
- Every accepted shop gets a schedule from `Schedule.first` and from `solve`, and `solve` never
  finishes later than `Schedule.first`.
- `improve` either makes the finish earlier, or changes nothing.
- `swap` exchanges just the two operations. It refuses neighbors only for a real circular wait, which
  it names, and a refused swap changes nothing.
- `Schedule.new` keeps the sequences that you gave. If they list each operation once on its own
  machine, it refuses them only for a real circular wait.
- `rest` accepts exactly the times from 0 to 10^18. It keeps just the operations described above, and
  gives the jobs, changeovers and states in the table. Unedited, those are always a valid shop, and
  `Schedule.new` accepts the remaining sequences and starts every remaining operation exactly when the
  old schedule did. That isn't so of `solve`, which starts afresh and may finish later than the old
  schedule, even if you changed nothing.
- Ids follow the order of your jobs and steps. `operation_id` finds every step's id, `job_of` and
  `step_of` give back the job and the step that you wrote, and `end` is the start plus that step's
  duration.
- `Shop.new`, `Schedule.first`, `Schedule.new`, `swap`, `improve`, `solve` and `rest` always come to
  an end, and never panic or overflow. The lookups panic only for an id or a machine number that
  isn't in the shop. But a negative id or `max_steps` panics in your own code, before the call.

The proofs don't cover running out of memory, or how long a call takes. They say nothing of how good
a schedule is, so a search that never found anything would meet them all.

## What's only tested
- How good the schedules are. The search finds the known best for two standard benchmarks, and the
  exact best in shops of three to seven jobs with changeovers. In shops of 10 and 20 jobs with
  changeovers, it's only compared with what it has reached before.
- That drawn paint lines of 12 to 200 jobs finish no later on average than running whole colors by
  hand, and never more than 3% later, whether the search starts from the first schedule or from the
  jobs as listed. One shop with two routes, and one with two booths, are tested too.
- That drawn lines of 15 to 200 jobs, listed in any order, finish at most 5% later than by hand, whether
  you solve them, improve your own sequences or solve what's left. The lines have two products,
  slow-drying pieces with or without colors, or changeovers on both the saw and the booth.
- The rule for tomorrow's jobs, in drawn shops of two to six days. In small ones with long changeovers,
  an exact search confirms that a day is over 5% late only if no schedule with that finish avoids it.
- That small shops get their best finish even if every swap on the first chain is a circular wait.
- That the search makes good use of releases and states. It finds the exact best in shops of two to
  four jobs, and comes within 5% of the best known in one paint line of 30.
- That the search makes good use of drying. It finds the exact best in 220 drawn shops of two to four
  jobs, and finishes one paint line of 30 by 725, where the best known is 669. Drying after a job's
  last step doesn't change which schedule it finds.
- That a state for a machine with no steps affects no schedule, and the order of a rest's `kept` and
  `states`.
- The search's own rules: which swap it takes, its estimates, its bans, going back to the best
  schedule, which batches it moves, which orders it draws, when it gives up, the default options, and
  that a seed repeats its search.
- That moving a batch or drawing an order gives valid sequences, and that planning day by day gives a
  schedule that's no later than the first. Those are checked on every call, and any that failed would be
  passed over, so the proved rules don't depend on this.
- Which operation goes next in the first schedule, and which chain is returned when several are
  critical.
- Which error sequences get for a missing, repeated or misplaced operation, the ids in
  `:not_neighbors`, and the wording of every error.
- That large shops run: one job of 200,000 steps, 1,000 jobs on 100 machines, and 5,000 jobs on one.
  Each is replanned from its rest too, and the first two also with drying. So do 1,000 jobs over five
  days, and 10,000 over 2,000 days.
- That a search step's time grows in line with the operations, in 100 shapes of shop. The times above
  were measured by hand.
