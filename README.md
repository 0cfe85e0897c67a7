# jobshop

This Stet package decides the order of work on several machines, when each job follows its own route
through them. You give it the routes, the durations and the changeover times between kinds of work,
and it searches for an early finish. It returns each machine's sequence, the start times and the
*critical chain*, which is the run of operations with no slack that explains the finishing time.

## Solving a shop
In your project, run `stet add PATH/TO/THIS/FOLDER local/jobshop`. It needs no grants. Save this as
src/main.stet, and run it with `stet run src/main.stet`.

```stet
import local/jobshop { Changeover, Job, Shop, Step }

fn main() {
  table_route: List<Step> = [
    Step { machine: "saw", duration: 3 },
    Step { machine: "booth", duration: 2, kind: "red" },
  ]

  sign_route: List<Step> = [
    Step { machine: "booth", duration: 4, kind: "white" },
    Step { machine: "saw", duration: 1 },
  ]

  shop = Shop.new(
    [Job { name: "table", route: table_route }, Job { name: "sign", route: sign_route }],
    [Changeover { from: "white", to: "red", time: 1 }],
  )

  schedule = jobshop.solve(shop)
  for machine, sequence in schedule.sequences {
    runs = sequence.map(id => "{shop.job_of(id).name} at {schedule.starts[id]}")
    Console.print("{shop.machines[machine]}: {runs.join(", ")}")
  }

  Console.print("Finished at {schedule.finish}, because of:")
  for link in schedule.chain {
    name = shop.job_of(link.operation).name
    Console.print("  {name}: changeover {link.changeover}, work {link.duration}")
  }
}
```
```text
saw: table at 0, sign at 4
booth: sign at 0, table at 5
Finished at 7, because of:
  sign: changeover 0, work 4
  table: changeover 1, work 2
```

An *operation* is one step of one job. Its id is its position in `shop.operations`, which lists the
jobs' steps in order. For a larger program that draws a chart, run `stet run demo/main.stet` in this
folder.

| Call | What it does |
|-|-|
| `Shop.new(jobs, changeovers, states)` | Checks and numbers the work. It fails with a `ShopError` that names the fault. |
| `jobshop.solve(shop, options)` | Builds a first schedule and improves it. |
| `Schedule.first(shop)` | Builds a schedule in one pass, with no search. |
| `Schedule.new(shop, sequences)` | Times sequences of your own, one for each of `shop.machines`. |
| `schedule.improve(options)` | Searches for an earlier finish, starting from this schedule. |
| `schedule.swap(a, b)` | Exchanges two neighbors on a machine. It fails with `:circular_wait(ids)` if operations would then wait for each other. |
| `schedule.sequences`, `.starts`, `.end(id)`, `.finish` | Give each machine's operations in order, and their times. |
| `schedule.chain` | Gives the critical chain, as a list of links. |
| `schedule.rest(time)` | Says what's kept at a time, and what's left to replan. It fails with `TimeOutOfRange` below 0 or above 10^18. |
| `shop.operation_id(job, step)`, `.job_of(id)`, `.step_of(id)`, `.changeover(from, to)`, `.first_changeover(id)`, `.free_at(machine)` | Go between ids and what you gave. |

## Describing the work
Times are whole numbers, in any one unit. Names of machines and kinds are compared exactly as written.

- **Changeovers** have a direction, and a pair of kinds that isn't listed needs none. A machine may
  change over before the job arrives. A step with no `kind` has the kind "".
- **A step's `drying`** holds up only its job's next step, so after a last step it delays nothing. The
  machine is free as soon as the step ends, and any number of pieces may dry at once.
- **A job's `release`** is the earliest that any of its steps may start. It's 0 by default.
- **A `MachineState`** says when a machine is free, and which kind it's set up for. The changeover to
  its first operation can't begin before it's free. By default a machine is free at 0 and set up for
  nothing, so it needs no first changeover. That differs from being set up for the kind "".

A kind is *listed* if any changeover names it. A step of an unlisted kind could be put between two
others to dodge their changeover, so `Shop.new` refuses a machine that has both listed and unlisted
kinds. The error is `:unlisted_kind(job, step, machine, kind)`, or `:unlisted_setup(machine, kind)` if
the machine is set up for the unlisted one. To allow a kind that needs no changeover, list it with a
time of 0, as in `Changeover { from: "clear", to: "clear", time: 0 }`. It may then be run between red
and white in place of their changeover, so list its real times if it can't stand in for that.

## Reading the chain
Each link has an `operation` and says what that `waited_for`. The first link waited for `:nothing`, its
job's `:release` or its machine's `:free_time`, and the others waited for their `:job` or `:machine`.

The links' `wait`, `changeover`, `drying` and `duration` add up to the finish. Only the first link can
have a `wait`, which is from time 0. After a wait for a machine, even one of 0, the `changeover` is the
machine's first. A link that waited for its job has the `drying` of the step *before* it.

## The search
The search swaps neighbors on the chain, moves batches of one kind, and draws the orders that a planner
would try, such as slow-drying pieces first. Its options are `Options { max_steps: 100_000, seed: 0 }`
by default. The same options always give the same schedule, and a `max_steps` of 0 changes nothing.

The finish comes first. But suppose that some jobs, such as tomorrow's, are released only once the
first schedule has done all the others. `solve` then gets those others done at most 5% later than it
would with the late jobs left out. That goes for each day of several.

## Replanning during the day
`schedule.rest(time)` keeps the work that has begun, and gives you what's left, on the same clock, to
edit and solve again.

```stet
import local/jobshop { Changeover, Job, MachineState, Shop, Step }

fn painting(name: Str, duration: Int, kind: Str, release: Int) -> Job {
  Job { name, route: [Step { machine: "booth", duration, kind }], release }
}

fn main() {
  shop = Shop.new(
    [painting("table", 10, "red", 0), painting("door", 10, "white", 50)],
    [Changeover { from: "red", to: "white", time: 60 }],
    [MachineState { machine: "booth", free_at: 20, set_up_for: "red" }],
  )

  morning = jobshop.solve(shop)
  Console.print("Starts: {morning.starts}, after a wait of {morning.chain[0].wait}")

  // At 25, a rush order comes.
  var rest = morning.rest(25)
  rest.jobs.push(painting("sign", 5, "red", 25))
  replanned = jobshop.solve(Shop.new(rest.jobs, rest.changeovers, rest.states))
  Console.print("Kept: {rest.kept}, and the others start at {replanned.starts}")
}
```
```text
Starts: [20, 90], after a wait of 20
Kept: [0], and the others start at [95, 30]
```

An operation is kept if it or its changeover starts before the time, where a changeover is taken to run
just before its operation. So is everything before a kept one, in its job or on its machine.

| Field | What it holds |
|-|-|
| `kept` | These are the kept operations, by their ids in the old shop. |
| `jobs` | Every job keeps its name and place, and has only its unkept steps, perhaps none. Its release is the latest of the time, its old release and when its last kept step has ended and dried. |
| `changeovers` | These are the same as before. |
| `states` | Every machine that had a step or a state has one. It's free at the latest of the time, its old free time and the end of its last kept operation. It's set up for that operation's kind, or as before if it has none. |
| `sequences` | These are the remaining sequences, for `Schedule.new`. They use the ids and machine numbers of the unedited new shop, which aren't those of the old one. |

## Limits
### Slips that aren't caught
- A pair of listed kinds costs nothing if you leave it out, give it in only one direction, or misspell
  a kind in just that changeover.
- A wrong kind is accepted if it's listed too, even for another machine. Once "" is listed, that
  includes every step whose kind you forgot.
- A machine gets no changeovers at all if none of its kinds is listed, as when they're all misspelled.
- A misspelled machine is taken to be another machine. If the slip is in a state, that state affects
  no schedule, and the real machine is free at 0 and set up for nothing.

### Replanning
- A rest may keep work that hasn't started, because a later changeover has. Giving a broken machine a
  later free time doesn't move that work.
- The new finish covers only what was left, so kept work may end after it.
- `solve` starts afresh, so it may finish later than the old schedule, even if you changed nothing.
- Give a job that you add a release, and give a state to any machine that only it uses. Otherwise
  they're taken to be ready at 0, which is in the past.

### Tomorrow's jobs
- The 5% is counted from when work begins, whatever the clock says.
- The rule needs the late jobs to be released no sooner than the first schedule has done the others.
  In the tests' paint line of 30 jobs, that's at 938. With one more job released at 938, `solve` has
  the 30 done by 628, but a release at 937 leaves them done at 938.
- Where the rule doesn't apply, only the finish counts, so a job that doesn't decide it may be done
  late. `improve` only ever counts the finish, and may reorder today's jobs for it.
- The 5% gives way where keeping it would make the finish later, however little, which takes
  changeovers. Today may have to end on the color that tomorrow starts with, or a piece may be held
  over to save a changeover. The search then keeps the others as early as it can.
- If two days that aren't the last can't both be within 5%, the earlier one is.

### How well it searches
- The search finds a good schedule, which may not be the best.
- It draws an order once in every 100 of its first 20,000 steps. That's what puts a long line in order,
  so give one a few thousand steps.
- It tries to move a batch once in every 50 to 150 steps, so a short search moves few. That gains most
  where a few machines have changeovers, and little where all of them do and the routes all differ.
- If every swap on the chain is a circular wait, each step tries a batch instead, which costs as much
  as dozens of swaps. The search gives up after 1,000 such tries with no gain.

### How long it takes
The time grows with the steps times the operations, so lower `max_steps` for large shops. With
changeovers, and the work spread over 15 to 100 machines, the default steps took 0.2 s for 225
operations, 2 s for 2,000, 9 s for 10,000 and two minutes for 100,000. A paint line of 200 jobs took
about a second.

**It's only quick for up to a few thousand jobs on one machine.** With all the work on one, the default
steps took 10 to 20 s for 2,000 jobs, and a minute and a half for 10,000. The first schedule's time
grows with the square of a machine's queue. It took 0.07 s for 1,000 jobs on 100 machines, but on one
machine it took 7 s for 30,000 jobs and four minutes for 200,000.

`solve` searches each day of late jobs as a shop of its own, and then briefly across the days, so five
days take about five times as long as one. After the first, a day gets at most 1,000 steps for each of
its operations, however high `max_steps` is. 1,000 days of two jobs took 4 s.

## What's proved
These hold for every schedule, whichever call made it:
- Its shop has exactly the steps, drying times, releases, changeover times and machine states that
  you gave, and each step is in its machine's sequence exactly once.
- Nothing starts before its job's release, or before its machine is free.
- A machine never runs two operations at once. It has the full changeover before each of them, from
  the one before or from the kind that it's set up for.
- Every job keeps its route order, and no step starts before the one before it has ended and dried.
- Nothing waits in a circle, and with the same sequences no operation could start earlier.
- The critical chain runs from time 0 to the finish, each link really waited for what it says, and
  the links' times add up exactly to the finish. With the same sequences, delaying an operation on the
  chain delays the finish.
- Every start and end is between 0 and the finish, which is when the last operation ends, and is at
  most 10^18.

And these hold for the calls:
- `Shop.new` accepts a shop exactly when all of these hold:
  - No time is negative, and no changeover has two different times.
  - No machine has two different states, or both a listed and an unlisted kind.
  - The durations and drying times, plus the longest listed changeover once for each step, plus the
    latest release or free time, come to at most 10^18.
- When `Shop.new` refuses a shop, the fault that it names is really there. `:unlisted_kind` names the
  first step with that fault.
- Every accepted shop gets a schedule from `Schedule.first` and from `solve`, and `solve` never
  finishes later than `Schedule.first`.
- `improve` either makes the finish earlier, or changes nothing.
- `swap` exchanges just the two operations. It refuses neighbors only for a real circular wait, which
  it names, and a refused swap changes nothing.
- `Schedule.new` keeps the sequences that you gave. If they list each operation once on its own
  machine, it refuses them only for a real circular wait.
- `rest` accepts exactly the times from 0 to 10^18. It keeps just the operations described above, and
  gives the jobs, changeovers and states in the table. Unedited, those are always a valid shop, in
  which the remaining sequences start every operation exactly when the old schedule did.
- Ids follow the order of your jobs and steps. `operation_id` finds every step's id, `job_of` and
  `step_of` give back what you wrote, and `end` is the start plus that step's duration.
- `Shop.new`, `Schedule.first`, `Schedule.new`, `swap`, `improve`, `solve` and `rest` always come to
  an end, and never panic or overflow. The lookups panic only for an id or a machine number that
  isn't in the shop. But a negative id or `max_steps` panics in your own code, before the call.

The proofs don't cover running out of memory, or how long a call takes. They say nothing of how good
a schedule is, so a search that never found anything would meet them all.

## What's only tested
**How good the schedules are is only tested.**
- The search finds the known best for two standard benchmarks. It finds the exact best in drawn shops
  of up to seven jobs with changeovers, and of up to four with releases, states or drying. In shops of
  10 and 20 jobs with changeovers, it's only compared with what it has reached before.
- Small shops get their best finish even if every swap on the first chain is a circular wait.
- Drawn paint lines of 12 to 200 jobs finish no later on average than running whole colors by hand,
  and never more than 3% later.
- Drawn lines of 15 to 200 jobs with two products, slow-drying pieces, or changeovers on two machines
  finish at most 5% later than by hand, whether you solve them, improve your own sequences or replan.
- A paint line of 30 jobs finishes by 700 with releases and states, where the best known is 668, and by
  725 with drying, where it's 669.
- The rule for tomorrow's jobs is tested in drawn shops of two to six days. In small ones, an exact
  search confirms that a day is over 5% late only if no schedule with that finish avoids it.

**Some details are only tested.** Tests cover how the search picks its swaps, batches and orders, when
it gives up, its default options, and that a seed repeats it. They cover how ties are settled in the
first schedule and the chain, the order of a rest's `kept` and `states`, which error bad sequences or
a swap of non-neighbors get, and the wording of every error. They also show that neither a state for a
machine with no steps nor drying after a job's last step changes the schedule.

**Two things are checked on every call, and not proved.** The sequences from a moved batch or a drawn
order have to be valid, and solving day by day has to finish no later than the first schedule. Any
answer that failed would be passed over, so the proved rules hold either way.

**Size and speed are only tested.** Scripts solve and replan one job of 200,000 steps, 1,000 jobs on
100 machines and 5,000 jobs on one, and solve 10,000 jobs over 2,000 days. Another checks, in 100
shapes of shop, that a search step's time grows in line with the operations. The times above were
measured by hand.

To check all of this, run `stet prove --thorough` and `stet test --thorough --scripts`.
