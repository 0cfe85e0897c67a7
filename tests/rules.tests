// Checks what `solve` returns against the rules in NOTES.md. The check reads the jobs,
// changeovers and states as the user gave them, and doesn't use the package's numbered operations
// or its changeover table.
import random

import jobshop { Changeover, Job, MachineState, Options, Schedule, Shop, Step }

pub data Work { jobs: List<Job>, changeovers: List<Changeover>, states: List<MachineState> = [] }

pub fn Work.changeover(self, from: Str, to: Str) -> Int {
  @changeovers.first_where(each => each.from == from and each.to == to)?.time else 0
}

// When the step's machine is free, and the changeover that the step needs if it goes first.
pub fn Work.first_use(self, step: Step) -> (Int, Int) {
  state = @states.first_where(each => each.machine == step.machine) else return (0, 0)
  (state.free_at, if state.set_up_for is some(kind) { @changeover(kind, step.kind) } else { 0 })
}

const kinds: List<Text> = ["red", "white", "blue"]

// Routes have different lengths and revisit machines, and changeovers are often longer than steps.
fn random_work(seed: Int) -> Work {
  var rng = random.new(seed), work = Work { jobs: [], changeovers: [] }
  for job in 0..rng.between(1, 8) {
    route = List.filled_by(rng.below(6), _ => Step {
      machine: "m{rng.below(4)}",
      duration: rng.below(10),
      kind: kinds[rng.below(3)],
    })

    work.jobs.push(Job { name: "job {job}", route })
  }

  for from in kinds {
    for to in kinds {
      if rng.chance(0.7) {
        work.changeovers.push(Changeover { from, to, time: rng.below(20) })
      } else if from == to {
        // The kinds share machines, so each has to be listed.
        work.changeovers.push(Changeover { from, to, time: 0 })
      }
    }
  }

  work
}

// The same work, with some jobs late and some machines busy or set up. No step is on m4.
pub fn work_in_progress(seed: Int) -> Work {
  var rng = random.stream(seed, 1), work = random_work(seed)
  for edit job in work.jobs { job.release = rng.below(2) * rng.below(40) }
  for machine in reverse 0..5 {
    if rng.chance(0.2) { continue }
    set_up_for: Text? = if rng.chance(0.7) { kinds[rng.below(3)] } else { none }
    free_at = rng.below(2) * rng.below(30)
    work.states.push(MachineState { machine: "m{machine}", free_at, set_up_for })
  }

  work
}

// Work in progress in which about half of the steps have to dry.
pub fn wet_work(seed: Int) -> Work {
  var rng = random.stream(seed, 2), work = work_in_progress(seed)
  for edit job in work.jobs {
    for edit step in job.route { step.drying = rng.below(2) * rng.below(30) }
  }

  work
}

// Wet work whose jobs come over several days.
fn work_for_days(seed: Int) -> Work {
  var rng = random.stream(seed, 3), work = wet_work(seed)
  for edit job in work.jobs { job.release += 80 * rng.below(6) }
  work
}

pub fn check_rules(work: Work, schedule: Schedule) {
  steps = work.jobs.flat_map(job => job.route)
  jobs = List
    .filled_by(work.jobs.size, job => List.filled(work.jobs[job].route.size, job))
    .flat_map(ids => ids)
  starts = schedule.starts
  ends = List.filled_by(steps.size, id => starts[id] + steps[id].duration)
  expect starts.size == steps.size and starts.all(start => start >= 0)
  expect schedule.finish == (ends.max() else 0)

  // Every job waits for its release, keeps its route order and dries between its steps.
  for id, start in starts { expect start >= work.jobs[jobs[id]].release }
  for id in 1..steps.size {
    if jobs[id] == jobs[id - 1] { expect starts[id] >= ends[id - 1] + steps[id - 1].drying }
  }

  // A machine runs just its own steps, one at a time, and with every changeover.
  expect schedule.sequences.flat_map(ids => ids).sorted() == List.filled_by(steps.size, id => id)
  expect Set.of(schedule.shop.machines).size == schedule.sequences.size
  for machine, ids in schedule.sequences {
    expect ids.all(id => steps[id].machine == schedule.shop.machines[machine])
    (free_at, first_changeover) = work.first_use(steps[ids[0]])
    expect starts[ids[0]] >= free_at + first_changeover
    for at in 1..ids.size {
      expect starts[ids[at]]
        >= ends[ids[at - 1]] + work.changeover(steps[ids[at - 1]].kind, steps[ids[at]].kind)
    }
  }

  // The chain has no slack, and adds up to the finishing time.
  var time = 0
  for at, link in schedule.chain {
    id = link.operation
    expect (at > 0) == (link.waited_for is :job | :machine)
    expect (link.waited_for is :nothing) == (starts[id] == 0)
    var wait = 0, changeover = 0, drying = 0
    if link.waited_for is :release {
      wait = work.jobs[jobs[id]].release
    } else if link.waited_for is :free_time {
      expect schedule.sequences.any(ids => ids[0] == id)
        and starts[id] > work.jobs[jobs[id]].release
      (wait, changeover) = work.first_use(steps[id])
    } else if at > 0 {
      before = schedule.chain[at - 1].operation
      if link.waited_for is :job {
        expect id == before + 1 and jobs[id] == jobs[before]
        drying = steps[before].drying
      } else {
        expect schedule.sequences.any(
          ids => ids.find(before) is some(place) and ids.get(place + 1) == id
        )
        changeover = work.changeover(steps[before].kind, steps[id].kind)
      }
    }

    expect link.wait == wait
      and link.changeover == changeover
      and link.drying == drying
      and link.duration == steps[id].duration
    expect starts[id] == time + wait + changeover + drying
    if link.waited_for is :machine | :free_time and id > 0 and jobs[id] == jobs[id - 1] {
      expect starts[id] > ends[id - 1] + steps[id - 1].drying
    }

    time = ends[id]
  }

  expect time == schedule.finish
}

test "first and improved schedules keep every rule" (seed: Int) {
  work = each(random_work(seed), work_in_progress(seed), wet_work(seed), work_for_days(seed))
  shop = Shop.new(work.jobs, work.changeovers, work.states)
  first = Schedule.first(shop)

  // Forty steps are only swaps, and 400 move batches too.
  solved = jobshop.solve(shop, Options { max_steps: each(40, 400), seed })
  check_rules(work, first)
  check_rules(work, solved)
  expect solved.finish <= first.finish
}

test "a shop in which everything is available at one later time gets the same schedule, that much later" (
  seed: Int,
) {
  (release, free_at) = each((500, 500), (0, 500), (500, 0))
  var work = random_work(seed)

  // With no release to stop at, a chain would go on through a machine's steps that take no time.
  if release == 0 {
    for edit job in work.jobs {
      for edit step in job.route { step.duration += 1 }
    }
  }

  options = Options { max_steps: 400, seed }
  now = jobshop.solve(Shop.new(work.jobs, work.changeovers), options)
  jobs = work.jobs.map(job => Job { ..job, release })
  states = now.shop.machines.map(machine => MachineState { machine, free_at })
  later = jobshop.solve(Shop.new(jobs, work.changeovers, states), options)
  expect later.sequences == now.sequences and later.starts == now.starts.map(start => start + 500)
}

test "the state of a machine with no steps affects no schedule" (seed: Int) {
  work = work_in_progress(seed)
  options = Options { max_steps: 400, seed }
  unused = MachineState { machine: "oven", free_at: 900, set_up_for: "hot" }
  plain = jobshop.solve(Shop.new(work.jobs, work.changeovers, work.states), options)
  other = jobshop.solve(Shop.new(work.jobs, work.changeovers, [unused] + work.states), options)
  expect other.sequences == plain.sequences
    and other.starts == plain.starts
    and other.chain == plain.chain
}

test "drying after the jobs' last steps affects no schedule" (seed: Int) {
  work = wet_work(seed)
  var jobs = copy work.jobs
  for number, job in work.jobs {
    if job.route.size > 0 {
      jobs[number].route[job.route.size - 1].drying += 100 * number
    }
  }

  options = Options { max_steps: each(0, 400), seed }
  plain = jobshop.solve(Shop.new(work.jobs, work.changeovers, work.states), options)
  other = jobshop.solve(Shop.new(jobs, work.changeovers, work.states), options)
  expect other.sequences == plain.sequences
    and other.starts == plain.starts
    and other.chain == plain.chain
}
