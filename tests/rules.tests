// Checks what `solve` returns against the words of SPEC.md. The check reads the jobs and
// changeovers as the user gave them, and doesn't use the package's numbered operations or its
// changeover table.
import random

import jobshop { Changeover, Job, Options, Schedule, Shop, Step }

data Work { jobs: List<Job>, changeovers: List<Changeover> }

fn Work.changeover(self, from: Step, to: Step) -> Int {
  @changeovers.first_where(each => each.from == from.kind and each.to == to.kind)?.time else 0
}

// Routes have different lengths and revisit machines, and changeovers are often longer than steps.
fn random_work(seed: Int) -> Work {
  var rng = random.new(seed), work = Work { jobs: [], changeovers: [] }
  kinds = ["red", "white", "blue"]
  for job in 0..rng.between(1, 8) {
    route = List.filled_by(rng.below(6), _ => Step {
      machine: "m{rng.below(4)}",
      duration: rng.below(10),
      kind: kinds[rng.below(3)],
    })

    work.jobs.push(Job { name: "job {job}", route })
  }

  for from in kinds {
    for to in kinds {
      if rng.chance(0.7) {
        work.changeovers.push(Changeover { from, to, time: rng.below(20) })
      } else if from == to {
        // The kinds share machines, so each has to be listed.
        work.changeovers.push(Changeover { from, to, time: 0 })
      }
    }
  }

  work
}

fn check_rules(work: Work, schedule: Schedule) {
  steps = work.jobs.flat_map(job => job.route)
  jobs = List
    .filled_by(work.jobs.size, job => List.filled(work.jobs[job].route.size, job))
    .flat_map(ids => ids)
  starts = schedule.starts
  ends = List.filled_by(steps.size, id => starts[id] + steps[id].duration)
  expect starts.size == steps.size and starts.all(start => start >= 0)
  expect schedule.finish == (ends.max() else 0)

  // Every job keeps its route order.
  for id in 1..steps.size {
    if jobs[id] == jobs[id - 1] { expect starts[id] >= ends[id - 1] }
  }

  // A machine runs just its own steps, one at a time, and with every changeover.
  expect schedule.sequences.flat_map(ids => ids).sorted() == List.filled_by(steps.size, id => id)
  expect Set.of(schedule.shop.machines).size == schedule.sequences.size
  for machine, ids in schedule.sequences {
    expect ids.all(id => steps[id].machine == schedule.shop.machines[machine])
    for at in 1..ids.size {
      expect starts[ids[at]]
        >= ends[ids[at - 1]] + work.changeover(steps[ids[at - 1]], steps[ids[at]])
    }
  }

  // The chain has no slack, and adds up to the finishing time.
  var time = 0
  for at, link in schedule.chain {
    id = link.operation
    expect (at == 0) == (link.waited_for is :nothing)
    var changeover = 0
    if at > 0 {
      before = schedule.chain[at - 1].operation
      if link.waited_for is :job {
        expect id == before + 1 and jobs[id] == jobs[before]
      } else {
        expect schedule.sequences.any(
          ids => ids.find(before) is some(place) and ids.get(place + 1) == id
        )
        changeover = work.changeover(steps[before], steps[id])
      }
    }

    expect link.changeover == changeover and link.duration == steps[id].duration
    expect starts[id] == time + changeover
    time = ends[id]
  }

  expect time == schedule.finish
}

test "first and improved schedules keep every rule" (seed: Int) {
  work = random_work(seed)
  shop = Shop.new(work.jobs, work.changeovers)
  first = Schedule.first(shop)

  // Forty steps are only swaps, and 400 move batches too.
  solved = jobshop.solve(shop, Options { max_steps: each(40, 400), seed })
  check_rules(work, first)
  check_rules(work, solved)
  expect solved.finish <= first.finish
}
