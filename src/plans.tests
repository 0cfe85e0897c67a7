// Plans are tested against Schedule, which works everything out afresh and is proved.
import random

import ./samples { SmallShop }
import ./schedule { Schedule }
import ./shop { Job, MachineState, Step }

// Job n has the operations 2n on the saw, and 2n + 1 on the booth.
fn saw_then_booth(durations: [(Int, Int)]) -> Shop {
  Shop.new(durations.map(((saw, booth)) => Job {
    name: "job",
    route: [Step { machine: "saw", duration: saw }, Step { machine: "booth", duration: booth }],
  }))
}

test "the other machines supply a fixed one in the order that it needs" {
  shop = saw_then_booth([(1, 5), (1, 5), (1, 5)])
  expect around(shop, [none, [3, 5, 1]], 100)?.sequences == [[2, 4, 0], [3, 5, 1]]
}

test "with nothing fixed, the waiting job with the most work left goes first" {
  shop = saw_then_booth([(1, 2), (1, 9), (1, 5)])
  expect around(shop, [none, none], 100)?.sequences == [[2, 4, 0], [3, 5, 1]]
}

test "a machine chooses among the jobs that have been released" {
  var jobs = copy saw_then_booth([(1, 2), (1, 5), (1, 9), (1, 20)]).jobs
  for job, release in [3, 3, 4, 9] { jobs[job].release = release }
  expect around(Shop.new(jobs), [none, none], 100)?.sequences[0] == [2, 4, 0, 6]
}

test "a busy machine doesn't choose until it's free" {
  var jobs = copy saw_then_booth([(1, 2), (1, 9)]).jobs
  jobs[1].release = each(2, 3)
  shop = Shop.new(jobs, [], [MachineState { machine: "saw", free_at: 3 }])
  expect around(shop, [none, none], 100)?.sequences[0] == [2, 0]
}

test "the drying between a job's steps counts as work left, but not that after its last" {
  (step, saw_sequence) = each((0, [0, 2]), (1, [2, 0]))
  var jobs = copy saw_then_booth([(1, 2), (1, 9)]).jobs
  jobs[0].route[step].drying = 20
  expect around(Shop.new(jobs), [none, none], 100)?.sequences[0] == saw_sequence[..]
}

test "a machine chooses among the pieces that are dry" {
  var jobs = copy saw_then_booth([(1, 9), (1, 2), (1, 1)]).jobs
  jobs[0].route[0].drying = 20
  expect around(Shop.new(jobs), [none, none], 100)
    == Plan { sequences: [[0, 2, 4], [3, 5, 1]], finish: 30, changeover_time: 0 }
}

test "a fixed machine waits for its next operation, though another has arrived" {
  expect around(samples.crossing_jobs(), [none, [1, 2]], 100)
    == Plan { sequences: [[0, 3], [1, 2]], finish: 15, changeover_time: 5 }
}

test "sequences with a circular wait have no plan" {
  expect around(samples.crossing_jobs(), [[3, 0], [1, 2]], 100) is none
}

test "in one order, a machine takes the first of the jobs that have arrived, unless it's fixed" {
  var jobs = copy saw_then_booth([(1, 2), (1, 9), (1, 5)]).jobs
  expect in_order(Shop.new(jobs), [2, 0, 1], [], 100)?.sequences == [[4, 0, 2], [5, 1, 3]]

  jobs[2].route[0].drying = 20
  expect in_order(Shop.new(jobs), [2, 0, 1], [], 100)?.sequences == [[4, 0, 2], [1, 3, 5]]
  expect in_order(Shop.new(jobs), [2, 0, 1], [1], 100)?.sequences == [[4, 0, 2], [5, 1, 3]]
}

// Keeps some of the sequences of a schedule that has been jumbled by swaps.
fn check_plan(shop: Shop, seed: Int) {
  var rng = random.new(seed), start = Schedule.first(shop)
  for _ in 0..3 * shop.operations.size {
    sequence = start.sequences[rng.below(shop.machines.size)]
    if sequence.size < 2 { continue }
    at = rng.below(sequence.size - 1)
    start.swap(sequence[at], sequence[at + 1]) catch :circular_wait(_) {}
  }

  fixed: List<Sequence?> = start.sequences.map(ids => if rng.chance(0.5) { ids } else { none })
  plan = around(shop, fixed, max_total_time) else panic("a schedule's sequences have a plan")
  expect Schedule.new(shop, plan.sequences).finish == plan.finish

  var changeover_time = 0
  for machine, ids in plan.sequences {
    expect fixed[machine] is none or fixed[machine] == ids
    changeover_time += shop.first_changeover(ids[0])
    for at in 1..ids.size { changeover_time += shop.changeover(ids[at - 1], ids[at]) }
  }

  expect plan.changeover_time == changeover_time
  expect around(shop, fixed, plan.finish) == plan
  if plan.finish > 0 { expect around(shop, fixed, plan.finish - 1) is none }
}

test "a plan is a schedule with the fixed sequences, and is dropped only if it's too late" (
  small: SmallShop,
  seed: Int,
) {
  check_plan(small.shop(), seed)
}

test "so is a plan for a busy shop" {
  seed = each(0..20)
  check_plan(samples.busy_shop(seed, 8, 5), seed)
  check_plan(samples.shop_in_progress(seed, 8, 5), seed)
  check_plan(samples.wet_shop(seed, 8, 5), seed)
}
