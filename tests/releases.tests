// Jobs that can't start at time 0.
import jobshop { Job, Link, Schedule, Shop }

import ./helpers { booth, limit, saw, sawing }
import ./lines { paint_line_in_progress }

test "other work goes ahead of a late job, whose release opens the chain" {
  late = Job { name: "late", route: [saw(3), booth(2)], release: 10 }
  schedule = jobshop.solve(Shop.new([late, Job { name: "ready", route: [booth(4), saw(1)] }]))
  expect schedule.starts == [10, 13, 0, 4] and schedule.finish == 15
  expect schedule.chain == [
    Link { operation: 0, waited_for: :release, wait: 10, changeover: 0, duration: 3 },
    Link { operation: 1, waited_for: :job, changeover: 0, duration: 2 },
  ]
}

test "my own sequences and swaps wait for a release" {
  var schedule = Schedule.new(Shop.new([sawing(3, 10), sawing(1, 0)]), [[0, 1]])
  expect schedule.starts == [10, 13]
  schedule.swap(0, 1)
  expect schedule.starts == [10, 0]
}

test "when a job is released just as its machine is ready, the chain follows the release" {
  chain = Schedule.first(Shop.new([sawing(4, 0), sawing(1, 4)])).chain
  expect chain == [Link { operation: 1, waited_for: :release, wait: 4, changeover: 0, duration: 1 }]
}

test "the search leaves a machine idle for a long job that's about to be released" {
  urgent = Job { name: "urgent", route: [saw(1), booth(20)], release: 1 }
  shop = Shop.new([sawing(10, 0), urgent])
  expect Schedule.first(shop).finish == 31 and jobshop.solve(shop).finish == 22
}

test "a job with no steps doesn't delay the finish" {
  idle = Job { name: "idle", route: [], release: 500 }
  expect jobshop.solve(Shop.new([idle])).finish == 0
  expect jobshop.solve(Shop.new([idle, sawing(1, 0)])).finish == 1
}

test "a negative release is refused, with its job" {
  expect Shop.new([sawing(1, 0), sawing(1, -1)]) fails :negative_release(1)
}

test "the latest release counts once toward the limit" {
  expect jobshop.solve(Shop.new([sawing(1, limit - 1)])).finish == limit
  expect Shop.new([sawing(1, each(limit, Int.max_value()))]) fails :too_long
  expect Schedule.first(Shop.new([sawing(1, limit - 2), sawing(1, limit - 2)])).finish == limit
}

test "a paint line that's left black, with late timber, finishes close to the best known 668" {
  set_time_limit(120s)
  expect jobshop.solve(paint_line_in_progress()).finish <= 700
}
