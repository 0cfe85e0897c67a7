// Pieces that have to dry before their next step, while their machine gets on with other work.
import jobshop { Job, Link, Schedule, Shop }

import ./helpers { booth, job, limit, red_and_white, sander, state }
import ./lines { packed, paint_line }

fn door() -> Job { job([booth(5, drying: 30), sander(4)]) }

test "the next step waits for the drying, and the chain says so" {
  schedule = jobshop.solve(Shop.new([door()]))
  expect schedule.starts == [0, 35] and schedule.end(0) == 5 and schedule.finish == 39
  expect schedule.chain == [
    Link { operation: 0, waited_for: :nothing, changeover: 0, duration: 5 },
    Link { operation: 1, waited_for: :job, changeover: 0, drying: 30, duration: 4 },
  ]
}

test "the machine gets on with other work, and a swap waits for the drying too" {
  var schedule = Schedule.new(Shop.new([door(), job([booth(20)])]), [[0, 2], [1]])
  expect schedule.starts == [0, 35, 5] and schedule.finish == 39
  schedule.swap(0, 2)
  expect schedule.starts == [20, 55, 0] and schedule.finish == 59
}

test "any number of pieces may dry at once" {
  expect jobshop.solve(Shop.new([door(), door(), door()])).starts == [0, 35, 5, 40, 10, 45]
}

test "a changeover runs while a piece dries, and the chain follows the job on a tie" {
  (first, drying, second, start, link): (Str, Int, Str, Int, Link) = each(
    (
      "white",
      30,
      "red",
      35,
      Link { operation: 1, waited_for: :job, changeover: 0, drying: 30, duration: 5 },
    ),
    (
      "red",
      30,
      "white",
      65,
      Link { operation: 1, waited_for: :machine, changeover: 60, duration: 5 },
    ),
    (
      "red",
      60,
      "white",
      65,
      Link { operation: 1, waited_for: :job, changeover: 0, drying: 60, duration: 5 },
    ),
  )

  coats = job([booth(5, first, drying), booth(5, second)])
  schedule = jobshop.solve(Shop.new([coats], red_and_white(back: 5)))
  expect schedule.starts == [0, start] and schedule.finish == start + 5
  expect schedule.chain
    == [Link { operation: 0, waited_for: :nothing, changeover: 0, duration: 5 }, link]
}

test "drying after a job's last step delays nothing" {
  schedule = jobshop.solve(Shop.new([job([booth(5, drying: 30)])]))
  expect schedule.finish == 5
  expect schedule.chain == [Link { operation: 0, waited_for: :nothing, changeover: 0, duration: 5 }]
}

fn late_door(sander_free_at: Int) -> Schedule {
  jobshop.solve(Shop.new([Job { ..door(), release: 10 }], [], [state("sander", sander_free_at)]))
}

test "a piece that's dry before its machine is free has no drying on the chain" {
  expect late_door(50).finish == 54
  expect late_door(50).chain
    == [Link { operation: 1, waited_for: :free_time, wait: 50, changeover: 0, duration: 4 }]
}

test "when a piece is dry just as its machine is free, the chain follows the job" {
  expect late_door(45).finish == 49
  expect late_door(45).chain == [
    Link { operation: 0, waited_for: :release, wait: 10, changeover: 0, duration: 5 },
    Link { operation: 1, waited_for: :job, changeover: 0, drying: 30, duration: 4 },
  ]
}

test "the search fills the booth while a piece dries" {
  schedule = jobshop.solve(Shop.new([door(), job([booth(20)])]))
  expect schedule.starts == [0, 35, 5] and schedule.finish == 39
}

test "the search paints first what's slow to dry" {
  shop = Shop.new([job([booth(10), sander(1)]), job([booth(5, drying: 50), sander(1)])])
  solved = jobshop.solve(shop)
  expect solved.sequences[0] == [2, 0] and solved.finish == 56

  var own = Schedule.new(shop, [[0, 2], [1, 3]])
  expect own.finish == 66
  own.improve()
  expect own.finish == 56
}

test "a paint line whose pieces dry before packing finishes close to the best known 669" {
  set_time_limit(120s)
  expect jobshop.solve(packed(paint_line(30), i => 30 + 60 * (i % 4))).finish <= 725
}

test "a negative drying time is refused, with its job and step" {
  expect Shop.new([job([booth(1, drying: -1), sander(1)])]) fails :negative_drying(0, 0)

  last = booth(1, drying: each(-1, Int.min_value()))
  expect Shop.new([job([]), job([sander(1), sander(1), last])]) fails :negative_drying(1, 2)
}

test "a drying time counts toward the limit" {
  expect jobshop.solve(Shop.new([job([booth(1, drying: limit - 2), sander(1)])])).finish == limit

  drying = each(limit - 1, Int.max_value())
  expect Shop.new([job([booth(1, drying: drying), sander(1)])]) fails :too_long
}

test "so do those after a last step, and those that could run at once" {
  half = job([booth(1, drying: limit / 2 - 1)])
  _ = Shop.new([half, half])
  expect Shop.new([half, job([booth(1, drying: limit / 2)])]) fails :too_long
}
