// Shops that only finish in good time if whole batches of one kind are moved.
import jobshop { Changeover, Job, Shop, Step }

import ./helpers { painting, shade_changeovers }
import ./lines { as_listed, paint_line }

// Each booth gets ten one-minute jobs of red, then ten of pink, then ten of white.
fn three_batches(booths: [Str]) -> Shop {
  var jobs = List<Job>()
  for machine in booths {
    for kind in ["red", "pink", "white"] {
      jobs.grow_by(10, Job { name: kind, route: [Step { machine, duration: 1, kind }] })
    }
  }

  times = [
    ("white", "pink", 5),
    ("white", "red", 5),
    ("pink", "red", 5),
    ("red", "pink", 60),
    ("pink", "white", 60),
    ("red", "white", 90),
  ]

  Shop.new(jobs, times.map(((from, to, time)) => Changeover { from, to, time }))
}

test "three batches are put in their best order" {
  shop = three_batches(["booth"])
  expect jobshop.solve(shop).finish == 40

  var schedule = as_listed(shop)
  expect schedule.finish == 150
  schedule.improve()
  expect schedule.finish == 40
}

test "so are those of two booths, though reordering just one gains nothing" {
  expect jobshop.solve(three_batches(["left", "right"])).finish == 40
}

test "forty shades are painted from the lowest to the highest, which is the best order" {
  set_time_limit(120s)
  jobs = List.filled_by(40, i => painting(10, "{7 * i % 40}"))
  expect jobshop.solve(Shop.new(jobs, shade_changeovers(40))).finish == 595
}

test "jobs with differing routes gain too, even from sequences of my own" {
  set_time_limit(120s)
  shop = paint_line(60, has_two_routes: true)
  expect jobshop.solve(shop).finish <= 1_090

  var schedule = as_listed(shop)
  schedule.improve()
  expect schedule.finish <= 1_090
}
