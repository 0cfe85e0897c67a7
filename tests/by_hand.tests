// Compares the search with a planner who puts a long line in order by hand. These lines are fixed.
// Drawn ones take too long for a test, so they're in the script test/by_hand.stet.
import jobshop { Job, Schedule, Shop, Step }

import ./helpers { shop_left }
import ./lines { as_listed, color_changeovers, colors, packed, paint_line, wood_changeovers, woods }

test "a paint line finishes no later than running whole colors by hand" {
  set_time_limit(120s)
  (job_count, by_hand) = each((30, 602), (200, 3_333))
  expect jobshop.solve(paint_line(job_count)).finish <= by_hand
}

// From here on, each limit is 5% over the planner's finish.

// The first half of the jobs are slow to saw, and the second half are slow to sand.
fn two_products(job_count: Size) -> Shop {
  Shop.new(List.filled_by(job_count, i => {
    (saw, sander) = if i < job_count / 2 { (30, 5) } else { (5, 29) }
    Job {
      name: "job",
      route: [Step { machine: "saw", duration: saw }, Step { machine: "sander", duration: sander }],
    }
  }))
}

test "a line of two products starts with the one that's quick to saw" {
  set_time_limit(120s)
  (job_count, limit) = each((30, 556), (200, 3_680))
  shop = two_products(job_count)
  expect jobshop.solve(shop).finish <= limit

  var own = as_listed(shop)
  own.improve()
  expect own.finish <= limit
}

test "solving what's left of that line keeps a good order" {
  set_time_limit(120s)
  shop = two_products(60)
  by_hand = Schedule.new(shop, as_listed(shop).sequences.map(ids => ids[30..] + ids[..30]))
  expect by_hand.finish == 1_055
  expect jobshop.solve(shop_left(by_hand.rest(1))).finish <= 1_107
}

test "a line with changeovers on the saw and in the booth goes by color, and by wood within that" {
  set_time_limit(120s)
  jobs = List.filled_by(200, i => Job {
    name: "job",
    route: [
      Step { machine: "saw", duration: 10, kind: woods[i % 2] },
      Step { machine: "sander", duration: 8 },
      Step { machine: "booth", duration: 10, kind: colors[i % 5] },
    ],
  })

  expect jobshop.solve(Shop.new(jobs, color_changeovers() + wood_changeovers)).finish <= 2_192
}

test "a line in which every tenth piece dries for a day paints those first" {
  set_time_limit(120s)
  var jobs = copy packed(paint_line(100), i => if i % 10 == 9 { 1_440 } else { 30 }).jobs
  for edit job in jobs { job.route[2].kind = "" }
  expect jobshop.solve(Shop.new(jobs)).finish <= 1_740
}

test "so does a booth and a sander, where every other piece is slow to dry" {
  set_time_limit(120s)
  jobs = List.filled_by(100, i => Job {
    name: "job",
    route: [
      Step { machine: "booth", duration: 10, drying: i % 2 * 500 },
      Step { machine: "sander", duration: 1 },
    ],
  })

  expect jobshop.solve(Shop.new(jobs)).finish <= 1_052
}

test "with colors, a line goes through them for the slow-drying pieces and again for the others" {
  set_time_limit(120s)
  expect jobshop.solve(packed(paint_line(200), i => i % 2 * 1_400)).finish <= 3_597
}
