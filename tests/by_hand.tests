// Long lines that a planner can put in order by hand. Each limit is 5% over the planner's finish.
import jobshop { Changeover, Job, Schedule, Shop, Step }

import ./helpers { shop_left }
import ./lines { as_listed, paint_line }

// The first half of the jobs are slow to saw, and the second half are slow to sand.
fn two_products(job_count: Size) -> Shop {
  Shop.new(List.filled_by(job_count, i => {
    (saw, sander) = if i < job_count / 2 { (30, 5) } else { (5, 29) }
    Job {
      name: "job",
      route: [Step { machine: "saw", duration: saw }, Step { machine: "sander", duration: sander }],
    }
  }))
}

test "a line of two products starts with the one that's quick to saw" {
  set_time_limit(120s)
  (job_count, limit) = each((30, 556), (200, 3_680))
  shop = two_products(job_count)
  expect jobshop.solve(shop).finish <= limit

  var own = as_listed(shop)
  own.improve()
  expect own.finish <= limit
}

test "solving what's left of that line keeps a good order" {
  set_time_limit(120s)
  shop = two_products(60)
  by_hand = Schedule.new(shop, as_listed(shop).sequences.map(ids => ids[30..] + ids[..30]))
  expect by_hand.finish == 1_055
  expect jobshop.solve(shop_left(by_hand.rest(1))).finish <= 1_107
}

test "a line with changeovers on the saw and in the booth goes by color, and by wood within that" {
  set_time_limit(120s)
  colors = ["white", "yellow", "red", "blue", "black"]
  jobs = List.filled_by(200, i => Job {
    name: "job",
    route: [
      Step { machine: "saw", duration: 10, kind: if i % 2 == 0 { "oak" } else { "pine" } },
      Step { machine: "sander", duration: 8 },
      Step { machine: "booth", duration: 10, kind: colors[i % 5] },
    ],
  })

  woods: List<Changeover> = [
    Changeover { from: "oak", to: "pine", time: 10 },
    Changeover { from: "pine", to: "oak", time: 10 },
  ]

  expect jobshop.solve(Shop.new(jobs, paint_line(0).changeovers + woods)).finish <= 2_192
}

// After the booth, job i dries for `drying(i)` and is then packed.
fn packed(line: Shop, drying: fn(Size) -> Int) -> List<Job> {
  var jobs = copy line.jobs
  for i in 0..jobs.size {
    jobs[i].route[2].drying = drying(i)
    jobs[i].route.push(Step { machine: "packing", duration: 5 })
  }

  jobs
}

test "a line in which every tenth piece dries for a day paints those first" {
  set_time_limit(120s)
  var jobs = packed(paint_line(100), i => if i % 10 == 9 { 1_440 } else { 30 })
  for edit job in jobs { job.route[2].kind = "" }
  expect jobshop.solve(Shop.new(jobs)).finish <= 1_740
}

test "so does a booth and a sander, where every other piece is slow to dry" {
  set_time_limit(120s)
  jobs = List.filled_by(100, i => Job {
    name: "job",
    route: [
      Step { machine: "booth", duration: 10, drying: i % 2 * 500 },
      Step { machine: "sander", duration: 1 },
    ],
  })

  expect jobshop.solve(Shop.new(jobs)).finish <= 1_052
}

test "with colors, a line goes through them for the slow-drying pieces and again for the others" {
  set_time_limit(120s)
  line = paint_line(200)
  expect jobshop.solve(Shop.new(packed(line, i => i % 2 * 1_400), line.changeovers)).finish <= 3_597
}
