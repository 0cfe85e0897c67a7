// Shops in which some jobs are released only after the first schedule has done all the others.
import random

import jobshop { Changeover, Job, MachineState, Options, Schedule, Shop, Step }

import ./helpers { booth, clear, job, painting, red_and_white, sander, saw }
import ./lines { colors, paint_line }

// When the jobs that are released before `cut` are all done.
fn done_before(schedule: Schedule, cut: Int) -> Int {
  ends = List.filled_by(schedule.starts.size, id => {
    if schedule.shop.job_of(id).release < cut { schedule.end(id) } else { 0 }
  })

  ends.max() else 0
}

// The paint line of 30 jobs, and one small job that's released later.
fn line_and_small_job(release: Int) -> Shop {
  today = paint_line(30)
  small = job([saw(5), sander(5), booth(5, "white")], release)
  Shop.new(today.jobs + [small], today.changeovers)
}

// The paint line of 30 jobs, and the same again a day later.
fn two_days(first_release: Int) -> Shop {
  line = paint_line(30)
  jobs = [first_release, first_release + 1_440].flat_map(release => line.jobs.map(each => Job {
    ..each,
    release,
  }))

  Shop.new(jobs, line.changeovers)
}

test "one small job tomorrow doesn't spoil today's schedule" {
  set_time_limit(120s)
  schedule = jobshop.solve(line_and_small_job(1_440))
  expect schedule.finish == 1_455 and done_before(schedule, 1_440) <= 628
}

test "nor does a second day's work" {
  set_time_limit(120s)
  schedule = jobshop.solve(two_days(0))
  expect schedule.finish <= 2_085 and done_before(schedule, 1_440) <= 628
}

test "improving leaves today's jobs as they are, if a small job tomorrow decides the finish" {
  first = Schedule.first(line_and_small_job(1_440))
  expect first.finish == 1_455 and done_before(first, 1_440) == 938

  var improved = copy first
  improved.improve()
  expect improved.sequences == first.sequences and improved.starts == first.starts
}

test "a job is late if it's released just as the first schedule has done the others" {
  set_time_limit(120s)
  schedule = jobshop.solve(line_and_small_job(938))
  expect schedule.finish == 953 and done_before(schedule, 938) <= 628
}

test "if it's released any sooner, only the finish counts" {
  set_time_limit(120s)
  expect done_before(jobshop.solve(line_and_small_job(937)), 937) == 938
}

test "two days get the same schedule whenever the clock started" {
  set_time_limit(120s)
  shift = 1_800_000_000
  from_zero = jobshop.solve(two_days(0))
  shifted = jobshop.solve(two_days(shift))
  expect shifted.sequences == from_zero.sequences
  expect shifted.starts == from_zero.starts.map(start => start + shift)
}

// Up to six days of the paint line's jobs, listed in any order. Some have other routes, or dry. A
// day starts at least `gap` after the first schedule has done the last. Returns those times too.
fn drawn_days(seed: Int, has_changeovers: Bool, gap: Int) -> (Shop, List<Int>) {
  var rng = random.new(seed), jobs = List<Job>(), cuts = List<Int>(), start = 0
  line = paint_line(100)
  changeovers = if has_changeovers { line.changeovers } else { [] }
  states = [MachineState { machine: "booth", free_at: rng.below(50), set_up_for: "blue" }]
  for day in 0..rng.between(2, 6) {
    if day > 0 { cuts.push(start) }
    var added = rng.sample(line.jobs, rng.between(1, 15))
    for edit job in added {
      job.release = start + rng.below(2) * rng.below(30)
      if rng.chance(0.2) { rng.shuffle(edit job.route) }
      if rng.chance(0.2) { job.route[0].drying = rng.below(100) }
    }

    // The earlier jobs keep their order, which settles ties in the first schedule.
    for job in added { jobs.insert(rng.below(jobs.size + 1), job) }
    start = Schedule.first(Shop.new(jobs, changeovers, states)).finish + gap
  }

  (Shop.new(jobs, changeovers, states), cuts)
}

// With time for any changeover between the days, nothing is gained by making one of them late.
test "every day is done at most 5% later than it would be with the later ones left out" {
  set_time_limit(120s)
  seed = each(0..25)
  (has_changeovers, gap) = each((true, 61), (false, 1))
  (shop, cuts) = drawn_days(seed, has_changeovers, gap)
  options = Options { max_steps: 2_000, seed }
  schedule = jobshop.solve(shop, options)
  for cut in cuts {
    early = Shop.new(shop.jobs.filter(job => job.release < cut), shop.changeovers, shop.states)
    expect 100 * done_before(schedule, cut) <= 105 * jobshop.solve(early, options).finish
  }
}

test "a search of 0 steps changes nothing, and improving only counts the finish" {
  (shop, _) = drawn_days(each(0..10), true, 61)
  first = Schedule.first(shop)
  expect jobshop.solve(shop, Options { max_steps: 0 }).sequences == first.sequences

  var improved = copy first
  improved.improve(Options { max_steps: 500 })
  expect improved.finish < first.finish or improved.sequences == first.sequences
}

test "the finish comes first, so a job is held over if it saves a changeover tomorrow" {
  jobs = [painting(10, "clear"), painting(10, "red", 100), painting(10, "white", 100)]
  schedule = jobshop.solve(Shop.new(jobs, red_and_white(back: 60) + [clear]))
  expect schedule.finish == 130 and schedule.starts[0] == 110
}

test "a day ends on the color that the next one needs, even if that's not the last" {
  [first, second] = each(["red", "white"], ["white", "red"])
  jobs = [
    painting(10, "red"),
    painting(10, "white"),
    painting(10, second, 81),
    painting(10, first, 1_000),
  ]
  expect done_before(jobshop.solve(Shop.new(jobs, red_and_white(back: 60) + [clear])), 1_000) == 91
}

test "a day ends on the color that a job soon after needs, and is otherwise still in order" {
  set_time_limit(120s)
  line = paint_line(30)
  to_gold =
    colors.map(from => Changeover { from, to: "gold", time: if from == "red" { 0 } else { 900 } })
  shop = Shop.new(line.jobs + [painting(10, "gold", 1_000)], line.changeovers + to_gold)
  schedule = jobshop.solve(shop)

  // Ending on red takes a changeover of 60 in place of one of 15, so 599 becomes 644.
  expect schedule.finish == 1_010 and done_before(schedule, 1_000) <= 676
}

// A few short jobs for each day, with changeovers that are often longer than the gaps between days.
fn crowded_days(seed: Int, day_count: Size, most_jobs: Size) -> (Shop, List<Int>) {
  var rng = random.new(seed), jobs = List<Job>(), cuts = List<Int>(), release = 0
  changeovers = List.filled_by(9, at => Changeover {
    from: "k{at / 3}",
    to: "k{at % 3}",
    time: if at / 3 == at % 3 { 0 } else if rng.chance(0.4) { 60 } else { rng.below(15) },
  })

  for day in 0..day_count {
    if day > 0 { cuts.push(release) }
    for _ in 0..rng.between(1, most_jobs) {
      route = List.filled_by(rng.between(1, 2), _ => {
        machine = rng.below(3)
        kind: Text = if machine < 2 { "k{rng.below(3)}" } else { "" }
        Step { machine: "m{machine}", duration: rng.between(1, 20), kind }
      })

      jobs.push(Job { name: "job", route, release })
    }

    release = Schedule.first(Shop.new(jobs, changeovers)).finish + 1 + rng.below(2) * rng.below(60)
  }

  (Shop.new(jobs, changeovers), cuts)
}

// Whether the operations with no end yet can start from `now` on, and end by their jobs' limits. It
// tries every order of starting them.
fn can_meet(shop: Shop, limits: [Int], ends: [Int?], lasts: [Size?], now: Int) -> Bool {
  waiting = List.filled_by(ends.size, id => id).filter(id => ends[id] is none)
  if waiting.any(id => now > limits[shop.operations[id].job]) { return false }

  for id in waiting {
    operation = shop.operations[id]
    var start = if operation.step == 0 {
      shop.job_of(id).release
    } else {
      ends[id - 1] else continue
    }

    if lasts[operation.machine] is some(last) {
      start = max(start, (ends[last] else panic("it has run")) + shop.changeover(last, id))
    }

    if start < now or start + operation.duration > limits[operation.job] { continue }
    var next_ends = copy ends, next_lasts = copy lasts
    next_ends[id] = start + operation.duration
    next_lasts[operation.machine] = id
    if can_meet(shop, limits, next_ends, next_lasts, start) { return true }
  }

  waiting.is_empty()
}

fn has_schedule(shop: Shop, limits: [Int]) -> Bool {
  ends = List<Int?>.filled(shop.operations.size, none)
  can_meet(shop, limits, ends, List<Size?>.filled(shop.machines.size, none), 0)
}

test "in small shops, a day is over 5% late only if no schedule with that finish avoids it" {
  set_time_limit(120s)
  (day_count, most_jobs) = each((2, 3), (3, 2), (6, 1))
  options = Options { max_steps: 3_000 }
  var clashes = 0
  for seed in 0..400 {
    (shop, cuts) = crowded_days(seed, day_count, most_jobs)
    schedule = jobshop.solve(shop, options)
    var limits = shop.jobs.map(_ => schedule.finish), is_late = false
    for cut in cuts {
      early = shop.jobs.filter(job => job.release < cut)
      limit = jobshop.solve(Shop.new(early, shop.changeovers), options).finish * 105 / 100
      for job in 0..early.size { limits[job] = min(limits[job], limit) }
      if done_before(schedule, cut) > limit { is_late = true }
    }

    expect has_schedule(shop, limits) == not is_late
    if is_late { clashes += 1 }
  }

  expect clashes > 0
}
