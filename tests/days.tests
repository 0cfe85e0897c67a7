// Shops in which some jobs are released only after the first schedule has done all the others.
import random

import jobshop { Job, MachineState, Options, Schedule, Shop, Step }

import ./lines { paint_line }

// When the jobs that are released before `cut` are all done.
fn done_before(schedule: Schedule, cut: Int) -> Int {
  ends = List.filled_by(schedule.starts.size, id => {
    if schedule.shop.job_of(id).release < cut { schedule.end(id) } else { 0 }
  })

  ends.max() else 0
}

test "one small job tomorrow doesn't spoil today's plan" {
  set_time_limit(120s)
  today = paint_line(30)
  route = today.jobs[0].route.map(step => Step { ..step, duration: 5 })
  small = Job { name: "small", route, release: 1_440 }
  schedule = jobshop.solve(Shop.new(today.jobs + [small], today.changeovers))
  expect schedule.finish == 1_455 and done_before(schedule, 1_440) <= 628
}

test "nor does a second day's work" {
  set_time_limit(120s)
  today = paint_line(30)
  tomorrow = today.jobs.map(job => Job { ..job, release: 1_440 })
  schedule = jobshop.solve(Shop.new(today.jobs + tomorrow, today.changeovers))
  expect schedule.finish <= 2_085 and done_before(schedule, 1_440) <= 628
}

// Up to six days of the paint line's jobs, listed in any order. Some have other routes, or dry. A
// day starts at least `gap` after the first schedule has done the last. Returns those times too.
fn drawn_days(seed: Int, has_changeovers: Bool, gap: Int) -> (Shop, List<Int>) {
  var rng = random.new(seed), jobs = List<Job>(), cuts = List<Int>(), start = 0
  line = paint_line(100)
  changeovers = if has_changeovers { line.changeovers } else { [] }
  states = [MachineState { machine: "booth", free_at: rng.below(50), set_up_for: "blue" }]
  for day in 0..rng.between(2, 6) {
    if day > 0 { cuts.push(start) }
    var added = rng.sample(line.jobs, rng.between(1, 15))
    for edit job in added {
      job.release = start + rng.below(2) * rng.below(30)
      if rng.chance(0.2) { rng.shuffle(edit job.route) }
      if rng.chance(0.2) { job.route[0].drying = rng.below(100) }
    }

    // The earlier jobs keep their order, which settles ties in the first schedule.
    for job in added { jobs.insert(rng.below(jobs.size + 1), job) }
    start = Schedule.first(Shop.new(jobs, changeovers, states)).finish + gap
  }

  (Shop.new(jobs, changeovers, states), cuts)
}

// With time for any changeover between the days, nothing is gained by making one of them late.
test "every day is done at most 5% later than it would be with the later ones left out" {
  set_time_limit(120s)
  seed = each(0..25)
  (has_changeovers, gap) = each((true, 61), (false, 1))
  (shop, cuts) = drawn_days(seed, has_changeovers, gap)
  options = Options { max_steps: 2_000, seed }
  schedule = jobshop.solve(shop, options)
  for cut in cuts {
    early = Shop.new(shop.jobs.filter(job => job.release < cut), shop.changeovers, shop.states)
    expect 100 * done_before(schedule, cut) <= 105 * jobshop.solve(early, options).finish
  }
}

test "a search of 0 steps changes nothing, and improving only counts the finish" {
  (shop, _) = drawn_days(each(0..10), true, 61)
  first = Schedule.first(shop)
  expect jobshop.solve(shop, Options { max_steps: 0 }).sequences == first.sequences

  var improved = copy first
  improved.improve(Options { max_steps: 500 })
  expect improved.finish < first.finish or improved.sequences == first.sequences
}
