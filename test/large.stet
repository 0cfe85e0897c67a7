// Schedules shops that are far larger than those in the other tests, in several shapes.
import random

import jobshop { Changeover, Job, Options, Schedule, Shop, Step }

const kind_count = 10

// Each job visits every machine once, in its own order, and dries for `drying` after each.
fn random_shop(job_count: Size, machine_count: Size, drying: Int) -> Shop {
  var rng = random.new(1), machines = List.filled_by(machine_count, machine => "m{machine}")
  var jobs = List<Job>(), changeovers = List<Changeover>()
  for job in 0..job_count {
    rng.shuffle(edit machines)
    kind = "k{rng.below(kind_count)}"
    route = machines.map(machine => Step { machine, duration: rng.between(1, 99), kind, drying })
    jobs.push(Job { name: "job {job}", route })
  }

  for from in 0..kind_count {
    for to in 0..kind_count {
      if from != to {
        changeovers.push(Changeover { from: "k{from}", to: "k{to}", time: rng.between(10, 40) })
      }
    }
  }

  Shop.new(jobs, changeovers)
}

// Returns how much time the search saved.
fn solve(job_count: Size, machine_count: Size, max_steps: Size, drying: Int = 0) -> Int {
  began = Clock.monotonic()
  var schedule = Schedule.first(random_shop(job_count, machine_count, drying))
  first_finish = schedule.finish
  schedule.improve(Options { max_steps })
  took = Clock.monotonic() - began
  Console.print("{job_count} by {machine_count}: {first_finish}, then {schedule.finish}, in {took}")

  if schedule.chain.sum(link => link.wait + link.changeover + link.drying + link.duration)
      != schedule.finish {
    panic("the chain doesn't add up to the finish")
  }

  first_finish - schedule.finish
}

// Plans again a third of the way through, and checks that the remaining sequences keep their times.
fn replan(job_count: Size, machine_count: Size, drying: Int = 0) {
  schedule = Schedule.first(random_shop(job_count, machine_count, drying))
  began = Clock.monotonic()
  rest = schedule.rest(schedule.finish / 3)
  var resumed = Schedule.new(Shop.new(rest.jobs, rest.changeovers, rest.states), rest.sequences)

  kept = Set.of(rest.kept)
  left = List.filled_by(schedule.starts.size, id => id).filter(id => not kept.has(id))
  if resumed.starts != left.map(id => schedule.starts[id]) { panic("the rest has other times") }

  resumed.improve(Options { max_steps: 150 })
  took = Clock.monotonic() - began
  Console.print("{job_count} by {machine_count}: {left.size} left, replanned in {took}")
}

// Spreads the jobs over days that are far apart, and checks that the first day gains on its own.
fn solve_days(job_count: Size, machine_count: Size, day_count: Size, max_steps: Size) {
  day = 1_000_000
  given = random_shop(job_count, machine_count, 0)
  jobs = List.filled_by(job_count, job => Job { ..given.jobs[job], release: job % day_count * day })
  shop = Shop.new(jobs, given.changeovers)

  began = Clock.monotonic()
  solved = jobshop.solve(shop, Options { max_steps })
  Console.print(
    "{job_count} by {machine_count} over {day_count} days, in {Clock.monotonic() - began}"
  )

  if first_day_end(solved, day) >= first_day_end(Schedule.first(shop), day) {
    panic("the first day wasn't improved")
  }
}

fn first_day_end(schedule: Schedule, day: Int) -> Int {
  ends = List.filled_by(schedule.starts.size, id => schedule.end(id))
  ends.filter(end => end < day).max() else panic("the first day has work")
}

fn main() {
  if solve(100, 20, 10_000) <= 0 { panic("2,000 operations weren't improved") }
  if solve(1_000, 100, 500) <= 0 { panic("100,000 operations weren't improved") }

  // In these two, the chain is the whole shop.
  _ = solve(5_000, 1, 100)
  if solve(1, 200_000, 100) != 0 { panic("one job has only one schedule") }

  replan(1_000, 100)
  replan(5_000, 1)
  replan(1, 200_000)

  if solve(1_000, 100, 500, drying: 300) <= 0 { panic("100,000 wet operations weren't improved") }
  replan(1_000, 100, drying: 300)
  replan(1, 200_000, drying: 300)

  solve_days(1_000, 100, 5, 500)
  solve_days(10_000, 3, 2_000, 500)
}
