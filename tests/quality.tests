// The search has no proof of how well it does, so these compare it with known best answers.
import random

import jobshop { Changeover, Job, MachineState, Options, Schedule, Sequence, Shop, Step }

// Each line is a job, as pairs of a machine and a duration.
fn benchmark(text: Str) -> Shop {
  Shop.new(text.lines().map(line => {
    words = line.words().list()
    route = List.filled_by(words.size / 2, at => Step {
      machine: words[2 * at],
      duration: words[2 * at + 1].to_int() else panic("a duration is a number"),
    })

    Job { name: "job", route }
  }))
}

test "it finds the best finish for Fisher and Thompson's 6 by 6" {
  shop = benchmark("""
    2 1  0 3  1 6   3 7   5 3   4 6
    1 8  2 5  4 10  5 10  0 10  3 4
    2 5  3 4  5 8   0 9   1 1   4 7
    1 5  0 5  2 5   3 3   4 8   5 9
    2 9  1 3  4 5   5 4   0 3   3 1
    1 3  3 3  5 9   0 10  4 4   2 1
    """)

  expect Schedule.first(shop).finish > 55
  expect jobshop.solve(shop, Options { max_steps: 2_000, seed: each(0..5) }).finish == 55
}

test "it finds the best finish for Lawrence's first 10 by 5" {
  shop = benchmark("""
    1 21  0 53  4 95  3 55  2 34
    0 21  3 52  4 16  2 26  1 71
    3 39  4 98  1 42  2 31  0 12
    1 77  0 55  4 79  2 66  3 77
    0 83  3 34  2 64  1 19  4 37
    1 54  2 43  4 79  0 92  3 62
    3 69  4 77  1 87  2 87  0 93
    2 38  0 60  1 41  3 24  4 83
    3 17  1 49  4 25  0 44  2 98
    4 77  3 79  2 43  1 75  0 96
    """)

  expect Schedule.first(shop).finish > 666
  expect jobshop.solve(shop, Options { max_steps: 2_000, seed: each(0..5) }).finish == 666
}

test "with no options, it searches for 100,000 steps" {
  expect Options {} == Options { max_steps: 100_000, seed: 0 }

  shop = shop_with_changeovers(0, 10, 5, 3)
  solved = jobshop.solve(shop)
  expect solved.finish < jobshop.solve(shop, Options { max_steps: 1_000 }).finish

  var improved = Schedule.first(shop)
  improved.improve()
  expect improved.sequences == solved.sequences
}

// Three jobs that each visit three machines, in their own order.
fn small_shop(seed: Int) -> Shop {
  var rng = random.new(seed)
  jobs = List.filled_by(3, job => {
    var machines = ["saw", "drill", "booth"]
    rng.shuffle(edit machines)
    route = machines.map(machine => Step { machine, duration: rng.between(1, 20), kind: "k{job}" })
    Job { name: "job", route }
  })

  Shop.new(jobs, List.filled_by(9, at => Changeover {
    from: "k{at / 3}",
    to: "k{at % 3}",
    time: rng.below(10),
  }))
}

fn best_of_all_sequences(shop: Shop) -> Int {
  orders = [[0, 1, 2], [0, 2, 1], [1, 0, 2], [1, 2, 0], [2, 0, 1], [2, 1, 0]]
  base = Schedule.first(shop).sequences
  var best = Int.max_value()
  for choice in 0..6 * 6 * 6 {
    picks = [choice % 6, choice / 6 % 6, choice / 36]
    sequences: List<Sequence> =
      List.filled_by(3, machine => orders[picks[machine]].map(at => base[machine][at]))
    schedule = Schedule.new(shop, sequences) catch :circular_wait(_) { continue }
    best = min(best, schedule.finish)
  }

  best
}

test "with changeovers, it does as well as trying every order" {
  shop = small_shop(each(0..40))
  expect jobshop.solve(shop, Options { max_steps: 1_000 }).finish == best_of_all_sequences(shop)
}

// Each job visits every machine in its own order, and the jobs take the kinds in turn.
fn shop_with_changeovers(seed: Int, job_count: Size, machine_count: Size, kinds: Size) -> Shop {
  var rng = random.new(seed), machines = List.filled_by(machine_count, machine => "m{machine}")
  jobs = List.filled_by(job_count, job => {
    rng.shuffle(edit machines)
    kind = "k{job % kinds}"
    route = machines.map(machine => Step { machine, duration: rng.between(1, 20), kind })
    Job { name: "job", route }
  })

  Shop.new(jobs, List.filled_by(kinds * kinds, at => Changeover {
    from: "k{at / kinds}",
    to: "k{at % kinds}",
    time: if at / kinds == at % kinds { 0 } else { rng.below(10) },
  }))
}

// Tries every way to place the operations that have no end yet, in the order that they start.
// Returns the earliest finish, or `best` if none is earlier.
fn exact_finish(
  shop: Shop,
  edit ends: List<Int?>,
  edit lasts: List<Size?>,
  now: Int,
  best: Int,
) -> Int {
  var finish = 0, job_work = List.filled(shop.jobs.size, now)
  var machine_work = List.filled(shop.machines.size, now)
  for id, operation in shop.operations {
    if ends[id] is some(end) {
      finish = max(finish, end)
      job_work[operation.job] = max(job_work[operation.job], end)
    } else {
      job_work[operation.job] += operation.duration
      machine_work[operation.machine] += operation.duration
      finish = max(finish, max(job_work[operation.job], machine_work[operation.machine]))
    }
  }

  if finish >= best or not ends.has(none) { return min(finish, best) }

  var found = best
  for id, operation in shop.operations {
    if ends[id] is not none { continue }
    release = shop.jobs[operation.job].release
    var start = if operation.step == 0 { release } else { ends[id - 1] else continue }
    if operation.step > 0 { start += shop.step_of(id - 1).drying }
    previous = lasts[operation.machine]
    if previous is some(last) {
      start = max(start, (ends[last] else panic("it has run")) + shop.changeover(last, id))
    } else {
      start = max(start, shop.free_at(operation.machine) + shop.first_changeover(id))
    }

    if start < now { continue }
    ends[id] = start + operation.duration
    lasts[operation.machine] = id
    found = exact_finish(shop, edit ends, edit lasts, start, found)
    ends[id] = none
    lasts[operation.machine] = previous
  }

  found
}

fn best_finish(shop: Shop) -> Int {
  var ends = List<Int?>.filled(shop.operations.size, none)
  var lasts = List<Size?>.filled(shop.machines.size, none)
  exact_finish(shop, edit ends, edit lasts, 0, Schedule.first(shop).finish)
}

test "the exact search agrees with trying every order" {
  shop = small_shop(each(0..10))
  expect best_finish(shop) == best_of_all_sequences(shop)
}

test "with changeovers and five to seven jobs, it finds the best finish" {
  (jobs, machines) = each((5, 3), (6, 2), (7, 1))
  shop = shop_with_changeovers(each(0..8), jobs, machines, jobs)
  expect jobshop.solve(shop, Options { max_steps: 3_000 }).finish == best_finish(shop)
}

// These shops are too large to solve exactly, so each limit is a little above the worst total that
// twenty different sets of search seeds gave. Lower a limit if the search gets better.
test "with changeovers and up to twenty jobs, it's no worse than it has been" {
  (jobs, machines, kinds, limit) = each((10, 5, 3, 3_010), (20, 5, 2, 5_140), (20, 10, 2, 6_060))
  finishes = List.filled_by(20, seed => {
    shop = shop_with_changeovers(seed, jobs, machines, kinds)
    jobshop.solve(shop, Options { max_steps: 3_000, seed }).finish
  })

  expect finishes.sum() <= limit
}

// A few short jobs, which may visit a machine twice. One or two of the three machines have
// changeovers, and many of those are far longer than the work.
fn shop_with_long_changeovers(seed: Int, is_in_progress: Bool = false) -> Shop {
  var rng = random.new(seed)
  booths = rng.between(1, 2)
  jobs = List.filled_by(rng.between(2, 4), _ => Job {
    name: "job",
    route: List.filled_by(rng.between(1, 3), _ => {
      machine = rng.below(3)
      kind: Text = if machine < booths { "k{rng.below(3)}" } else { "" }
      Step { machine: "m{machine}", duration: rng.between(1, 4), kind }
    }),
  })

  changeovers = List.filled_by(9, at => Changeover {
    from: "k{at / 3}",
    to: "k{at % 3}",
    time: if rng.chance(0.4) { 60 } else { rng.below(3) },
  })

  if not is_in_progress { return Shop.new(jobs, changeovers) }

  late_jobs = jobs.map(job => Job { ..job, release: rng.below(2) * rng.below(10) })
  Shop.new(late_jobs, changeovers, List.filled_by(3, machine => MachineState {
    machine: "m{machine}",
    free_at: rng.below(2) * rng.below(10),
    set_up_for: if machine < booths { "k{rng.below(3)}" } else { none },
  }))
}

fn can_swap_on_chain(schedule: Schedule) -> Bool {
  for at, link in schedule.chain {
    if link.waited_for is not :machine { continue }
    var tried = copy schedule
    tried.swap(schedule.chain[at - 1].operation, link.operation) catch :circular_wait(_) {
      continue
    }

    return true
  }

  false
}

test "where no swap on the chain is possible, it still finds the best finish" {
  is_in_progress = each(false, true)
  var dead_ends = 0, missed = List<Int>()
  for seed in 0..20_000 {
    shop = shop_with_long_changeovers(seed, is_in_progress)
    first = Schedule.first(shop)
    if can_swap_on_chain(first) { continue }
    best = best_finish(shop)
    if best < first.finish { dead_ends += 1 }
    if jobshop.solve(shop, Options { max_steps: 3_000 }).finish > best { missed.push(seed) }
  }

  expect dead_ends >= 20
  expect missed.size == 0
}

test "with releases and machine states, it finds the best finish of a few short jobs" {
  shop = shop_with_long_changeovers(each(0..200), is_in_progress: true)
  expect jobshop.solve(shop, Options { max_steps: 3_000 }).finish == best_finish(shop)
}

// The same shop, but about half of its steps have to dry.
fn with_drying(shop: Shop, seed: Int) -> Shop {
  var rng = random.stream(seed, 1), jobs = copy shop.jobs
  for edit job in jobs {
    for edit step in job.route { step.drying = rng.below(2) * rng.below(60) }
  }

  Shop.new(jobs, shop.changeovers, shop.states)
}

test "with drying, it finds the best finish of a few short jobs" {
  set_time_limit(120s)
  seed = each(0..200)
  shop = with_drying(shop_with_long_changeovers(seed, is_in_progress: seed % 2 == 1), seed)
  expect jobshop.solve(shop).finish == best_finish(shop)
}

test "with drying and no changeovers, it finds the best finish of four jobs" {
  seed = each(0..20)
  shop = with_drying(Shop.new(shop_with_changeovers(seed, 4, 3, 1).jobs), seed)
  expect jobshop.solve(shop, Options { max_steps: 3_000 }).finish == best_finish(shop)
}
