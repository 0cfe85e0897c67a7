import ./network { network_of }
import ./samples { SmallShop }
import ./schedule { Schedule }
import ./shop { Changeover, Job, Step, max_total_time }
import /tests/lines { as_listed }

fn improved(shop: Shop, max_steps: Size, seed: Int = 0) -> Schedule {
  var schedule = Schedule.first(shop)
  schedule.improve(Options { max_steps, seed })
  schedule
}

test "one step reverses the pair that delays the finish" {
  var schedule = Schedule.new(samples.crossing_jobs(), [[0, 3], [1, 2]])
  schedule.improve(Options { max_steps: 0 })
  expect schedule.finish == 15
  schedule.improve(Options { max_steps: 1 })
  expect schedule.sequences == [[0, 3], [2, 1]] and schedule.finish == 7
}

test "it stops when the only swap on the chain is a circular wait" {
  route: List<Step> = [
    Step { machine: "booth", duration: 1, kind: "red" },
    Step { machine: "oven", duration: 1 },
    Step { machine: "booth", duration: 1, kind: "white" },
  ]

  shop = Shop.new([Job { name: "sign", route }], [Changeover { from: "red", to: "white", time: 9 }])
  schedule = improved(shop, 1 << 50)
  expect schedule.sequences == [[0, 2], [1]] and schedule.finish == 11
}

test "more steps never give a later finish" (small: SmallShop, steps: u8, seed: Int) {
  shop = small.shop()
  expect improved(shop, Int(steps) + 20, seed).finish <= improved(shop, steps, seed).finish
}

test "a seed repeats its search, and another seed can find something else" {
  shops = List.filled_by(4, seed => samples.busy_shop(seed, 10, 5))
  expect shops.all(shop => improved(shop, 300, 7).sequences == improved(shop, 300, 7).sequences)
  expect shops.any(shop => improved(shop, 300, 7).sequences != improved(shop, 300, 8).sequences)
}

test "the longest work that a shop accepts doesn't overflow" {
  time = max_total_time / 8
  saw = Step { machine: "saw", duration: time }
  jobs: List<Job> = [Job { name: "a", route: [saw, saw] }, Job { name: "b", route: [saw, saw] }]
  expect improved(Shop.new(jobs, [Changeover { from: "", to: "", time }]), 100).finish == 7 * time
}

test "a shop without changeovers is searched by swaps, and an order in every 100 steps" {
  shop = Shop.new(samples.busy_shop(each(0..3), 10, 5).jobs)
  var search = search_from(Schedule.first(shop))
  for step in 0..1_000 {
    expect search.advance(step)
    if step % 100 == 99 { search.try_order() }
  }

  expect improved(shop, 1_000).sequences == search.best.sequences()
}

// The tests below watch single steps, since a broken rule often costs too little on average for the
// tests of quality to notice.

fn search_from(schedule: Schedule) -> Search { Search.new(network_of(schedule), 0) }

fn busy_search(seed: Int) -> Search { search_from(Schedule.first(samples.busy_shop(seed, 8, 5))) }

// Takes a step, and returns the pair that it reversed, unless it went back to the best.
fn Search.watch(edit self, step: Int) -> Pair? {
  before = copy @current
  expect @advance(step)
  sequences = @current.sequences()
  before.critical_pairs().first_where(pair => {
    var tried = copy before
    tried.reverse(pair) and tried.sequences() == sequences
  })
}

// The lowest estimate of the swaps that are allowed and possible.
fn Search.lowest_estimate(self) -> Int? {
  pairs = @current.critical_pairs()
  estimates = List.filled_by(pairs.size, at => {
    var tried = copy @current
    if tried.reverse(pairs[at]) { @estimate_if_allowed(pairs, at) } else { none }
  })

  estimates.filter_map(estimate => estimate).min()
}

// Takes a step, and returns whether it passed over a swap that looked better.
fn Search.strays(edit self, step: Int) -> Bool {
  @bans.retain((_, until) => until > step)
  before = copy @current
  lowest = @lowest_estimate()
  pair = @watch(step) else panic("a busy shop always has a swap")
  lowest is some(estimate) and before.estimate(pair) != estimate
}

test "each step takes the allowed swap that looks best" {
  var search = busy_search(each(0..5))
  for step in 0..200 { expect not search.strays(step) }
}

test "undoing a swap is banned for 6 to 12 steps, and then allowed again" {
  var search = busy_search(each(0..5)), made_at = Map<Pair, Int>()
  for step in 0..200 {
    pair = search.watch(step) else panic("a busy shop always has a swap")
    made_at[Pair { first: pair.second, second: pair.first }] = step
    for undo, made in made_at {
      if step - made <= 6 { expect search.bans.has(undo) }
      if step - made > 12 { expect not search.bans.has(undo) }
    }
  }
}

test "a banned swap is allowed only if it may beat the best" {
  var search = search_from(Schedule.new(samples.crossing_jobs(), [[0, 3], [1, 2]]))
  pairs = search.current.critical_pairs()
  search.bans[pairs[0]] = 10
  expect search.estimate_if_allowed(pairs, 0) == 7

  search.best = network_of(Schedule.new(samples.crossing_jobs(), [[0, 3], [2, 1]]))
  expect search.estimate_if_allowed(pairs, 0) is none
  search.bans.clear()
  expect search.estimate_if_allowed(pairs, 0) == 7
}

// The estimates for a booth that paints four things in turn, from the last pair to the first.
fn booth_estimates(changeovers: [Changeover]) -> List<Int?> {
  jobs = ["a", "b", "c", "d"].map(kind => Job {
    name: kind,
    route: [Step { machine: "booth", duration: 1, kind }],
  })

  listed = jobs.map(job => Changeover { from: job.name, to: job.name, time: 0 })
  search = search_from(Schedule.new(Shop.new(jobs, listed + changeovers), [[0, 1, 2, 3]]))
  pairs = search.current.critical_pairs()
  List.filled_by(pairs.size, at => search.estimate_if_allowed(pairs, at))
}

test "a swap in the middle of a run is put off, unless changeovers make it matter" {
  expect booth_estimates([]) == [4, none, 4]
  expect booth_estimates([Changeover { from: "b", to: "c", time: 5 }]) == [4, 4, 4]
  expect booth_estimates([Changeover { from: "c", to: "b", time: 5 }]) == [4, 9, 4]
}

test "after 5,000 steps with no new best, it goes back to the best and leaves it at random" {
  var search = busy_search(each(0..5)), step = 0, fruitless = 0
  while fruitless < 5_000 {
    best_finish = search.best.finish
    expect search.advance(step)
    step += 1
    fruitless = if search.best.finish < best_finish { 0 } else { fruitless + 1 }
    expect search.bans.is_empty() == (fruitless == 5_000)
  }

  expect search.current.sequences() == search.best.sequences()
  strayed = List.filled_by(50, later => search.strays(step + later))
  expect strayed[..10].has(true) and not strayed[10..].has(true)
}

test "at a dead end it goes back to the best, and it stops if that's a dead end too" {
  // The chain is all in one job here, so there's nothing to swap.
  long = Job {
    name: "long",
    route: [Step { machine: "saw", duration: 1 }, Step { machine: "drill", duration: 9 }],
  }

  short = Job { name: "short", route: [Step { machine: "saw", duration: 1 }] }
  shop = Shop.new([long, short])
  var search = search_from(Schedule.new(shop, [[0, 2], [1]]))
  search.steps_from_best = 3
  expect search.advance(3) and search.random_left > 0
  expect not search.advance(4)
}

test "the swaps carry on from a plan that beats the best, or once both searches have run dry" {
  var search = busy_search(each(0..5)), new_bests = 0, dry_runs = 0
  for _ in 0..2_000 {
    var before = copy search
    before.mover.try_move()
    plan = before.mover.plan
    search.try_batch()

    if plan.finish < before.best.finish {
      expect search.best.sequences() == plan.sequences and search.tries_from_best == 0
      expect search.current.sequences() == plan.sequences and search.steps_from_best == 0
      new_bests += 1
    } else if before.mover.is_stale() {
      expect search.current.sequences() == plan.sequences and search.steps_from_best > 0
      expect search.mover.plan.sequences == before.best.sequences()
      dry_runs += 1
    } else {
      expect search.current.sequences() == before.current.sequences()
    }
  }

  expect new_bests > 0 and dry_runs > 0
}

test "swaps that have just found a new best aren't interrupted by a worse plan" {
  var search = search_from(improved(samples.busy_shop(0, 8, 5), 10_000))
  sequences = search.current.sequences()
  for _ in 0..500 {
    search.tries_from_best = 0
    search.try_batch()
    expect search.current.sequences() == sequences
  }
}

test "the search carries on from an order only if it beats the best" {
  shop = samples.busy_shop(each(0..5), 8, 5)
  listed = as_listed(shop)
  var search = search_from(listed)
  for _ in 0..50 {
    before = copy search
    search.try_order()
    if search.best.finish < before.best.finish {
      expect search.current.sequences() == search.best.sequences()
      expect search.mover.plan.sequences == search.best.sequences()
    } else {
      expect search.current.sequences() == before.current.sequences()
    }
  }

  expect search.best.finish < listed.finish
}

// A sign is painted red and then white, which takes a changeover, and another job uses `machine`.
fn search_beside_sign(machine: Str) -> Search {
  route = ["red", "white"].map(kind => Step { machine: "booth", duration: 1, kind })
  other = Job { name: "other", route: [Step { machine, duration: 0, kind: "red" }] }
  shop = Shop.new(
    [other, Job { name: "sign", route }],
    [Changeover { from: "red", to: "white", time: 9 }],
  )
  search_from(as_listed(shop))
}

test "at a dead end it tries 1,000 batches, unless the chain's order can't be changed" {
  expect not search_beside_sign("sprayer").may_leave_dead_end()

  var search = search_beside_sign("booth")
  expect not search.advance(0)
  for _ in 0..1_000 {
    expect search.may_leave_dead_end()
    search.try_batch()
  }

  expect not search.may_leave_dead_end()
}
