// A tabu search. Each step reverses the most promising pair of neighbors on the critical chain,
// even if that makes things worse for now, and forbids putting them back for a while.
// Where there are changeovers, a second search moves whole batches, and the two share their best.
// Early on, it also draws orders for all the jobs, and carries on from any that beats its best.
import random

import ./batches { Mover }
import ./network { Network, Pair }
import ./orders
import ./sequences { Sequence, waits_in }
import ./shop { Shop }
import ./waits { order_or_circle }

// `max_steps` limits the swaps that the search makes, and with them its tries at moving a batch and
// at ordering the jobs. The same options always give the same result, and another seed gives a
// different search.
pub data Options { max_steps: Size = 100_000, seed: Int = 0 }

// A swap can't be undone for a random number of steps in this range.
const shortest_ban = 6
const longest_ban = 12

// After this many steps with no new best, the search goes back to the best schedule, and leaves it
// by a few random swaps.
const patience = 5_000
const random_swaps = 10

// If no swap can be made from the best, every step tries a batch, up to this many times.
const dead_end_tries = 1_000

// The search draws an order for the jobs once in this many steps, until it has drawn `most_orders`.
const steps_per_order = 100
const most_orders = 200

type Search {
  current: Network,
  best: Network,
  rng: random.Rng,
  // The step at which each pair may be reversed again.
  bans: Map<Pair, Int> = Map(),
  // This is 0 only while `current` is the best.
  steps_from_best: Int = 0,
  // How many of the next steps are random.
  random_left: Int = 0,
  mover: Mover,
  // How many times it has tried to move a batch since it found the best.
  tries_from_best: Int = 0,
  order_rng: random.Rng,
}

// Candidates that have an estimate are tried first, lowest first, and then the rest in random
// order.
data Candidate { pair: Pair, estimate: Int?, tie_break: u64 }

// Returns the best network that it finds, which is `start` unless another finishes earlier.
pub fn best_from(start: Network, options: Options) -> Network {
  claim result.finish <= start.finish and identical(result.shop, start.shop)
  claim never panics

  var search = Search.new(start, options.seed)
  for step in 0..options.max_steps {
    invariant search.is_for(start.shop)
    invariant search.best.finish <= start.finish and search.steps_from_best <= step + 1
    invariant search.tries_from_best <= step

    if search.advance(step) {
      if (step + 1) % steps_per_try(start.shop) == 0 { search.try_batch() }
    } else if search.may_leave_dead_end() {
      search.try_batch()
    } else {
      break
    }

    if (step + 1) % steps_per_order == 0 and step < most_orders * steps_per_order {
      search.try_order()
    }
  }

  search.best
}

// A try at moving a batch costs as much as dozens of swaps, and more the more machines there are.
// At this rate, the tries take less time than the swaps.
fn steps_per_try(shop: Shop) -> Int { min(50 + shop.machines.size, 150) }

fn Search.new(start: Network, seed: Int) -> Search {
  mover = Mover.new(start.shop, start.sequences(), random.stream(seed, 1))
  order_rng = random.stream(seed, 2)
  Search { current: start, best: start, rng: random.new(seed), mover, order_rng }
}

// Takes a step, and then keeps a new best or goes back to the old one. Returns false if there's
// no swap to make from the best.
fn Search.advance(edit self, step: Size) -> Bool {
  has_moved = @take_step(step)
  if not has_moved and @steps_from_best == 0 { return false }

  @steps_from_best += 1
  if @random_left > 0 { @random_left -= 1 }
  if @current.finish < @best.finish {
    @keep_as_best()
  } else if not has_moved or @steps_from_best == patience {
    @current = @best
    @bans.clear()
    @steps_from_best = 0
    @random_left = random_swaps
  }

  true
}

fn Search.keep_as_best(edit self) {
  @best = @current
  @steps_from_best = 0
  @tries_from_best = 0
}

// Whether it's worth trying to move a batch, when every swap on the best's chain is a circular
// wait. If that chain has no pair and no first changeover on a machine with batches, no schedule
// can avoid it.
fn Search.may_leave_dead_end(self) -> Bool {
  shop = @best.shop
  ids = @best.critical_pairs().map(pair => pair.first) + @best.critical_openers()
  @tries_from_best < dead_end_tries
    and ids.any(id => shop.batch_machines.has(shop.operations[id].machine))
}

// Tries to move a batch. The swaps carry on from the mover's plan if it beats the best, or if both
// searches have run dry, since a plan that's a little worse may be just a few swaps from better.
fn Search.try_batch(edit self) {
  proved require @is_for(@best.shop) and @tries_from_best < Int.max_value()
  claim @is_for(old @best.shop) and @best.finish <= old @best.finish
  claim @steps_from_best <= max(old @steps_from_best, 1)
    and @tries_from_best <= max(old @tries_from_best + 1, 0)
  claim never panics

  if @best.shop.batch_machines.is_empty() { return }
  @mover.try_move()
  @tries_from_best += 1

  has_run_dry = @mover.is_stale() and @tries_from_best >= batches.patience
  if @mover.plan.finish < @best.finish or has_run_dry { @take_plan(@mover.plan.sequences) }
  if @mover.is_stale() { @mover.restart(@best.sequences()) }
}

// Draws an order for the jobs, and carries on from its plan if that beats the best.
fn Search.try_order(edit self) {
  proved require @is_for(@best.shop)
  claim @is_for(old @best.shop) and @best.finish <= old @best.finish
  claim @steps_from_best <= max(old @steps_from_best, 1)
    and @tries_from_best <= max(old @tries_from_best, 0)
  claim never panics

  plan = orders.draw_plan(@best.shop, @best.finish - 1, edit @order_rng) else return
  @take_plan(plan.sequences)
  @mover.restart(@best.sequences())
}

// A plan isn't proved to be a schedule, so it's checked here as a user's sequences would be.
fn Search.take_plan(edit self, sequences: [Sequence]) {
  shop = @best.shop
  waits = waits_in(shop, sequences) catch _ { return }
  :order(order) = order_or_circle(waits) else return
  proof network.sequences_are_in_line(shop, sequences, waits, order)
  @current = Network.new(shop, waits, order)
  @bans.clear()

  // The plan may be worse than the best, and 0 would say that it is the best. If it had no swap,
  // `advance` would then report a dead end, when it should go back to the best.
  @steps_from_best = 1
  @random_left = 0
  if @current.finish < @best.finish { @keep_as_best() }
}

// Returns false if no pair on the chain can be reversed.
fn Search.take_step(edit self, step: Size) -> Bool {
  claim identical(@current.shop, old @current.shop) and identical(@best, old @best)
  claim identical(@mover, old @mover)
  claim @steps_from_best == old @steps_from_best and @tries_from_best == old @tries_from_best
  claim never panics

  @bans.retain((_, until) => until > step)
  pairs = @current.critical_pairs()
  var candidates = List<Candidate>()
  for at, pair in pairs {
    estimate = if @random_left > 0 { none } else { @estimate_if_allowed(pairs, at) }
    candidates.push(Candidate { pair, estimate, tie_break: @rng.next() })
  }

  // Nearly all of them can turn out to be circular waits, so finding the next has to be cheap.
  var untried = Heap.of(candidates, goes_before)
  while untried.pop(goes_before) is some(next) {
    decreases untried.size
    invariant every candidate in untried.items() { @current.has_pair(candidate.pair) }

    pair = next.pair
    if not @current.reverse(pair) { continue }
    ban = @rng.between(shortest_ban, longest_ban)
    @bans[Pair { first: pair.second, second: pair.first }] = step + 1 + ban
    return true
  }

  false
}

fn goes_before(a: Candidate, b: Candidate) -> Bool { priority(a) < priority(b) }

fn priority(candidate: Candidate) -> (Int, u64) {
  (candidate.estimate else Int.max_value(), candidate.tie_break)
}

fn Search.estimate_if_allowed(self, pairs: [Pair], at: Size) -> Int? {
  proved require at < pairs.size and @current.has_pair(pairs[at])

  estimate = @current.estimate(pairs[at])

  // A ban is lifted for a swap that may beat the best schedule so far.
  if estimate >= @best.finish and @bans.has(pairs[at]) { return none }

  // Shuffling the middle of one machine's run leaves the chain just as long, unless changeovers
  // differ. Such swaps look better than any that's uphill, so they could use up the whole search.
  if estimate == @current.finish and is_inside_run(pairs, at) { return none }
  estimate
}

// Whether the chain stays on the pair's machine both before it and after it.
fn is_inside_run(pairs: [Pair], at: Size) -> Bool {
  0 < at < pairs.size - 1
    and pairs[at - 1].first == pairs[at].second
    and pairs[at + 1].second == pairs[at].first
}

spec fn Search.is_for(self, shop: Frozen<Shop>) -> Bool {
  identical(@current.shop, shop) and identical(@best.shop, shop) and identical(@mover.shop, shop)
}
