// A schedule, and the rules that every one of them keeps.
part laws, rest, rest_proof

import ./chain { Link, chain_to, is_tight, length_of }
import ./dispatch
import ./network { Network }
import ./search { Options }
import ./sequences {
  Sequence, SequenceError, are_waits_in, follows_in_job, follows_on_machine, is_circular_wait,
  is_complete, is_first_on_machine, no_circle_in_rank_order, waits_for, waits_in,
}
import ./shop {
  Changeover, Job, MachineState, OperationId, Shop, Step, allowances_fit, is_valid, max_total_time,
  remainder_is_valid,
}
import ./timing { are_earliest, dry_at, earliest_starts, end_of, ready_after }
import ./waits { Order, Waits, is_before, is_order, order_or_circle }

pub type Schedule {
  pub readonly shop: Frozen<Shop>,
  // There's one for each of `shop.machines`.
  pub readonly sequences: List<Sequence>,
  // There's one for each of `shop.operations`.
  pub readonly starts: List<Int>,
  // When the last operation ends, or 0 if there's no work.
  pub readonly finish: Int,
  // The critical chain, from time 0 to the finish. It's empty only if there's no work.
  pub readonly chain: List<Link>,
  waits: List<Waits>,
  internal readonly order: Order,
}
  claim is_complete(@shop, @sequences)
  claim is_feasible(@shop, @sequences, @starts)
  claim every id in 0..@starts.size { end_of(@shop, @starts, id) <= @finish }
  claim is_critical(@shop, @sequences, @starts, @finish, @chain)
  claim length_of(@chain) == @finish
  claim 0 <= @finish <= max_total_time
  claim are_waits_in(@shop, @sequences, @waits) and is_order(@waits, @order)
  claim are_earliest(@shop, @waits, @starts)

// Times the given sequences, starting each operation as early as they allow.
pub fn Schedule.new(take shop: Shop, take sequences: List<Sequence>) -> Schedule
    fails SequenceError {
  claim if succeeds {
    identical(result.shop, Frozen.of(old shop)) and result.sequences == old sequences
  }

  claim if fails :circular_wait(circle) { is_circular_wait(old shop, old sequences, circle) }
  claim if is_complete(old shop, old sequences) { succeeds or fails :circular_wait(_) }
  claim never panics
  claim terminates

  timed(Frozen.of(shop), sequences)
}

// Builds a schedule in one pass, with no search.
pub fn Schedule.first(take shop: Shop) -> Schedule {
  claim identical(result.shop, Frozen.of(old shop))
  claim never panics
  claim terminates

  sequences = dispatch.first_sequences(shop)
  Schedule.new(shop, sequences) catch e { panic("dispatching gave bad sequences: {e}") }
}

// This takes a shared shop, so that a swap doesn't have to copy it.
fn timed(take shop: Frozen<Shop>, take sequences: List<Sequence>) -> Schedule fails SequenceError {
  claim if succeeds {
    identical(result.shop, old shop) and result.sequences == old sequences
  }

  claim if fails :circular_wait(circle) { is_circular_wait(old shop, old sequences, circle) }
  claim if is_complete(old shop, old sequences) { succeeds or fails :circular_wait(_) }
  claim never panics

  waits = waits_in(shop, sequences)
  order = match take order_or_circle(waits) {
    :order(found) => found
    :circle(circle) => fail :circular_wait(circle)
  }

  starts = earliest_starts(shop, waits, order)
  ends = List.filled_by(starts.size, id => starts[id] + shop.operations[id].duration)
  var finish = 0, chain = List<Link>()
  if ends.find_max_by(end => end) is some(last) {
    finish = ends[last]
    chain = chain_to(shop, waits, order, starts, last)

    // The chain was found by following `waits`, and this restates it in terms of the sequences.
    prove every at in 1..chain.size {
      is_held_up_by(shop, sequences, starts, chain[at], chain[at - 1].operation)
    } by {
      spec id = chain[at].operation
      prove sequences[shop.operations[id].machine].has(id)
    }
  }

  Schedule { shop, sequences, starts, finish, chain, waits, order }
}

pub fn Schedule.end(self, id: OperationId) -> Int {
  require id < @starts.size
  claim result == @starts[id] + @shop.step_of(id).duration
  claim @starts[id] <= result <= @finish
  claim never panics

  @starts[id] + @shop.operations[id].duration
}

// Exchanges two operations that are next to each other on a machine, named in either order, and
// works out the times and the chain again. The new schedule may finish earlier or later.
pub fn Schedule.swap(edit self, a: OperationId, b: OperationId) fails SequenceError {
  spec wanted = exchanged(old @sequences, a, b)
  spec are_neighbors =
    follows_on_machine(old @sequences, a, b) or follows_on_machine(old @sequences, b, a)

  claim if succeeds { @sequences == wanted and identical(@shop, old @shop) }
  claim if fails { identical(self, old self) }
  claim if are_neighbors { succeeds or fails :circular_wait(_) } else { fails :not_neighbors(_, _) }
  claim if fails :circular_wait(circle) { is_circular_wait(@shop, wanted, circle) }
  claim never panics
  claim terminates

  if max(a, b) >= @waits.size or not (@waits[b].machine == a or @waits[a].machine == b) {
    fail :not_neighbors(a, b)
  }

  (first, second) = if @waits[b].machine == a { (a, b) } else { (b, a) }
  prove follows_on_machine(@sequences, first, second) by {
    prove @sequences[@shop.operations[second].machine].has(second)
  }

  sequences = with_pair_reversed(@shop, @sequences, first, second)
  self = timed(@shop, sequences)
}

fn with_pair_reversed(
  shop: Shop,
  sequences: [Sequence],
  first: OperationId,
  second: OperationId,
) -> List<Sequence> {
  proved require is_complete(shop, sequences) and follows_on_machine(sequences, first, second)
  claim result == exchanged(sequences, first, second)
    and result == exchanged(sequences, second, first)
  claim is_complete(shop, result)
  claim never panics

  machine = shop.operations[first].machine
  at = sequences[machine].find(first) else panic("every operation is in its machine's sequence")
  var changed = copy sequences
  changed[machine].swap(at, at + 1)
  changed
}

// Searches for an earlier finish by reversing neighbors on the critical chain, by moving batches
// and by drawing orders for all the jobs. It keeps the best schedule that it sees.
pub fn Schedule.improve(edit self, options: Options = Options {}) {
  claim identical(@shop, old @shop)
  claim @finish < old @finish or identical(self, old self)
  claim never panics
  claim terminates

  proof network.sequences_are_in_line(@shop, @sequences, @waits, @order)
  best = search.best_from(Network.new(@shop, @waits, @order), options)
  if best.finish >= @finish { return }

  // The network has no chain, so its sequences are timed afresh. Neither panic can be reached.
  sequences = best.sequences()
  self = timed(@shop, sequences) catch e { panic("the search gave bad sequences: {e}") }
  proof network.fresh_timing_agrees(best, @sequences, @waits, @starts)
  if @finish != best.finish { panic("the search's times differ from the schedule's") }
}

// The claims are written in terms of these definitions, which are never compiled.

// Whether the start times keep every release, every machine's state, every route, every drying
// time, every sequence and every changeover.
pub spec fn is_feasible(shop: Shop, sequences: [Sequence], starts: [Int]) -> Bool {
  starts.size == shop.operations.size
    and (every id, start in starts { start >= shop.release_of(id) >= 0 })
    and (every id, start in starts {
      if is_first_on_machine(sequences, id) { start >= shop.first_ready(id) }
    })
    and every first in 0..starts.size {
      every second in 0..starts.size {
        (if follows_in_job(shop, first, second) { starts[second] >= dry_at(shop, starts, first) })
          and if follows_on_machine(sequences, first, second) {
            starts[second] >= ready_after(shop, starts, first, second)
          }
      }
    }
}

// Whether the chain runs from time 0 to the finish, with no time lost between its operations.
pub spec fn is_critical(
  shop: Shop,
  sequences: [Sequence],
  starts: [Int],
  finish: Int,
  chain: [Link],
) -> Bool {
  if chain.is_empty() { return shop.operations.is_empty() }

  starts.size == shop.operations.size
    and (every link in chain {
      link.operation < starts.size and link.duration == shop.operations[link.operation].duration
    })
    and is_opening(shop, sequences, starts, chain[0])
    and (every at in 1..chain.size {
      is_held_up_by(shop, sequences, starts, chain[at], chain[at - 1].operation)
    })
    and end_of(shop, starts, chain[chain.size - 1].operation) == finish
}

// Whether the link accounts for all the time from 0 to its operation's start.
pub spec fn is_opening(shop: Shop, sequences: [Sequence], starts: [Int], link: Link) -> Bool {
  id = link.operation
  if id >= min(starts.size, shop.operations.size) { return false }

  if link.drying != 0 { return false }

  starts[id] == link.wait + link.changeover and match link.waited_for {
    :nothing => link.wait == 0 and link.changeover == 0
    :release => link.wait == shop.release_of(id) and link.changeover == 0
    :free_time => is_first_on_machine(sequences, id)
      and link.wait == shop.free_at(shop.operations[id].machine)
      and link.changeover == shop.first_changeover(id)
    :job | :machine => false
  }
}

pub spec fn is_held_up_by(
  shop: Shop,
  sequences: [Sequence],
  starts: [Int],
  link: Link,
  first: OperationId,
) -> Bool {
  id = link.operation
  if max(first, id) >= min(starts.size, shop.operations.size) { return false }

  if link.wait != 0 { return false }

  starts[id] == end_of(shop, starts, first) + link.changeover + link.drying
    and match link.waited_for {
      :nothing | :release | :free_time => false
      :job => follows_in_job(shop, first, id)
        and link.changeover == 0
        and link.drying == shop.step_of(first).drying
      :machine => follows_on_machine(sequences, first, id)
        and link.changeover == shop.changeover(first, id)
        and link.drying == 0
    }
}

pub spec fn exchanged(sequences: [Sequence], a: OperationId, b: OperationId) -> [Sequence] {
  sequences.map(sequence => sequence.map(id => if id == a { b } else if id == b { a } else { id }))
}
