// A schedule, and the rules that every one of them keeps.
import ./sequences {
  Sequence, SequenceError, are_waits_in, follows_in_job, follows_on_machine, is_complete, waits_in,
}
import ./shop { OperationId, Shop }
import ./timing { are_earliest, earliest_starts, end_of, ready_after }
import ./waits { Order, Waits, is_order, order_or_circle }

pub type Schedule {
  pub readonly shop: Frozen<Shop>,
  // There's one for each of `shop.machines`.
  pub readonly sequences: List<Sequence>,
  // There's one for each of `shop.operations`.
  pub readonly starts: List<Int>,
  waits: List<Waits>,
  order: Order,
}
  claim is_complete(@shop, @sequences)
  claim is_feasible(@shop, @sequences, @starts)
  claim are_waits_in(@shop, @sequences, @waits) and is_order(@waits, @order)
  claim are_earliest(@shop, @waits, @starts)

// Times the given sequences, starting each operation as early as they allow.
pub fn Schedule.new(shop: Shop, take sequences: List<Sequence>) -> Schedule fails SequenceError {
  claim if succeeds {
    identical(result.shop, Frozen.of(shop)) and result.sequences == old sequences
  }

  claim if fails :circular_wait(circle) { is_circular_wait(shop, old sequences, circle) }
  claim if is_complete(shop, old sequences) { succeeds or fails :circular_wait(_) }

  waits = waits_in(shop, sequences)
  order = match take order_or_circle(waits) {
    :order(found) => found
    :circle(circle) => fail :circular_wait(circle)
  }

  starts = earliest_starts(shop, waits, order)
  Schedule { shop: Frozen.of(shop), sequences, starts, waits, order }
}

pub fn Schedule.end(self, id: OperationId) -> Int {
  require id < @starts.size

  @starts[id] + @shop.operations[id].duration
}

// The claims are written in terms of these definitions, which are never compiled.

// Whether the start times keep every route, every sequence and every changeover.
pub spec fn is_feasible(shop: Shop, sequences: [Sequence], starts: [Int]) -> Bool {
  starts.size == shop.operations.size
    and (every start in starts { start >= 0 })
    and every first in 0..starts.size {
      every second in 0..starts.size {
        (if follows_in_job(shop, first, second) { starts[second] >= end_of(shop, starts, first) })
          and if follows_on_machine(sequences, first, second) {
            starts[second] >= ready_after(shop, starts, first, second)
          }
      }
    }
}

// Whether each operation has to wait for the next, and the last one for the first.
pub spec fn is_circular_wait(shop: Shop, sequences: [Sequence], circle: [OperationId]) -> Bool {
  circle.size > 0
    and (every at in 1..circle.size { waits_for(shop, sequences, circle[at - 1], circle[at]) })
    and waits_for(shop, sequences, circle[circle.size - 1], circle[0])
}

pub spec fn waits_for(shop: Shop, sequences: [Sequence], second: Int, first: Int) -> Bool {
  follows_in_job(shop, first, second) or follows_on_machine(sequences, first, second)
}
