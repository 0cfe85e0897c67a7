// Which operations wait for which, and an order in which they can all be done, if there is one.
import ./shop { OperationId }

// An operation waits for at most two others: the one before it in its job, and the one before it on
// its machine.
pub data Waits { job: OperationId?, machine: OperationId? }

// `ids` lists every operation after those that it waits for, and `ranks` says where each one is.
pub data Order { ids: List<OperationId>, ranks: List<Size> }

// In a circle, each operation waits for the next, and the last one waits for the first.
pub type Outcome = order(Order) | circle(List<OperationId>)

type Visit = unseen | on_path(Size) | done

// This is a depth-first search. It keeps its own path, since a recursion as deep as the longest
// chain could run out of stack.
pub fn order_or_circle(waits: [Waits]) -> Outcome {
  proved require are_in_range(waits)
  claim if result is :order(order) { is_order(waits, order) }
  claim if result is :circle(circle) { is_circle(waits, circle) }

  var order = Order { ids: [], ranks: List.filled(waits.size, 0) }
  var visits = List.filled(waits.size, Visit.unseen), path = List<OperationId>()
  for root in 0..waits.size {
    invariant path.is_empty() and is_path(waits, visits, path)

    // What's done is in the order, after all that it waits for.
    invariant is_order_so_far(waits, visits, order)

    if visits[root] is :done { continue }
    visits[root] = :on_path(0)
    path.push(root)
    while path.last() is some(id) {
      decreases 2 * visits.count(visit => visit is :unseen) + path.size

      // Each operation on the path waits for the next, so meeting one of them again closes a
      // circle.
      invariant is_path(waits, visits, path) and is_order_so_far(waits, visits, order)
      invariant every earlier in 0..root { visits[earlier] is :done }
      invariant visits[root] is not :unseen

      if unfinished(waits[id], visits) is some(blocker) {
        if visits[blocker] is :on_path(at) { return :circle(copy path[at..]) }
        visits[blocker] = :on_path(path.size)
        path.push(blocker)
      } else {
        _ = path.pop()
        visits[id] = :done
        order.ranks[id] = order.ids.size
        order.ids.push(id)
      }
    }
  }

  :order(order)
}

fn unfinished(waits: Waits, visits: [Visit]) -> OperationId? {
  if waits.job is some(id) and visits[id] is not :done { return id }
  if waits.machine is some(id) and visits[id] is not :done { return id }
  none
}

// The claims are written in terms of these definitions, which are never compiled.

pub spec fn Waits.includes(self, id: Int) -> Bool { @job == id or @machine == id }

pub spec fn are_in_range(waits: [Waits]) -> Bool {
  every each in waits {
    (if each.job is some(id) { id < waits.size })
      and (if each.machine is some(id) { id < waits.size })
  }
}

pub spec fn is_order(waits: [Waits], order: Order) -> Bool {
  order.ranks.size == waits.size
    and (every rank, id in order.ids { id < waits.size and order.ranks[id] == rank })
    and every id in 0..waits.size { is_placed(waits, order, id) }
}

// Whether the operation is in the order, after those that it waits for.
pub spec fn is_placed(waits: [Waits], order: Order, id: Int) -> Bool {
  0 <= id < waits.size
    and id < order.ranks.size
    and order.ranks[id] < order.ids.size
    and order.ids[order.ranks[id]] == id
    and (if waits[id].job is some(other) { is_before(order, other, id) })
    and (if waits[id].machine is some(other) { is_before(order, other, id) })
}

pub spec fn is_before(order: Order, first: Int, second: Int) -> Bool {
  0 <= first < order.ranks.size
    and 0 <= second < order.ranks.size
    and order.ranks[first] < order.ranks[second] < order.ids.size
    and order.ids[order.ranks[first]] == first
}

pub spec fn is_circle(waits: [Waits], circle: [OperationId]) -> Bool {
  circle.size > 0
    and (every id in circle { id < waits.size })
    and (every at in 1..circle.size { waits[circle[at - 1]].includes(circle[at]) })
    and waits[circle[circle.size - 1]].includes(circle[0])
}

spec fn is_order_so_far(waits: [Waits], visits: [Visit], order: Order) -> Bool {
  order.ranks.size == waits.size
    and visits.size == waits.size
    and (every rank, id in order.ids {
      id < waits.size and order.ranks[id] == rank and visits[id] is :done
    })
    and every id in 0..waits.size {
      if visits[id] is :done { is_placed(waits, order, id) }
    }
}

spec fn is_path(waits: [Waits], visits: [Visit], path: [OperationId]) -> Bool {
  visits.size == waits.size
    and (every at, id in path {
      id < waits.size and visits[id] is :on_path(place) and place == at
    })
    and (every id, visit in visits {
      if visit is :on_path(at) { at < path.size and path[at] == id }
    })
    and every at in 1..path.size { waits[path[at - 1]].includes(path[at]) }
}
