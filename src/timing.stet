// Works out when each operation starts.
import ./shop { OperationId, Shop, allowances_fit, max_total_time }
import ./waits { Order, Waits, is_order }

// Starts each operation as soon as both its job and its machine are ready for it.
pub fn earliest_starts(shop: Shop, waits: [Waits], order: Order) -> List<Int> {
  proved require waits.size == shop.operations.size and is_order(waits, order)
  claim are_earliest(shop, waits, result)
  claim every id in 0..result.size { end_of(shop, result, id) <= max_total_time }
  claim never panics

  var starts = List.filled(waits.size, 0)
  for rank, id in order.ids {
    invariant starts.size == waits.size and shop.allowance_for(order.ids[..rank]) <= max_total_time
    invariant every done in 0..waits.size {
      starts[done] >= 0
        and if order.ranks[done] < rank {
          is_earliest(shop, waits, starts, done)
            and dry_at(shop, starts, done) <= shop.allowance_for(order.ids[..rank])
        }
    }

    proof allowances_fit(shop, order.ids[..rank + 1])
    var start = shop.release_of(id)
    if waits[id].job is some(first) {
      end = starts[first] + shop.operations[first].duration
      start = max(start, end + shop.operations[first].drying)
    }

    if waits[id].machine is some(first) {
      end = starts[first] + shop.operations[first].duration
      start = max(start, end + shop.changeover(first, id))
    } else {
      start = max(start, shop.first_ready(id))
    }

    starts[id] = start
  }

  starts
}

// The claims are written in terms of these definitions, which are never compiled.

pub spec fn are_earliest(shop: Shop, waits: [Waits], starts: [Int]) -> Bool {
  waits.size == shop.operations.size
    and starts.size == shop.operations.size
    and every id in 0..starts.size { starts[id] >= 0 and is_earliest(shop, waits, starts, id) }
}

pub spec fn is_earliest(shop: Shop, waits: [Waits], starts: [Int], id: OperationId) -> Bool {
  require id < waits.size, waits.size == shop.operations.size, starts.size == shop.operations.size

  job_ready = if waits[id].job is some(first) { dry_at(shop, starts, first) } else { 0 }
  machine_ready = if waits[id].machine is some(first) {
    ready_after(shop, starts, first, id)
  } else {
    shop.first_ready(id)
  }

  starts[id] == max(shop.release_of(id), max(job_ready, machine_ready))
}

pub spec fn end_of(shop: Shop, starts: [Int], id: Int) -> Int {
  if 0 <= id < min(starts.size, shop.operations.size) {
    starts[id] + shop.operations[id].duration
  } else {
    0
  }
}

// When an operation has ended and dried, so that its job can go on.
pub spec fn dry_at(shop: Shop, starts: [Int], id: Int) -> Int {
  end_of(shop, starts, id) + (shop.operations.get(id)?.drying else 0)
}

// When a machine that runs `first` has been changed over for `second`.
pub spec fn ready_after(shop: Shop, starts: [Int], first: OperationId, second: OperationId) -> Int {
  if max(first, second) >= shop.operations.size { return 0 }
  end_of(shop, starts, first) + shop.changeover(first, second)
}
