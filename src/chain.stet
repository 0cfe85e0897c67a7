// Finds the critical chain: the operations that follow each other with no slack, from time 0 to the
// finish.
import ./shop { OperationId, Shop }
import ./timing { are_earliest, end_of }
import ./waits { Order, Waits, is_order }

// What an operation on the chain was waiting for. The first waits for nothing, for its job's
// release or for its machine's free time. Each of the others waits for the one before it, in its
// job or on its machine.
pub type Cause = nothing | job | machine | release | free_time

// An operation on the chain, after its wait, and then its changeover or its job's drying.
pub data Link {
  operation: OperationId,
  waited_for: Cause,
  // The chain's opening wait, from time 0. Only the first link can have one.
  wait: Int = 0,
  // This is 0 unless it waited for `:machine` or `:free_time`.
  changeover: Int,
  // The drying time of the step before this one. It's 0 unless it waited for `:job`.
  drying: Int = 0,
  duration: Int,
}

// Returns the operations that make `last` end when it does, with the earliest first.
pub fn chain_to(
  shop: Shop,
  waits: [Waits],
  order: Order,
  starts: [Int],
  last: OperationId,
) -> List<Link> {
  proved require last < waits.size and is_order(waits, order) and are_earliest(shop, waits, starts)
  claim result.size > 0 and result[result.size - 1].operation == last
  claim is_joined(shop, waits, starts, result)
  claim length_of(result) == end_of(shop, starts, last)

  var backward = List<Link>(), id = last
  loop {
    decreases order.ranks[id]
    invariant length_of(backward) + end_of(shop, starts, id) == end_of(shop, starts, last)
    invariant every link in backward { is_tight(shop, waits, starts, link) }
    invariant every at in 1..backward.size {
      awaited(waits, backward[at - 1]) == backward[at].operation
    }

    invariant if backward.is_empty() {
      id == last
    } else {
      backward[0].operation == last and awaited(waits, backward[backward.size - 1]) == id
    }

    link = link_for(shop, waits, starts, id)
    backward.push(link)
    id = awaited(waits, link) else return backward.reversed()
  }
}

// If the job and the machine were ready at the same time, this names the job or its release, since
// no change to the machine's sequence could start the operation sooner.
fn link_for(shop: Shop, waits: [Waits], starts: [Int], id: OperationId) -> Link {
  link = Link {
    operation: id,
    waited_for: :nothing,
    changeover: 0,
    duration: shop.operations[id].duration,
  }

  if starts[id] == 0 { return link }
  if waits[id].job is some(first) {
    before = shop.operations[first]
    if starts[first] + before.duration + before.drying == starts[id] {
      return Link { ..link, waited_for: :job, drying: before.drying }
    }
  }

  if starts[id] == shop.release_of(id) {
    return Link { ..link, waited_for: :release, wait: starts[id] }
  }

  first = waits[id].machine else {
    wait = shop.free_at(shop.operations[id].machine)
    return Link { ..link, waited_for: :free_time, wait, changeover: shop.first_changeover(id) }
  }

  Link { ..link, waited_for: :machine, changeover: shop.changeover(first, id) }
}

// Returns the operation that comes before this link on the chain.
pub fn awaited(waits: [Waits], link: Link) -> OperationId? {
  require link.operation < waits.size

  match link.waited_for {
    :nothing | :release | :free_time => none
    :job => waits[link.operation].job
    :machine => waits[link.operation].machine
  }
}

// The claims are written in terms of these definitions, which are never compiled.

pub spec fn length_of(chain: [Link]) -> Int {
  chain.sum(link => link.wait + link.changeover + link.drying + link.duration)
}

pub spec fn is_joined(shop: Shop, waits: [Waits], starts: [Int], chain: [Link]) -> Bool {
  (every link in chain { is_tight(shop, waits, starts, link) })
    and (chain.is_empty() or chain[0].waited_for is not (:job | :machine))
    and every at in 1..chain.size { awaited(waits, chain[at]) == chain[at - 1].operation }
}

// Whether the operation starts at the very moment that what it waited for allows.
pub spec fn is_tight(shop: Shop, waits: [Waits], starts: [Int], link: Link) -> Bool {
  id = link.operation
  if id >= waits.size or id >= starts.size or id >= shop.operations.size { return false }
  if link.duration != shop.operations[id].duration { return false }
  if link.waited_for is not :job and link.drying != 0 { return false }
  if link.waited_for is :nothing {
    return link.wait == 0 and link.changeover == 0 and starts[id] == 0
  }

  if link.waited_for is :release {
    return link.changeover == 0 and starts[id] == link.wait == shop.release_of(id)
  }

  if link.waited_for is :free_time {
    return waits[id].machine is none
      and link.wait == shop.free_at(shop.operations[id].machine)
      and link.changeover == shop.first_changeover(id)
      and starts[id] == link.wait + link.changeover
  }

  first = awaited(waits, link) else return false
  first < shop.operations.size
    and link.wait == 0
    and link.changeover
      == (if link.waited_for is :machine { shop.changeover(first, id) } else { 0 })
    and (if link.waited_for is :job { link.drying == shop.operations[first].drying })
    and starts[id] == end_of(shop, starts, first) + link.changeover + link.drying
}
