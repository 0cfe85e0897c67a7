// What makes a network a true picture of a schedule, and why reversing a pair keeps it one. Nothing
// here is compiled.
part of network

// Whether the waits follow the shop's routes, and put each machine's operations in one line.
pub spec fn are_in_line(shop: Shop, waits: [Waits], order: Order) -> Bool {
  (waits.size == shop.operations.size and order.ids.size == waits.size and is_order(waits, order))
    and (every id, operation in shop.operations {
      if waits[id].job is some(before) {
        operation.step > 0 and before == id - 1
      } else {
        operation.step == 0
      }
    })
    and every id in 0..waits.size {
      every other in 0..waits.size { is_in_line(shop, waits, order, id, other) }
    }
}

// Whether `id` waits for something on its own machine, which is no earlier than `other` if that's
// ahead of it there.
spec fn is_in_line(shop: Shop, waits: [Waits], order: Order, id: Size, other: Size) -> Bool {
  if max(id, other) >= waits.size
      or waits.size != shop.operations.size
      or waits.size != order.ranks.size {
    return false
  }

  machine = shop.operations[id].machine
  is_ahead = shop.operations[other].machine == machine and order.ranks[other] < order.ranks[id]
  before = waits[id].machine else return not is_ahead
  before < waits.size
    and shop.operations[before].machine == machine
    and if is_ahead { order.ranks[other] <= order.ranks[before] }
}

// Whether the pair are neighbors on a machine.
pub spec fn Network.has_pair(self, pair: Pair) -> Bool {
  max(pair.first, pair.second) < @nobody and @nodes[pair.first].machine_after == pair.second
}

// Whether the sequences follow the links.
pub spec fn Network.has_sequences(self, sequences: [Sequence]) -> Bool {
  every sequence in sequences { follows_links(self, sequence) }
}

spec fn follows_links(network: Network, sequence: [OperationId]) -> Bool {
  every at, id in sequence {
    id < network.nobody
      and network.nodes[id].machine_before
        == if at == 0 { network.nobody } else { sequence[at - 1] }
  }
}

// Whether the sequence is one machine's share of the first ranks.
spec fn is_sequence_until(
  network: Network,
  sequence: [OperationId],
  machine: Int,
  until: Int,
) -> Bool {
  ranks = network.order.ranks
  follows_links(network, sequence)
    and (every id in sequence {
      network.shop.operations[id].machine == machine and ranks[id] < until
    })
    and (every later, id in sequence {
      every earlier in 0..later { ranks[sequence[earlier]] < ranks[id] }
    })
    and every id, operation in network.shop.operations {
      if operation.machine == machine and ranks[id] < until { sequence.has(id) }
    }
}

proof fn sequence_grows(network: Network, sequence: [OperationId], rank: Size) {
  require rank < network.nobody

  spec id = network.order.ids[rank]
  spec machine = network.shop.operations[id].machine

  require is_sequence_until(network, sequence, machine, rank)

  claim is_sequence_until(network, sequence + [id], machine, rank + 1)

  before = network.nodes[id].machine_before
  prove if before < network.nobody { sequence.has(before) }
  if sequence.last() is some(last) {
    prove does_not_skip(network.shop, network.nodes, network.order, id, last)
  }
}

// Timing a network's sequences afresh gives the finish that the network has.
pub proof fn fresh_timing_agrees(
  network: Network,
  sequences: [Sequence],
  waits: [Waits],
  starts: [Int],
) {
  spec shop = network.shop

  require network.has_sequences(sequences), is_complete(shop, sequences)
  require are_waits_in(shop, sequences, waits), are_earliest(shop, waits, starts)

  claim every id in 0..starts.size { end_of(shop, starts, id) <= network.finish }
  claim network.finish == 0
    or any id in 0..starts.size { end_of(shop, starts, id) == network.finish }

  prove every id in 0..starts.size { has_same_waits(network, waits, id) }

  prove every id in 0..starts.size {
    end_of(shop, starts, id) == network.nodes[id].end <= network.finish
  } by {
    ends_agree(network, waits, starts, id)
    ends_by_the_finish(network, id)
  }
}

spec fn has_same_waits(network: Network, waits: [Waits], id: Size) -> Bool {
  id < min(waits.size, network.nobody)
    and waits[id].job != network.nobody
    and waits[id].machine != network.nobody
    and network.nodes[id].job_before == (waits[id].job else network.nobody)
    and network.nodes[id].machine_before == (waits[id].machine else network.nobody)
}

proof fn ends_agree(network: Network, waits: [Waits], starts: [Int], id: Size) {
  require are_earliest(network.shop, waits, starts), id < network.nobody
  require every each in 0..network.nobody { has_same_waits(network, waits, each) }
  decreases network.order.ranks[id]
  claim end_of(network.shop, starts, id) == network.nodes[id].end

  prove has_same_waits(network, waits, id) and has_right_end(network.nodes, id)

  if waits[id].job is some(first) { ends_agree(network, waits, starts, first) }
  if waits[id].machine is some(first) { ends_agree(network, waits, starts, first) }
}

proof fn ends_by_the_finish(network: Network, id: Size) {
  require id < network.nobody
  decreases network.nobody - id
  claim network.nodes[id].end <= network.finish

  if network.nodes[id].job_after != network.nobody { ends_by_the_finish(network, id + 1) }
}

// Whether the links and the order describe the shop's routes, and one sequence for each machine.
spec fn is_wired(shop: Shop, nodes: [Node], order: Order) -> Bool {
  is_ranked(order, shop.operations.size)
    and follows_routes(shop, nodes)
    and are_linked(shop, nodes)
    and point_forward(nodes, order)
    and skip_nothing(shop, nodes, order)
}

spec fn is_ranked(order: Order, size: Int) -> Bool {
  (order.ids.size == size and order.ranks.size == size)
    and (every rank, id in order.ids { id < size and order.ranks[id] == rank })
    and every id, rank in order.ranks { rank < size and order.ids[rank] == id }
}

spec fn follows_routes(shop: Shop, nodes: [Node]) -> Bool {
  nobody = shop.operations.size
  nodes.size == nobody + 1
    and (nodes[nobody].job_gap == 0 and nodes[nobody].gap == 0)
    and (nodes[nobody].end == 0 and nodes[nobody].tail == 0)
    and every id, operation in shop.operations {
      is_last = id + 1 == nobody or shop.operations[id + 1].step == 0
      nodes[id].duration == operation.duration
        and nodes[id].job_gap == job_gap(shop, id)
        and nodes[id].job_before == (if operation.step == 0 { nobody } else { id - 1 })
        and nodes[id].job_after == (if is_last { nobody } else { id + 1 })
    }
}

// Whether neighbors on a machine point to each other, and have their gap.
spec fn are_linked(shop: Shop, nodes: [Node]) -> Bool {
  nobody = shop.operations.size
  nodes.size == nobody + 1 and every id, operation in shop.operations {
    before = nodes[id].machine_before
    after = nodes[id].machine_after
    (before <= nobody and after <= nobody)
      and nodes[id].gap == gap(shop, before, id)
      and (if before < nobody {
        nodes[before].machine_after == id and shop.operations[before].machine == operation.machine
      })
      and if after < nobody { nodes[after].machine_before == id }
  }
}

spec fn point_forward(nodes: [Node], order: Order) -> Bool {
  nobody = order.ranks.size
  nodes.size == nobody + 1 and every id, rank in order.ranks {
    (if nodes[id].job_before < nobody { order.ranks[nodes[id].job_before] < rank })
      and if nodes[id].machine_before < nobody { order.ranks[nodes[id].machine_before] < rank }
  }
}

// Whether each operation is linked to the last one in the order before it that's on its machine.
spec fn skip_nothing(shop: Shop, nodes: [Node], order: Order) -> Bool {
  every id in 0..shop.operations.size {
    every other in 0..shop.operations.size { does_not_skip(shop, nodes, order, id, other) }
  }
}

spec fn does_not_skip(shop: Shop, nodes: [Node], order: Order, id: Size, other: Size) -> Bool {
  nobody = shop.operations.size
  if max(id, other) >= nobody or nodes.size != nobody + 1 or order.ranks.size != nobody {
    return false
  }

  before = nodes[id].machine_before
  if shop.operations[other].machine == shop.operations[id].machine
      and order.ranks[other] < order.ranks[id] {
    before < nobody and order.ranks[other] <= order.ranks[before]
  }
}

spec fn has_right_end(nodes: [Node], id: Int) -> Bool {
  node = nodes.get(id) else return false
  max(node.job_before, node.machine_before) < nodes.size
    and node.end
      == node.duration
        + max(nodes[node.job_before].end + node.job_gap, nodes[node.machine_before].end + node.gap)
}

spec fn has_right_tail(nodes: [Node], id: Int) -> Bool {
  node = nodes.get(id) else return false
  if max(node.job_after, node.machine_after) >= nodes.size { return false }
  next_step = nodes[node.job_after]
  next = nodes[node.machine_after]
  node.tail == node.duration + max(next_step.job_gap + next_step.tail, next.gap + next.tail)
}

spec fn have_right_ends(nodes: [Node], order: Order, until: Int) -> Bool {
  every id, rank in order.ranks {
    if rank < until { has_right_end(nodes, id) }
  }
}

spec fn have_right_tails(nodes: [Node], order: Order, from: Int) -> Bool {
  every id, rank in order.ranks {
    if rank >= from { has_right_tail(nodes, id) }
  }
}

spec fn are_in_limit(nodes: [Node]) -> Bool {
  every node in nodes {
    0 <= node.end <= max_total_time and 0 <= node.tail <= max_total_time
  }
}

spec fn differ_only_in_times(a: [Node], b: [Node]) -> Bool {
  a.size == b.size
    and every id, node in a { node == Node { ..b[id], end: node.end, tail: node.tail } }
}

spec fn are_job_ends(nodes: [Node], ids: [OperationId]) -> Bool {
  nobody = nodes.size - 1
  (every id in ids { id < nobody }) and every id in 0..nobody {
    if nodes[id].job_after == nobody { ids.has(id) }
  }
}

spec fn is_latest_end(nodes: [Node], ids: [OperationId], time: Int) -> Bool {
  (every id in ids { id < nodes.size and nodes[id].end <= time })
    and (time == 0 or any id in ids { nodes[id].end == time })
    and time >= 0
}

// Whether a node is as it should be when the first `count` operations have been linked.
spec fn is_built(shop: Shop, waits: [Waits], node: Node, id: Size, count: Int) -> Bool {
  nobody = shop.operations.size
  if id >= nobody or count > nobody or waits.size != nobody { return false }
  is_last = id + 1 >= count or shop.operations[id + 1].step == 0
  node.job_after == (if is_last { nobody } else { id + 1 })
    and (node.machine_after == nobody
      or (node.machine_after < count and waits[node.machine_after].machine == id))
    and if id < count {
      node.duration == shop.operations[id].duration
        and node.job_gap == job_gap(shop, id)
        and node.job_before == (waits[id].job else nobody)
        and node.machine_before == (waits[id].machine else nobody)
        and node.machine_before <= nobody
        and node.gap == gap(shop, node.machine_before, id)
    } else {
      node.job_before == nobody and node.machine_before == nobody and node.gap == 0
    }
}

// Any sequences that have an order can be made into a network.
pub proof fn sequences_are_in_line(
  shop: Shop,
  sequences: [Sequence],
  waits: [Waits],
  order: Order,
) {
  require is_complete(shop, sequences), are_waits_in(shop, sequences, waits), is_order(waits, order)
  claim are_in_line(shop, waits, order)

  pigeonhole_in_range(order.ids, id => id, 0, waits.size)
  pigeonhole_in_range(order.ranks, rank => rank, 0, order.ids.size)
  prove every id in 0..waits.size {
    every other in 0..waits.size { is_in_line(shop, waits, order, id, other) }
  } by {
    sequence = sequences[shop.operations[id].machine]
    ranks_rise(waits, order, sequence)
  }
}

proof fn ranks_rise(waits: [Waits], order: Order, sequence: [OperationId]) {
  require is_order(waits, order), every id in sequence { id < waits.size }
  require every at in 1..sequence.size { waits[sequence[at]].machine == sequence[at - 1] }
  claim every later, id in sequence {
    every earlier in 0..later { order.ranks[sequence[earlier]] < order.ranks[id] }
  }

  if sequence.size > 1 { ranks_rise(waits, order, sequence[..sequence.size - 1]) }
}

// Nothing is dry later than the allowances of the operations up to it.
proof fn ends_fit(shop: Shop, nodes: [Node], order: Order, until: Int) {
  require is_wired(shop, nodes, order),
    0 <= until <= order.ids.size,
    have_right_ends(nodes, order, until)
  claim shop.allowance_for(order.ids[..until]) <= max_total_time
  claim every id, rank in order.ranks {
    if rank < until {
      0 <= nodes[id].end
        and nodes[id].end + shop.operations[id].drying <= shop.allowance_for(order.ids[..until])
    }
  }

  allowances_fit(shop, order.ids[..until])
  if until > 0 {
    ends_fit(shop, nodes, order, until - 1)
    id = order.ids[until - 1]
    prove 0 <= nodes[id].end
      and nodes[id].end + shop.operations[id].drying <= shop.allowance_for(order.ids[..until])
  }
}

proof fn tails_fit(shop: Shop, nodes: [Node], order: Order, from: Int) {
  require is_wired(shop, nodes, order),
    0 <= from <= order.ids.size,
    have_right_tails(nodes, order, from)
  decreases order.ids.size - from
  claim shop.allowance_for(order.ids[from..]) <= max_total_time
  claim every id, rank in order.ranks {
    if rank >= from {
      0 <= nodes[id].tail
        and (if nodes[id].machine_before < order.ids.size {
          nodes[id].gap + nodes[id].tail <= shop.allowance_for(order.ids[from..])
        })
        and nodes[id].tail <= shop.allowance_for(order.ids[from..])
    }
  }

  allowances_fit(shop, order.ids[from..])
  if from < order.ids.size { tails_fit(shop, nodes, order, from + 1) }
}

proof fn times_leave_the_wiring(shop: Shop, before: [Node], after: [Node], order: Order) {
  require is_wired(shop, before, order), differ_only_in_times(after, before)
  require after[shop.operations.size] == before[shop.operations.size]
  claim is_wired(shop, after, order)
}

spec fn is_marked_in(order: Order, marks: [Bool], from: Int, id: Int) -> Bool {
  is_covered(order, marks, from, id) and marks[order.ranks[id] - from]
}

spec fn is_covered(order: Order, marks: [Bool], from: Int, id: Int) -> Bool {
  0 <= id < order.ranks.size and from <= order.ranks[id] < from + marks.size
}

// Whether the marked operations have gone behind the other covered ones, and nothing else has
// moved.
spec fn is_moved_back(before: Order, after: Order, marks: [Bool], from: Int) -> Bool {
  is_ranked(after, before.ranks.size)
    and (every id, rank in before.ranks {
      if is_covered(before, marks, from, id) {
        is_covered(after, marks, from, id)
      } else {
        after.ranks[id] == rank
      }
    })
    and every a in 0..before.ranks.size {
      every b in 0..before.ranks.size {
        if is_covered(before, marks, from, a) and is_covered(before, marks, from, b) {
          if is_marked_in(before, marks, from, a) == is_marked_in(before, marks, from, b) {
            if before.ranks[a] < before.ranks[b] { after.ranks[a] < after.ranks[b] }
          } else if is_marked_in(before, marks, from, b) {
            after.ranks[a] < after.ranks[b]
          }
        }
      }
    }
}

// Whether `ids` is the operations with this mark among the first `count` that are covered, in
// order.
spec fn are_picked(
  order: Order,
  marks: [Bool],
  from: Int,
  count: Int,
  mark: Bool,
  ids: [OperationId],
) -> Bool {
  (every id in ids {
    is_covered(order, marks, from, id)
      and order.ranks[id] < from + count
      and marks[order.ranks[id] - from] == mark
  })
    and (every later, id in ids {
      every earlier in 0..later { order.ranks[ids[earlier]] < order.ranks[id] }
    })
    and every id, rank in order.ranks {
      if is_covered(order, marks, from, id) and rank < from + count and marks[rank - from] == mark {
        ids.has(id)
      }
    }
}

proof fn partition_moves_back(
  before: Order,
  after: Order,
  marks: [Bool],
  from: Int,
  stayed: [OperationId],
  moved: [OperationId],
) {
  require is_ranked(before, before.ranks.size), is_ranked(after, before.ranks.size)
  require 0 <= from, from + marks.size <= before.ranks.size, stayed.size + moved.size == marks.size
  require are_picked(before, marks, from, marks.size, false, stayed)
  require are_picked(before, marks, from, marks.size, true, moved)
  require every at, id in stayed { after.ranks[id] == from + at }
  require every at, id in moved { after.ranks[id] == from + stayed.size + at }
  require every id, rank in before.ranks {
    is_covered(before, marks, from, id) or after.ranks[id] == rank
  }

  claim is_moved_back(before, after, marks, from)
}

// Whether the marks start with just the pair's first operation, spread to all that wait for a
// marked one, and stop short of the pair's second.
spec fn are_held(nodes: [Node], order: Order, marks: [Bool], from: Int) -> Bool {
  marks.size >= 2
    and marks[0]
    and not marks[marks.size - 1]
    and order.ranks.size < nodes.size
    and every id, rank in order.ranks {
      if from < rank < from + marks.size - 1 {
        marks[rank - from]
          == (is_marked_in(order, marks, from, nodes[id].job_before)
            or is_marked_in(order, marks, from, nodes[id].machine_before))
      }
    }
}

// Whether the pair has changed places in the links, and nothing else has changed.
spec fn are_relinked(shop: Shop, before: [Node], after: [Node], pair: Pair) -> Bool {
  nobody = shop.operations.size
  if before.size != nobody + 1
      or after.size != before.size
      or max(pair.first, pair.second) >= nobody {
    return false
  }

  previous = before[pair.first].machine_before
  next = before[pair.second].machine_after
  after[nobody] == before[nobody] and every id in 0..nobody {
    node = after[id]
    node == Node {
      ..before[id],
      machine_before: node.machine_before,
      machine_after: node.machine_after,
      gap: node.gap,
    }
      and node.machine_before
        == (if id == pair.second {
          previous
        } else if id == pair.first {
          pair.second
        } else if id == next {
          pair.first
        } else {
          before[id].machine_before
        })
      and node.machine_after
        == (if id == pair.first {
          next
        } else if id == pair.second {
          pair.first
        } else if id == previous {
          pair.second
        } else {
          before[id].machine_after
        })
      and node.machine_before <= nobody
      and node.gap == gap(shop, node.machine_before, id)
  }
}

proof fn reversal_keeps_the_wiring(
  shop: Shop,
  nodes: [Node],
  order: Order,
  new_nodes: [Node],
  new_order: Order,
  pair: Pair,
  marks: [Bool],
) {
  require is_wired(shop, nodes, order), are_relinked(shop, nodes, new_nodes, pair)
  require nodes[pair.first].machine_after == pair.second

  spec from = order.ranks[pair.first]
  spec to = order.ranks[pair.second]

  require marks.size == to - from + 1, are_held(nodes, order, marks, from)
  require not is_marked_in(order, marks, from, nodes[pair.second].job_before)
  require is_moved_back(order, new_order, marks, from)

  claim is_wired(shop, new_nodes, new_order)
  claim if have_right_ends(nodes, order, from) { have_right_ends(new_nodes, new_order, from) }
  claim if have_right_tails(nodes, order, to + 1) { have_right_tails(new_nodes, new_order, to + 1) }

  machine = shop.operations[pair.first].machine
  prove nodes[pair.second].machine_before == pair.first
    and shop.operations[pair.second].machine == machine
  prove new_order.ranks[pair.second] < new_order.ranks[pair.first]
  prove follows_routes(shop, new_nodes)
  prove are_linked(shop, new_nodes)
  prove point_forward(new_nodes, new_order)
  prove every a in 0..shop.operations.size {
    every b in 0..shop.operations.size { keeps_its_place(shop, order, new_order, pair, a, b) }
  } by {
    only_the_pair_crosses(shop, nodes, order, new_order, pair, marks, a, b)
  }

  prove every id in 0..shop.operations.size {
    every other in 0..shop.operations.size { does_not_skip(shop, new_nodes, new_order, id, other) }
  } by {
    reversal_does_not_skip(shop, nodes, order, new_nodes, new_order, pair, id, other)
  }
}

// Whether `a` stays ahead of `b`, if they share a machine and aren't the pair.
spec fn keeps_its_place(
  shop: Shop,
  before: Order,
  after: Order,
  pair: Pair,
  a: Size,
  b: Size,
) -> Bool {
  if max(a, b) >= min(shop.operations.size, min(before.ranks.size, after.ranks.size)) {
    return false
  }

  if shop.operations[a].machine == shop.operations[b].machine
      and before.ranks[a] < before.ranks[b] {
    if a == pair.first and b == pair.second {
      after.ranks[b] < after.ranks[a]
    } else {
      after.ranks[a] < after.ranks[b]
    }
  }
}

proof fn only_the_pair_crosses(
  shop: Shop,
  nodes: [Node],
  order: Order,
  new_order: Order,
  pair: Pair,
  marks: [Bool],
  a: Size,
  b: Size,
) {
  require is_wired(shop, nodes, order),
    max(max(a, b), max(pair.first, pair.second)) < shop.operations.size
  require nodes[pair.second].machine_before == pair.first

  spec from = order.ranks[pair.first]

  require marks.size == order.ranks[pair.second] - from + 1, are_held(nodes, order, marks, from)
  require new_order.ranks.size == shop.operations.size,
    new_order.ranks[pair.second] < new_order.ranks[pair.first]
  require is_moved_back(order, new_order, marks, from)

  claim keeps_its_place(shop, order, new_order, pair, a, b)

  if shop.operations[a].machine == shop.operations[b].machine and order.ranks[a] < order.ranks[b] {
    if is_marked_in(order, marks, from, a) and order.ranks[b] < order.ranks[pair.second] {
      marks_spread_along_a_machine(shop, nodes, order, marks, from, a, b)
    }
  }
}

proof fn marks_spread_along_a_machine(
  shop: Shop,
  nodes: [Node],
  order: Order,
  marks: [Bool],
  from: Int,
  a: Size,
  b: Size,
) {
  require is_wired(shop, nodes, order), are_held(nodes, order, marks, from)
  require is_marked_in(order, marks, from, a), b < shop.operations.size
  require shop.operations[a].machine == shop.operations[b].machine
  require order.ranks[a] <= order.ranks[b] < from + marks.size - 1
  decreases order.ranks[b]
  claim is_marked_in(order, marks, from, b)

  if order.ranks[a] < order.ranks[b] {
    marks_spread_along_a_machine(shop, nodes, order, marks, from, a, nodes[b].machine_before)
  }
}

proof fn reversal_does_not_skip(
  shop: Shop,
  nodes: [Node],
  order: Order,
  new_nodes: [Node],
  new_order: Order,
  pair: Pair,
  id: Size,
  other: Size,
) {
  spec nobody = shop.operations.size

  require is_wired(shop, nodes, order), are_relinked(shop, nodes, new_nodes, pair)
  require nodes[pair.first].machine_after == pair.second
  require new_order.ranks.size == nobody, max(id, other) < nobody
  require every a in 0..nobody {
    every b in 0..nobody { keeps_its_place(shop, order, new_order, pair, a, b) }
  }

  claim does_not_skip(shop, new_nodes, new_order, id, other)

  prove nodes[pair.second].machine_before == pair.first
  prove order.ranks[pair.first] < order.ranks[pair.second]
  prove keeps_its_place(shop, order, new_order, pair, id, other)
  prove keeps_its_place(shop, order, new_order, pair, pair.first, pair.second)
  prove does_not_skip(shop, nodes, order, id, other)
  prove does_not_skip(shop, nodes, order, pair.second, other)
  prove if order.ranks[other] == order.ranks[pair.second] { other == pair.second }
}
