// The search's working copy of a schedule. It reverses a pair of neighbors in place, retimes only
// what that can affect, and estimates a reversal's result without making it.
part network_proof

import ./sequences {
  Sequence, are_waits_in, is_circular_wait, is_complete, no_circle_in_rank_order,
}
import ./shop { OperationId, Shop, allowances_fit, max_total_time }
import ./timing { are_earliest, end_of }
import ./waits { Order, Waits, is_order }

type Node {
  duration: Int,
  job_before: OperationId,
  job_after: OperationId,
  machine_before: OperationId,
  machine_after: OperationId,
  // The least time from the end of `job_before` to this operation's start.
  job_gap: Int = 0,
  // The least time from the end of `machine_before` to this operation's start.
  gap: Int = 0,
  end: Int = 0,
  // The longest chain that begins with this operation, including its own duration.
  tail: Int = 0,
}

pub type Network {
  pub readonly finish: Int,
  pub readonly shop: Frozen<Shop>,
  // After the operations comes one more node, `nobody`, which stands for a missing neighbor. Its
  // times are always 0, so the loops that retime don't need to test for it.
  nodes: List<Node>,
  nobody: OperationId,
  order: Order,
  // The last operation of each job. One of them always ends at the finish.
  job_ends: List<OperationId>,
}
  claim @nobody == @shop.operations.size and is_wired(@shop, @nodes, @order)
  claim have_right_ends(@nodes, @order, @nobody) and have_right_tails(@nodes, @order, 0)
  claim are_in_limit(@nodes)
  claim are_job_ends(@nodes, @job_ends) and is_latest_end(@nodes, @job_ends, @finish)

// Two neighbors on a machine, in the order that it runs them.
pub data Pair { first: OperationId, second: OperationId }

pub fn Network.new(take shop: Frozen<Shop>, waits: [Waits], take order: Order) -> Network {
  proved require are_in_line(shop, waits, order)
  claim identical(result.shop, old shop)
  claim never panics

  nobody = waits.size
  blank = Node {
    duration: 0,
    job_before: nobody,
    job_after: nobody,
    machine_before: nobody,
    machine_after: nobody,
  }

  var nodes = List.filled(nobody + 1, blank)
  for id, awaited in waits {
    invariant nodes.size == nobody + 1 and nodes[nobody] == blank
    invariant every each in 0..nobody { is_built(shop, waits, nodes[each], each, id) }
    invariant every each in 0..id {
      if waits[each].machine is some(before) { nodes[before].machine_after == each }
    }

    nodes[id].duration = shop.operations[id].duration
    nodes[id].job_gap = job_gap(shop, id)
    join(shop, edit nodes, awaited.machine else nobody, id)
    if awaited.job is some(before) {
      nodes[id].job_before = before
      nodes[before].job_after = id
    }
  }

  var job_ends = List<OperationId>()
  for id in 0..nobody {
    if nodes[id].job_after == nobody { job_ends.push(id) }
  }

  retime(shop, edit nodes, order, 0, nobody)
  finish = latest_end(nodes, job_ends)
  Network { finish, shop, nodes, nobody, order, job_ends }
}

pub fn Network.sequences(self) -> List<Sequence> {
  claim is_complete(@shop, result) and @has_sequences(result)
  claim every circle: List<OperationId> { not is_circular_wait(@shop, result, circle) }
  claim never panics

  var sequences = List<Sequence>.filled(@shop.machines.size, [])
  for rank, id in @order.ids {
    invariant sequences.size == @shop.machines.size
    invariant every machine, sequence in sequences {
      is_sequence_until(self, sequence, machine, rank)
    }

    proof sequence_grows(self, sequences[@shop.operations[id].machine], rank)
    sequences[@shop.operations[id].machine].push(id)
  }

  prove is_complete(@shop, sequences) and @has_sequences(sequences)
  prove every circle: List<OperationId> { not is_circular_wait(@shop, sequences, circle) } by {
    no_circle_in_rank_order(@shop, sequences, @order.ranks.map(rank => Int(rank)), circle)
  }

  sequences
}

// Returns the neighbors on a machine that are also neighbors on the critical chain, from the finish
// backward.
pub fn Network.critical_pairs(self) -> List<Pair> {
  claim every pair in result { @has_pair(pair) }
  claim never panics

  var pairs = List<Pair>()
  var id = @job_ends.first_where(last => @nodes[last].end == @finish) else @nobody
  while id != @nobody {
    decreases if id < @nobody { @order.ranks[id] + 1 } else { 0 }
    invariant id <= @nobody and every pair in pairs { @has_pair(pair) }

    prove has_right_end(@nodes, id)
    node = @nodes[id]
    if node.end - node.duration == job_ready(@nodes, node) {
      id = node.job_before
    } else {
      if node.machine_before != @nobody {
        pairs.push(Pair { first: node.machine_before, second: id })
      }

      id = node.machine_before
    }
  }

  pairs
}

// Returns the operations whose first changeover takes time, and opens a critical chain.
pub fn Network.critical_openers(self) -> List<OperationId> {
  claim every id in result { id < @shop.operations.size }
  claim never panics

  var ids = List<OperationId>()
  for id in 0..@nobody {
    node = @nodes[id]
    is_opener = node.machine_before == @nobody and node.gap + node.tail == @finish
    if is_opener and @shop.first_changeover(id) > 0 { ids.push(id) }
  }

  ids
}

// Returns the length of the longest chain that would pass through either of the pair once it's
// reversed. The new finish can't be earlier than that, and is usually the same.
pub fn Network.estimate(self, pair: Pair) -> Int {
  proved require @has_pair(pair)
  claim never panics

  first = @nodes[pair.first]
  second = @nodes[pair.second]
  between = gap(@shop, pair.second, pair.first)

  machine_ready = @nodes[first.machine_before].end + gap(@shop, first.machine_before, pair.second)
  second_end = max(machine_ready, job_ready(@nodes, second)) + second.duration
  first_end = max(second_end + between, job_ready(@nodes, first)) + first.duration

  machine_tail = gap(@shop, pair.first, second.machine_after) + @nodes[second.machine_after].tail
  through_first = first_end + max(machine_tail, job_tail(@nodes, first))
  max(through_first, second_end + job_tail(@nodes, second))
}

// Reverses the pair. If that would create a circular wait, it changes nothing and returns false.
pub fn Network.reverse(edit self, pair: Pair) -> Bool {
  require pair.first < @nobody and @nodes[pair.first].machine_after == pair.second
  require pair.second < @nobody
  claim identical(@shop, old @shop)
  claim result or identical(self, old self)
  claim never panics

  from = @order.ranks[pair.first]
  to = @order.ranks[pair.second]
  is_held = @held_up_by_first(from, to)

  // If the second's job needs the first to be done, the second can't go ahead of it.
  if @is_marked(is_held, from, @nodes[pair.second].job_before) { return false }

  before = @nodes[pair.first].machine_before
  after = @nodes[pair.second].machine_after

  // Neither neighbor is one of the pair, so no join undoes another.
  prove @nodes[pair.second].machine_before == pair.first and pair.first != pair.second
  prove before != pair.first
    and before != pair.second
    and after != pair.first
    and after != pair.second
  join(@shop, edit @nodes, before, pair.second)
  join(@shop, edit @nodes, pair.second, pair.first)
  join(@shop, edit @nodes, pair.first, after)

  prove are_relinked(@shop, old @nodes, @nodes, pair)
  move_back(edit @order, is_held, from)
  proof reversal_keeps_the_wiring(@shop, old @nodes, old @order, @nodes, @order, pair, is_held)
  retime(@shop, edit @nodes, @order, from, to + 1)
  @finish = latest_end(@nodes, @job_ends)
  true
}

// Says, for each rank from `from` to `to`, whether it's the pair's first operation or has to wait
// for it. The last rank is the pair's second operation, which is always false.
fn Network.held_up_by_first(self, from: Size, to: Size) -> List<Bool> {
  proved require from < to < @nobody
  claim result.size == to - from + 1 and are_held(@nodes, @order, result, from)
  claim never panics

  var is_held = List.filled(to - from + 1, false)
  is_held[0] = true
  for rank in from + 1..to {
    invariant every id, done in @order.ranks {
      if from < done < rank {
        is_held[done - from]
          == (is_marked_in(@order, is_held, from, @nodes[id].job_before)
            or is_marked_in(@order, is_held, from, @nodes[id].machine_before))
      }
    }

    node = @nodes[@order.ids[rank]]
    is_held[rank - from] =
      @is_marked(is_held, from, node.job_before) or @is_marked(is_held, from, node.machine_before)
  }

  is_held
}

fn Network.is_marked(self, marks: [Bool], from: Size, id: OperationId) -> Bool {
  id != @nobody and @order.ranks[id] >= from and marks[@order.ranks[id] - from]
}

// The functions below are used while a network is half changed, so they're given just its parts.

// Mends the order by moving the marked operations behind the others that `marks` covers.
fn move_back(edit order: Order, marks: [Bool], from: Size) {
  proved require is_ranked(order, order.ranks.size) and from + marks.size <= order.ranks.size
  claim is_moved_back(old order, order, marks, from)
  claim never panics

  var moved = List<OperationId>(), next = from
  spec var stayed: List<OperationId> = []
  for at, is_marked in marks {
    invariant next == from + stayed.size and stayed.size + moved.size == at
    invariant every rank, id in order.ids {
      id == if from <= rank < next { stayed[rank - from] } else { (old order).ids[rank] }
    }

    invariant are_picked(old order, marks, from, at, false, stayed)
    invariant are_picked(old order, marks, from, at, true, moved)

    id = order.ids[from + at]
    if is_marked {
      moved.push(id)
    } else {
      order.ids[next] = id
      next += 1
      spec stayed = stayed + [id]
    }
  }

  order.ids[next..from + marks.size].copy_from(moved)
  prove every at, id in moved { order.ids[next + at] == id }

  spec ids = order.ids
  for rank in from..from + marks.size {
    invariant every done in from..rank { order.ranks[ids[done]] == done }
    invariant every id, place in (old order).ranks {
      is_covered(old order, marks, from, id) or order.ranks[id] == place
    }

    order.ranks[order.ids[rank]] = rank
  }

  prove every at, id in stayed { order.ranks[id] == from + at }
  proof partition_moves_back(old order, order, marks, from, stayed, moved)
}

fn join(shop: Shop, edit nodes: [Node], first: OperationId, second: OperationId) {
  proved require max(first, second) <= shop.operations.size

  nobody = shop.operations.size
  if first != nobody { nodes[first].machine_after = second }
  if second != nobody {
    nodes[second].machine_before = first
    nodes[second].gap = gap(shop, first, second)
  }
}

// When the node's job has been released, and its earlier steps have ended and dried.
fn job_ready(nodes: [Node], node: Node) -> Int { nodes[node.job_before].end + node.job_gap }

// The longest chain that goes on from the node's end through its job's next step.
fn job_tail(nodes: [Node], node: Node) -> Int {
  next = nodes[node.job_after]
  next.job_gap + next.tail
}

// The drying time of the step before. Since `nobody` ends at 0, the gap before a job's first step
// is its release. Drying after a last step is in no gap, so it delays nothing.
fn job_gap(shop: Shop, id: OperationId) -> Int {
  proved require id < shop.operations.size
  claim 0 <= result <= max_total_time
  claim never panics

  if shop.operations[id].step == 0 { shop.release_of(id) } else { shop.operations[id - 1].drying }
}

// The changeover between neighbors. Since `nobody` ends at 0, the gap before a machine's first
// operation includes the wait for the machine to be free.
fn gap(shop: Shop, from: OperationId, to: OperationId) -> Int {
  proved require max(from, to) <= shop.operations.size
  claim 0 <= result <= max_total_time
  claim never panics

  nobody = shop.operations.size
  if to == nobody { return 0 }
  if from == nobody { shop.first_ready(to) } else { shop.changeover(from, to) }
}

// A change to the ranks `from..to` can't affect an earlier operation's end, or a later one's tail.
fn retime(shop: Shop, edit nodes: [Node], order: Order, from: Size, to: Size) {
  proved require is_wired(shop, nodes, order) and max(from, to) <= order.ids.size
  proved require have_right_ends(nodes, order, from) and have_right_tails(nodes, order, to)
  claim is_wired(shop, nodes, order) and differ_only_in_times(nodes, old nodes)
  claim have_right_ends(nodes, order, order.ids.size) and have_right_tails(nodes, order, 0)
  claim are_in_limit(nodes)
  claim never panics

  for at, id in order.ids[from..] {
    invariant differ_only_in_times(nodes, old nodes)
      and nodes[order.ids.size] == (old nodes)[order.ids.size]
    invariant every each, node in nodes { node.tail == (old nodes)[each].tail }
    invariant have_right_ends(nodes, order, from + at)

    proof times_leave_the_wiring(shop, old nodes, nodes, order)
    proof ends_fit(shop, nodes, order, from + at)
    prove id == order.ids[from + at] and order.ranks[id] == from + at
    node = nodes[id]
    start = max(job_ready(nodes, node), nodes[node.machine_before].end + node.gap)
    nodes[id].end = start + node.duration
  }

  for at, id in reverse order.ids[..to] {
    invariant differ_only_in_times(nodes, old nodes)
      and nodes[order.ids.size] == (old nodes)[order.ids.size]
    invariant have_right_tails(nodes, order, at)

    proof times_leave_the_wiring(shop, old nodes, nodes, order)
    proof tails_fit(shop, nodes, order, at + 1)
    prove id == order.ids[at] and order.ranks[id] == at
    node = nodes[id]
    next = nodes[node.machine_after]
    nodes[id].tail = node.duration + max(job_tail(nodes, node), next.gap + next.tail)
  }

  proof ends_fit(shop, nodes, order, order.ids.size)
  proof tails_fit(shop, nodes, order, 0)
}

fn latest_end(nodes: [Node], ids: [OperationId]) -> Int {
  proved require every id in ids { id < nodes.size }
  claim is_latest_end(nodes, ids, result)
  claim never panics

  var latest = 0
  for id in ids { latest = max(latest, nodes[id].end) }
  latest
}
