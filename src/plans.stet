// Makes plans for the search to try, by playing a shop forward in time. The batch moves ask for one
// around the fixed sequences of some machines, and the drawn orders for one that follows an order
// of the jobs.
//
// Unlike dispatch.stet, it doesn't look at changeovers when it chooses, so a long queue costs it
// little, and the search can call it thousands of times.
import ./sequences { Sequence }
import ./shop { OperationId, Shop, max_total_time }

// Sequences that haven't been checked as a `Schedule`'s are. `changeover_time` is the total for all
// the machines.
pub data Plan { sequences: List<Sequence>, finish: Int, changeover_time: i128 }

// The heaps give the entry with the lowest key first.
data Entry { key: Int, id: OperationId }

type Time = Int where 0 <= it <= max_total_time

// A job that has just been released or has dried comes to a machine, or, with no arrival, the
// machine is first free. The key is the arrival's place in the queue.
data Event { time: Time, machine: Size, arrival: OperationId?, key: Int }

type Machine {
  is_fixed: Bool,
  // The operations whose jobs have arrived. If the sequence is fixed, a key is a position in it.
  queue: Heap<Entry> = Heap(),
  sequence: Sequence = [],
  // This is none while it's running an operation.
  free_since: Time?,
  last_changeover: Time = 0,
}

// `fixed` has each machine's sequence, or none for a machine that takes the waiting operation with
// the most work left, whenever it's free. Returns none if those sequences make a circular wait, or
// if the plan would finish after `latest`.
pub fn around(shop: Shop, fixed: [Sequence?], latest: Int) -> Plan? {
  proved require are_in_range(shop, fixed) and latest <= max_total_time
  claim if result is some(plan) { plan.is_in_range(shop) }
  claim never panics

  keys = try queue_keys(shop, fixed, latest)
  play(shop, fixed.map(sequence => sequence is not none), keys, latest)
}

// Plans the jobs in one order. The `fixed_machines` wait for each job in turn, and the others take
// the first of those that have arrived. Returns none if the plan would finish after `latest`.
pub fn in_order(shop: Shop, jobs: [Size], fixed_machines: [Size], latest: Int) -> Plan? {
  proved require latest <= max_total_time
  claim if result is some(plan) { plan.is_in_range(shop) }
  claim never panics

  var sequences = List<Sequence>.filled(shop.machines.size, [])
  var keys = List.filled(shop.operations.size, 0)
  for job in jobs {
    var next = shop.operation_id(job, 0)
    while next is some(id) {
      decreases shop.operations.size - (next else shop.operations.size)

      edit sequence = sequences[shop.operations[id].machine]
      keys[id] = sequence.size
      sequence.push(id)
      next = next_step(shop, id)
    }
  }

  play(
    shop,
    List.filled_by(shop.machines.size, machine => fixed_machines.has(machine)),
    keys,
    latest,
  )
}

// Each machine takes the waiting operation with the lowest key.
fn play(shop: Shop, is_fixed: [Bool], keys: [Int], latest: Int) -> Plan? {
  proved require is_fixed.size == shop.machines.size and keys.size == shop.operations.size
  proved require latest <= max_total_time
  claim if result is some(plan) { plan.is_in_range(shop) }
  claim never panics

  var machines = List<Machine>()
  for number in 0..is_fixed.size {
    machines.push(Machine { is_fixed: is_fixed[number], free_since: shop.free_at(number) })
  }

  for id, operation in shop.operations {
    if operation.step == 0 and shop.release_of(id) == 0 {
      machines[operation.machine].admit(id, keys[id])
    }
  }

  var events = Heap.of(later_events(shop, keys), happens_before)

  // These are keyed by when they end.
  var running = Heap<Entry>(), now: Time = 0, changeover_time: i128 = 0
  for edit machine in machines { machine.start_next(shop, now, edit running) }

  for count in 0..shop.operations.size {
    invariant machines.size == is_fixed.size
      and every machine in machines { machine.is_in_range(shop) }
    invariant are_events(shop, events.items())
    invariant 0 <= changeover_time <= count * max_total_time

    while events.peek() is some(event) and not ends_before(running, event.time) {
      decreases events.size
      invariant machines.size == is_fixed.size
        and every machine in machines { machine.is_in_range(shop) }
      invariant are_ends(shop, running.items())
      invariant are_events(shop, events.items())

      _ = events.pop(happens_before)
      edit machine = machines[event.machine]
      if event.arrival is some(id) { machine.admit(id, event.key) }
      machine.start_next(shop, event.time, edit running)
    }

    done = try running.pop(goes_before)
    if done.key > latest { return none }
    now = done.key

    number = shop.operations[done.id].machine
    machines[number].free_since = now
    changeover_time += machines[number].last_changeover
    if next_step(shop, done.id) is some(id) {
      machine = shop.operations[id].machine
      time = now + shop.operations[done.id].drying
      if time > latest { return none }
      if time > now {
        events.push(Event { time, machine, arrival: id, key: keys[id] }, happens_before)
      } else {
        machines[machine].admit(id, keys[id])
        machines[machine].start_next(shop, now, edit running)
      }
    }

    machines[number].start_next(shop, now, edit running)
  }

  Plan { sequences: machines.map(machine => machine.sequence), finish: now, changeover_time }
}

// Returns each operation's key in its machine's queue, or none if some operation has more work left
// than `latest` allows. That work is the rest of its job with the drying between its steps, or the
// rest of a fixed sequence that the job comes to, so the other machines supply a fixed one in about
// the order that it needs.
fn queue_keys(shop: Shop, fixed: [Sequence?], latest: Int) -> List<Int>? {
  proved require are_in_range(shop, fixed) and latest <= max_total_time
  claim if result is some(keys) { keys.size == shop.operations.size }
  claim never panics

  var work_left = List<Time>.filled(shop.operations.size, 0)
  for each in fixed {
    sequence = each else continue
    var work = 0
    for at, id in reverse sequence {
      invariant 0 <= work <= max_total_time

      if at + 1 < sequence.size { work += shop.changeover(id, sequence[at + 1]) }
      work += shop.operations[id].duration
      if work > latest { return none }
      work_left[id] = work
    }
  }

  for id, operation in reverse shop.operations {
    after = if next_step(shop, id) is some(next) { operation.drying + work_left[next] } else { 0 }
    if operation.duration + after > latest { return none }
    work_left[id] = max(work_left[id], operation.duration + after)
  }

  var keys: List<Int> = work_left.map(work => -work)
  for each in fixed {
    sequence = each else continue
    for at, id in sequence { keys[id] = at }
  }

  keys
}

// Returns the releases and free times that are after time 0.
fn later_events(shop: Shop, keys: [Int]) -> List<Event> {
  proved require keys.size == shop.operations.size
  claim are_events(shop, result)
  claim never panics

  var events = List<Event>()
  for id, operation in shop.operations {
    if operation.step == 0 and shop.release_of(id) > 0 {
      time = shop.release_of(id)
      events.push(Event { time, machine: operation.machine, arrival: id, key: keys[id] })
    }
  }

  for machine in 0..shop.machines.size {
    time = shop.free_at(machine)
    if time > 0 {
      events.push(Event { time, machine, arrival: none, key: Int.max_value() })
    }
  }

  events
}

// A free machine starts work at any of its events, so those at one time begin with the arrival
// that's first in its queue.
fn happens_before(a: Event, b: Event) -> Bool {
  (a.time, a.key, a.arrival else 0) < (b.time, b.key, b.arrival else 0)
}

fn ends_before(running: Heap<Entry>, time: Time) -> Bool {
  running.peek() is some(next) and next.key < time
}

fn next_step(shop: Shop, id: OperationId) -> OperationId? {
  if id + 1 < shop.operations.size and shop.operations[id + 1].step > 0 { id + 1 } else { none }
}

fn goes_before(a: Entry, b: Entry) -> Bool { (a.key, a.id) < (b.key, b.id) }

fn Machine.admit(edit self, id: OperationId, key: Int) {
  @queue.push(Entry { key, id }, goes_before)
}

// Starts the next operation, if the machine is free and that operation has arrived.
fn Machine.start_next(edit self, shop: Shop, now: Time, edit running: Heap<Entry>) {
  proved require @is_in_range(shop) and are_ends(shop, running.items())
  claim @is_in_range(shop) and are_ends(shop, running.items())
  claim never panics

  free_since = @free_since else return
  if free_since > now { return }
  if @is_fixed and @queue.peek()?.key != @sequence.size { return }
  id = @queue.pop(goes_before)?.id else return
  @last_changeover = shop.changeover_after(@sequence.last(), id)
  end = max(now, free_since + @last_changeover) + shop.operations[id].duration
  @free_since = none
  @sequence.push(id)
  running.push(Entry { key: end, id }, goes_before)
}

// The claims are written in terms of these definitions, which are never compiled. They say only
// what keeps the indexes and the sums in range.

pub spec fn Plan.is_in_range(self, shop: Shop) -> Bool {
  @sequences.size == shop.machines.size
    and (every sequence in @sequences { are_ids(shop, sequence) })
    and @finish <= max_total_time
}

pub spec fn are_in_range(shop: Shop, fixed: [Sequence?]) -> Bool {
  fixed.size == shop.machines.size and every each in fixed {
    if each is some(sequence) { are_ids(shop, sequence) }
  }
}

pub spec fn are_ids(shop: Shop, ids: [OperationId]) -> Bool {
  every id in ids { id < shop.operations.size }
}

spec fn Machine.is_in_range(self, shop: Shop) -> Bool {
  are_ids(shop, @sequence) and every entry in @queue.items() { entry.id < shop.operations.size }
}

spec fn are_ends(shop: Shop, entries: [Entry]) -> Bool {
  every entry in entries { entry.id < shop.operations.size and entry.key >= 0 }
}

spec fn are_events(shop: Shop, events: [Event]) -> Bool {
  every event in events {
    event.machine < shop.machines.size
      and if event.arrival is some(id) { id < shop.operations.size }
  }
}
