// Works out from the routes and each machine's sequence which operations wait for which.
import ./shop { OperationId, Shop }
import ./waits { Waits }

// One machine's operations, in the order that it runs them.
pub type Sequence = List<OperationId>

pub type SequenceError =
  | wrong_machine_count(expected: Size)
  | not_for_this_machine(machine: Size, operation: OperationId)
  | repeated(OperationId)
  | left_out(OperationId)
  | not_neighbors(OperationId, OperationId)
  // Each of these operations would wait for the next, and the last one for the first.
  | circular_wait(List<OperationId>)

SequenceError is Shown {
  fn text(self) -> Text {
    match self {
      :wrong_machine_count(expected) => "there has to be a sequence for each of {expected} machines"
      :not_for_this_machine(machine, id) => "machine {machine} has no operation {id}"
      :repeated(id) => "operation {id} is in its machine's sequence twice"
      :left_out(id) => "operation {id} isn't in its machine's sequence"
      :not_neighbors(a, b) => "operations {a} and {b} aren't next to each other on a machine"
      :circular_wait(circle) => "operations {circle} would wait for each other in a circle"
    }
  }
}

pub fn waits_in(shop: Shop, sequences: [Sequence]) -> List<Waits> fails SequenceError {
  claim succeeds == is_complete(shop, sequences)
  claim if succeeds { are_waits_in(shop, sequences, result) }
  claim never fails :circular_wait(_)

  positions = positions_in(shop, sequences)
  var waits = List<Waits>()
  for id, operation in shop.operations {
    // The proof can do without this, but then takes a long search.
    invariant waits.size == id and every done, each in waits {
      positions[done] is some(at)
        and (if each.job is some(first) {
          follows_in_job(shop, first, done)
        } else {
          shop.operations[done].step == 0
        })
        and if each.machine is some(first) {
          at > 0 and sequences[shop.operations[done].machine][at - 1] == first
        } else {
          at == 0
        }
    }

    position = positions[id] else fail :left_out(id)
    waits.push(Waits {
      job: if operation.step > 0 { id - 1 } else { none },
      machine: if position > 0 { sequences[operation.machine][position - 1] } else { none },
    })
  }

  waits
}

// Returns where each operation is in its machine's sequence, or none for one that's left out.
fn positions_in(shop: Shop, sequences: [Sequence]) -> List<Size?> fails SequenceError {
  claim succeeds == has_no_strays(shop, sequences)
  claim if succeeds { are_positions(shop, sequences, result) }

  if sequences.size != shop.machines.size { fail :wrong_machine_count(shop.machines.size) }
  var positions = List<Size?>.filled(shop.operations.size, none)
  for machine, sequence in sequences {
    for position, id in sequence {
      invariant are_right_so_far(shop, sequences, positions, machine, position)

      if id >= shop.operations.size or shop.operations[id].machine != machine {
        fail :not_for_this_machine(machine, id)
      }

      if positions[id] is not none { fail :repeated(id) }
      positions[id] = position
    }
  }

  positions
}

// The claims are written in terms of these definitions, which are never compiled.

// Whether each operation is in the sequences exactly once, on its own machine.
pub spec fn is_complete(shop: Shop, sequences: [Sequence]) -> Bool {
  has_no_strays(shop, sequences)
    and every id, operation in shop.operations { sequences[operation.machine].has(id) }
}

pub spec fn has_no_strays(shop: Shop, sequences: [Sequence]) -> Bool {
  sequences.size == shop.machines.size and every machine, sequence in sequences {
    every position, id in sequence {
      id < shop.operations.size
        and shop.operations[id].machine == machine
        and every earlier in 0..position { sequence[earlier] != id }
    }
  }
}

// Whether `second` is the step that comes straight after `first` in one job's route.
pub spec fn follows_in_job(shop: Shop, first: Int, second: Int) -> Bool {
  0 <= first < shop.operations.size
    and 0 <= second < shop.operations.size
    and shop.operations[first].job == shop.operations[second].job
    and shop.operations[first].step + 1 == shop.operations[second].step
}

// Whether `second` comes straight after `first` on a machine.
pub spec fn follows_on_machine(sequences: [Sequence], first: Int, second: Int) -> Bool {
  any sequence in sequences {
    any at in 1..sequence.size { sequence[at - 1] == first and sequence[at] == second }
  }
}

pub spec fn is_first_on_machine(sequences: [Sequence], id: Int) -> Bool {
  any sequence in sequences { sequence.size > 0 and sequence[0] == id }
}

// Whether each operation has to wait for the next, and the last one for the first.
pub spec fn is_circular_wait(shop: Shop, sequences: [Sequence], circle: [OperationId]) -> Bool {
  circle.size > 0
    and (every at in 1..circle.size { waits_for(shop, sequences, circle[at - 1], circle[at]) })
    and waits_for(shop, sequences, circle[circle.size - 1], circle[0])
}

pub spec fn waits_for(shop: Shop, sequences: [Sequence], second: Int, first: Int) -> Bool {
  follows_in_job(shop, first, second) or follows_on_machine(sequences, first, second)
}

pub spec fn are_waits_in(shop: Shop, sequences: [Sequence], waits: [Waits]) -> Bool {
  waits.size == shop.operations.size
    and (every id, operation in shop.operations {
      if waits[id].job is some(first) {
        follows_in_job(shop, first, id)
      } else {
        operation.step == 0
      }
    })
    and every sequence in sequences {
      every at, id in sequence {
        id < waits.size
          and if waits[id].machine is some(first) {
            at > 0 and sequence[at - 1] == first
          } else {
            at == 0
          }
      }
    }
}

spec fn are_positions(shop: Shop, sequences: [Sequence], positions: [Size?]) -> Bool {
  are_right_so_far(shop, sequences, positions, sequences.size, 0)
}

// Whether `positions` covers exactly what comes before one place in the sequences.
spec fn are_right_so_far(
  shop: Shop,
  sequences: [Sequence],
  positions: [Size?],
  machine_now: Int,
  position_now: Int,
) -> Bool {
  positions.size == shop.operations.size
    and sequences.size == shop.machines.size
    and (every id, operation in shop.operations {
      if positions[id] is some(at) {
        at < sequences[operation.machine].size
          and sequences[operation.machine][at] == id
          and (operation.machine < machine_now
            or (operation.machine == machine_now and at < position_now))
      }
    })
    and every machine, sequence in sequences {
      every at, id in sequence {
        if machine < machine_now or (machine == machine_now and at < position_now) {
          id < positions.size and shop.operations[id].machine == machine and positions[id] == at
        }
      }
    }
}

// Going round a circle would have to lower the rank at every step.
pub proof fn no_circle_in_rank_order(
  shop: Shop,
  sequences: [Sequence],
  ranks: [Int],
  circle: [OperationId],
) {
  require every second: OperationId {
    every first: OperationId {
      if waits_for(shop, sequences, second, first) {
        max(first, second) < ranks.size and ranks[first] < ranks[second]
      }
    }
  }

  claim not is_circular_wait(shop, sequences, circle)
}
