// A schedule's order of work, in a form that's easy to cut up, join and carry over to another shop
// with the same jobs.
import ./schedule { Schedule }
import ./sequences { Sequence, SequenceError }
import ./shop { OperationId, Shop }

// A job's number for each of its steps, in an order that they can be done in. However the turns are
// shuffled, every job keeps its route order and nothing waits in a circle.
pub type Turns = List<Size>

pub fn turns_in(schedule: Schedule) -> Turns {
  claim are_jobs(schedule.shop, result)
  claim never panics

  turns_for(schedule.shop, schedule.order.ids)
}

// Returns a turn for each of these operations.
pub fn turns_for(shop: Shop, ids: [OperationId]) -> Turns {
  proved require every id in ids { id < shop.operations.size }
  claim are_jobs(shop, result)
  claim never panics

  ids.map(id => shop.operations[id].job)
}

// A turn does nothing if its job has no step left.
pub fn schedule_from(shop: Shop, turns: Turns) -> Schedule fails SequenceError {
  claim if succeeds { identical(result.shop, Frozen.of(shop)) }
  claim never panics

  var sequences = List<Sequence>.filled(shop.machines.size, []), next_steps = Map<Size, Int>()
  for job in turns {
    id = shop.operation_id(job, next_steps.get(job) else 0) else continue
    sequences[shop.operations[id].machine].push(id)
    next_steps[job] = shop.operations[id].step + 1
  }

  Schedule.new(copy shop, sequences)
}

pub spec fn are_jobs(shop: Shop, jobs: [Size]) -> Bool {
  every job in jobs { job < shop.jobs.size }
}
