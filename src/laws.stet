// What a schedule's claims mean for the people who rely on it. Those claims are about neighbors,
// and these laws are about any operations at all. Nothing here is compiled.
part of schedule

// Two steps that name the same machine never run at the same time.
pub proof fn no_machine_runs_two_at_once(schedule: Schedule, a: OperationId, b: OperationId) {
  require a != b, a < schedule.starts.size, b < schedule.starts.size
  require given_step(schedule.shop, a).machine == given_step(schedule.shop, b).machine
  claim schedule.starts[a] + given_step(schedule.shop, a).duration <= schedule.starts[b]
    or schedule.starts[b] + given_step(schedule.shop, b).duration <= schedule.starts[a]

  machine = schedule.shop.operations[a].machine
  sequence = schedule.sequences[machine]
  if sequence.find(a) is some(a_at) and sequence.find(b) is some(b_at) {
    sequence_is_in_time_order(schedule, machine, min(a_at, b_at), max(a_at, b_at))
  }
}

proof fn sequence_is_in_time_order(schedule: Schedule, machine: Size, earlier: Int, later: Int) {
  require machine < schedule.sequences.size, 0 <= earlier < later < schedule.sequences[machine].size
  claim end_of(schedule.shop, schedule.starts, schedule.sequences[machine][earlier])
    <= schedule.starts[schedule.sequences[machine][later]]

  if earlier < later - 1 {
    sequence_is_in_time_order(schedule, machine, earlier, later - 1)
  }
}

// No step of a job starts until all of its earlier steps have ended and dried.
pub proof fn routes_are_kept(schedule: Schedule, job: Size, earlier: Size, later: Size) {
  require job < schedule.shop.jobs.size, earlier < later < schedule.shop.jobs[job].route.size

  spec step = schedule.shop.jobs[job].route[earlier]
  claim schedule.shop.operation_id(job, earlier) is some(a)
    and schedule.shop.operation_id(job, later) is some(b)
    and schedule.starts[a] + step.duration + step.drying <= schedule.starts[b]

  if earlier < later - 1 { routes_are_kept(schedule, job, earlier, later - 1) }
}

// Nothing starts before its job's release, or before its machine is free.
pub proof fn nothing_starts_early(schedule: Schedule, id: OperationId) {
  require id < schedule.starts.size
  claim schedule.starts[id] >= schedule.shop.jobs[schedule.shop.operations[id].job].release
  claim every state in schedule.shop.states {
    if state.machine == given_step(schedule.shop, id).machine {
      schedule.starts[id] >= state.free_at
    }
  }

  machine = schedule.shop.operations[id].machine
  prove is_first_on_machine(schedule.sequences, schedule.sequences[machine][0])
  if schedule.sequences[machine].find(id) is some(at) and at > 0 {
    sequence_is_in_time_order(schedule, machine, 0, at)
  }
}

// Once a machine is free, it has the whole changeover from its setup before its first operation.
pub proof fn first_changeovers_are_kept(
  schedule: Schedule,
  id: OperationId,
  state: MachineState,
  changeover: Changeover,
) {
  require id < schedule.starts.size, is_first_on_machine(schedule.sequences, id)
  require schedule.shop.states.has(state), state.machine == given_step(schedule.shop, id).machine
  require schedule.shop.changeovers.has(changeover), state.set_up_for == changeover.from
  require changeover.to == given_step(schedule.shop, id).kind
  claim schedule.starts[id] >= state.free_at + changeover.time
}

// No schedule has a circular wait, so a swap that would make one can't succeed.
pub proof fn nothing_waits_in_a_circle(schedule: Schedule, circle: [OperationId]) {
  claim not is_circular_wait(schedule.shop, schedule.sequences, circle)

  if is_circular_wait(schedule.shop, schedule.sequences, circle) {
    waiting_leads_backward(schedule, circle, circle.size - 1)
    waits_for_earlier(schedule, circle[circle.size - 1], circle[0])
  }
}

proof fn waiting_leads_backward(schedule: Schedule, circle: [OperationId], at: Int) {
  require is_circular_wait(schedule.shop, schedule.sequences, circle), 0 <= at < circle.size
  claim at == 0 or is_before(schedule.order, circle[at], circle[0])

  if at > 0 {
    waiting_leads_backward(schedule, circle, at - 1)
    waits_for_earlier(schedule, circle[at - 1], circle[at])
  }
}

proof fn waits_for_earlier(schedule: Schedule, second: OperationId, first: OperationId) {
  require waits_for(schedule.shop, schedule.sequences, second, first)
  claim is_before(schedule.order, first, second)
}

// However else the same sequences are timed, no operation can start earlier.
pub proof fn nothing_can_start_sooner(schedule: Schedule, other: [Int], id: OperationId) {
  require is_feasible(schedule.shop, schedule.sequences, other), id < other.size
  decreases schedule.order.ranks[id]
  claim other[id] >= schedule.starts[id]

  if schedule.waits[id].job is some(first) { nothing_can_start_sooner(schedule, other, first) }
  if schedule.waits[id].machine is some(first) {
    prove follows_on_machine(schedule.sequences, first, id)
    nothing_can_start_sooner(schedule, other, first)
  }
}

// If an operation on the chain starts late, the work finishes at least that much late.
pub proof fn the_chain_has_no_slack(schedule: Schedule, other: [Int], at: Size) {
  require is_feasible(schedule.shop, schedule.sequences, other), at < schedule.chain.size
  decreases schedule.chain.size - at

  spec id = schedule.chain[at].operation
  spec last = schedule.chain[schedule.chain.size - 1].operation
  claim end_of(schedule.shop, other, last) - schedule.finish >= other[id] - schedule.starts[id]

  if at + 1 < schedule.chain.size { the_chain_has_no_slack(schedule, other, at + 1) }
}

// The step as the user wrote it.
spec fn given_step(shop: Shop, id: OperationId) -> Step {
  require id < shop.operations.size

  shop.jobs[shop.operations[id].job].route[shop.operations[id].step]
}
