// Why what's left of a schedule is a valid shop, whose sequences give the same starts. Nothing here
// is compiled.
part of schedule

// After a step that's left, all of its job's steps are left.
proof fn later_steps_are_left(
  schedule: Schedule,
  is_kept: [Bool],
  time: Int,
  id: OperationId,
  step: Size,
) {
  require schedule.is_cut(is_kept, time), id < is_kept.size
  require step <= schedule.shop.operations[id].step
  require schedule.shop.operation_id(schedule.shop.operations[id].job, step) is some(first)
    and not is_kept[first]
  decreases schedule.shop.operations[id].step
  claim not is_kept[id]

  if schedule.shop.operations[id].step > step and schedule.waits[id].job is some(before) {
    later_steps_are_left(schedule, is_kept, time, before, step)
  }
}

proof fn rest_is_valid(
  schedule: Schedule,
  is_kept: [Bool],
  time: Int,
  jobs: [Job],
  states: [MachineState],
) {
  spec shop = schedule.shop

  require 0 <= time <= max_total_time, schedule.is_cut(is_kept, time)
  require schedule.are_jobs_left(is_kept, time, jobs),
    schedule.are_states_left(is_kept, time, states)

  claim is_valid(jobs, shop.changeovers, states)

  left = ids_left(shop, jobs, 0, 0)
  ids_left_add_up(schedule, is_kept, time, jobs, 0, 0)
  latest = max_total_time - shop.allowance_for_jobs(jobs)

  // Each new release and free time is an old one, the time itself, or no later than when a kept
  // operation is dry.
  allowances_fit(shop, left)
  prove every id, flag in is_kept {
    if flag { dry_at(shop, schedule.starts, id) <= latest }
  } by {
    end_leaves_room(schedule, is_kept, time, id, left)
  }

  if left.first() is some(id) { time_leaves_room(schedule, is_kept, time, id, left) }

  prove every job, each in jobs { is_job_within(shop, each, latest) } by {
    job_is_within(schedule, is_kept, time, job, each, latest)
  }

  prove every at, state in states { is_state_within(shop, state, latest) } by {
    if at < schedule.sequences.size { state_is_within(schedule, is_kept, time, at, state, latest) }
  }

  remainder_is_valid(shop, jobs, states)
}

spec fn is_job_within(shop: Shop, job: Job, latest: Int) -> Bool {
  0 <= job.release <= latest and every step in job.route {
    step.has_no_negative_time() and shop.has_kind(step.machine, step.kind)
  }
}

spec fn is_state_within(shop: Shop, state: MachineState, latest: Int) -> Bool {
  0 <= state.free_at <= latest
    and if state.set_up_for is some(kind) { shop.has_kind(state.machine, kind) }
}

spec fn Schedule.is_past_by(self, is_kept: [Bool], time: Int, latest: Int) -> Bool {
  0 <= time <= latest and @shop.allowance_for([]) <= latest and every id, flag in is_kept {
    if flag { dry_at(@shop, @starts, id) <= latest }
  }
}

proof fn job_is_within(
  schedule: Schedule,
  is_kept: [Bool],
  time: Int,
  job: Size,
  left: Job,
  latest: Int,
) {
  require schedule.is_job_left(is_kept, time, job, left), schedule.is_past_by(is_kept, time, latest)
  claim is_job_within(schedule.shop, left, latest)
}

proof fn state_is_within(
  schedule: Schedule,
  is_kept: [Bool],
  time: Int,
  machine: Size,
  state: MachineState,
  latest: Int,
) {
  require is_kept.size == schedule.starts.size
  require schedule.is_state_left(is_kept, time, machine, state),
    schedule.is_past_by(is_kept, time, latest)
  claim is_state_within(schedule.shop, state, latest)
}

// The old ids of the steps in `jobs`, from one step of one job on.
spec fn ids_left(shop: Shop, jobs: [Job], job: Size, step: Size) -> [OperationId] {
  decreases (jobs.size - job, if job < jobs.size { jobs[job].route.size - step } else { 0 })

  if job >= min(jobs.size, shop.jobs.size) { return [] }
  if step >= jobs[job].route.size { return ids_left(shop, jobs, job + 1, 0) }
  id = shop.operation_id(job, step + shop.jobs[job].route.size - jobs[job].route.size)
    else return []
  [id] + ids_left(shop, jobs, job, step + 1)
}

spec fn are_distinct(ids: [OperationId]) -> Bool {
  every later in 0..ids.size {
    every earlier in 0..later { ids[earlier] != ids[later] }
  }
}

proof fn ids_left_add_up(
  schedule: Schedule,
  is_kept: [Bool],
  time: Int,
  jobs: [Job],
  job: Size,
  step: Size,
) {
  require schedule.are_jobs_left(is_kept, time, jobs)
  require if job < jobs.size { step <= jobs[job].route.size }
  decreases (jobs.size - job, if job < jobs.size { jobs[job].route.size - step } else { 0 })

  spec shop = schedule.shop
  spec ids = ids_left(shop, jobs, job, step)
  claim are_distinct(ids)
  claim every id in ids {
    id < is_kept.size
      and id < shop.operations.size
      and not is_kept[id]
      and shop.operations[id].job >= job
      and if shop.operations[id].job == job {
        shop.operations[id].step >= step + shop.jobs[job].route.size - jobs[job].route.size
      }
  }

  claim ids.sum(id => shop.allowance(id))
    == if job < jobs.size {
      shop.allowance_for_steps(jobs[job].route[step..]) + shop.allowance_for_jobs(jobs[job + 1..])
    } else {
      0
    }

  if job < jobs.size {
    prove schedule.is_job_left(is_kept, time, job, jobs[job])
    if step < jobs[job].route.size {
      ids_left_add_up(schedule, is_kept, time, jobs, job, step + 1)
    } else {
      ids_left_add_up(schedule, is_kept, time, jobs, job + 1, 0)
    }
  }
}

// Once a kept operation is dry, there's time for any others that it doesn't wait for.
proof fn end_leaves_room(
  schedule: Schedule,
  is_kept: [Bool],
  time: Int,
  id: OperationId,
  others: [OperationId],
) {
  require schedule.is_cut(is_kept, time), id < is_kept.size, is_kept[id], are_distinct(others)
  require every other in others {
    other < is_kept.size
      and (not is_kept[other] or schedule.order.ranks[other] > schedule.order.ranks[id])
  }

  decreases schedule.order.ranks[id]
  claim dry_at(schedule.shop, schedule.starts, id)
      + others.sum(other => schedule.shop.allowance(other))
    <= max_total_time

  more = others + [id]
  allowances_fit(schedule.shop, more)
  if schedule.waits[id].job is some(first) { end_leaves_room(schedule, is_kept, time, first, more) }
  if schedule.waits[id].machine is some(first) {
    end_leaves_room(schedule, is_kept, time, first, more)
  }
}

// If any work is left, some of it waits only for kept work, and begins no earlier than the time.
proof fn time_leaves_room(
  schedule: Schedule,
  is_kept: [Bool],
  time: Int,
  id: OperationId,
  left: [OperationId],
) {
  require schedule.is_cut(is_kept, time), id < is_kept.size, not is_kept[id], are_distinct(left)
  require every other in left { other < is_kept.size and not is_kept[other] }
  decreases schedule.order.ranks[id]
  claim time + left.sum(other => schedule.shop.allowance(other)) <= max_total_time

  allowances_fit(schedule.shop, left)
  if schedule.waits[id].job is some(first) {
    if is_kept[first] {
      end_leaves_room(schedule, is_kept, time, first, left)
    } else {
      time_leaves_room(schedule, is_kept, time, first, left)
    }
  }

  if schedule.waits[id].machine is some(first) {
    if is_kept[first] {
      end_leaves_room(schedule, is_kept, time, first, left)
    } else {
      time_leaves_room(schedule, is_kept, time, first, left)
    }
  }
}

// Whether `next` is the shop of what's left.
spec fn Schedule.leaves(self, is_kept: [Bool], time: Int, next: Shop) -> Bool {
  @is_cut(is_kept, time)
    and @are_jobs_left(is_kept, time, next.jobs)
    and @are_states_left(is_kept, time, next.states)
    and next.changeovers == @shop.changeovers
}

// Whether the two operations are the same step, and each is the other's counterpart.
spec fn are_twins(shop: Shop, next: Shop, id: Int, twin: Int) -> Bool {
  if not (0 <= id < shop.operations.size and 0 <= twin < next.operations.size) { return false }
  before = shop.operations[id]
  after = next.operations[twin]
  (counterpart(shop, next, id) == twin and counterpart(next, shop, twin) == id)
    and (before.job == after.job and before.duration == after.duration)
    and before.drying == after.drying
    and before.step - after.step
      == shop.jobs[before.job].route.size - next.jobs[after.job].route.size
    and shop.machines[before.machine] == next.machines[after.machine]
    and shop.kinds[before.kind] == next.kinds[after.kind]
}

// The operations that are left are exactly those of the new shop.
spec fn are_paired(shop: Shop, is_kept: [Bool], next: Shop) -> Bool {
  is_kept.size == shop.operations.size
    and (every id, flag in is_kept {
      flag or are_twins(shop, next, id, counterpart(shop, next, id))
    })
    and every twin in 0..next.operations.size {
      are_twins(shop, next, counterpart(next, shop, twin), twin)
        and not is_kept[counterpart(next, shop, twin)]
    }
}

proof fn operations_pair_up(schedule: Schedule, is_kept: [Bool], time: Int, next: Shop) {
  spec shop = schedule.shop

  require schedule.are_jobs_left(is_kept, time, next.jobs), is_kept.size == schedule.starts.size

  claim are_paired(shop, is_kept, next)
}

// Whether each machine of the new shop has the end of its old sequence, for the first `count` old
// machines.
spec fn Schedule.are_sequences_left(
  self,
  is_kept: [Bool],
  next: Shop,
  sequences: [Sequence],
  count: Int,
) -> Bool {
  sequences.size == next.machines.size
    and count <= @sequences.size
    and every number, left in sequences {
      (left.is_empty()
          or any machine in 0..count { @shop.machines[machine] == next.machines[number] })
        and every machine in 0..count {
          if @shop.machines[machine] == next.machines[number] {
            @is_sequence_left(is_kept, next, machine, left)
          }
        }
    }
}

spec fn Schedule.is_sequence_left(
  self,
  is_kept: [Bool],
  next: Shop,
  machine: Size,
  left: [OperationId],
) -> Bool {
  if machine >= @sequences.size { return false }
  count = first_left(@sequences[machine], is_kept)
  left.size == @sequences[machine].size - count and every at, twin in left {
    are_twins(@shop, next, @sequences[machine][count + at], twin)
  }
}

// A machine's kept operations come before all its others.
spec fn Schedule.has_kept_first(self, is_kept: [Bool]) -> Bool {
  is_kept.size == @starts.size and every sequence in @sequences {
    every at, id in sequence { is_kept[id] == (at < first_left(sequence, is_kept)) }
  }
}

proof fn kept_come_first(schedule: Schedule, is_kept: [Bool], time: Int) {
  require schedule.is_cut(is_kept, time)
  claim schedule.has_kept_first(is_kept)

  prove every sequence in schedule.sequences {
    every at, id in sequence { is_kept[id] == (at < first_left(sequence, is_kept)) }
  } by {
    flags_fall_once(sequence, is_kept, at)
  }
}

proof fn flags_fall_once(sequence: [OperationId], is_kept: [Bool], at: Size) {
  require at < sequence.size, every id in sequence { id < is_kept.size }
  require every later in 1..sequence.size {
    if is_kept[sequence[later]] { is_kept[sequence[later - 1]] }
  }

  claim is_kept[sequence[at]] == (at < first_left(sequence, is_kept))

  if at > 0 { flags_fall_once(sequence, is_kept, at - 1) }
}

proof fn sequences_are_complete(
  schedule: Schedule,
  is_kept: [Bool],
  next: Shop,
  sequences: [Sequence],
) {
  spec shop = schedule.shop

  require are_paired(shop, is_kept, next), schedule.has_kept_first(is_kept)
  require schedule.are_sequences_left(is_kept, next, sequences, schedule.sequences.size)

  claim is_complete(next, sequences)

  prove every number, left in sequences {
    every at, twin in left {
      twin < next.operations.size
        and next.operations[twin].machine == number
        and every earlier in 0..at { left[earlier] != twin }
    }
  } by {
    if shop.machines.find(next.machines[number]) is some(machine) {
      prove schedule.is_sequence_left(is_kept, next, machine, left)
    }
  }

  prove every twin, operation in next.operations { sequences[operation.machine].has(twin) } by {
    id = counterpart(next, shop, twin)
    machine = shop.operations[id].machine
    prove schedule.is_sequence_left(is_kept, next, machine, sequences[operation.machine])
    if schedule.sequences[machine].find(id) is some(at) {
      prove sequences[operation.machine][at - first_left(schedule.sequences[machine], is_kept)]
        == twin
    }
  }
}

// The old order is an order for the new shop too.
proof fn nothing_left_waits_in_a_circle(
  schedule: Schedule,
  is_kept: [Bool],
  next: Shop,
  sequences: [Sequence],
  circle: [OperationId],
) {
  spec shop = schedule.shop

  require are_paired(shop, is_kept, next)
  require schedule.are_sequences_left(is_kept, next, sequences, schedule.sequences.size)

  claim not is_circular_wait(next, sequences, circle)

  ranks = range_list(0, next.operations.size).map(twin => old_rank(schedule, next, twin))
  prove every second: OperationId {
    every first: OperationId {
      if waits_for(next, sequences, second, first) {
        max(first, second) < ranks.size and ranks[first] < ranks[second]
      }
    }
  } by {
    twins_wait_alike(schedule, is_kept, next, sequences, first, second)
    waits_for_earlier(schedule, counterpart(next, shop, second), counterpart(next, shop, first))
  }

  no_circle_in_rank_order(next, sequences, ranks, circle)
}

spec fn old_rank(schedule: Schedule, next: Shop, twin: Int) -> Int {
  schedule.order.ranks.get(counterpart(next, schedule.shop, twin)) else 0
}

proof fn twins_wait_alike(
  schedule: Schedule,
  is_kept: [Bool],
  next: Shop,
  sequences: [Sequence],
  first: OperationId,
  second: OperationId,
) {
  spec shop = schedule.shop

  require are_paired(shop, is_kept, next), waits_for(next, sequences, second, first)
  require schedule.are_sequences_left(is_kept, next, sequences, schedule.sequences.size)

  claim are_twins(shop, next, counterpart(next, shop, first), first)
  claim are_twins(shop, next, counterpart(next, shop, second), second)
  claim waits_for(
    shop,
    schedule.sequences,
    counterpart(next, shop, second),
    counterpart(next, shop, first),
  )

  prove every number, left in sequences {
    every at in 1..left.size {
      if left[at - 1] == first and left[at] == second {
        max(first, second) < next.operations.size
          and follows_on_machine(
            schedule.sequences,
            counterpart(next, shop, first),
            counterpart(next, shop, second),
          )
      }
    }
  } by {
    if shop.machines.find(next.machines[number]) is some(machine) {
      prove schedule.is_sequence_left(is_kept, next, machine, left)
    }
  }
}

// Whether `resumed` is the schedule of the remaining sequences.
spec fn Schedule.is_resumed_by(self, is_kept: [Bool], time: Int, resumed: Schedule) -> Bool {
  @leaves(is_kept, time, resumed.shop)
    and are_paired(@shop, is_kept, resumed.shop)
    and @has_kept_first(is_kept)
    and @are_sequences_left(is_kept, resumed.shop, resumed.sequences, @sequences.size)
}

proof fn starts_are_the_same(
  schedule: Schedule,
  kept: [OperationId],
  is_kept: [Bool],
  time: Int,
  resumed: Schedule,
) {
  require schedule.is_resumed_by(is_kept, time, resumed),
    every id, flag in is_kept { kept.has(id) == flag }
  claim schedule.has_same_starts(kept, resumed)

  prove every id, start in schedule.starts {
    if not is_kept[id] {
      resumed.starts.get(counterpart(schedule.shop, resumed.shop, id)) == start
    }
  } by {
    start_is_the_same(
      schedule,
      is_kept,
      time,
      resumed,
      id,
      counterpart(schedule.shop, resumed.shop, id),
    )
  }
}

proof fn start_is_the_same(
  schedule: Schedule,
  is_kept: [Bool],
  time: Int,
  resumed: Schedule,
  id: OperationId,
  twin: OperationId,
) {
  spec shop = schedule.shop
  spec next = resumed.shop

  require schedule.is_resumed_by(is_kept, time, resumed), are_twins(shop, next, id, twin)
  decreases schedule.order.ranks[id]

  claim resumed.starts[twin] == schedule.starts[id]

  if schedule.waits[id].job is some(first) and not is_kept[first] {
    start_is_the_same(schedule, is_kept, time, resumed, first, counterpart(shop, next, first))
  }

  if schedule.waits[id].machine is some(first) and not is_kept[first] {
    start_is_the_same(schedule, is_kept, time, resumed, first, counterpart(shop, next, first))
  }

  job_is_ready_alike(schedule, is_kept, time, resumed, id, twin)
  machine_is_ready_alike(schedule, is_kept, time, resumed, id, twin)

  // The old schedule starts it as soon as its job and its machine are ready.
  prove schedule.starts[id] == max(schedule.job_ready(id), schedule.machine_ready(id))

  // So does the new one.
  prove resumed.starts[twin] == max(resumed.job_ready(twin), resumed.machine_ready(twin))
}

spec fn Schedule.job_ready(self, id: OperationId) -> Int {
  require id < @starts.size

  max(
    @shop.release_of(id),
    if @waits[id].job is some(first) { dry_at(@shop, @starts, first) } else { 0 },
  )
}

spec fn Schedule.machine_ready(self, id: OperationId) -> Int {
  require id < @starts.size

  if @waits[id].machine is some(first) {
    ready_after(@shop, @starts, first, id)
  } else {
    @shop.first_ready(id)
  }
}

// Whether the operation, if it's left, starts at the same time as its twin.
spec fn Schedule.agrees_on(self, is_kept: [Bool], resumed: Schedule, first: OperationId?) -> Bool {
  id = first else return true
  is_kept.get(id) == true
    or resumed.starts.get(counterpart(@shop, resumed.shop, id)) == @starts.get(id)
}

// The new release only adds a wait until the time, by which the operation hadn't begun anyway.
proof fn job_is_ready_alike(
  schedule: Schedule,
  is_kept: [Bool],
  time: Int,
  resumed: Schedule,
  id: OperationId,
  twin: OperationId,
) {
  require schedule.are_jobs_left(is_kept, time, resumed.shop.jobs),
    are_paired(schedule.shop, is_kept, resumed.shop)
  require are_twins(schedule.shop, resumed.shop, id, twin),
    schedule.agrees_on(is_kept, resumed, schedule.waits[id].job)
  claim resumed.job_ready(twin) == max(schedule.job_ready(id), time)

  job = schedule.shop.operations[id].job
  prove schedule.is_job_left(is_kept, time, job, resumed.shop.jobs[job])
  if resumed.waits[twin].job is some(before) {
    prove are_twins(schedule.shop, resumed.shop, id - 1, before)
      and schedule.waits[id].job == id - 1
    prove resumed.starts[before] >= resumed.shop.release_of(before)
  }
}

// The new free time only adds a wait until the time, by which the changeover hadn't begun anyway.
proof fn machine_is_ready_alike(
  schedule: Schedule,
  is_kept: [Bool],
  time: Int,
  resumed: Schedule,
  id: OperationId,
  twin: OperationId,
) {
  spec shop = schedule.shop
  spec next = resumed.shop

  require schedule.is_resumed_by(is_kept, time, resumed), are_twins(shop, next, id, twin)
  require schedule.agrees_on(is_kept, resumed, schedule.waits[id].machine)

  claim schedule.machine_ready(id) <= resumed.machine_ready(twin) <= schedule.starts[id]

  machine = shop.operations[id].machine
  number = next.operations[twin].machine
  sequence = schedule.sequences[machine]
  left = resumed.sequences[number]
  count = first_left(sequence, is_kept)
  prove schedule.is_sequence_left(is_kept, next, machine, left)
  prove not is_kept[id] and not schedule.has_begun(id, time)
  prove schedule.machine_ready(id) <= schedule.starts[id]
  if left.find(twin) is some(at) {
    prove sequence[count + at] == id
    if at > 0 {
      first = sequence[count + at - 1]
      prove are_twins(shop, next, first, left[at - 1]) and not is_kept[first]
      prove schedule.waits[id].machine == first and resumed.waits[twin].machine == left[at - 1]
      prove next.changeover(left[at - 1], twin) == shop.changeover(first, id)
    } else {
      state = next.states[machine]
      prove schedule.is_state_left(is_kept, time, machine, state)
      prove next.state_of(number) == state and resumed.waits[twin].machine is none
      first_is_ready_alike(schedule, is_kept, time, next, id, twin)
    }
  }
}

proof fn first_is_ready_alike(
  schedule: Schedule,
  is_kept: [Bool],
  time: Int,
  next: Shop,
  id: OperationId,
  twin: OperationId,
) {
  spec shop = schedule.shop

  require are_twins(shop, next, id, twin),
    next.changeovers == shop.changeovers,
    not schedule.has_begun(id, time)

  spec machine = shop.operations[id].machine
  spec count = first_left(schedule.sequences[machine], is_kept)

  require schedule.sequences[machine].get(count) == id
  require schedule.is_state_left(
    is_kept,
    time,
    machine,
    next.state_of(next.operations[twin].machine),
  )

  claim schedule.machine_ready(id) <= next.first_ready(twin) <= schedule.starts[id]

  prove schedule.machine_ready(id) <= schedule.starts[id]
  if count == 0 {
    prove next.first_changeover(twin) == shop.first_changeover(id)
  } else {
    last = schedule.sequences[machine][count - 1]
    nothing_starts_early(schedule, last)
    prove shop.free_at(machine) <= schedule.starts[last]
    prove next.first_changeover(twin) == shop.changeover(last, id)
  }
}
