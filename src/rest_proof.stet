// Why what's left of a schedule is a valid shop, whose sequences give the same starts. Nothing here
// is compiled.
part of schedule

// After a step that's left, all of its job's steps are left.
proof fn later_steps_are_left(
  schedule: Schedule,
  is_kept: [Bool],
  time: Int,
  id: OperationId,
  step: Size,
) {
  require schedule.is_cut(is_kept, time), id < is_kept.size
  require step <= schedule.shop.operations[id].step
  require schedule.shop.operation_id(schedule.shop.operations[id].job, step) is some(first)
    and not is_kept[first]
  decreases schedule.shop.operations[id].step
  claim not is_kept[id]

  if schedule.shop.operations[id].step > step and schedule.waits[id].job is some(before) {
    later_steps_are_left(schedule, is_kept, time, before, step)
  }
}

proof fn rest_is_valid(
  schedule: Schedule,
  is_kept: [Bool],
  time: Int,
  jobs: [Job],
  states: [MachineState],
) {
  spec shop = schedule.shop

  require 0 <= time <= max_total_time, schedule.is_cut(is_kept, time)
  require schedule.are_jobs_left(is_kept, time, jobs),
    schedule.are_states_left(is_kept, time, states)

  claim is_valid(jobs, shop.changeovers, states)

  left = ids_left(shop, jobs, 0, 0)
  ids_left_add_up(schedule, is_kept, time, jobs, 0, 0)
  latest = max_total_time - shop.allowance_for_jobs(jobs)
  prove latest == max_total_time - left.sum(id => shop.allowance(id))

  // Each new release and free time is an old one, the end of a kept operation, or the time itself.
  allowances_fit(shop, left)
  prove shop.allowance_for([]) <= latest
  prove every id, flag in is_kept {
    if flag { end_of(shop, schedule.starts, id) <= latest }
  } by {
    end_leaves_room(schedule, is_kept, time, id, left)
  }

  if left.first() is some(id) { time_leaves_room(schedule, is_kept, time, id, left) }
  prove time <= latest

  prove every job, each in jobs { is_job_within(shop, each, latest) } by {
    job_is_within(schedule, is_kept, time, job, each, latest)
  }

  prove every at, state in states { is_state_within(shop, state, latest) } by {
    if at < schedule.sequences.size { state_is_within(schedule, is_kept, time, at, state, latest) }
  }

  remainder_is_valid(shop, jobs, states)
}

spec fn is_job_within(shop: Shop, job: Job, latest: Int) -> Bool {
  0 <= job.release <= latest and every step in job.route {
    step.duration >= 0 and shop.has_kind(step.machine, step.kind)
  }
}

spec fn is_state_within(shop: Shop, state: MachineState, latest: Int) -> Bool {
  0 <= state.free_at <= latest
    and if state.set_up_for is some(kind) { shop.has_kind(state.machine, kind) }
}

spec fn Schedule.is_past_by(self, is_kept: [Bool], time: Int, latest: Int) -> Bool {
  0 <= time <= latest and @shop.allowance_for([]) <= latest and every id, flag in is_kept {
    if flag { end_of(@shop, @starts, id) <= latest }
  }
}

proof fn job_is_within(
  schedule: Schedule,
  is_kept: [Bool],
  time: Int,
  job: Size,
  left: Job,
  latest: Int,
) {
  require schedule.is_job_left(is_kept, time, job, left), schedule.is_past_by(is_kept, time, latest)
  claim is_job_within(schedule.shop, left, latest)
}

proof fn state_is_within(
  schedule: Schedule,
  is_kept: [Bool],
  time: Int,
  machine: Size,
  state: MachineState,
  latest: Int,
) {
  require is_kept.size == schedule.starts.size
  require schedule.is_state_left(is_kept, time, machine, state),
    schedule.is_past_by(is_kept, time, latest)
  claim is_state_within(schedule.shop, state, latest)
}

// The old ids of the steps in `jobs`, from one step of one job on.
spec fn ids_left(shop: Shop, jobs: [Job], job: Size, step: Size) -> [OperationId] {
  decreases (jobs.size - job, if job < jobs.size { jobs[job].route.size - step } else { 0 })

  if job >= min(jobs.size, shop.jobs.size) { return [] }
  if step >= jobs[job].route.size { return ids_left(shop, jobs, job + 1, 0) }
  id = shop.operation_id(job, step + shop.jobs[job].route.size - jobs[job].route.size)
    else return []
  [id] + ids_left(shop, jobs, job, step + 1)
}

spec fn are_distinct(ids: [OperationId]) -> Bool {
  every later in 0..ids.size {
    every earlier in 0..later { ids[earlier] != ids[later] }
  }
}

proof fn ids_left_add_up(
  schedule: Schedule,
  is_kept: [Bool],
  time: Int,
  jobs: [Job],
  job: Size,
  step: Size,
) {
  require schedule.are_jobs_left(is_kept, time, jobs)
  require if job < jobs.size { step <= jobs[job].route.size }
  decreases (jobs.size - job, if job < jobs.size { jobs[job].route.size - step } else { 0 })

  spec shop = schedule.shop
  spec ids = ids_left(shop, jobs, job, step)
  claim are_distinct(ids)
  claim every id in ids {
    id < is_kept.size
      and id < shop.operations.size
      and not is_kept[id]
      and shop.operations[id].job >= job
      and if shop.operations[id].job == job {
        shop.operations[id].step >= step + shop.jobs[job].route.size - jobs[job].route.size
      }
  }

  claim ids.sum(id => shop.allowance(id))
    == if job < jobs.size {
      shop.allowance_for_steps(jobs[job].route[step..]) + shop.allowance_for_jobs(jobs[job + 1..])
    } else {
      0
    }

  if job < jobs.size {
    prove schedule.is_job_left(is_kept, time, job, jobs[job])
    if step < jobs[job].route.size {
      ids_left_add_up(schedule, is_kept, time, jobs, job, step + 1)
    } else {
      ids_left_add_up(schedule, is_kept, time, jobs, job + 1, 0)
    }
  }
}

// After a kept operation, there's time for any others that it doesn't wait for.
proof fn end_leaves_room(
  schedule: Schedule,
  is_kept: [Bool],
  time: Int,
  id: OperationId,
  others: [OperationId],
) {
  require schedule.is_cut(is_kept, time), id < is_kept.size, is_kept[id], are_distinct(others)
  require every other in others {
    other < is_kept.size
      and (not is_kept[other] or schedule.order.ranks[other] > schedule.order.ranks[id])
  }

  decreases schedule.order.ranks[id]
  claim end_of(schedule.shop, schedule.starts, id)
      + others.sum(other => schedule.shop.allowance(other))
    <= max_total_time

  more = others + [id]
  allowances_fit(schedule.shop, more)
  if schedule.waits[id].job is some(first) { end_leaves_room(schedule, is_kept, time, first, more) }
  if schedule.waits[id].machine is some(first) {
    end_leaves_room(schedule, is_kept, time, first, more)
  }
}

// If any work is left, some of it waits only for kept work, and begins no earlier than the time.
proof fn time_leaves_room(
  schedule: Schedule,
  is_kept: [Bool],
  time: Int,
  id: OperationId,
  left: [OperationId],
) {
  require schedule.is_cut(is_kept, time), id < is_kept.size, not is_kept[id], are_distinct(left)
  require every other in left { other < is_kept.size and not is_kept[other] }
  decreases schedule.order.ranks[id]
  claim time + left.sum(other => schedule.shop.allowance(other)) <= max_total_time

  allowances_fit(schedule.shop, left)
  if schedule.waits[id].job is some(first) {
    if is_kept[first] {
      end_leaves_room(schedule, is_kept, time, first, left)
    } else {
      time_leaves_room(schedule, is_kept, time, first, left)
    }
  }

  if schedule.waits[id].machine is some(first) {
    if is_kept[first] {
      end_leaves_room(schedule, is_kept, time, first, left)
    } else {
      time_leaves_room(schedule, is_kept, time, first, left)
    }
  }
}
