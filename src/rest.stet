// Splits a schedule at a time, into the work that's kept and a shop of the work that's left.
part of schedule

// `jobs`, `changeovers` and `states` are what's left, as `Shop.new` takes them.
pub data Rest {
  // The operations that stay as they were scheduled, by their ids in the old shop, lowest first.
  kept: List<OperationId>,
  jobs: List<Job>,
  changeovers: List<Changeover>,
  states: List<MachineState>,
  // The order of the operations that are left, with the ids and the machines of the new shop.
  sequences: List<Sequence>,
}

pub data TimeOutOfRange { time: Int }

TimeOutOfRange is Shown {
  fn text(self) -> Text { "the time {@time} isn't between 0 and {max_total_time}" }
}

// Says what's kept at a time, and what's left to plan again on the same clock.
pub fn Schedule.rest(self, time: Int) -> Rest fails TimeOutOfRange {
  claim succeeds == (0 <= time <= 10.power(18))
  claim if succeeds { @is_split_at(time, result) }
  claim if succeeds { is_valid(result.jobs, result.changeovers, result.states) }
  claim if succeeds {
    @has_same_starts(
      result.kept,
      Schedule.new(Shop.new(result.jobs, result.changeovers, result.states), result.sequences),
    )
  }

  claim never panics
  claim terminates

  if time < 0 or time > max_total_time { fail TimeOutOfRange { time } }

  is_kept = @kept_at(time)
  var kept = List<OperationId>()
  for id in 0..is_kept.size {
    invariant every each in 0..is_kept.size { kept.has(each) == (each < id and is_kept[each]) }

    if is_kept[id] { kept.push(id) }
  }

  prove @flags_for(kept) == is_kept
  jobs = @jobs_left(is_kept, time)
  states = @states_left(is_kept, time)
  proof rest_is_valid(self, is_kept, time, jobs, states)
  next = Shop.new(jobs, @shop.changeovers, states) catch e {
    panic("the rest isn't a valid shop: {e}")
  }

  proof operations_pair_up(self, is_kept, time, next)
  proof kept_come_first(self, is_kept, time)
  sequences = @sequences_left(is_kept, next)

  proof sequences_are_complete(self, is_kept, next, sequences)
  prove every circle: List<OperationId> { not is_circular_wait(next, sequences, circle) } by {
    nothing_left_waits_in_a_circle(self, is_kept, next, sequences, circle)
  }

  spec resumed = Schedule.new(next, sequences)
  proof starts_are_the_same(self, kept, is_kept, time, resumed)
  Rest { kept, jobs, changeovers: @shop.changeovers, states, sequences }
}

// Says, for each operation, whether it has begun by then or comes before one that has.
fn Schedule.kept_at(self, time: Int) -> List<Bool> {
  claim @is_cut(result, time) and @keeps_no_more(result, time)
  claim never panics

  var is_kept = List<Bool>()
  for id in 0..@starts.size {
    invariant is_kept.size == id and every done, flag in is_kept { flag == @has_begun(done, time) }

    is_kept.push(@begins_at(id) < time)
  }

  for rank, id in reverse @order.ids {
    invariant is_kept.size == @starts.size and @keeps_no_more(is_kept, time)
    invariant every each, flag in is_kept {
      (if @has_begun(each, time) { flag })
        and if flag and @order.ranks[each] >= rank { keeps_all(is_kept, @waits[each]) }
    }

    if not is_kept[id] { continue }
    if @waits[id].job is some(first) { is_kept[first] = true }
    if @waits[id].machine is some(first) { is_kept[first] = true }
  }

  is_kept
}

// When an operation's changeover starts, if it runs just before the operation.
fn Schedule.begins_at(self, id: OperationId) -> Int {
  @starts[id] - @shop.changeover_after(@waits[id].machine, id)
}

fn Schedule.jobs_left(self, is_kept: [Bool], time: Int) -> List<Job> {
  proved require @is_cut(is_kept, time)
  claim @are_jobs_left(is_kept, time, result)
  claim never panics

  var jobs = List<Job>()
  for job in 0..@shop.jobs.size {
    invariant jobs.size == job
      and every done, left in jobs { @is_job_left(is_kept, time, done, left) }

    jobs.push(@job_left(is_kept, time, job))
  }

  jobs
}

fn Schedule.job_left(self, is_kept: [Bool], time: Int, job: Size) -> Job {
  proved require @is_cut(is_kept, time) and job < @shop.jobs.size
  claim @is_job_left(is_kept, time, job, result)
  claim never panics

  given = @shop.jobs[job]
  var release = max(time, given.release), count: Size = 0
  while @shop.operation_id(job, count) is some(id) and is_kept[id] {
    decreases given.route.size - count
    invariant count <= given.route.size and release == @release_after(time, job, count)
    invariant every each, operation in @shop.operations {
      if operation.job == job and operation.step < count { is_kept[each] }
    }

    release = max(release, @end(id) + @shop.operations[id].drying)
    count += 1
  }

  prove every id, operation in @shop.operations {
    if operation.job == job and operation.step >= count { not is_kept[id] }
  } by {
    later_steps_are_left(self, is_kept, time, id, count)
  }

  Job { name: given.name, route: copy given.route[count..], release }
}

fn Schedule.states_left(self, is_kept: [Bool], time: Int) -> List<MachineState> {
  proved require @is_cut(is_kept, time)
  claim @are_states_left(is_kept, time, result)
  claim never panics

  var states = List<MachineState>()
  for machine in 0..@sequences.size {
    invariant states.size == machine
      and every done, state in states { @is_state_left(is_kept, time, done, state) }

    states.push(@state_left(is_kept, time, machine))
  }

  // A machine with no steps keeps its state too, since a rush job may need it.
  var named = Set.of(@shop.machines)
  for at, state in @shop.states {
    invariant @are_states_so_far(is_kept, time, states)
    invariant every name: Text {
      named.has(name) == any each in states { each.machine == name }
    }

    invariant every done in 0..at { named.has(@shop.states[done].machine) }

    if named.has(state.machine) { continue }
    named.add(state.machine)
    states.push(MachineState { ..state, free_at: max(time, state.free_at) })
  }

  states
}

fn Schedule.state_left(self, is_kept: [Bool], time: Int, machine: Size) -> MachineState {
  proved require @is_cut(is_kept, time) and machine < @sequences.size
  claim @is_state_left(is_kept, time, machine, result)
  claim never panics

  var state = @shop.state_of(machine)
  state.free_at = max(time, state.free_at)
  sequence = @sequences[machine]
  if sequence[..kept_count(sequence, is_kept)].last() is some(last) {
    state.free_at = max(state.free_at, @end(last))
    state.set_up_for = @shop.step_of(last).kind
  }

  state
}

// The new shop numbers only the machines that have work left, and may put them in another order.
fn Schedule.sequences_left(self, is_kept: [Bool], next: Shop) -> List<Sequence> {
  proved require are_paired(@shop, is_kept, next) and @has_kept_first(is_kept)
  claim @are_sequences_left(is_kept, next, result, @sequences.size)
  claim never panics

  var sequences = List<Sequence>.filled(next.machines.size, [])
  for machine in 0..@sequences.size {
    invariant @are_sequences_left(is_kept, next, sequences, machine)

    left = @sequence_left(is_kept, next, machine)
    if left.first() is some(first) { sequences[next.operations[first].machine] = left }
  }

  sequences
}

fn Schedule.sequence_left(self, is_kept: [Bool], next: Shop, machine: Size) -> Sequence {
  proved require are_paired(@shop, is_kept, next)
    and @has_kept_first(is_kept)
    and machine < @sequences.size
  claim @is_sequence_left(is_kept, next, machine, result)
  claim never panics

  sequence = @sequences[machine]
  count = kept_count(sequence, is_kept)
  var left = Sequence()
  for at in count..sequence.size {
    invariant left.size == at - count
      and every done, twin in left { are_twins(@shop, next, sequence[count + done], twin) }

    left.push(renumbered(@shop, next, sequence[at]))
  }

  left
}

// Returns the id in `next` of an operation of `shop` that's left.
fn renumbered(shop: Shop, next: Shop, id: OperationId) -> OperationId {
  proved require counterpart(shop, next, id) >= 0
  claim result == counterpart(shop, next, id)
  claim never panics

  operation = shop.operations[id]
  count = shop.jobs[operation.job].route.size - next.jobs[operation.job].route.size
  next.operation_id(operation.job, operation.step - count) else panic("the operation is left")
}

// A machine's kept operations come before all its others.
fn kept_count(sequence: [OperationId], is_kept: [Bool]) -> Size {
  proved require every id in sequence { id < is_kept.size }
  claim result == first_left(sequence, is_kept)
  claim never panics

  sequence.find_where(id => not is_kept[id]) else sequence.size
}

// The claims are written in terms of these definitions, which are never compiled.

// Whether `rest` keeps just what it has to, and has the jobs, changeovers and states that are left.
spec fn Schedule.is_split_at(self, time: Int, rest: Rest) -> Bool {
  is_kept = @flags_for(rest.kept)
  (@is_cut(is_kept, time) and @keeps_no_more(is_kept, time))
    and @are_jobs_left(is_kept, time, rest.jobs)
    and rest.changeovers == @shop.changeovers
    and @are_states_left(is_kept, time, rest.states)
}

// Whether `resumed` starts each operation that isn't kept just when this schedule does.
spec fn Schedule.has_same_starts(self, kept: [OperationId], resumed: Schedule) -> Bool {
  every id, start in @starts {
    kept.has(id) or resumed.starts.get(counterpart(@shop, resumed.shop, id)) == start
  }
}

// The operation of `other` that's in the same job as one of `shop`, and as far from the end of its
// route. It's -1 if there's none.
spec fn counterpart(shop: Shop, other: Shop, id: Int) -> Int {
  operation = shop.operations.get(id) else return -1
  if operation.job >= other.jobs.size { return -1 }
  steps_to_go = shop.jobs[operation.job].route.size - operation.step
  other.operation_id(operation.job, other.jobs[operation.job].route.size - steps_to_go) else -1
}

spec fn Schedule.flags_for(self, ids: [OperationId]) -> [Bool] {
  range_list(0, @starts.size).map(id => any each in ids { each == id })
}

// Whether the operation or its changeover starts before the time.
spec fn Schedule.has_begun(self, id: Size, time: Int) -> Bool {
  if id >= @starts.size { return false }
  changeover = if @waits[id].machine is some(first) {
    @shop.changeover(first, id)
  } else {
    @shop.first_changeover(id)
  }

  @starts[id] - changeover < time
}

// Whether all that has begun is kept, and so is all that a kept operation waits for.
spec fn Schedule.is_cut(self, is_kept: [Bool], time: Int) -> Bool {
  is_kept.size == @starts.size and every id, flag in is_kept {
    if flag { keeps_all(is_kept, @waits[id]) } else { not @has_begun(id, time) }
  }
}

spec fn keeps_all(is_kept: [Bool], waits: Waits) -> Bool {
  (if waits.job is some(first) { first < is_kept.size and is_kept[first] })
    and if waits.machine is some(first) { first < is_kept.size and is_kept[first] }
}

// Whether each kept operation has begun, or is waited for by another that's kept.
spec fn Schedule.keeps_no_more(self, is_kept: [Bool], time: Int) -> Bool {
  is_kept.size == @starts.size and every id, flag in is_kept {
    if flag {
      @has_begun(id, time) or any later, waits in @waits { is_kept[later] and waits.includes(id) }
    }
  }
}

spec fn Schedule.are_jobs_left(self, is_kept: [Bool], time: Int, jobs: [Job]) -> Bool {
  jobs.size == @shop.jobs.size
    and every job, left in jobs { @is_job_left(is_kept, time, job, left) }
}

spec fn Schedule.is_job_left(self, is_kept: [Bool], time: Int, job: Size, left: Job) -> Bool {
  if job >= @shop.jobs.size or is_kept.size != @starts.size { return false }
  given = @shop.jobs[job]
  count = given.route.size - left.route.size
  (count >= 0 and left.name == given.name and left.route == given.route[count..])
    and left.release == @release_after(time, job, count)
    and every id, operation in @shop.operations {
      if operation.job == job { is_kept[id] == (operation.step < count) }
    }
}

// The latest of the time, a job's release, and when its first `count` steps have ended and dried.
spec fn Schedule.release_after(self, time: Int, job: Size, count: Size) -> Int {
  require job < @shop.jobs.size

  dry = if @shop.operation_id(job, count - 1) is some(last) {
    dry_at(@shop, @starts, last)
  } else {
    0
  }

  max(max(time, @shop.jobs[job].release), if count > 0 { dry } else { time })
}

// Whether there's one state for each machine that had a step or a state, and no other.
spec fn Schedule.are_states_left(self, is_kept: [Bool], time: Int, states: [MachineState]) -> Bool {
  @are_states_so_far(is_kept, time, states) and every given in @shop.states {
    any state in states { state.machine == given.machine }
  }
}

spec fn Schedule.are_states_so_far(
  self,
  is_kept: [Bool],
  time: Int,
  states: [MachineState],
) -> Bool {
  states.size >= @sequences.size
    and (every machine in 0..@sequences.size {
      @is_state_left(is_kept, time, machine, states[machine])
    })
    and (every at in @sequences.size..states.size {
      any given in @shop.states { is_carried_over(given, time, states[at]) }
    })
    and every later, state in states {
      every earlier in 0..later { states[earlier].machine != state.machine }
    }
}

spec fn Schedule.is_state_left(
  self,
  is_kept: [Bool],
  time: Int,
  machine: Size,
  state: MachineState,
) -> Bool {
  if machine >= @sequences.size { return false }
  count = first_left(@sequences[machine], is_kept)
  if count == 0 { return is_carried_over(@shop.state_of(machine), time, state) }

  last = @sequences[machine][count - 1]
  state.machine == @shop.machines[machine]
    and state.free_at == max(max(time, @shop.free_at(machine)), end_of(@shop, @starts, last))
    and state.set_up_for == @shop.step_of(last).kind
}

spec fn is_carried_over(given: MachineState, time: Int, state: MachineState) -> Bool {
  state.machine == given.machine
    and state.free_at == max(time, given.free_at)
    and state.set_up_for == given.set_up_for
}

// The position of a machine's first operation that isn't kept, or the end of its sequence.
spec fn first_left(sequence: [OperationId], is_kept: [Bool]) -> Int {
  claim 0 <= result <= sequence.size

  sequence.find_where(id => id < is_kept.size and not is_kept[id]) else sequence.size
}
