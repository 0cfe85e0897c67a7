// Splits a schedule at a time, into the work that's kept and a shop of the work that's left.
part of schedule

// `jobs`, `changeovers` and `states` are what's left, as `Shop.new` takes them.
pub data Rest {
  // The operations that stay as they were scheduled, by their ids in the old shop, lowest first.
  kept: List<OperationId>,
  jobs: List<Job>,
  changeovers: List<Changeover>,
  states: List<MachineState>,
  // The order of the operations that are left, with the ids and the machines of the new shop.
  sequences: List<Sequence>,
}

pub data TimeOutOfRange { time: Int }

TimeOutOfRange is Shown {
  fn text(self) -> Text { "the time {@time} isn't between 0 and {max_total_time}" }
}

// Says what's kept at a time, and what's left to plan again on the same clock.
pub fn Schedule.rest(self, time: Int) -> Rest fails TimeOutOfRange {
  if time < 0 or time > max_total_time { fail TimeOutOfRange { time } }

  is_kept = @kept_at(time)
  var kept = List<OperationId>()
  for id in 0..is_kept.size {
    if is_kept[id] { kept.push(id) }
  }

  jobs = @jobs_left(is_kept, time)
  states = @states_left(is_kept, time)
  next = Shop.new(jobs, @shop.changeovers, states) catch e {
    panic("the rest isn't a valid shop: {e}")
  }

  sequences = @sequences_left(is_kept, next)
  Rest { kept, jobs, changeovers: @shop.changeovers, states, sequences }
}

// Says, for each operation, whether it has begun by then or comes before one that has.
fn Schedule.kept_at(self, time: Int) -> List<Bool> {
  var is_kept = List.filled_by(@starts.size, id => @begins_at(id) < time)
  for id in reverse @order.ids {
    if not is_kept[id] { continue }
    if @waits[id].job is some(first) { is_kept[first] = true }
    if @waits[id].machine is some(first) { is_kept[first] = true }
  }

  is_kept
}

// When an operation's changeover starts, if it runs just before the operation.
fn Schedule.begins_at(self, id: OperationId) -> Int {
  first = @waits[id].machine else return @starts[id] - @shop.first_changeover(id)
  @starts[id] - @shop.changeover(first, id)
}

fn Schedule.jobs_left(self, is_kept: [Bool], time: Int) -> List<Job> {
  var jobs = List<Job>()
  for job, given in @shop.jobs {
    ids = List.filled_by(
      given.route.size,
      step => @shop.operation_id(job, step) else panic("every step has an id"),
    )
    count = kept_count(ids, is_kept)
    var release = max(time, given.release)
    if count > 0 { release = max(release, @end(ids[count - 1])) }
    jobs.push(Job { name: given.name, route: copy given.route[count..], release })
  }

  jobs
}

fn Schedule.states_left(self, is_kept: [Bool], time: Int) -> List<MachineState> {
  var states = List<MachineState>()
  for machine, sequence in @sequences {
    var state = @shop.state_of(machine)
    state.free_at = max(time, state.free_at)
    count = kept_count(sequence, is_kept)
    if count > 0 {
      state.free_at = max(state.free_at, @end(sequence[count - 1]))
      state.set_up_for = @shop.step_of(sequence[count - 1]).kind
    }

    states.push(state)
  }

  // A machine with no steps keeps its state too, since a rush job may need it.
  var named = Set.of(@shop.machines)
  for state in @shop.states {
    if named.has(state.machine) { continue }
    named.add(state.machine)
    states.push(MachineState { ..state, free_at: max(time, state.free_at) })
  }

  states
}

// The new shop numbers only the machines that have work left, and may put them in another order.
fn Schedule.sequences_left(self, is_kept: [Bool], next: Shop) -> List<Sequence> {
  var sequences = List<Sequence>.filled(next.machines.size, [])
  for sequence in @sequences {
    left = sequence[kept_count(sequence, is_kept)..].map(id => renumbered(@shop, next, id))
    if left.first() is some(first) { sequences[next.operations[first].machine] = left }
  }

  sequences
}

// Returns the id in `next` of an operation of `shop` that's left.
fn renumbered(shop: Shop, next: Shop, id: OperationId) -> OperationId {
  operation = shop.operations[id]
  count = shop.jobs[operation.job].route.size - next.jobs[operation.job].route.size
  next.operation_id(operation.job, operation.step - count) else panic("the operation is left")
}

// In a job and on a machine, the kept operations come before all the others.
fn kept_count(ids: [OperationId], is_kept: [Bool]) -> Size {
  ids.find_where(id => not is_kept[id]) else ids.size
}
