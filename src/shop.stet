// The checked and numbered form of what the user asks for, which scheduling works on, and the ways
// to look things up in it.
part shop_input, shop_error, shop_numbering, shop_checks, shop_spec, shop_proof, shop_rest_proof

import ./names { Names }

// No schedule of a shop may be able to last longer than this. It leaves room in an Int for the
// search to add a few such times together.
pub const max_total_time = 1_000_000_000_000_000_000

// A machine's state in numbered form.
data Setup { free_at: Int = 0, kind: Size? = none }

// A step in numbered form. `job`, `machine` and `kind` are positions in the shop's lists, and
// `step` is a position in the job's route.
pub data Operation {
  job: Size,
  step: Size,
  machine: Size,
  kind: Size,
  duration: Int,
  drying: Int = 0,
}

// An operation's position in `Shop.operations`.
pub type OperationId = Size

pub type Shop {
  pub readonly jobs: List<Job>,
  pub readonly changeovers: List<Changeover>,
  pub readonly states: List<MachineState>,
  // These two are in the order that they're first named. Only a machine with steps has a number.
  pub readonly machines: List<Text>,
  pub readonly kinds: List<Text>,
  // The steps of the first job, then those of the second, and so on.
  pub readonly operations: List<Operation>,
  // The machines that several jobs share, and that have a kind whose changeovers can take time.
  internal readonly batch_machines: List<Size>,
  first_operations: List<OperationId>,
  // There's one for each of `machines`.
  setups: List<Setup>,
  times: Map<(Size, Size), Int>,
  longest_changeover: Int,
  // The latest release or free time.
  all_available_at: Int,
}
  // Every operation is a step of a job, on the machine and with the kind and times given there.
  claim every operation in @operations { is_as_given(operation, @jobs, @machines, @kinds) }

  claim are_numbered(@jobs, @operations, @first_operations)

  claim every machine in @batch_machines { machine < @machines.size }

  claim @was_accepted()

  // The numbered changeovers and setups are those that were given.
  claim are_listed_times(@times, @changeovers, @kinds)
  claim @setups.size == @machines.size
  claim every machine, setup in @setups { is_setup_for(setup, @machines[machine], @states, @kinds) }

  // One name is one machine.
  claim every a in 0..@machines.size {
    every b in 0..a { @machines[a] != @machines[b] }
  }

  // Once every job and machine is available, there's time for every operation in turn, each after
  // the longest changeover and followed by its drying.
  claim @longest_changeover >= 0 and @all_available_at >= 0
  claim every job in @jobs { 0 <= job.release <= @all_available_at }
  claim every state in @states { state.free_at <= @all_available_at }
  claim every setup in @setups { 0 <= setup.free_at <= @all_available_at }
  claim every _, time in @times { 0 <= time <= @longest_changeover }
  claim @all_available_at + @operations.sum(operation => operation.time() + @longest_changeover)
    <= max_total_time
  claim has_no_negative_step(@jobs)
  claim every job in @jobs { job.route.sum(step => step.duration) <= max_total_time }

// Checks and numbers the work. Times are whole numbers in any one unit, and a pair of kinds that
// isn't listed needs no changeover. On each machine, the changeovers have to name every kind or
// none. A machine with no state is free at 0, and set up for nothing.
pub fn Shop.new(jobs: [Job], changeovers: [Changeover] = [], states: [MachineState] = []) -> Shop
    fails ShopError {
  claim never panics
  claim terminates
  claim succeeds == is_valid(jobs, changeovers, states)
  claim if fails error { is_fault(error, jobs, changeovers, states) }
  claim if succeeds {
    result.jobs == jobs and result.changeovers == changeovers and result.states == states
  }

  var machines = Names.new(), kinds = Names.new()
  (operations, first_operations) = number_steps(jobs, edit machines, edit kinds)
  setups = number_states(states, machines.list, edit kinds)
  times = changeover_times(changeovers, edit kinds)
  longest_changeover = changeovers.map(changeover => changeover.time).max() else 0
  prove longest_changeover == longest_time(changeovers)
  if jobs.find_where(job => job.release < 0) is some(job) { fail :negative_release(job) }
  all_available_at =
    (jobs.map(job => job.release) + states.map(state => state.free_at)).max() else 0
  prove all_available_at == max(latest_release(jobs), latest_free_time(states))
  if not is_short_enough(operations, longest_changeover, all_available_at) { fail :too_long }
  check_kinds(jobs, changeovers, states)
  proof each_job_is_within_the_total(jobs)

  Shop {
    jobs: copy jobs,
    changeovers: copy changeovers,
    states: copy states,
    machines: machines.list,
    kinds: kinds.list,
    batch_machines: find_batch_machines(operations, times),
    operations,
    first_operations,
    setups,
    times,
    longest_changeover,
    all_available_at,
  }
}

// Returns the operation for a step of a job, or none if there's no such step.
pub fn Shop.operation_id(self, job: Int, step: Int) -> OperationId? {
  claim (result is not none) == (0 <= job < @jobs.size and 0 <= step < @jobs[job].route.size)
  claim if result is some(id) { has_step_at(@operations, id, job, step) }
  claim never panics

  route = try @jobs.get(job)?.route
  if 0 <= step < route.size { @first_operations[job] + step } else { none }
}

// Returns the job that an operation belongs to.
pub fn Shop.job_of(self, id: OperationId) -> read Job {
  require id < @operations.size
  claim never panics
  claim every job, given in @jobs {
    every step in 0..given.route.size {
      if @operation_id(job, step) == id { result == given }
    }
  }

  @jobs[@operations[id].job]
}

// Returns an operation as it was given, with the names of its machine and its kind.
pub fn Shop.step_of(self, id: OperationId) -> read Step {
  require id < @operations.size
  claim never panics
  claim every job, given in @jobs {
    every step in 0..given.route.size {
      if @operation_id(job, step) == id { result == given.route[step] }
    }
  }

  claim result.machine == @machines[@operations[id].machine]
  claim result.kind == @kinds[@operations[id].kind]
  claim result.duration == @operations[id].duration and result.drying == @operations[id].drying

  @job_of(id).route[@operations[id].step]
}

// The time that a machine needs between the end of one operation and the start of the next.
pub fn Shop.changeover(self, from: OperationId, to: OperationId) -> Int {
  require from < @operations.size, to < @operations.size
  claim 0 <= result and @operations[to].time() + result <= @allowance(to) <= max_total_time
  claim is_listed_time(
    @changeovers,
    @kinds[@operations[from].kind],
    @kinds[@operations[to].kind],
    result,
  )
  claim never panics

  @times.get((@operations[from].kind, @operations[to].kind)) else 0
}

// The changeover that an operation needs if it's the first on its machine.
pub fn Shop.first_changeover(self, id: OperationId) -> Int {
  require id < @operations.size
  claim 0 <= result and @operations[id].time() + result <= @allowance(id) <= max_total_time
  claim if @state_of(@operations[id].machine).set_up_for is some(kind) {
    is_listed_time(@changeovers, kind, @step_of(id).kind, result)
  } else {
    result == 0
  }

  claim never panics

  operation = @operations[id]
  from = @setups[operation.machine].kind else return 0
  @times.get((from, operation.kind)) else 0
}

// The changeover that an operation needs after `last`, or else after its machine's setup. It's
// inline because the first schedule calls it for a machine's whole queue at every step.
internal inline fn Shop.changeover_after(self, last: OperationId?, id: OperationId) -> Int {
  if last is some(from) { @changeover(from, id) } else { @first_changeover(id) }
}

// When one of `machines` is free.
pub fn Shop.free_at(self, machine: Size) -> Int {
  require machine < @machines.size
  claim 0 <= result <= @allowance_for([]) <= max_total_time
  claim never panics

  @setups[machine].free_at
}

// The state that was given for one of `machines`, or else the default.
internal fn Shop.state_of(self, machine: Size) -> MachineState {
  require machine < @machines.size
  claim result.machine == @machines[machine] and result.free_at == @free_at(machine)
  claim every given in @states {
    if given.machine == result.machine { given == result }
  }

  claim @states.has(result) or (result.free_at == 0 and result.set_up_for is none)
  claim never panics

  setup = @setups[machine]
  set_up_for: Text? = if setup.kind is some(kind) { @kinds[kind] } else { none }
  MachineState { machine: @machines[machine], free_at: setup.free_at, set_up_for }
}

// When an operation's machine is free and changed over for it, if it's the first there.
internal fn Shop.first_ready(self, id: OperationId) -> Int {
  require id < @operations.size
  claim 0 <= result
    and @operations[id].time() + result <= @allowance_for([]) + @allowance(id) <= max_total_time
  claim never panics

  @free_at(@operations[id].machine) + @first_changeover(id)
}

// The release of the job that an operation belongs to.
internal fn Shop.release_of(self, id: OperationId) -> Int {
  require id < @operations.size
  claim 0 <= result <= @allowance_for([]) <= max_total_time
  claim never panics

  @jobs[@operations[id].job].release
}
