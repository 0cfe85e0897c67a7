// What the user asks for, and the checked and numbered form of it that scheduling works on.
part shop_spec, shop_proof, shop_rest_proof

import ./names { Names }

// No schedule of a shop may be able to last longer than this. It leaves room in an Int for the
// search to add a few such times together.
pub const max_total_time = 1_000_000_000_000_000_000

// One visit of a job to a machine. The kind of work decides which changeovers apply. The job's
// next step can't start until `drying` after this one ends, but the machine is free at once.
pub data Step { machine: Text, duration: Int, kind: Text = "", drying: Int = 0 }

// A job takes its steps in the order of its route, and starts none before its release. The name is
// only a label.
pub data Job { name: Text, route: List<Step>, release: Int = 0 }

// The time that a machine needs between work of one kind and work of the next, in that direction.
pub data Changeover { from: Text, to: Text, time: Int }

// When a machine is free, and the kind that it's set up for. If that's none, its first operation
// needs no changeover.
pub data MachineState { machine: Text, free_at: Int = 0, set_up_for: Text? = none }

// A machine's state in numbered form.
data Setup { free_at: Int = 0, kind: Size? = none }

// A step in numbered form. `job`, `machine` and `kind` are positions in the shop's lists, and
// `step` is a position in the job's route.
pub data Operation {
  job: Size,
  step: Size,
  machine: Size,
  kind: Size,
  duration: Int,
  drying: Int = 0,
}

// An operation's position in `Shop.operations`.
pub type OperationId = Size

pub type Shop {
  pub readonly jobs: List<Job>,
  pub readonly changeovers: List<Changeover>,
  pub readonly states: List<MachineState>,
  // These two are in the order that they're first named. Only a machine with steps has a number.
  pub readonly machines: List<Text>,
  pub readonly kinds: List<Text>,
  // The steps of the first job, then those of the second, and so on.
  pub readonly operations: List<Operation>,
  // The machines that several jobs share, and that have a kind whose changeovers can take time.
  internal readonly batch_machines: List<Size>,
  first_operations: List<OperationId>,
  // There's one for each of `machines`.
  setups: List<Setup>,
  times: Map<(Size, Size), Int>,
  longest_changeover: Int,
  // The latest release or free time.
  all_available_at: Int,
}
  // Every operation is a step of a job, on the machine and with the kind and times given there.
  claim every operation in @operations { is_as_given(operation, @jobs, @machines, @kinds) }

  claim are_numbered(@jobs, @operations, @first_operations)

  claim every machine in @batch_machines { machine < @machines.size }

  claim @was_accepted()

  // The numbered changeovers and setups are those that were given.
  claim are_listed_times(@times, @changeovers, @kinds)
  claim @setups.size == @machines.size
  claim every machine, setup in @setups { is_setup_for(setup, @machines[machine], @states, @kinds) }

  // One name is one machine.
  claim every a in 0..@machines.size {
    every b in 0..a { @machines[a] != @machines[b] }
  }

  // Once every job and machine is available, there's time for every operation in turn, each after
  // the longest changeover and followed by its drying.
  claim @longest_changeover >= 0 and @all_available_at >= 0
  claim every job in @jobs { 0 <= job.release <= @all_available_at }
  claim every state in @states { state.free_at <= @all_available_at }
  claim every setup in @setups { 0 <= setup.free_at <= @all_available_at }
  claim every _, time in @times { 0 <= time <= @longest_changeover }
  claim @all_available_at + @operations.sum(operation => operation.time() + @longest_changeover)
    <= max_total_time
  claim has_no_negative_step(@jobs)
  claim every job in @jobs { job.route.sum(step => step.duration) <= max_total_time }

pub type ShopError =
  | negative_duration(job: Size, step: Size)
  | negative_changeover(from: Text, to: Text)
  | conflicting_changeovers(from: Text, to: Text)
  | too_long
  // The first step whose kind no changeover names, on a machine that also has a kind that one does.
  | unlisted_kind(job: Size, step: Size, machine: Text, kind: Text)
  | negative_release(job: Size)
  | negative_free_time(machine: Text)
  | conflicting_states(machine: Text)
  // A machine is set up for a kind that no changeover names, and has a step of a kind that one
  // does.
  | unlisted_setup(machine: Text, kind: Text)
  | negative_drying(job: Size, step: Size)

ShopError is Shown {
  fn text(self) -> Text {
    match self {
      :negative_duration(job, step) => "step {step} of job {job} has a negative duration"
      :negative_changeover(from, to) => "the changeover from {from} to {to} has a negative time"
      :conflicting_changeovers(from, to) => "the changeover from {from} to {to} has two times"
      :too_long => "the durations, drying times, changeovers, and the latest release or free time "
        + "could add up to more than {max_total_time}"
      :unlisted_kind(job, step, machine, kind) =>
        "step {step} of job {job} has the kind \"{kind}\", which no changeover lists, "
          + "but other kinds on {machine} are listed"
      :negative_release(job) => "job {job} has a negative release"
      :negative_free_time(machine) => "{machine} has a negative free time"
      :conflicting_states(machine) => "{machine} has two different states"
      :unlisted_setup(machine, kind) =>
        "{machine} is set up for the kind \"{kind}\", which no changeover lists, "
          + "but other kinds on it are listed"
      :negative_drying(job, step) => "step {step} of job {job} has a negative drying time"
    }
  }
}

// Checks and numbers the work. Times are whole numbers in any one unit, and a pair of kinds that
// isn't listed needs no changeover. On each machine, the changeovers have to name every kind or
// none. A machine with no state is free at 0, and set up for nothing.
pub fn Shop.new(jobs: [Job], changeovers: [Changeover] = [], states: [MachineState] = []) -> Shop
    fails ShopError {
  claim never panics
  claim terminates
  claim succeeds == is_valid(jobs, changeovers, states)
  claim if fails error { is_fault(error, jobs, changeovers, states) }
  claim if succeeds {
    result.jobs == jobs and result.changeovers == changeovers and result.states == states
  }

  var machines = Names.new(), kinds = Names.new()
  (operations, first_operations) = number_steps(jobs, edit machines, edit kinds)
  setups = number_states(states, machines.list, edit kinds)
  times = changeover_times(changeovers, edit kinds)
  longest_changeover = changeovers.map(changeover => changeover.time).max() else 0
  prove longest_changeover == longest_time(changeovers)
  if jobs.find_where(job => job.release < 0) is some(job) { fail :negative_release(job) }
  all_available_at =
    (jobs.map(job => job.release) + states.map(state => state.free_at)).max() else 0
  prove all_available_at == max(latest_release(jobs), latest_free_time(states))
  if not is_short_enough(operations, longest_changeover, all_available_at) { fail :too_long }
  check_kinds(jobs, changeovers, states)
  proof each_job_is_within_the_total(jobs)
  prove total_time(jobs) <= max_total_time

  Shop {
    jobs: copy jobs,
    changeovers: copy changeovers,
    states: copy states,
    machines: machines.list,
    kinds: kinds.list,
    batch_machines: find_batch_machines(operations, times),
    operations,
    first_operations,
    setups,
    times,
    longest_changeover,
    all_available_at,
  }
}

// Returns the operations, and the id that each job's steps begin at.
fn number_steps(
  jobs: [Job],
  edit machines: Names,
  edit kinds: Names,
) -> (List<Operation>, List<OperationId>) fails ShopError {
  claim succeeds == has_no_negative_step(jobs)
  claim if fails error {
    every changeovers: List<Changeover> {
      every states: List<MachineState> { is_fault(error, jobs, changeovers, states) }
    }
  }

  claim if succeeds {
    (every operation in result.0 { is_as_given(operation, jobs, machines.list, kinds.list) })
      and are_numbered(jobs, result.0, result.1)
      and result.0.size == step_count(jobs)
      and result.0.sum(operation => operation.time()) == total_time(jobs)
  }

  claim never panics

  var operations = List<Operation>(), first_operations = List<OperationId>()
  for job in 0..jobs.size {
    invariant first_operations.size == job
    invariant every operation in operations {
      operation.job < job and is_as_given(operation, jobs, machines.list, kinds.list)
    }

    invariant operations.sum(operation => operation.time()) == total_time(jobs[..job])
    invariant every done in 0..job {
      every step in 0..jobs[done].route.size {
        has_step_at(operations, first_operations[done] + step, done, step)
      }
    }

    first_operations.push(operations.size)
    for step, given in jobs[job].route {
      invariant every done in 0..step { jobs[job].route[done].has_no_negative_time() }
      invariant operations.sum(operation => operation.time())
        == total_time(jobs[..job]) + jobs[job].route[..step].sum(each => each.time())

      if given.duration < 0 { fail :negative_duration(job, step) }
      if given.drying < 0 { fail :negative_drying(job, step) }
      machine = machines.number(given.machine)
      kind = kinds.number(given.kind)
      operations.push(Operation {
        job,
        step,
        machine,
        kind,
        duration: given.duration,
        drying: given.drying,
      })
    }
  }

  (operations, first_operations)
}

// Checks all the states, and returns a setup for each of `machines`.
fn number_states(states: [MachineState], machines: [Text], edit kinds: Names) -> List<Setup>
    fails ShopError {
  claim (old kinds).list.is_prefix_of(kinds.list)
  claim succeeds == are_sound(states)
  claim if fails error {
    every jobs: List<Job> {
      every changeovers: List<Changeover> { is_fault(error, jobs, changeovers, states) }
    }
  }

  claim if succeeds {
    result.size == machines.size and every number, setup in result {
      is_setup_for(setup, machines[number], states, kinds.list)
    }
  }

  claim never panics

  var positions = Map<Text, Size>()
  for at, state in states {
    invariant every name, first in positions { first < at and states[first].machine == name }
    invariant every earlier in states[..at] {
      earlier.free_at >= 0
        and positions.get(earlier.machine) is some(first)
        and states[first] == earlier
    }

    if state.free_at < 0 { fail :negative_free_time(state.machine) }
    first = positions.get_or_insert(state.machine, at)
    if states[first] != state { fail :conflicting_states(state.machine) }
  }

  var setups = List<Setup>()
  for number, machine in machines {
    invariant (old kinds).list.is_prefix_of(kinds.list) and setups.size == number

    var setup = Setup {}
    if positions.get(machine) is some(at) {
      setup.free_at = states[at].free_at
      if states[at].set_up_for is some(kind) { setup.kind = kinds.number(kind) }
    }

    setups.push(setup)
  }

  setups
}

fn changeover_times(changeovers: [Changeover], edit kinds: Names) -> Map<(Size, Size), Int> {
  claim (old kinds).list.is_prefix_of(kinds.list)
  claim succeeds == are_consistent(changeovers)
  claim if fails error {
    every jobs: List<Job> {
      every states: List<MachineState> { is_fault(error, jobs, changeovers, states) }
    }
  }

  claim if succeeds { holds_times(result, changeovers, kinds.list) }
  claim if succeeds { are_listed_times(result, changeovers, kinds.list) }

  var times = Map<(Size, Size), Int>()
  for at, given in changeovers {
    invariant (old kinds).list.is_prefix_of(kinds.list)
    invariant holds_times(times, changeovers[..at], kinds.list)
    invariant are_consistent(changeovers[..at])

    if given.time < 0 { fail ShopError.negative_changeover(given.from, given.to) }
    pair = (kinds.number(given.from), kinds.number(given.to))
    if times.get(pair) is some(earlier) and earlier != given.time {
      fail ShopError.conflicting_changeovers(given.from, given.to)
    }

    times[pair] = given.time
  }

  times
}

// An unlisted kind needs no changeover to or from anything, so a schedule could put a misspelled
// step between two others to dodge theirs.
fn check_kinds(jobs: [Job], changeovers: [Changeover], states: [MachineState]) fails ShopError {
  claim succeeds == has_no_mixed_machine(jobs, changeovers, states)
  claim if fails error { is_fault(error, jobs, changeovers, states) }
  claim never panics

  listed = listed_kinds(changeovers)
  listed_machines = machines_with(listed, jobs)
  set_up_machines = machines_set_up_for(listed, states)
  for job in 0..jobs.size {
    invariant every earlier in 0..job {
      every other in jobs[earlier].route { not is_stray(other, jobs, changeovers, states) }
    }

    for step, given in jobs[job].route {
      invariant every earlier in 0..step {
        not is_stray(jobs[job].route[earlier], jobs, changeovers, states)
      }

      has_listed_kind = listed_machines.has(given.machine) or set_up_machines.has(given.machine)
      if has_listed_kind and not listed.has(given.kind) {
        fail :unlisted_kind(job, step, given.machine, given.kind)
      }
    }
  }

  for state in states {
    kind = state.set_up_for else continue
    if listed_machines.has(state.machine) and not listed.has(kind) {
      fail :unlisted_setup(state.machine, kind)
    }
  }
}

fn listed_kinds(changeovers: [Changeover]) -> Set<Text> {
  claim every kind: Text { result.has(kind) == is_listed(kind, changeovers) }
  claim never panics

  var kinds = Set<Text>()
  for given in changeovers {
    kinds.add(given.from)
    kinds.add(given.to)
  }

  kinds
}

// Returns the machines that have a step of any of these kinds.
fn machines_with(kinds: Set<Text>, jobs: [Job]) -> Set<Text> {
  claim every machine: Text {
    result.has(machine) == any job in jobs {
      any step in job.route { step.machine == machine and kinds.has(step.kind) }
    }
  }

  claim never panics

  var machines = Set<Text>()
  for job in jobs {
    spec before = machines
    for at, step in job.route {
      invariant every machine: Text {
        machines.has(machine)
          == (before.has(machine) or any earlier in job.route[..at] {
            earlier.machine == machine and kinds.has(earlier.kind)
          })
      }

      if kinds.has(step.kind) { machines.add(step.machine) }
    }
  }

  machines
}

fn machines_set_up_for(kinds: Set<Text>, states: [MachineState]) -> Set<Text> {
  claim every machine: Text {
    result.has(machine) == any state in states {
      state.machine == machine and state.set_up_for is some(kind) and kinds.has(kind)
    }
  }

  claim never panics

  var machines = Set<Text>()
  for state in states {
    if state.set_up_for is some(kind) and kinds.has(kind) { machines.add(state.machine) }
  }

  machines
}

fn find_batch_machines(operations: [Operation], times: Map<(Size, Size), Int>) -> List<Size> {
  claim every machine in result {
    any operation in operations { operation.machine == machine }
  }

  claim never panics

  var slow_kinds = Set<Size>()
  for (from, to), time in times {
    if time > 0 { slow_kinds.extend([from, to]) }
  }

  var first_jobs = Map<Size, Size>(), shared = Set<Size>(), slow = Set<Size>()
  for operation in operations {
    first_job = first_jobs.get_or_insert(operation.machine, operation.job)
    if first_job != operation.job { shared.add(operation.machine) }
    if slow_kinds.has(operation.kind) { slow.add(operation.machine) }
  }

  slow.keys().filter(machine => shared.has(machine))
}

// The longest that a schedule could be is a wait until everything is available, and then every
// operation in turn, each after the longest changeover and followed by its drying.
fn is_short_enough(
  operations: [Operation],
  longest_changeover: Int,
  all_available_at: Int,
) -> Bool {
  spec times = operations.sum(operation => operation.time())
  claim result
    == (all_available_at + times + operations.size * longest_changeover <= max_total_time)
  claim result
    == (all_available_at + operations.sum(operation => operation.time() + longest_changeover)
      <= max_total_time)

  work =
    operations.sum(operation => i128(operation.duration) + operation.drying + longest_changeover)
  work + all_available_at <= max_total_time
}

// Returns the operation for a step of a job, or none if there's no such step.
pub fn Shop.operation_id(self, job: Int, step: Int) -> OperationId? {
  claim (result is not none) == (0 <= job < @jobs.size and 0 <= step < @jobs[job].route.size)
  claim if result is some(id) { has_step_at(@operations, id, job, step) }
  claim never panics

  route = try @jobs.get(job)?.route
  if 0 <= step < route.size { @first_operations[job] + step } else { none }
}

// Returns the job that an operation belongs to.
pub fn Shop.job_of(self, id: OperationId) -> read Job {
  require id < @operations.size
  claim never panics
  claim every job, given in @jobs {
    every step in 0..given.route.size {
      if @operation_id(job, step) == id { result == given }
    }
  }

  @jobs[@operations[id].job]
}

// Returns an operation as it was given, with the names of its machine and its kind.
pub fn Shop.step_of(self, id: OperationId) -> read Step {
  require id < @operations.size
  claim never panics
  claim every job, given in @jobs {
    every step in 0..given.route.size {
      if @operation_id(job, step) == id { result == given.route[step] }
    }
  }

  claim result.machine == @machines[@operations[id].machine]
  claim result.kind == @kinds[@operations[id].kind]
  claim result.duration == @operations[id].duration and result.drying == @operations[id].drying

  @job_of(id).route[@operations[id].step]
}

// The time that a machine needs between the end of one operation and the start of the next.
pub fn Shop.changeover(self, from: OperationId, to: OperationId) -> Int {
  require from < @operations.size, to < @operations.size
  claim 0 <= result and @operations[to].time() + result <= @allowance(to) <= max_total_time
  claim is_listed_time(
    @changeovers,
    @kinds[@operations[from].kind],
    @kinds[@operations[to].kind],
    result,
  )
  claim never panics

  @times.get((@operations[from].kind, @operations[to].kind)) else 0
}

// The changeover that an operation needs if it's the first on its machine.
pub fn Shop.first_changeover(self, id: OperationId) -> Int {
  require id < @operations.size
  claim 0 <= result and @operations[id].time() + result <= @allowance(id) <= max_total_time
  claim if @state_of(@operations[id].machine).set_up_for is some(kind) {
    is_listed_time(@changeovers, kind, @step_of(id).kind, result)
  } else {
    result == 0
  }

  claim never panics

  operation = @operations[id]
  from = @setups[operation.machine].kind else return 0
  @times.get((from, operation.kind)) else 0
}

// The changeover that an operation needs after `last`, or else after its machine's setup.
internal fn Shop.changeover_after(self, last: OperationId?, id: OperationId) -> Int {
  if last is some(from) { @changeover(from, id) } else { @first_changeover(id) }
}

// When one of `machines` is free.
pub fn Shop.free_at(self, machine: Size) -> Int {
  require machine < @machines.size
  claim 0 <= result <= @allowance_for([]) <= max_total_time
  claim never panics

  @setups[machine].free_at
}

// The state that was given for one of `machines`, or else the default.
internal fn Shop.state_of(self, machine: Size) -> MachineState {
  require machine < @machines.size
  claim result.machine == @machines[machine] and result.free_at == @free_at(machine)
  claim every given in @states {
    if given.machine == result.machine { given == result }
  }

  claim @states.has(result) or (result.free_at == 0 and result.set_up_for is none)
  claim never panics

  setup = @setups[machine]
  set_up_for: Text? = if setup.kind is some(kind) { @kinds[kind] } else { none }
  MachineState { machine: @machines[machine], free_at: setup.free_at, set_up_for }
}

// When an operation's machine is free and changed over for it, if it's the first there.
internal fn Shop.first_ready(self, id: OperationId) -> Int {
  require id < @operations.size
  claim 0 <= result
    and @operations[id].time() + result <= @allowance_for([]) + @allowance(id) <= max_total_time
  claim never panics

  @free_at(@operations[id].machine) + @first_changeover(id)
}

// The release of the job that an operation belongs to.
internal fn Shop.release_of(self, id: OperationId) -> Int {
  require id < @operations.size
  claim 0 <= result <= @allowance_for([]) <= max_total_time
  claim never panics

  @jobs[@operations[id].job].release
}
