// Turns the user's steps, states and changeovers into their numbered forms. A negative time or a
// contradiction is refused where it's met.
part of shop

// Returns the operations, and the id that each job's steps begin at.
fn number_steps(
  jobs: [Job],
  edit machines: Names,
  edit kinds: Names,
) -> (List<Operation>, List<OperationId>) fails ShopError {
  claim succeeds == has_no_negative_step(jobs)
  claim if fails error {
    every changeovers: List<Changeover> {
      every states: List<MachineState> { is_fault(error, jobs, changeovers, states) }
    }
  }

  claim if succeeds {
    (every operation in result.0 { is_as_given(operation, jobs, machines.list, kinds.list) })
      and are_numbered(jobs, result.0, result.1)
      and result.0.size == step_count(jobs)
      and result.0.sum(operation => operation.time()) == total_time(jobs)
  }

  claim never panics

  var operations = List<Operation>(), first_operations = List<OperationId>()
  for job in 0..jobs.size {
    invariant every operation in operations {
      operation.job < job and is_as_given(operation, jobs, machines.list, kinds.list)
    }

    invariant operations.sum(operation => operation.time()) == total_time(jobs[..job])
    invariant every done in 0..job {
      every step in 0..jobs[done].route.size {
        has_step_at(operations, first_operations[done] + step, done, step)
      }
    }

    first_operations.push(operations.size)
    for step, given in jobs[job].route {
      invariant operations.sum(operation => operation.time())
        == total_time(jobs[..job]) + jobs[job].route[..step].sum(each => each.time())

      if given.duration < 0 { fail :negative_duration(job, step) }
      if given.drying < 0 { fail :negative_drying(job, step) }
      machine = machines.number(given.machine)
      kind = kinds.number(given.kind)
      operations.push(Operation {
        job,
        step,
        machine,
        kind,
        duration: given.duration,
        drying: given.drying,
      })
    }
  }

  (operations, first_operations)
}

// Checks all the states, and returns a setup for each of `machines`.
fn number_states(states: [MachineState], machines: [Text], edit kinds: Names) -> List<Setup>
    fails ShopError {
  claim (old kinds).list.is_prefix_of(kinds.list)
  claim succeeds == are_sound(states)
  claim if fails error {
    every jobs: List<Job> {
      every changeovers: List<Changeover> { is_fault(error, jobs, changeovers, states) }
    }
  }

  claim if succeeds {
    result.size == machines.size and every number, setup in result {
      is_setup_for(setup, machines[number], states, kinds.list)
    }
  }

  claim never panics

  var positions = Map<Text, Size>()
  for at, state in states {
    invariant every name, first in positions { first < at and states[first].machine == name }
    invariant every earlier in states[..at] {
      earlier.free_at >= 0
        and positions.get(earlier.machine) is some(first)
        and states[first] == earlier
    }

    if state.free_at < 0 { fail :negative_free_time(state.machine) }
    first = positions.get_or_insert(state.machine, at)
    if states[first] != state { fail :conflicting_states(state.machine) }
  }

  var setups = List<Setup>()
  for number, machine in machines {
    invariant (old kinds).list.is_prefix_of(kinds.list) and setups.size == number

    var setup = Setup {}
    if positions.get(machine) is some(at) {
      setup.free_at = states[at].free_at
      if states[at].set_up_for is some(kind) { setup.kind = kinds.number(kind) }
    }

    setups.push(setup)
  }

  setups
}

fn changeover_times(changeovers: [Changeover], edit kinds: Names) -> Map<(Size, Size), Int> {
  claim (old kinds).list.is_prefix_of(kinds.list)
  claim succeeds == are_consistent(changeovers)
  claim if fails error {
    every jobs: List<Job> {
      every states: List<MachineState> { is_fault(error, jobs, changeovers, states) }
    }
  }

  claim if succeeds { holds_times(result, changeovers, kinds.list) }
  claim if succeeds { are_listed_times(result, changeovers, kinds.list) }

  var times = Map<(Size, Size), Int>()
  for at, given in changeovers {
    invariant (old kinds).list.is_prefix_of(kinds.list)
    invariant holds_times(times, changeovers[..at], kinds.list)
    invariant are_consistent(changeovers[..at])

    if given.time < 0 { fail ShopError.negative_changeover(given.from, given.to) }
    pair = (kinds.number(given.from), kinds.number(given.to))
    if times.get(pair) is some(earlier) and earlier != given.time {
      fail ShopError.conflicting_changeovers(given.from, given.to)
    }

    times[pair] = given.time
  }

  times
}

fn find_batch_machines(operations: [Operation], times: Map<(Size, Size), Int>) -> List<Size> {
  claim every machine in result {
    any operation in operations { operation.machine == machine }
  }

  claim never panics

  var slow_kinds = Set<Size>()
  for (from, to), time in times {
    if time > 0 { slow_kinds.extend([from, to]) }
  }

  var first_jobs = Map<Size, Size>(), shared = Set<Size>(), slow = Set<Size>()
  for operation in operations {
    first_job = first_jobs.get_or_insert(operation.machine, operation.job)
    if first_job != operation.job { shared.add(operation.machine) }
    if slow_kinds.has(operation.kind) { slow.add(operation.machine) }
  }

  slow.keys().filter(machine => shared.has(machine))
}
