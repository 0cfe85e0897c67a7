// The definitions that a shop's claims are written in. Nothing here is compiled.
part of shop

// The time from a step's start until it's dry.
pub spec fn Step.time(self) -> Int { @duration + @drying }
pub spec fn Operation.time(self) -> Int { @duration + @drying }

pub spec fn Step.has_no_negative_time(self) -> Bool { @duration >= 0 and @drying >= 0 }

// The most that an operation can add to a schedule: its own time, and the longest changeover.
pub spec fn Shop.allowance(self, id: Int) -> Int {
  claim result >= 0

  if 0 <= id < @operations.size { @operations[id].time() + @longest_changeover } else { 0 }
}

// The latest that these operations can end, if they wait for no others.
pub spec fn Shop.allowance_for(self, ids: [OperationId]) -> Int {
  claim result >= 0

  @all_available_at + ids.sum(id => @allowance(id))
}

// Whether a shop has to be accepted. The limit is written out, so that it doesn't follow the
// code's.
pub spec fn is_valid(jobs: [Job], changeovers: [Changeover], states: [MachineState]) -> Bool {
  has_no_negative_step(jobs)
    and are_consistent(changeovers)
    and (every job in jobs { job.release >= 0 })
    and are_sound(states)
    and worst_case(jobs, changeovers, states) <= 10.power(18)
    and has_no_mixed_machine(jobs, changeovers, states)
}

spec fn Shop.was_accepted(self) -> Bool {
  opaque

  is_valid(@jobs, @changeovers, @states) and @longest_changeover == longest_time(@changeovers)
}

// Whether what the error says is true of what the user gave.
spec fn is_fault(
  error: ShopError,
  jobs: [Job],
  changeovers: [Changeover],
  states: [MachineState],
) -> Bool {
  match error {
    :negative_duration(job, step) =>
      job < jobs.size and step < jobs[job].route.size and jobs[job].route[step].duration < 0
    :negative_drying(job, step) =>
      job < jobs.size and step < jobs[job].route.size and jobs[job].route[step].drying < 0
    :negative_changeover(from, to) => any given in changeovers {
      given.from == from and given.to == to and given.time < 0
    }
    :conflicting_changeovers(from, to) => any a in changeovers {
      a.from == from and a.to == to and any b in changeovers { are_in_conflict(a, b) }
    }
    :too_long => worst_case(jobs, changeovers, states) > 10.power(18)
    :unlisted_kind(job, step, machine, kind) => is_first_stray(job, step, jobs, changeovers, states)
      and jobs[job].route[step].machine == machine
      and jobs[job].route[step].kind == kind
    :negative_release(job) => job < jobs.size and jobs[job].release < 0
    :negative_free_time(machine) => any state in states {
      state.machine == machine and state.free_at < 0
    }
    :conflicting_states(machine) => any a in states {
      a.machine == machine and any b in states { b.machine == machine and a != b }
    }
    :unlisted_setup(machine, kind) => any state in states {
      state.machine == machine
        and state.set_up_for == kind
        and is_stray_setup(state, jobs, changeovers)
    }
  }
}

spec fn has_no_negative_step(jobs: [Job]) -> Bool {
  every job in jobs {
    every step in job.route { step.has_no_negative_time() }
  }
}

spec fn are_consistent(changeovers: [Changeover]) -> Bool {
  every a in changeovers {
    a.time >= 0 and every b in changeovers { not are_in_conflict(a, b) }
  }
}

spec fn are_in_conflict(a: Changeover, b: Changeover) -> Bool {
  a.from == b.from and a.to == b.to and a.time != b.time
}

// Whether no free time is negative, and no machine has two different states.
spec fn are_sound(states: [MachineState]) -> Bool {
  every a in states {
    a.free_at >= 0 and every b in states { a.machine != b.machine or a == b }
  }
}

// Whether each machine's kinds are all listed, or all unlisted.
spec fn has_no_mixed_machine(
  jobs: [Job],
  changeovers: [Changeover],
  states: [MachineState],
) -> Bool {
  (every job in jobs {
    every step in job.route { not is_stray(step, jobs, changeovers, states) }
  }) and every state in states { not is_stray_setup(state, jobs, changeovers) }
}

// Whether the step's kind is unlisted, though its machine has a step or a setup whose kind is
// listed.
spec fn is_stray(
  step: Step,
  jobs: [Job],
  changeovers: [Changeover],
  states: [MachineState],
) -> Bool {
  not is_listed(step.kind, changeovers)
    and (has_listed_step(step.machine, jobs, changeovers)
      or has_listed_setup(step.machine, changeovers, states))
}

spec fn is_stray_setup(state: MachineState, jobs: [Job], changeovers: [Changeover]) -> Bool {
  state.set_up_for is some(kind)
    and not is_listed(kind, changeovers)
    and has_listed_step(state.machine, jobs, changeovers)
}

spec fn is_first_stray(
  job: Size,
  step: Size,
  jobs: [Job],
  changeovers: [Changeover],
  states: [MachineState],
) -> Bool {
  (job < jobs.size and step < jobs[job].route.size)
    and is_stray(jobs[job].route[step], jobs, changeovers, states)
    and (every earlier in 0..step {
      not is_stray(jobs[job].route[earlier], jobs, changeovers, states)
    })
    and every earlier in 0..job {
      every other in jobs[earlier].route { not is_stray(other, jobs, changeovers, states) }
    }
}

spec fn has_listed_setup(machine: Str, changeovers: [Changeover], states: [MachineState]) -> Bool {
  any state in states {
    state.machine == machine and state.set_up_for is some(kind) and is_listed(kind, changeovers)
  }
}

spec fn has_listed_step(machine: Str, jobs: [Job], changeovers: [Changeover]) -> Bool {
  any job in jobs {
    any step in job.route {
      step.machine == machine and is_listed(step.kind, changeovers)
    }
  }
}

spec fn is_listed(kind: Str, changeovers: [Changeover]) -> Bool {
  any given in changeovers { given.from == kind or given.to == kind }
}

// The latest release or free time, all the durations and drying times, and the longest listed
// changeover once for each step.
spec fn worst_case(jobs: [Job], changeovers: [Changeover], states: [MachineState]) -> Int {
  max(latest_release(jobs), latest_free_time(states))
    + total_time(jobs)
    + step_count(jobs) * longest_time(changeovers)
}

spec fn latest_release(jobs: [Job]) -> Int {
  claim result >= 0 and every job in jobs { job.release <= result }
  claim result == 0 or any job in jobs { job.release == result }

  last = jobs.last() else return 0
  max(latest_release(jobs[..jobs.size - 1]), last.release)
}

spec fn latest_free_time(states: [MachineState]) -> Int {
  claim result >= 0 and every state in states { state.free_at <= result }
  claim result == 0 or any state in states { state.free_at == result }

  last = states.last() else return 0
  max(latest_free_time(states[..states.size - 1]), last.free_at)
}

spec fn total_time(jobs: [Job]) -> Int { jobs.sum(job => job.route.sum(step => step.time())) }
spec fn step_count(jobs: [Job]) -> Int { jobs.sum(job => job.route.size) }

spec fn longest_time(changeovers: [Changeover]) -> Int {
  claim result >= 0 and every given in changeovers { given.time <= result }
  claim result == 0 or any given in changeovers { given.time == result }

  last = changeovers.last() else return 0
  max(longest_time(changeovers[..changeovers.size - 1]), last.time)
}

spec fn is_as_given(operation: Operation, jobs: [Job], machines: [Text], kinds: [Text]) -> Bool {
  if operation.job >= jobs.size or operation.step >= jobs[operation.job].route.size { return false }
  given = jobs[operation.job].route[operation.step]
  (operation.machine < machines.size and machines[operation.machine] == given.machine)
    and (operation.kind < kinds.size and kinds[operation.kind] == given.kind)
    and (operation.duration == given.duration and operation.duration >= 0)
    and (operation.drying == given.drying and operation.drying >= 0)
}

// Whether every step of every job is exactly one operation, in the order that they were given.
spec fn are_numbered(
  jobs: [Job],
  operations: [Operation],
  first_operations: [OperationId],
) -> Bool {
  first_operations.size == jobs.size
    and (every id, operation in operations {
      operation.job < jobs.size and id == first_operations[operation.job] + operation.step
    })
    and (every job in 0..jobs.size {
      every step in 0..jobs[job].route.size {
        has_step_at(operations, first_operations[job] + step, job, step)
      }
    })
    and every id in 1..operations.size { operations[id - 1].job <= operations[id].job }
}

spec fn has_step_at(operations: [Operation], id: Int, job: Int, step: Int) -> Bool {
  0 <= id < operations.size and operations[id].job == job and operations[id].step == step
}

// Whether `time` is what the user's list says for a pair of kinds, or 0 if it says nothing.
spec fn is_listed_time(changeovers: [Changeover], from: Str, to: Str, time: Int) -> Bool {
  opaque

  (every given in changeovers {
    if given.from == from and given.to == to { given.time == time }
  }) and (time == 0 or any given in changeovers { given.from == from and given.to == to })
}

spec fn are_listed_times(
  times: Map<(Size, Size), Int>,
  changeovers: [Changeover],
  kinds: [Text],
) -> Bool {
  every from, from_name in kinds {
    every to, to_name in kinds {
      is_listed_time(changeovers, from_name, to_name, times.get((from, to)) else 0)
    }
  }
}

// Whether the setup is what the user's states say for a machine, or the default if they say
// nothing.
spec fn is_setup_for(setup: Setup, machine: Str, states: [MachineState], kinds: [Text]) -> Bool {
  (if setup.kind is some(kind) { kind < kinds.size })
    and (every state in states {
      if state.machine == machine {
        state.free_at == setup.free_at
          and if setup.kind is some(kind) {
            state.set_up_for == kinds[kind]
          } else {
            state.set_up_for is none
          }
      }
    })
    and (setup == Setup {} or any state in states { state.machine == machine })
}

// Whether the table has every listed changeover, and nothing else.
spec fn holds_times(
  times: Map<(Size, Size), Int>,
  changeovers: [Changeover],
  kinds: [Text],
) -> Bool {
  (every given in changeovers {
    any pair, time in times { is_entry_for(given, pair, time, kinds) }
  })
    and every pair, time in times {
      time >= 0 and any given in changeovers { is_entry_for(given, pair, time, kinds) }
    }
}

spec fn is_entry_for(given: Changeover, pair: (Size, Size), time: Int, kinds: [Text]) -> Bool {
  (pair.0 < kinds.size and kinds[pair.0] == given.from)
    and (pair.1 < kinds.size and kinds[pair.1] == given.to)
    and time == given.time
}
