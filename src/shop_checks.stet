// The checks that need the whole shop: that no machine mixes listed and unlisted kinds, and that
// the times can't add up to too much.
part of shop

// An unlisted kind needs no changeover to or from anything, so a schedule could put a misspelled
// step between two others to dodge theirs.
fn check_kinds(jobs: [Job], changeovers: [Changeover], states: [MachineState]) fails ShopError {
  claim succeeds == has_no_mixed_machine(jobs, changeovers, states)
  claim if fails error { is_fault(error, jobs, changeovers, states) }
  claim never panics

  listed = listed_kinds(changeovers)
  listed_machines = machines_with(listed, jobs)
  set_up_machines = machines_set_up_for(listed, states)
  for job in 0..jobs.size {
    invariant every earlier in 0..job {
      every other in jobs[earlier].route { not is_stray(other, jobs, changeovers, states) }
    }

    for step, given in jobs[job].route {
      invariant every earlier in 0..step {
        not is_stray(jobs[job].route[earlier], jobs, changeovers, states)
      }

      has_listed_kind = listed_machines.has(given.machine) or set_up_machines.has(given.machine)
      if has_listed_kind and not listed.has(given.kind) {
        fail :unlisted_kind(job, step, given.machine, given.kind)
      }
    }
  }

  for state in states {
    kind = state.set_up_for else continue
    if listed_machines.has(state.machine) and not listed.has(kind) {
      fail :unlisted_setup(state.machine, kind)
    }
  }
}

fn listed_kinds(changeovers: [Changeover]) -> Set<Text> {
  claim every kind: Text { result.has(kind) == is_listed(kind, changeovers) }
  claim never panics

  var kinds = Set<Text>()
  for given in changeovers {
    kinds.add(given.from)
    kinds.add(given.to)
  }

  kinds
}

// Returns the machines that have a step of any of these kinds.
fn machines_with(kinds: Set<Text>, jobs: [Job]) -> Set<Text> {
  claim every machine: Text {
    result.has(machine) == any job in jobs {
      any step in job.route { step.machine == machine and kinds.has(step.kind) }
    }
  }

  claim never panics

  var machines = Set<Text>()
  for job in jobs {
    spec before = machines
    for at, step in job.route {
      invariant every machine: Text {
        machines.has(machine)
          == (before.has(machine) or any earlier in job.route[..at] {
            earlier.machine == machine and kinds.has(earlier.kind)
          })
      }

      if kinds.has(step.kind) { machines.add(step.machine) }
    }
  }

  machines
}

fn machines_set_up_for(kinds: Set<Text>, states: [MachineState]) -> Set<Text> {
  claim every machine: Text {
    result.has(machine) == any state in states {
      state.machine == machine and state.set_up_for is some(kind) and kinds.has(kind)
    }
  }

  claim never panics

  var machines = Set<Text>()
  for state in states {
    if state.set_up_for is some(kind) and kinds.has(kind) { machines.add(state.machine) }
  }

  machines
}

// The longest that a schedule could be is a wait until everything is available, and then every
// operation in turn, each after the longest changeover and followed by its drying.
fn is_short_enough(
  operations: [Operation],
  longest_changeover: Int,
  all_available_at: Int,
) -> Bool {
  spec times = operations.sum(operation => operation.time())
  claim result
    == (all_available_at + times + operations.size * longest_changeover <= max_total_time)
  claim result
    == (all_available_at + operations.sum(operation => operation.time() + longest_changeover)
      <= max_total_time)

  work =
    operations.sum(operation => i128(operation.duration) + operation.drying + longest_changeover)
  work + all_available_at <= max_total_time
}
