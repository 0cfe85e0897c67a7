// Why some of a shop's work makes a valid shop too, which rest_proof.stet relies on. Nothing here
// is compiled.
part of shop

// Whether the machine has a step of this kind, or is set up for it.
pub spec fn Shop.has_kind(self, machine: Str, kind: Str) -> Bool {
  (any job in @jobs {
    any step in job.route { step.machine == machine and step.kind == kind }
  }) or any state in @states { state.machine == machine and state.set_up_for == kind }
}

pub spec fn Shop.allowance_for_steps(self, steps: [Step]) -> Int {
  steps.sum(step => step.time() + @longest_changeover)
}

pub spec fn Shop.allowance_for_jobs(self, jobs: [Job]) -> Int {
  jobs.sum(job => @allowance_for_steps(job.route))
}

// Other jobs and states are valid with a shop's changeovers, if they bring no new kind to a machine
// and are available early enough.
pub proof fn remainder_is_valid(shop: Shop, jobs: [Job], states: [MachineState]) {
  spec latest = max_total_time - shop.allowance_for_jobs(jobs)

  require latest >= 0, every job in jobs { 0 <= job.release <= latest }
  require every job in jobs {
    every step in job.route {
      step.has_no_negative_time() and shop.has_kind(step.machine, step.kind)
    }
  }

  require every state in states {
    0 <= state.free_at <= latest
      and if state.set_up_for is some(kind) { shop.has_kind(state.machine, kind) }
  }

  require every later, state in states {
    every earlier in 0..later { states[earlier].machine != state.machine }
  }

  claim is_valid(jobs, shop.changeovers, states)

  allowances_add_up(shop, jobs)
  prove every job in jobs {
    every step in job.route { not is_stray(step, jobs, shop.changeovers, states) }
  } by {
    if not is_listed(step.kind, shop.changeovers) {
      no_kind_is_listed(shop, step.machine, step.kind)
    }
  }

  prove every state in states { not is_stray_setup(state, jobs, shop.changeovers) } by {
    if state.set_up_for is some(kind) and not is_listed(kind, shop.changeovers) {
      no_kind_is_listed(shop, state.machine, kind)
    }
  }
}

proof fn allowances_add_up(shop: Shop, jobs: [Job]) {
  claim shop.allowance_for_jobs(jobs)
    == total_time(jobs) + step_count(jobs) * shop.longest_changeover

  if jobs.last() is some(last) { allowances_add_up(shop, jobs[..jobs.size - 1]) }
}

proof fn no_kind_is_listed(shop: Shop, machine: Str, unlisted: Str) {
  require shop.has_kind(machine, unlisted), not is_listed(unlisted, shop.changeovers)
  claim every kind: Text {
    if shop.has_kind(machine, kind) { not is_listed(kind, shop.changeovers) }
  }

  prove shop.was_accepted()
}
