// Draws the plans that a planner would try by hand, in which every machine follows one order of the
// jobs. A long line gains nothing until dozens of jobs have moved on all of its machines, so swaps
// and moves of one batch seldom get there.
import random

import ./replan { Plan }
import ./shop { Shop, Step, max_total_time }

// How to order jobs by their work up to one machine, and after it.
type Rule = as_listed | quick_start

// Jobs, by their numbers, that stay together in the order.
type Group = List<Size>

// Returns none if the plan would finish after `latest`.
pub fn draw_plan(shop: Shop, latest: Int, edit rng: random.Rng) -> Plan? {
  proved require latest <= max_total_time
  claim never panics

  machine = shop.machines[try rng.choice(shop.operations)?.machine]
  jobs = by_rule(shop, try rng.choice(Rule.all), machine)
  replan.in_order(shop, jobs, latest)
}

// Jobs with no steps are left out, since a shop that's often replanned can have very many.
fn by_rule(shop: Shop, rule: Rule, machine: Str) -> Group {
  claim every job in result { job < shop.jobs.size }
  claim never panics

  firsts = shop.operations.filter(operation => operation.step == 0)
  keyed = firsts.map(first => (rule.key(shop.jobs[first.job].route, machine), first.job))
  keyed.sorted().map(((_, job)) => job)
}

// Lower keys go first. A job that doesn't visit the machine is taken to be past it already.
fn Rule.key(self, route: [Step], machine: Str) -> (Bool, i128) {
  cut = if route.find_where(step => step.machine == machine) is some(at) { at + 1 } else { 0 }
  before = route[..cut].sum(step => i128(step.duration))
  after = route[cut..].sum(step => i128(step.duration))
  match self {
    :as_listed => (false, 0)
    // This is Johnson's rule, which is the best there is for a line of two machines.
    :quick_start => if before < after { (false, before) } else { (true, -after) }
  }
}
