// Draws the plans that a planner would try by hand, in which every machine follows one order of the
// jobs. A long line gains nothing until dozens of jobs have moved on all of its machines, so swaps
// and moves of one batch seldom get there.
import random

import ./plans { Plan }
import ./shop { OperationId, Shop, Step, max_total_time }

// Jobs are put in batches for at most this many machines, each within the batches of the last.
const most_levels = 3

// A batch is tried in at most this many places, so that thousands of kinds don't take long.
const most_places = 50

// How to order jobs by their work up to one machine, and after it.
type Rule = as_listed | quick_start | longest_after

// Jobs, by their numbers, that stay together in the order.
type Group = List<Size>

// Jobs that have one kind on a machine, which is that of the operation `sample`.
data Batch { sample: OperationId, jobs: Group }

// Returns none if the plan would finish after `latest`.
pub fn draw_plan(shop: Shop, latest: Int, edit rng: random.Rng) -> Plan? {
  proved require latest <= max_total_time
  claim never panics

  machine = shop.machines[try rng.choice(shop.operations)?.machine]
  jobs = by_rule(shop, try rng.choice(Rule.all), machine)
  var groups = slow_drying_first(shop, jobs, edit rng)

  levels = rng.between(0, min(most_levels, shop.batch_machines.size))
  fixed_machines = rng.sample(shop.batch_machines, levels)
  for each in fixed_machines { groups = in_batches(shop, groups, each, edit rng) }
  plans.in_order(shop, groups.flat_map(group => group), fixed_machines, latest)
}

// Jobs with no steps are left out, since a shop that's often replanned can have very many.
fn by_rule(shop: Shop, rule: Rule, machine: Str) -> Group {
  claim every job in result { job < shop.jobs.size }
  claim never panics

  firsts = shop.operations.filter(operation => operation.step == 0)
  keyed = firsts.map(first => (rule.key(shop.jobs[first.job].route, machine), first.job))
  keyed.sorted().map(((_, job)) => job)
}

// Lower keys go first. A job that doesn't visit the machine is taken to be past it already.
fn Rule.key(self, route: [Step], machine: Str) -> (Bool, i128) {
  cut = if route.find_where(step => step.machine == machine) is some(at) { at + 1 } else { 0 }
  before = route[..cut].sum(step => i128(step.duration))
  after = route[cut..].sum(step => i128(step.duration))
  match self {
    :as_listed => (false, 0)
    // This is Johnson's rule, which is the best there is for a line of two machines.
    :quick_start => if before < after { (false, before) } else { (true, -after) }
    :longest_after => (false, -after - drying_in(route[max(cut - 1, 0)..]))
  }
}

// Drying after the last step delays nothing.
fn drying_in(route: [Step]) -> i128 {
  route[..max(route.size - 1, 0)].sum(step => i128(step.drying))
}

// Splits the jobs at up to two drying times. Those are drawn evenly, so they're likeliest to fall
// in the widest gaps between the jobs' own.
fn slow_drying_first(shop: Shop, jobs: Group, edit rng: random.Rng) -> List<Group> {
  proved require every job in jobs { job < shop.jobs.size }
  claim never panics

  dryings = jobs.map(job => F64(drying_in(shop.jobs[job].route)))
  longest = dryings.max() else 0.0
  limits = List.filled_by(rng.below(3), _ => rng.float() * longest)
  var groups = List<Group>.filled(limits.size + 1, [])
  for at, job in jobs { groups[limits.count(limit => dryings[at] < limit)].push(job) }
  groups
}

// Splits each group by its kinds on the machine, going on from the kind that the last group ended
// with. Jobs that don't visit the machine go first.
fn in_batches(shop: Shop, groups: [Group], machine: Size, edit rng: random.Rng) -> List<Group> {
  claim never panics

  var visits = Map<Size, OperationId>()
  for id, operation in reverse shop.operations {
    invariant every _, visit in visits { visit < shop.operations.size }

    if operation.machine == machine { visits[operation.job] = id }
  }

  var split = List<Group>(), last: OperationId? = none
  for group in groups {
    invariant if last is some(id) { id < shop.operations.size }

    split.push(group.filter(job => not visits.has(job)))
    var by_kind = Map<Size, Batch>()
    for job in group {
      invariant every _, batch in by_kind { batch.sample < shop.operations.size }

      id = visits.get(job) else continue
      by_kind.get_or_insert(shop.operations[id].kind, Batch { sample: id, jobs: [] }).jobs.push(job)
    }

    var batches = by_kind.values()
    rng.shuffle(edit batches)
    for batch in with_few_changeovers(shop, last, batches) {
      split.push(batch.jobs)
      last = batch.sample
    }
  }

  split
}

// Puts each batch in turn where it adds the least changeover time. They follow `last`, or else the
// machine's setup.
fn with_few_changeovers(shop: Shop, last: OperationId?, take batches: List<Batch>) -> List<Batch> {
  proved require are_in_range(shop, batches) and if last is some(id) { id < shop.operations.size }
  claim are_in_range(shop, result)
  claim never panics

  var placed = List<Batch>()
  for batch in take batches {
    invariant are_in_range(shop, placed)

    var best = placed.size, least = Int.max_value()
    for at in max(placed.size - most_places, 0)..=placed.size {
      before = if at > 0 { placed[at - 1].sample } else { last }
      var added = shop.changeover_after(before, batch.sample)
      if placed.get(at) is some(after) {
        added += shop.changeover(batch.sample, after.sample)
          - shop.changeover_after(before, after.sample)
      }

      if added <= least { (best, least) = (at, added) }
    }

    placed.insert(best, batch)
  }

  placed
}

spec fn are_in_range(shop: Shop, batches: [Batch]) -> Bool {
  every batch in batches { batch.sample < shop.operations.size }
}
