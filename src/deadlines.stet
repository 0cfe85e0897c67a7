// Searches several waves of jobs at once, for the sake of the finish. The search counts nothing
// else, so most of what it does to the early jobs is needless, and is undone here.
import ./schedule { Schedule }
import ./search { Options }
import ./sequences { SequenceError }
import ./shop { Job, Shop, Step, max_total_time }
import ./turns { schedule_from, turns_in }

// The jobs that are released before `cut` should be done by `due`. A list of these is in time
// order.
pub data Deadline { cut: Int, due: Int } where due >= -max_total_time

// Two plans are blended at this many of the latest cuts.
const most_cuts = 3

// Looks for an earlier finish that misses the deadlines by no more than `planned` does.
pub fn deadlines_first(planned: Schedule, deadlines: [Deadline], options: Options) -> Schedule
    fails SequenceError {
  claim if succeeds { identical(result.shop, planned.shop) }
  claim never panics

  plans = choices(planned, planned, deadlines, options)
  plans.min_by(plan => (lateness(plan, deadlines), plan.finish)) else panic("there's always one")
}

// Looks for a finish that's earlier than both plans', and misses the deadlines as little as it can.
pub fn finish_first(
  planned: Schedule,
  other: Schedule,
  deadlines: [Deadline],
  options: Options,
) -> Schedule fails SequenceError {
  proved require identical(planned.shop, other.shop)
  claim if succeeds { identical(result.shop, planned.shop) }
  claim never panics

  start = if other.finish < planned.finish { other } else { planned }
  earliest(choices(planned, start, deadlines, options), deadlines)
}

// Returns `planned`. If a search from `start` finds a rival that finishes earlier, it adds that,
// and some plans in between.
fn choices(
  planned: Schedule,
  start: Schedule,
  deadlines: [Deadline],
  options: Options,
) -> List<Schedule> fails SequenceError {
  proved require identical(planned.shop, start.shop)
  claim if succeeds { result.size > 0 and are_for(planned.shop, result) }
  claim never panics

  // Without changeovers, one wave has no effect on another.
  var rival = copy start, plans: List<Schedule> = [copy planned]
  if not rival.shop.batch_machines.is_empty() { rival.improve(options) }
  if rival.finish >= planned.finish { return plans }

  plans += blends(planned, rival, deadlines) + [rival]
  best = earliest(plans, deadlines)
  if lateness(best, deadlines) == 0 { return plans }

  plan = hurried(best, deadlines, options) else return plans
  plans + blends(plan, rival, deadlines) + [plan]
}

fn earliest(plans: [Schedule], deadlines: [Deadline]) -> Schedule {
  proved require plans.size > 0

  plans.min_by(plan => (plan.finish, lateness(plan, deadlines))) else panic("there's always one")
}

// How far the operations end past their deadlines, in all.
fn lateness(schedule: Schedule, deadlines: [Deadline]) -> i128 {
  claim never panics

  delays = List.filled_by(schedule.starts.size, id => {
    deadline = deadline_for(schedule.shop.job_of(id), deadlines) else return 0
    max(schedule.end(id) - deadline.due, 0)
  })

  delays.sum(delay => i128(delay))
}

fn deadline_for(job: Job, deadlines: [Deadline]) -> Deadline? {
  deadlines.get(deadlines.partition_point(deadline => deadline.cut <= job.release))
}

// Returns plans that follow `early` up to a cut, and `late` from there. Work that `late` holds over
// until after the cut may be saving a changeover, so it's tried on both sides.
fn blends(early: Schedule, late: Schedule, deadlines: [Deadline]) -> List<Schedule>
    fails SequenceError {
  proved require identical(early.shop, late.shop)
  claim if succeeds { are_for(early.shop, result) }
  claim never panics

  releases = List.filled_by(late.shop.operations.size, id => late.shop.release_of(id))
  var plans = List<Schedule>()
  for deadline in reverse deadlines.last_items(most_cuts) {
    plans.push(blend(early, late, releases.map(time => time < deadline.cut)))
    plans.push(blend(early, late, late.starts.map(time => time < deadline.cut)))
  }

  plans
}

fn blend(early: Schedule, late: Schedule, is_early: [Bool]) -> Schedule fails SequenceError {
  proved require identical(early.shop, late.shop) and is_early.size == early.shop.operations.size
  claim if succeeds { identical(result.shop, early.shop) }
  claim never panics

  ids = early.order.ids.filter(id => is_early[id]) + late.order.ids.filter(id => not is_early[id])
  schedule_from(early.shop, ids.map(id => early.shop.operations[id].job))
}

// Searches for a plan that keeps both the finish and the deadlines. Each job that has a deadline
// gets a last step that lasts from then until the finish, so that missing it makes the finish
// later. Returns none if those steps would make the shop too long.
fn hurried(start: Schedule, deadlines: [Deadline], options: Options) -> Schedule?
    fails SequenceError {
  claim if succeeds and result is some(plan) { identical(plan.shop, start.shop) }
  claim never panics

  var jobs = copy start.shop.jobs, turns = turns_in(start)
  for number, edit job in jobs {
    deadline = deadline_for(job, deadlines) else continue
    edit last = job.route.last() else continue
    last.drying = 0
    duration = max(start.finish - deadline.due, 0)
    job.route.push(Step { machine: "deadline of job {number}", duration })
    turns.push(number)
  }

  shop = Shop.new(jobs, start.shop.changeovers, start.shop.states) catch _ { return none }
  var schedule = schedule_from(shop, turns)
  schedule.improve(options)
  schedule_from(start.shop, turns_in(schedule))
}

spec fn are_for(shop: Frozen<Shop>, plans: [Schedule]) -> Bool {
  every plan in plans { identical(plan.shop, shop) }
}
