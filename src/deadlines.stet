// Searches several waves of jobs at once, for the sake of the finish. The search counts nothing
// else, so most of what it does to the early jobs is needless, and is undone here.
import ./schedule { Schedule }
import ./search { Options }
import ./sequences { SequenceError }
import ./shop { Job, Shop, Step, max_total_time }
import ./turns { schedule_from, turns_for, turns_in }

// The jobs that are released before `cut` should be done by `due`. A list of these is in time
// order.
pub data Deadline { cut: Int, due: Int } where due >= -max_total_time

// Two schedules are blended at this many of the latest cuts.
const most_cuts = 3

// Looks for an earlier finish that misses the deadlines by no more than `current` does.
pub fn deadlines_first(current: Schedule, deadlines: [Deadline], options: Options) -> Schedule
    fails SequenceError {
  claim if succeeds { identical(result.shop, current.shop) }
  claim never panics

  rival = rival_from(current, options)
  least_late(choices(current, rival, deadlines, options), deadlines)
}

// Looks for a finish that's earlier than both schedules', and misses the deadlines as little as it
// can.
pub fn finish_first(
  current: Schedule,
  other: Schedule,
  deadlines: [Deadline],
  options: Options,
) -> Schedule fails SequenceError {
  proved require identical(current.shop, other.shop)
  claim if succeeds { identical(result.shop, current.shop) }
  claim never panics

  rival = rival_from(if other.finish < current.finish { other } else { current }, options)
  earliest(choices(current, rival, deadlines, options), deadlines)
}

// Searches for an earlier finish, with no regard for the deadlines.
fn rival_from(start: Schedule, options: Options) -> Schedule {
  claim identical(result.shop, start.shop)
  claim never panics

  // Without changeovers, one wave has no effect on another, so there's nothing to find.
  var rival = copy start
  if not rival.shop.batch_machines.is_empty() { rival.improve(options) }
  rival
}

// Returns the schedules to choose from. That's just `current`, unless `rival` finishes earlier.
// Then there are the two, blends of them, and, if the earliest of those misses a deadline, what
// comes of hurrying it.
fn choices(
  current: Schedule,
  rival: Schedule,
  deadlines: [Deadline],
  options: Options,
) -> List<Schedule> fails SequenceError {
  proved require identical(current.shop, rival.shop)
  claim if succeeds { result.size > 0 and are_for(current.shop, result) }
  claim never panics

  var found: List<Schedule> = [copy current]
  if rival.finish >= current.finish { return found }

  found += blends(current, rival, deadlines) + [rival]
  best = earliest(found, deadlines)
  if lateness(best, deadlines) == 0 { return found }

  sooner = hurried(best, deadlines, options) else return found
  found + blends(sooner, rival, deadlines) + [sooner]
}

fn earliest(schedules: [Schedule], deadlines: [Deadline]) -> Schedule {
  proved require schedules.size > 0

  schedules.min_by(each => (each.finish, lateness(each, deadlines))) else panic("there's one")
}

fn least_late(schedules: [Schedule], deadlines: [Deadline]) -> Schedule {
  proved require schedules.size > 0

  schedules.min_by(each => (lateness(each, deadlines), each.finish)) else panic("there's one")
}

// How far the operations end past their deadlines, in all.
fn lateness(schedule: Schedule, deadlines: [Deadline]) -> i128 {
  claim never panics

  delays = List.filled_by(schedule.starts.size, id => {
    deadline = deadline_for(schedule.shop.job_of(id), deadlines) else return 0
    max(schedule.end(id) - deadline.due, 0)
  })

  delays.sum(delay => i128(delay))
}

fn deadline_for(job: Job, deadlines: [Deadline]) -> Deadline? {
  deadlines.get(deadlines.partition_point(deadline => deadline.cut <= job.release))
}

// Returns schedules that follow `early` up to a cut, and `late` from there. Work that `late` holds
// over until after the cut may be saving a changeover, so it's tried on both sides.
fn blends(early: Schedule, late: Schedule, deadlines: [Deadline]) -> List<Schedule>
    fails SequenceError {
  proved require identical(early.shop, late.shop)
  claim if succeeds { are_for(early.shop, result) }
  claim never panics

  releases = List.filled_by(late.shop.operations.size, id => late.shop.release_of(id))
  var blended = List<Schedule>()
  for deadline in reverse deadlines.last_items(most_cuts) {
    blended.push(blend(early, late, releases.map(time => time < deadline.cut)))
    blended.push(blend(early, late, late.starts.map(time => time < deadline.cut)))
  }

  blended
}

fn blend(early: Schedule, late: Schedule, is_early: [Bool]) -> Schedule fails SequenceError {
  proved require identical(early.shop, late.shop) and is_early.size == early.shop.operations.size
  claim if succeeds { identical(result.shop, early.shop) }
  claim never panics

  ids = early.order.ids.filter(id => is_early[id]) + late.order.ids.filter(id => not is_early[id])
  schedule_from(early.shop, turns_for(early.shop, ids))
}

// Searches for a schedule that keeps both the finish and the deadlines. Each job that has a
// deadline gets a last step that lasts from then until the finish, so that missing it makes the
// finish later. Returns none if those steps would make the shop too long.
fn hurried(start: Schedule, deadlines: [Deadline], options: Options) -> Schedule?
    fails SequenceError {
  claim if succeeds and result is some(found) { identical(found.shop, start.shop) }
  claim never panics

  var jobs = copy start.shop.jobs, turns = turns_in(start)
  for number, edit job in jobs {
    deadline = deadline_for(job, deadlines) else continue
    edit last = job.route.last() else continue

    // A job is done when its last step ends, but that step's drying would hold up the added one.
    last.drying = 0
    duration = max(start.finish - deadline.due, 0)
    job.route.push(Step { machine: "deadline of job {number}", duration })
    turns.push(number)
  }

  shop = Shop.new(jobs, start.shop.changeovers, start.shop.states) catch _ { return none }
  var schedule = schedule_from(shop, turns)
  schedule.improve(options)
  schedule_from(start.shop, turns_in(schedule))
}

spec fn are_for(shop: Frozen<Shop>, schedules: [Schedule]) -> Bool {
  every schedule in schedules { identical(schedule.shop, shop) }
}
