// Solves a shop one wave at a time. A wave is jobs that are released only once the first schedule
// has done all the earlier ones, such as tomorrow's. The last wave decides the finish, so a search
// of the whole shop would leave the others in any order.
import ./deadlines { Deadline, deadlines_first, finish_first }
import ./schedule { Schedule }
import ./search { Options }
import ./sequences { SequenceError }
import ./shop { MachineState, Shop, ShopError }
import ./turns { Turns, are_jobs, schedule_from, turns_in }

// `release` is the earliest of its jobs'.
pub data Wave { release: Int, jobs: List<Size> }

// For the sake of later waves, a wave may be done this much later than it would be without them.
const most_delay_percent = 5

// How a wave leaves the machines set up can hold up the next. So a new wave may reorder this many
// before it, within their deadlines. Those are open, and the earlier ones are settled.
const open_waves = 3

// A search of one wave after the first gets at most this many steps for each operation, so that
// hundreds of small waves don't take long.
const steps_alone = 1_000

// A search of several waves only has to mend the places where they meet. It gets at most this many
// steps for each operation, and `most_steps_together` in all.
const steps_together = 200
const most_steps_together = 10_000

// The schedule of some of a shop's jobs. In its own shop, a job's number is its place in `jobs`.
type Part { jobs: List<Size>, schedule: Schedule }
  claim @schedule.shop.jobs.size == @jobs.size

// Jobs with no steps are in no wave.
pub fn waves_in(first: Schedule) -> List<Wave> {
  claim every wave in result { are_jobs(first.shop, wave.jobs) }
  claim never panics

  shop = first.shop
  var ends = List<Int?>.filled(shop.jobs.size, none)
  for id, operation in shop.operations { ends[operation.job] = first.end(id) }

  var waves = List<Wave>(), done = 0, last_release = -1
  releases = List.filled_by(ends.size, job => (shop.jobs[job].release, Size(job)))
  for (release, job) in releases.sorted() {
    end = ends[job] else continue
    if (release < done or release == last_release) and edit waves.last() is some(wave) {
      wave.jobs.push(job)
    } else {
      waves.push(Wave { release, jobs: [job] })
    }

    done = max(done, end)
    last_release = release
  }

  waves.map(wave => Wave { ..wave, jobs: wave.jobs.sorted() })
}

// Solves each wave as if no later one were coming, and then gives up as little of that as it can
// for an earlier finish. Only a bug can make it fail.
pub fn solve_by_waves(first: Schedule, waves: [Wave], options: Options) -> Schedule
    fails ShopError | SequenceError {
  proved require every wave in waves { are_jobs(first.shop, wave.jobs) }
  claim if succeeds { identical(result.shop, first.shop) }
  claim never panics
  claim terminates

  shop = first.shop
  first_wave = waves.first() else return first
  work_begins = first.starts.min() else 0
  var open = Part.first(shop, first_wave.jobs, shop.states)
  open.schedule.improve(options)

  var settled = Turns(), deadlines = List<Deadline>()
  for at in 1..waves.size {
    due = with_delay(open.schedule.finish, work_begins)
    deadlines.push(Deadline { cut: waves[at].release, due })
    if waves.get(at - open_waves - 1) is some(oldest) {
      settled += open.take_first(shop, oldest.jobs.size)
    }

    open.add_wave(shop, waves[at], deadlines, options)
  }

  whole = schedule_from(shop, settled + open.turns())
  finish_first(whole, first, deadlines, options_together(options, whole))
}

// The latest that work may be done, if it could be done by `done`. The delay is a share of the time
// since work began, so that it doesn't depend on when the clock started.
fn with_delay(done: Int, work_begins: Int) -> Int {
  done + (done - work_begins) * most_delay_percent / 100
}

// Solves a wave on the machines as this part leaves them, and puts it at the end. It then searches
// them together, for an earlier finish within the deadlines.
fn Part.add_wave(edit self, shop: Shop, wave: Wave, deadlines: [Deadline], options: Options)
    fails ShopError | SequenceError {
  proved require are_jobs(shop, @jobs) and are_jobs(shop, wave.jobs)
  claim are_jobs(shop, @jobs)
  claim never panics

  var added = Part.first(shop, wave.jobs, states_after(@schedule))
  added.schedule.improve(options_alone(options, added.schedule))

  jobs = @jobs + added.jobs
  turns = @turns() + added.turns()
  self = Part.new(shop, jobs, @schedule.shop.states, turns)
  @schedule = deadlines_first(@schedule, deadlines, options_together(options, @schedule))
}

fn options_alone(options: Options, schedule: Schedule) -> Options {
  with_steps_up_to(options, i128(steps_alone) * schedule.starts.size)
}

fn options_together(options: Options, schedule: Schedule) -> Options {
  with_steps_up_to(options, min(i128(steps_together) * schedule.starts.size, most_steps_together))
}

fn with_steps_up_to(options: Options, steps: i128) -> Options {
  Options { ..options, max_steps: Size(min(i128(options.max_steps), steps)) }
}

// The first schedule of `jobs`, on machines that start from `states`.
fn Part.first(shop: Shop, jobs: [Size], states: [MachineState]) -> Part fails ShopError {
  proved require are_jobs(shop, jobs)
  claim if succeeds { result.jobs == jobs }
  claim never panics

  Part { jobs: copy jobs, schedule: Schedule.first(shop_of(shop, jobs, states)) }
}

// Times those of the whole shop's turns that belong to `jobs`, on machines that start from
// `states`.
fn Part.new(shop: Shop, jobs: [Size], states: [MachineState], turns: Turns) -> Part
    fails ShopError | SequenceError {
  proved require are_jobs(shop, jobs)
  claim if succeeds { result.jobs == jobs }
  claim never panics

  var places = Map<Size, Size>()
  for at, job in jobs { places[job] = at }
  schedule = schedule_from(shop_of(shop, jobs, states), turns.filter_map(job => places.get(job)))
  Part { jobs: copy jobs, schedule }
}

// These have the jobs' numbers in the whole shop.
fn Part.turns(self) -> Turns {
  claim never panics

  turns_in(@schedule).map(at => @jobs[at])
}

// Takes out the first `count` jobs, to be done before all the others, and returns their turns.
fn Part.take_first(edit self, shop: Shop, count: Size) -> Turns fails ShopError | SequenceError {
  proved require are_jobs(shop, @jobs)
  claim are_jobs(shop, @jobs)
  claim never panics

  taken = Part.new(shop, @jobs.first_items(count), @schedule.shop.states, @turns())
  self = Part.new(shop, @jobs[taken.jobs.size..], states_after(taken.schedule), @turns())
  taken.turns()
}

fn shop_of(shop: Shop, jobs: [Size], states: [MachineState]) -> Shop fails ShopError {
  proved require are_jobs(shop, jobs)
  claim if succeeds { result.jobs.size == jobs.size }
  claim never panics

  Shop.new(jobs.map(job => shop.jobs[job]), shop.changeovers, states)
}

// Unlike a rest's, these let a machine change over as soon as its own work has ended.
fn states_after(schedule: Schedule) -> List<MachineState> {
  claim never panics

  var states = Map.of(schedule.shop.states, state => (state.machine, state))
  for sequence in schedule.sequences {
    last = sequence.last() else continue
    step = schedule.shop.step_of(last)
    states[step.machine] = MachineState {
      machine: step.machine,
      free_at: schedule.end(last),
      set_up_for: step.kind,
    }
  }

  states.values()
}
