// Compares the rest of a schedule with a plain version, which is written from the rules in NOTES.md
// and README.md, and reads the work as the user gave it.
import jobshop { Job, MachineState, Options, Schedule, Shop }

import ./helpers { shop_left }
import ./rules { Work, check_rules, wet_work, work_in_progress }

fn plain_kept(work: Work, schedule: Schedule, time: Int) -> List<Size> {
  shop = schedule.shop
  var kept = Set<Size>()
  for ids in schedule.sequences {
    for at, id in ids {
      step = shop.step_of(id)
      changeover = if at == 0 {
        work.first_use(step).1
      } else {
        work.changeover(shop.step_of(ids[at - 1]).kind, step.kind)
      }

      if schedule.starts[id] - changeover < time { kept.add(id) }
    }
  }

  for _ in shop.operations {
    for id in kept.keys() {
      kept.extend(List.filled_by(shop.operations[id].step, back => id - back - 1))
      for ids in schedule.sequences {
        if ids.find(id) is some(at) { kept.extend(ids[..at]) }
      }
    }
  }

  kept.keys().sorted()
}

fn plain_job(schedule: Schedule, kept: [Size], time: Int, number: Size) -> Job {
  given = schedule.shop.jobs[number]
  var job = Job { name: given.name, route: [], release: max(time, given.release) }
  for id, operation in schedule.shop.operations {
    if operation.job != number { continue }
    if kept.has(id) {
      job.release = max(job.release, schedule.end(id) + given.route[operation.step].drying)
    } else {
      job.route.push(given.route[operation.step])
    }
  }

  job
}

fn plain_state(
  work: Work,
  schedule: Schedule,
  kept: [Size],
  time: Int,
  machine: Str,
) -> MachineState {
  var state = work.states.first_where(each => each.machine == machine) else MachineState { machine }
  state.free_at = max(state.free_at, time)
  for id in schedule.sequences.flat_map(ids => ids) {
    step = schedule.shop.step_of(id)
    if step.machine == machine and kept.has(id) {
      state.free_at = max(state.free_at, schedule.end(id))
      state.set_up_for = step.kind
    }
  }

  state
}

// Checks the rest at a time, and returns what's left, with its remaining sequences timed.
fn check_rest(work: Work, schedule: Schedule, time: Int) -> (Work, Schedule) {
  rest = schedule.rest(time)
  kept = plain_kept(work, schedule, time)
  machines = Set.of(schedule.shop.machines + work.states.map(state => state.machine)).keys()
  expect rest.kept == kept and rest.changeovers == work.changeovers
  expect rest.jobs == List.filled_by(work.jobs.size, job => plain_job(schedule, kept, time, job))
  expect rest.states == machines.map(machine => plain_state(work, schedule, kept, time, machine))

  resumed = Schedule.new(shop_left(rest), rest.sequences)
  left = List.filled_by(schedule.starts.size, id => id).filter(id => not kept.has(id))
  expect resumed.starts == left.map(id => schedule.starts[id])
  (Work { jobs: rest.jobs, changeovers: rest.changeovers, states: rest.states }, resumed)
}

test "the rest at any time is as the rules say, and so is the rest of that" (
  seed: Int,
  first: u8,
  second: u8,
) {
  work = each(work_in_progress(seed), wet_work(seed))
  shop = Shop.new(work.jobs, work.changeovers, work.states)
  schedule = jobshop.solve(shop, Options { max_steps: 20, seed })
  (left, resumed) = check_rest(work, schedule, Int(first) % (schedule.finish + 5))
  check_rules(left, resumed)
  _ = check_rest(left, resumed, Int(second) % (schedule.finish + 5))
}
