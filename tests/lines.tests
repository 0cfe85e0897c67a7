// Paint lines for the other tests to use.
import jobshop { Changeover, Job, MachineState, Schedule, Shop, Step }

// Jobs go to the saw, the sander and the booth, but with `has_two_routes` each odd one is sawn
// last. Changing to a later color takes 15, and to an earlier one 60.
pub fn paint_line(job_count: Size, has_two_routes: Bool = false) -> Shop {
  colors = ["white", "yellow", "red", "blue", "black"]
  jobs = List.filled_by(job_count, i => {
    saw = Step { machine: "saw", duration: 5 + 8 * i % 21 }
    sander = Step { machine: "sander", duration: 5 + 13 * i % 19 }
    booth = Step { machine: "booth", duration: 5 + 7 * i % 23, kind: colors[3 * i % 5] }
    is_sawn_last = has_two_routes and i % 2 == 1
    Job {
      name: "job",
      route: if is_sawn_last { [sander, booth, saw] } else { [saw, sander, booth] },
    }
  })

  var changeovers = List<Changeover>()
  for a, from in colors {
    for b, to in colors {
      if a != b {
        changeovers.push(Changeover { from, to, time: if a < b { 15 } else { 60 } })
      }
    }
  }

  Shop.new(jobs, changeovers)
}

// The booth was left black, the sander is busy, and every fourth job comes late.
pub fn paint_line_in_progress() -> Shop {
  line = paint_line(30)
  jobs = List.filled_by(30, i => Job { ..line.jobs[i], release: if i % 4 == 0 { 240 } else { 0 } })
  Shop.new(jobs, line.changeovers, [
    MachineState { machine: "booth", set_up_for: "black" },
    MachineState { machine: "sander", free_at: 30 },
  ])
}

// Each piece dries for 30, 90, 150 or 210 after the booth, and is then packed.
pub fn paint_line_with_drying() -> Shop {
  line = paint_line(30)
  var jobs = copy line.jobs
  for i in 0..jobs.size {
    jobs[i].route[2].drying = 30 + 60 * (i % 4)
    jobs[i].route.push(Step { machine: "packing", duration: 5 })
  }

  Shop.new(jobs, line.changeovers)
}

// Every machine takes its operations in the order that they were given.
pub fn as_listed(shop: Shop) -> Schedule {
  Schedule.new(shop, Schedule.first(shop).sequences.map(sequence => sequence.sorted()))
}
