// Paint lines for the tests. This isn't a .tests file, so that the scripts in test/ can use it too.
import jobshop { Changeover, Job, MachineState, Schedule, Shop, Step }

pub const colors: List<Text> = ["white", "yellow", "red", "blue", "black"]

// The changeover between two of `colors`, by their positions.
pub fn color_change(from: Size, to: Size) -> Int {
  if from == to { 0 } else if from < to { 15 } else { 60 }
}

pub fn color_changeovers() -> List<Changeover> {
  var changeovers = List<Changeover>()
  for a, from in colors {
    for b, to in colors {
      if a != b {
        changeovers.push(Changeover { from, to, time: color_change(a, b) })
      }
    }
  }

  changeovers
}

pub const woods: List<Text> = ["oak", "pine"]

pub const wood_changeovers: List<Changeover> = [
  Changeover { from: "oak", to: "pine", time: 10 },
  Changeover { from: "pine", to: "oak", time: 10 },
]

// Jobs go to the saw, the sander and the booth, but with `has_two_routes` each odd one is sawn
// last.
pub fn paint_line(job_count: Size, has_two_routes: Bool = false) -> Shop {
  jobs = List.filled_by(job_count, i => {
    saw = Step { machine: "saw", duration: 5 + 8 * i % 21 }
    sander = Step { machine: "sander", duration: 5 + 13 * i % 19 }
    booth = Step { machine: "booth", duration: 5 + 7 * i % 23, kind: colors[3 * i % 5] }
    is_sawn_last = has_two_routes and i % 2 == 1
    Job {
      name: "job",
      route: if is_sawn_last { [sander, booth, saw] } else { [saw, sander, booth] },
    }
  })

  Shop.new(jobs, color_changeovers())
}

// The booth was left black, the sander is busy, and every fourth job comes late.
pub fn paint_line_in_progress() -> Shop {
  line = paint_line(30)
  jobs = List.filled_by(30, i => Job { ..line.jobs[i], release: if i % 4 == 0 { 240 } else { 0 } })
  Shop.new(jobs, line.changeovers, [
    MachineState { machine: "booth", set_up_for: "black" },
    MachineState { machine: "sander", free_at: 30 },
  ])
}

// After the booth, job i dries for `drying(i)` and is then packed.
pub fn packed(line: Shop, drying: fn(Size) -> Int) -> Shop {
  var jobs = copy line.jobs
  for i in 0..jobs.size {
    jobs[i].route[2].drying = drying(i)
    jobs[i].route.push(Step { machine: "packing", duration: 5 })
  }

  Shop.new(jobs, line.changeovers)
}

// Every machine takes its operations in the order that they were given.
pub fn as_listed(shop: Shop) -> Schedule {
  Schedule.new(shop, Schedule.first(shop).sequences.map(sequence => sequence.sorted()))
}
