// Checks that the time of a search step grows in line with the operations. Each large shop is
// compared with a small one, in CPU time, so the speed and the load of the computer don't matter.
import unix { Process }

import jobshop { Changeover, Job, Options, Schedule, Shop, Step }

const large_size = 10_000

// For each operation, a step in a large shop may cost this many times what it does in the small
// one.
const most_slowdown = 15.0

// Returns the nanoseconds that a step takes for each operation.
fn step_cost(take shop: Shop, max_steps: Size) -> F64 {
  var schedule = Schedule.first(shop)
  began = Process.read_clock(:thread)
  schedule.improve(Options { max_steps })
  F64(Process.read_clock(:thread) - began) / F64(max_steps * schedule.starts.size)
}

// Each piece has its own color, and changing colors is slow, so a piece gets its coats in a row.
// The chain is then the whole shop, and most swaps on it would be circular waits.
fn paint_shop(pieces: Size, coats: Size) -> Shop {
  var jobs = List<Job>(), changeovers = List<Changeover>()
  for piece in 0..pieces {
    coat = Step { machine: "booth", duration: 5, kind: "color {piece}" }
    jobs.push(Job { name: "piece {piece}", route: List.filled(coats, coat) })
    for next in 0..pieces {
      time = if next == piece { 1 } else { 30 }
      changeovers.push(Changeover { from: coat.kind, to: "color {next}", time })
    }
  }

  Shop.new(jobs, changeovers)
}

// Returns whether the large shop's steps are quick enough.
fn keeps_pace(name: Str, take shop: Shop, usual_cost: F64) -> Bool {
  slowdown = step_cost(shop, 20) / usual_cost
  Console.print("{name}: {slowdown.to_fixed(1)} times the usual cost")
  slowdown <= most_slowdown
}

fn main() {
  usual_cost = step_cost(paint_shop(200, 1), 10_000)
  if not keeps_pace("many coats", paint_shop(200, large_size / 200), usual_cost) {
    panic("a step's time grows faster than the operations")
  }
}
