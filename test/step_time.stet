// Checks that the time of a search step grows in line with the operations. Each large shop is
// compared with a small one, in CPU time, so the speed and the load of the computer don't matter.
import random
import unix { Process }

import jobshop { Changeover, Job, Options, Schedule, Shop, Step }

const large_size = 10_000

// For each operation, a step in a large shop may cost this many times what it does in the small
// one.
const most_slowdown = 15.0

// Returns the nanoseconds that a step takes for each operation.
fn step_cost(take shop: Shop, max_steps: Size) -> F64 {
  var schedule = Schedule.first(shop)
  began = Process.read_clock(:thread)
  schedule.improve(Options { max_steps })
  F64(Process.read_clock(:thread) - began) / F64(max_steps * schedule.starts.size)
}

// Each piece has its own color, and changing colors is slow, so a piece gets its coats in a row.
// The chain is then the whole shop, and most swaps on it would be circular waits.
fn paint_shop(pieces: Size, coats: Size) -> Shop {
  var jobs = List<Job>(), changeovers = List<Changeover>()
  for piece in 0..pieces {
    coat = Step { machine: "booth", duration: 5, kind: "color {piece}" }
    jobs.push(Job { name: "piece {piece}", route: List.filled(coats, coat) })
    for next in 0..pieces {
      time = if next == piece { 1 } else { 30 }
      changeovers.push(Changeover { from: coat.kind, to: "color {next}", time })
    }
  }

  Shop.new(jobs, changeovers)
}

// A kind of shop, at any size. Its fields decide how long the chain is, and how many of the swaps
// on it are ties or circular waits.
data Shape {
  machines: Size,
  steps_per_job: Size,
  // How many steps in a row a job takes on one machine.
  steps_per_visit: Size,
  kinds: Size,
  longest_duration: Int,
  same_kind_changeover: Int,
  other_kind_changeover: Int,
}

fn Shape.draw(edit rng: random.Rng) -> Shape {
  Shape {
    machines: one_of([1, 2, 20], edit rng),
    steps_per_job: one_of([2, 10, 100, large_size / 2], edit rng),
    steps_per_visit: one_of([1, 5, 100], edit rng),
    kinds: one_of([1, 10, 100], edit rng),
    longest_duration: one_of([0, 5, 99], edit rng),
    same_kind_changeover: one_of([0, 1, 200], edit rng),
    other_kind_changeover: one_of([0, 30, 1_000], edit rng),
  }
}

fn one_of(choices: [Size], edit rng: random.Rng) -> Size { choices[rng.below(choices.size)] }

fn Shape.large_shop(self, edit rng: random.Rng) -> Shop {
  var jobs = List<Job>(), changeovers = List<Changeover>()
  for job in 0..large_size / @steps_per_job {
    var route = List<Step>(), machine = ""
    for step in 0..@steps_per_job {
      if step % @steps_per_visit == 0 { machine = "m{rng.below(@machines)}" }
      duration = rng.between(0, @longest_duration)
      route.push(Step { machine, duration, kind: "k{job % @kinds}" })
    }

    jobs.push(Job { name: "job {job}", route })
  }

  for from in 0..@kinds {
    for to in 0..@kinds {
      time = if from == to { @same_kind_changeover } else { @other_kind_changeover }
      changeovers.push(Changeover { from: "k{from}", to: "k{to}", time })
    }
  }

  Shop.new(jobs, changeovers)
}

// Returns whether the large shop's steps are quick enough.
fn keeps_pace(name: Str, take shop: Shop, usual_cost: F64) -> Bool {
  // With up to 20 machines, these steps include a try at moving a batch.
  slowdown = step_cost(shop, 70) / usual_cost
  Console.print("{slowdown.to_fixed(1)} times the usual cost: {name}")
  slowdown <= most_slowdown
}

fn main() {
  usual_cost = step_cost(paint_shop(200, 1), 10_000)
  var slow_shops = 0, rng = random.new(1)
  if not keeps_pace("many coats", paint_shop(200, large_size / 200), usual_cost) { slow_shops += 1 }
  for _ in 0..100 {
    shape = Shape.draw(edit rng)
    if not keeps_pace("{shape}", shape.large_shop(edit rng), usual_cost) { slow_shops += 1 }
  }

  if slow_shops > 0 { panic("a step's time grows faster than the operations") }
}
