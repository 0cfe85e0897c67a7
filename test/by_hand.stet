// Compares the search with a planner who orders a long line by hand. The lines' durations and mixes
// are drawn, and their jobs are listed in any order.
import random

import jobshop { Job, Schedule, Shop, Step }

import /tests/lines { as_listed, color_changeovers, colors, wood_changeovers, woods }

type Line = two_products | woods_and_colors | booth_and_sander | drying | drying_and_colors

// The planner takes the pieces by rank, and otherwise as they're listed.
data Piece { route: List<Step>, rank: List<Int> }

// What the pieces of one line have in common. Their times vary by up to `spread` percent, and about
// `share` of them are of the sort that should go first. A slow piece dries for about `drying`.
data Mix { spread: Int, share: F64, drying: Int }

fn Mix.draw(job_count: Size, edit rng: random.Rng) -> Mix {
  Mix {
    spread: rng.below(50),
    share: 0.3 + 0.3 * rng.float(),
    drying: job_count * rng.between(5, 10),
  }
}

fn Mix.near(self, time: Int, edit rng: random.Rng) -> Int {
  time + rng.between(-time * @spread / 100, time * @spread / 100)
}

fn Line.draw_piece(self, mix: Mix, edit rng: random.Rng) -> Piece {
  goes_first = rng.chance(mix.share)
  turn = if goes_first { 0 } else { 1 }
  color = rng.below(colors.size)
  wood = rng.below(woods.size)
  drying = if goes_first { mix.near(mix.drying, edit rng) } else { 30 }
  usual = match self {
    :two_products => Piece {
      route: [
        Step { machine: "saw", duration: if goes_first { 5 } else { 35 } },
        Step { machine: "sander", duration: if goes_first { 29 } else { 10 } },
      ],
      rank: [turn],
    }
    // Each color starts with the wood that the last one ended with.
    :woods_and_colors => Piece {
      route: [
        Step { machine: "saw", duration: 10, kind: woods[wood] },
        Step { machine: "sander", duration: 8 },
        Step { machine: "booth", duration: 10, kind: colors[color] },
      ],
      rank: [color, (color + wood) % 2],
    }
    :booth_and_sander => Piece {
      route: [
        Step { machine: "booth", duration: 10, drying },
        Step { machine: "sander", duration: 2 },
      ],
      rank: [turn],
    }
    :drying => Piece { route: paint_route("", drying), rank: [turn] }
    :drying_and_colors => Piece { route: paint_route(colors[color], drying), rank: [turn, color] }
  }

  route = usual.route.map(step => Step { ..step, duration: mix.near(step.duration, edit rng) })
  Piece { ..usual, route }
}

fn paint_route(kind: Str, drying: Int) -> List<Step> {
  [
    Step { machine: "saw", duration: 15 },
    Step { machine: "sander", duration: 14 },
    Step { machine: "booth", duration: 16, kind, drying },
    Step { machine: "packing", duration: 5 },
  ]
}

// A machine that comes after drying takes the pieces as they become dry.
fn by_hand(shop: Shop, pieces: [Piece]) -> Schedule {
  sequences = as_listed(shop).sequences
    .map(ids => ids.sorted_by(id => pieces[shop.operations[id].job].rank[..]))

  ranked = Schedule.new(shop, sequences)
  Schedule.new(shop, sequences.map(ids => ids.sorted_by(id => {
    is_after_drying = shop.operations[id].step > 0 and shop.step_of(id - 1).drying > 0
    if is_after_drying { ranked.end(id - 1) + shop.step_of(id - 1).drying } else { 0 }
  })))
}

fn left_of(schedule: Schedule, time: Int) -> Shop {
  rest = schedule.rest(time)
  Shop.new(rest.jobs, rest.changeovers, rest.states)
}

// Returns whether solving, improving the planner's order in reverse, and solving what's left of the
// planner's schedule all finish at most 5% later than by hand.
fn keeps_up(line: Line, job_count: Size, seed: Int) -> Bool {
  var rng = random.stream(seed, job_count)
  mix = Mix.draw(job_count, edit rng)
  pieces = List.filled_by(job_count, _ => line.draw_piece(mix, edit rng))
  jobs = pieces.map(piece => Job { name: "piece", route: piece.route })
  shop = Shop.new(jobs, wood_changeovers + color_changeovers())
  planned = by_hand(shop, pieces)

  var own = Schedule.new(shop, planned.sequences.map(ids => ids.reversed()))
  own.improve()
  left = left_of(planned, rng.below(planned.finish / 3))
  finishes = [jobshop.solve(shop).finish, own.finish, jobshop.solve(left).finish]
  Console.print("{line.name}, {job_count} jobs: {finishes}, against {planned.finish} by hand")
  finishes.all(finish => 100 * finish <= 105 * planned.finish)
}

fn main() {
  var failures = 0
  for line in Line.all {
    for seed, job_count in [15, 50, 120, 200] {
      if not keeps_up(line, job_count, 10 * Int(line) + seed) { failures += 1 }
    }
  }

  if failures > 0 {
    panic("a planner would do better by hand in {failures} lines")
  }
}
