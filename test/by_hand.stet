// Compares the search, on drawn lines of 12 to 200 jobs, with a planner who orders them by hand.
// tests/by_hand.tests does so on fixed lines.
import parallel
import random

import jobshop { Job, Schedule, Shop, Step }

import /tests/lines { as_listed, color_change, color_changeovers, colors, wood_changeovers, woods }

type Trial =
  | whole_colors(job_count: Size, line_count: Size, starts_as_listed: Bool)
  | ranked(line: Line, job_count: Size, seed: Int)

data Verdict { keeps_up: Bool, report: Text }

fn main() {
  var trials = List<Trial>()
  for (job_count, line_count) in [(12, 20), (20, 10), (30, 6), (60, 4), (120, 2), (200, 2)] {
    for starts_as_listed in [false, true] {
      trials.push(:whole_colors(job_count, line_count, starts_as_listed))
    }
  }

  for line in Line.all {
    for at, job_count in [15, 50, 120, 200] {
      trials.push(:ranked(line, job_count, 10 * Int(line) + at))
    }
  }

  // One after another, they'd take a minute.
  verdicts = parallel.map(trials, trial => match trial {
    :whole_colors(job_count, line_count, starts_as_listed) =>
      against_whole_colors(job_count, line_count, starts_as_listed)
    :ranked(line, job_count, seed) => against_ranks(line, job_count, seed)
  })

  for verdict in verdicts { Console.print(verdict.report) }
  failures = verdicts.count(verdict => not verdict.keeps_up)
  if failures > 0 {
    panic("a planner would do better by hand in {failures} trials")
  }
}

// The first planner runs a paint line in whole colors, in their best order. Those times are worked
// out here, without the package.

// A piece goes to the saw, the sander and the booth in turn.
data Painted { saw: Int, sander: Int, booth: Int, color: Size }

fn Painted.draw(edit rng: random.Rng) -> Painted {
  Painted {
    saw: rng.between(5, 25),
    sander: rng.between(5, 25),
    booth: rng.between(5, 25),
    color: rng.below(colors.size),
  }
}

fn Painted.job(self) -> Job {
  route: List<Step> = [
    Step { machine: "saw", duration: @saw },
    Step { machine: "sander", duration: @sander },
    Step { machine: "booth", duration: @booth, kind: colors[@color] },
  ]

  Job { name: "piece", route }
}

// Every machine takes the pieces color by color, and as listed within a color.
fn finish_in_order(pieces: [Painted], order: [Size]) -> Int {
  var saw = 0, sander = 0, booth = 0, last_color: Size? = none
  for piece in pieces.sorted_by(
    each => order.find(each.color) else panic("every color has a turn")
  ) {
    if last_color is some(last) { booth += color_change(last, piece.color) }
    saw += piece.saw
    sander = max(sander, saw) + piece.sander
    booth = max(booth, sander) + piece.booth
    last_color = piece.color
  }

  booth
}

// The earliest finish of any order of colors.
fn finish_in_whole_colors(pieces: [Painted]) -> Int {
  var orders: List<List<Size>> = [[]]
  for color in 0..colors.size {
    orders =
      orders.flat_map(order => List.filled_by(color + 1, at => order[..at] + [color] + order[at..]))
  }

  orders.map(order => finish_in_order(pieces, order)).min() else panic("there are 120 orders")
}

// The search keeps up if it's no later than by hand on average, and never more than 3% later.
fn against_whole_colors(job_count: Size, line_count: Size, starts_as_listed: Bool) -> Verdict {
  var rng = random.new(job_count), total = 0, total_by_hand = 0, late_lines = 0
  for _ in 0..line_count {
    pieces = List.filled_by(job_count, _ => Painted.draw(edit rng))
    shop = Shop.new(pieces.map(piece => piece.job()), color_changeovers())
    var schedule = if starts_as_listed { as_listed(shop) } else { Schedule.first(shop) }
    schedule.improve()

    by_hand = finish_in_whole_colors(pieces)
    total += schedule.finish
    total_by_hand += by_hand
    if 100 * schedule.finish > 103 * by_hand { late_lines += 1 }
  }

  start = if starts_as_listed { "as listed" } else { "the first schedule" }
  Verdict {
    keeps_up: total <= total_by_hand and late_lines == 0,
    report: "{line_count} lines of {job_count} jobs, from {start}: {total} in all, "
      + "against {total_by_hand} by hand, and {late_lines} over 3% later",
  }
}

// The second planner knows the rule for each of these lines, and ranks the pieces by it. The lines'
// durations and mixes are drawn, and their jobs are listed in any order.

type Line = two_products | woods_and_colors | booth_and_sander | drying | drying_and_colors

// The planner takes the pieces by rank, and otherwise as they're listed.
data Piece { route: List<Step>, rank: List<Int> }

// What the pieces of one line have in common. Their times vary by up to `spread` percent, and about
// `share` of them are of the sort that should go first. A slow piece dries for about `drying`.
data Mix { spread: Int, share: F64, drying: Int }

fn Mix.draw(job_count: Size, edit rng: random.Rng) -> Mix {
  Mix {
    spread: rng.below(50),
    share: 0.3 + 0.3 * rng.float(),
    drying: job_count * rng.between(5, 10),
  }
}

fn Mix.near(self, time: Int, edit rng: random.Rng) -> Int {
  time + rng.between(-time * @spread / 100, time * @spread / 100)
}

fn Line.draw_piece(self, mix: Mix, edit rng: random.Rng) -> Piece {
  goes_first = rng.chance(mix.share)
  turn = if goes_first { 0 } else { 1 }
  color = rng.below(colors.size)
  wood = rng.below(woods.size)
  drying = if goes_first { mix.near(mix.drying, edit rng) } else { 30 }
  usual = match self {
    :two_products => Piece {
      route: [
        Step { machine: "saw", duration: if goes_first { 5 } else { 35 } },
        Step { machine: "sander", duration: if goes_first { 29 } else { 10 } },
      ],
      rank: [turn],
    }
    // Each color starts with the wood that the last one ended with.
    :woods_and_colors => Piece {
      route: [
        Step { machine: "saw", duration: 10, kind: woods[wood] },
        Step { machine: "sander", duration: 8 },
        Step { machine: "booth", duration: 10, kind: colors[color] },
      ],
      rank: [color, (color + wood) % 2],
    }
    :booth_and_sander => Piece {
      route: [
        Step { machine: "booth", duration: 10, drying },
        Step { machine: "sander", duration: 2 },
      ],
      rank: [turn],
    }
    :drying => Piece { route: paint_route("", drying), rank: [turn] }
    :drying_and_colors => Piece { route: paint_route(colors[color], drying), rank: [turn, color] }
  }

  route = usual.route.map(step => Step { ..step, duration: mix.near(step.duration, edit rng) })
  Piece { ..usual, route }
}

fn paint_route(kind: Str, drying: Int) -> List<Step> {
  [
    Step { machine: "saw", duration: 15 },
    Step { machine: "sander", duration: 14 },
    Step { machine: "booth", duration: 16, kind, drying },
    Step { machine: "packing", duration: 5 },
  ]
}

// A machine that comes after drying takes the pieces as they become dry.
fn by_rank(shop: Shop, pieces: [Piece]) -> Schedule {
  sequences = as_listed(shop).sequences
    .map(ids => ids.sorted_by(id => pieces[shop.operations[id].job].rank[..]))

  ranked = Schedule.new(shop, sequences)
  Schedule.new(shop, sequences.map(ids => ids.sorted_by(id => {
    is_after_drying = shop.operations[id].step > 0 and shop.step_of(id - 1).drying > 0
    if is_after_drying { ranked.end(id - 1) + shop.step_of(id - 1).drying } else { 0 }
  })))
}

fn left_of(schedule: Schedule, time: Int) -> Shop {
  rest = schedule.rest(time)
  Shop.new(rest.jobs, rest.changeovers, rest.states)
}

// The search keeps up if solving, improving the planner's order in reverse, and solving what's left
// of the planner's schedule all finish at most 5% later than by hand.
fn against_ranks(line: Line, job_count: Size, seed: Int) -> Verdict {
  var rng = random.stream(seed, job_count)
  mix = Mix.draw(job_count, edit rng)
  pieces = List.filled_by(job_count, _ => line.draw_piece(mix, edit rng))
  jobs = pieces.map(piece => Job { name: "piece", route: piece.route })
  shop = Shop.new(jobs, wood_changeovers + color_changeovers())
  by_hand = by_rank(shop, pieces)

  var own = Schedule.new(shop, by_hand.sequences.map(ids => ids.reversed()))
  own.improve()
  left = left_of(by_hand, rng.below(by_hand.finish / 3))
  finishes = [jobshop.solve(shop).finish, own.finish, jobshop.solve(left).finish]
  Verdict {
    keeps_up: finishes.all(finish => 100 * finish <= 105 * by_hand.finish),
    report: "{line.name}, {job_count} jobs: {finishes}, against {by_hand.finish} by hand",
  }
}
