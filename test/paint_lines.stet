// Compares the search, on drawn paint lines of 12 to 200 jobs, with a planner who runs whole colors
// by hand. The planner's times are worked out here, without the package.
import random

import jobshop { Job, Schedule, Shop, Step }

import /tests/lines { as_listed, color_change, color_changeovers, colors }

const machines: List<Text> = ["saw", "sander", "booth"]

// A piece goes to each of the machines in turn.
data Piece { durations: List<Int>, color: Size }

fn Piece.draw(edit rng: random.Rng) -> Piece {
  Piece { durations: machines.map(_ => rng.between(5, 25)), color: rng.below(colors.size) }
}

fn shop_for(pieces: [Piece]) -> Shop {
  jobs = pieces.map(piece => Job {
    name: "piece",
    route: List.filled_by(machines.size, at => Step {
      machine: machines[at],
      duration: piece.durations[at],
      kind: if machines[at] == "booth" { colors[piece.color] } else { "" },
    }),
  })

  Shop.new(jobs, color_changeovers())
}

// Every machine takes the pieces color by color, and as listed within a color.
fn finish_in_order(pieces: [Piece], order: [Size]) -> Int {
  var saw = 0, sander = 0, booth = 0, last_color: Size? = none
  for piece in pieces.sorted_by(
    each => order.find(each.color) else panic("every color has a turn")
  ) {
    if last_color is some(last) { booth += color_change(last, piece.color) }
    saw += piece.durations[0]
    sander = max(sander, saw) + piece.durations[1]
    booth = max(booth, sander) + piece.durations[2]
    last_color = piece.color
  }

  booth
}

// The earliest finish of any order of colors.
fn by_hand(pieces: [Piece]) -> Int {
  var orders: List<List<Size>> = [[]]
  for color in 0..colors.size {
    orders =
      orders.flat_map(order => List.filled_by(color + 1, at => order[..at] + [color] + order[at..]))
  }

  orders.map(order => finish_in_order(pieces, order)).min() else panic("there are 120 orders")
}

// Returns whether the search is no later than by hand on average, and never more than 3% later.
fn keeps_up(job_count: Size, line_count: Size, starts_as_listed: Bool) -> Bool {
  var rng = random.new(job_count), total = 0, total_by_hand = 0, late_lines = 0
  for _ in 0..line_count {
    pieces = List.filled_by(job_count, _ => Piece.draw(edit rng))
    shop = shop_for(pieces)
    var schedule = if starts_as_listed { as_listed(shop) } else { Schedule.first(shop) }
    schedule.improve()

    planned = by_hand(pieces)
    total += schedule.finish
    total_by_hand += planned
    if 100 * schedule.finish > 103 * planned { late_lines += 1 }
  }

  start = if starts_as_listed { "as listed" } else { "the first schedule" }
  Console.print(
    "{line_count} lines of {job_count} jobs, from {start}: {total} in all, "
      + "against {total_by_hand} by hand, and {late_lines} over 3% later"
  )
  total <= total_by_hand and late_lines == 0
}

fn main() {
  var failures = 0
  for (job_count, line_count) in [(12, 20), (20, 10), (30, 6), (60, 4), (120, 2), (200, 2)] {
    for starts_as_listed in [false, true] {
      if not keeps_up(job_count, line_count, starts_as_listed) { failures += 1 }
    }
  }

  if failures > 0 { panic("a planner would do better by hand") }
}
