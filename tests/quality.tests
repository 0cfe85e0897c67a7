// The search has no proof of how well it does, so these compare it with known best answers.
import random

import jobshop { Changeover, Job, Options, Schedule, Sequence, Shop, Step }

// Each line is a job, as pairs of a machine and a duration.
fn benchmark(text: Str) -> Shop {
  Shop.new(text.lines().map(line => {
    words = line.words().list()
    route = List.filled_by(words.size / 2, at => Step {
      machine: words[2 * at],
      duration: words[2 * at + 1].to_int() else panic("a duration is a number"),
    })

    Job { name: "job", route }
  }))
}

test "it finds the best finish for Fisher and Thompson's 6 by 6" {
  shop = benchmark("""
    2 1  0 3  1 6   3 7   5 3   4 6
    1 8  2 5  4 10  5 10  0 10  3 4
    2 5  3 4  5 8   0 9   1 1   4 7
    1 5  0 5  2 5   3 3   4 8   5 9
    2 9  1 3  4 5   5 4   0 3   3 1
    1 3  3 3  5 9   0 10  4 4   2 1
    """)

  expect Schedule.first(shop).finish > 55
  expect jobshop.solve(shop, Options { max_steps: 2_000, seed: each(0..5) }).finish == 55
}

test "it finds the best finish for Lawrence's first 10 by 5" {
  shop = benchmark("""
    1 21  0 53  4 95  3 55  2 34
    0 21  3 52  4 16  2 26  1 71
    3 39  4 98  1 42  2 31  0 12
    1 77  0 55  4 79  2 66  3 77
    0 83  3 34  2 64  1 19  4 37
    1 54  2 43  4 79  0 92  3 62
    3 69  4 77  1 87  2 87  0 93
    2 38  0 60  1 41  3 24  4 83
    3 17  1 49  4 25  0 44  2 98
    4 77  3 79  2 43  1 75  0 96
    """)

  expect Schedule.first(shop).finish > 666
  expect jobshop.solve(shop, Options { max_steps: 2_000, seed: each(0..5) }).finish == 666
}

// Three jobs that each visit three machines, in their own order.
fn small_shop(seed: Int) -> Shop {
  var rng = random.new(seed)
  jobs = List.filled_by(3, job => {
    var machines = ["saw", "drill", "booth"]
    rng.shuffle(edit machines)
    route = machines.map(machine => Step { machine, duration: rng.between(1, 20), kind: "k{job}" })
    Job { name: "job", route }
  })

  Shop.new(jobs, List.filled_by(9, at => Changeover {
    from: "k{at / 3}",
    to: "k{at % 3}",
    time: rng.below(10),
  }))
}

fn best_of_all_sequences(shop: Shop) -> Int {
  orders = [[0, 1, 2], [0, 2, 1], [1, 0, 2], [1, 2, 0], [2, 0, 1], [2, 1, 0]]
  base = Schedule.first(shop).sequences
  var best = Int.max_value()
  for choice in 0..6 * 6 * 6 {
    picks = [choice % 6, choice / 6 % 6, choice / 36]
    sequences: List<Sequence> =
      List.filled_by(3, machine => orders[picks[machine]].map(at => base[machine][at]))
    schedule = Schedule.new(shop, sequences) catch :circular_wait(_) { continue }
    best = min(best, schedule.finish)
  }

  best
}

test "with changeovers, it does as well as trying every order" {
  shop = small_shop(each(0..40))
  expect jobshop.solve(shop, Options { max_steps: 1_000 }).finish == best_of_all_sequences(shop)
}
