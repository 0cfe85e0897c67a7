import ./samples { SmallShop }
import ./schedule { Schedule }
import ./shop { Job, MachineState }
import /tests/helpers { painting, sawing, shade_changeovers }

test "a quick start puts first what's quick before the machine, and last what's quick after it" {
  shop = Shop.new([(9, 1), (4, 8), (7, 6), (2, 3)].map(((saw, sander)) => Job {
    name: "job",
    route: [Step { machine: "saw", duration: saw }, Step { machine: "sander", duration: sander }],
  }))

  expect by_rule(shop, :quick_start, "saw") == [3, 1, 2, 0]
  expect by_rule(shop, :as_listed, "saw") == [0, 1, 2, 3]
}

// Each job dries for the first of its times after the booth, and for the second after its last
// step.
fn wet(dryings: [(Int, Int)]) -> Shop {
  Shop.new(dryings.map(((between, after)) => Job {
    name: "job",
    route: [
      Step { machine: "booth", duration: 1, drying: between },
      Step { machine: "sander", duration: 1, drying: after },
    ],
  }))
}

test "the time after a machine includes the drying between steps" {
  expect by_rule(wet([(5, 90), (40, 0), (20, 0)]), :longest_after, "booth") == [1, 2, 0]
}

test "slow-drying jobs are often put first, and otherwise the order is kept" {
  shop = wet([(0, 900), (500, 0), (0, 0), (500, 0)])
  var rng = random.new(each(0..5))
  orders = List.filled_by(30, _ => {
    slow_drying_first(shop, [3, 2, 1, 0], edit rng).flat_map(group => group)
  })

  expect Set.of(orders).keys().sorted() == [[3, 1, 2, 0], [3, 2, 1, 0]]
}

// Each job is painted in one of four shades, or only sawn if it has none.
fn shaded(shades: [Int?], states: [MachineState] = []) -> Shop {
  jobs =
    shades.map(shade => if shade is some(number) { painting(1, "{number}") } else { sawing(1) })
  Shop.new(jobs, shade_changeovers(4), states)
}

fn batched(shop: Shop, groups: [Group], seed: Int) -> Group {
  var rng = random.new(seed)
  in_batches(shop, groups, 0, edit rng).flat_map(group => group)
}

test "batches take the cheapest order, after the jobs that are past the machine" (seed: Int) {
  shop = shaded([2, 0, 3, none, 0, 1])
  expect batched(shop, [[4, 0, 1, 2, 3, 5]], seed) == [3, 4, 1, 5, 0, 2]
}

test "they go on from the machine's setup, and then from the last group" (seed: Int) {
  shop = shaded([0, 3, 1, 0], [MachineState { machine: "booth", set_up_for: "3" }])
  expect batched(shop, [[0, 1], [2, 3]], seed) == [1, 0, 3, 2]
}

fn check_draws(shop: Shop, seed: Int) {
  var rng = random.new(seed)
  for _ in 0..10 {
    plan = draw_plan(shop, max_total_time, edit rng)
    expect (plan is none) == shop.operations.is_empty()
    if plan is some(drawn) {
      expect Schedule.new(shop, drawn.sequences).finish == drawn.finish
    }
  }
}

test "every order gives a schedule, with the finish that it says" (small: SmallShop, seed: Int) {
  check_draws(small.shop(), seed)
  check_draws(samples.wet_shop(seed, 8, 5), seed)
}
