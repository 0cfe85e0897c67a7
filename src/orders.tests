import ./samples { SmallShop }
import ./schedule { Schedule }
import ./shop { Job }

test "a quick start puts first what's quick before the machine, and last what's quick after it" {
  shop = Shop.new([(9, 1), (4, 8), (7, 6), (2, 3)].map(((saw, sander)) => Job {
    name: "job",
    route: [Step { machine: "saw", duration: saw }, Step { machine: "sander", duration: sander }],
  }))

  expect by_rule(shop, :quick_start, "saw") == [3, 1, 2, 0]
  expect by_rule(shop, :as_listed, "saw") == [0, 1, 2, 3]
}

fn check_draws(shop: Shop, seed: Int) {
  var rng = random.new(seed)
  for _ in 0..10 {
    plan = draw_plan(shop, max_total_time, edit rng)
    expect (plan is none) == shop.operations.is_empty()
    if plan is some(drawn) {
      expect Schedule.new(shop, drawn.sequences).finish == drawn.finish
    }
  }
}

test "every order gives a schedule, with the finish that it says" (small: SmallShop, seed: Int) {
  check_draws(small.shop(), seed)
  check_draws(samples.wet_shop(seed, 8, 5), seed)
}
