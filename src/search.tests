import ./samples { SmallShop }
import ./schedule { Schedule }
import ./shop { Changeover, Job, Shop, Step, max_total_time }

fn improved(shop: Shop, max_steps: Size, seed: Int = 0) -> Schedule {
  var schedule = Schedule.first(shop)
  schedule.improve(Options { max_steps, seed })
  schedule
}

test "one step reverses the pair that delays the finish" {
  var schedule = Schedule.new(samples.crossing_jobs(), [[0, 3], [1, 2]])
  schedule.improve(Options { max_steps: 0 })
  expect schedule.finish == 15
  schedule.improve(Options { max_steps: 1 })
  expect schedule.sequences == [[0, 3], [2, 1]] and schedule.finish == 7
}

test "it stops when the only swap on the chain is a circular wait" {
  route: List<Step> = [
    Step { machine: "booth", duration: 1, kind: "red" },
    Step { machine: "oven", duration: 1 },
    Step { machine: "booth", duration: 1, kind: "white" },
  ]

  shop = Shop.new([Job { name: "sign", route }], [Changeover { from: "red", to: "white", time: 9 }])
  schedule = improved(shop, 1 << 50)
  expect schedule.sequences == [[0, 2], [1]] and schedule.finish == 11
}

test "more steps never give a later finish" (small: SmallShop, steps: u8, seed: Int) {
  shop = small.shop()
  expect improved(shop, Int(steps) + 20, seed).finish <= improved(shop, steps, seed).finish
}

test "a seed repeats its search, and another seed can find something else" {
  shops = List.filled_by(4, seed => samples.busy_shop(seed, 10, 5))
  expect shops.all(shop => improved(shop, 300, 7).sequences == improved(shop, 300, 7).sequences)
  expect shops.any(shop => improved(shop, 300, 7).sequences != improved(shop, 300, 8).sequences)
}

test "the longest work that a shop accepts doesn't overflow" {
  time = max_total_time / 8
  saw = Step { machine: "saw", duration: time }
  jobs: List<Job> = [Job { name: "a", route: [saw, saw] }, Job { name: "b", route: [saw, saw] }]
  expect improved(Shop.new(jobs, [Changeover { from: "", to: "", time }]), 100).finish == 7 * time
}
