import random

import ./samples { SmallShop }
import ./shop { Changeover, Job, max_total_time }
import /tests/helpers { clear, painting, sawing }

fn waves_of(jobs: [Job]) -> List<Wave> { waves_in(Schedule.first(Shop.new(jobs))) }

test "a wave begins with a job that's released once all the earlier ones are done" {
  idle = Job { name: "idle", route: [], release: 50 }
  expect waves_of([sawing(1, 21), sawing(5, 9), idle, sawing(10, 0), sawing(2, 20), sawing(1, 15)])
    == [
      Wave { release: 0, jobs: [1, 3] },
      Wave { release: 15, jobs: [5] },
      Wave { release: 20, jobs: [0, 4] },
    ]
}

test "jobs that are released together are one wave, even if they take no time" {
  expect waves_of([sawing(0, 7), sawing(0, 7)]) == [Wave { release: 7, jobs: [0, 1] }]
  expect waves_of([]) == []
}

// `solve` would hide either fault, by searching the shop as one wave.
fn check_waves(shop: Shop, seed: Int) {
  first = Schedule.first(shop)
  options = Options { max_steps: 200, seed }
  expect solve_by_waves(first, waves_in(first), options).finish <= first.finish
}

test "solving by waves never fails, or finishes later than the first schedule" (
  small: SmallShop,
  seed: Int,
) {
  var rng = random.new(seed)
  for shop in [small.shop(), samples.wet_shop(seed, 12, 2)] {
    jobs = shop.jobs.map(job => Job { ..job, release: rng.below(10) * 40 })
    check_waves(Shop.new(jobs, shop.changeovers, shop.states), seed)
  }
}

test "nor does it when the steps for the deadlines would make the shop too long" {
  time = max_total_time / 20
  jobs = [("clear", 0), ("clear", 0), ("red", 10 * time), ("white", 10 * time)].map(
    ((kind, release)) => painting(1, kind, release)
  )

  changeovers: List<Changeover> = [
    Changeover { from: "red", to: "white", time },
    Changeover { from: "white", to: "red", time },
    clear,
  ]

  first = Schedule.first(Shop.new(jobs, changeovers))
  expect solve_by_waves(first, waves_in(first), Options {}).finish == 10 * time + 3
}
