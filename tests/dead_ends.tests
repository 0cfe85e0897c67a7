// Shops in which every swap on the chain is a circular wait, though a better schedule exists.
import jobshop { Job, Options, Schedule, Shop }

import ./helpers { booth, clear, oven, painting, red_and_white, red_to_white, saw, state }

test "two jobs change places on the booth and in the oven at once" {
  jobs: List<Job> = [
    Job { name: "a", route: [booth(1, "red"), oven(1)] },
    Job { name: "b", route: [saw(2), oven(1), booth(1, "white")] },
  ]

  shop = Shop.new(jobs, red_and_white(back: 1))
  expect jobshop.solve(shop).finish == 7
  expect jobshop.solve(shop, Options { max_steps: 0 }).finish == 62
}

const sign = Job { name: "sign", route: [booth(1, "red"), oven(1), booth(1, "white")] }

test "another job is put between two steps of one, to save their changeover" {
  shop = Shop.new([sign, painting(1, "clear")], [red_to_white, clear])
  var schedule = Schedule.new(shop, [[3, 0, 2], [1]])
  expect schedule.finish == 63
  schedule.improve()
  expect schedule.sequences == [[0, 3, 2], [1]] and schedule.finish == 3
}

test "the search ends by itself if it finds no way out" {
  shop = Shop.new([sign, painting(0, "red")], [red_to_white])
  var schedule = Schedule.new(shop, [[3, 0, 2], [1]])
  schedule.improve(Options { max_steps: 1 << 50 })
  expect schedule.finish == 62
}

test "another job goes first, to save a first changeover that's on a chain with no swaps" {
  door = Job { name: "door", route: [booth(1, "white"), oven(10)] }
  shop = Shop.new([door, painting(1, "clear")], [red_to_white, clear], [state("booth", 0, "red")])
  var schedule = Schedule.new(shop, [[0, 2], [1]])
  expect schedule.finish == 71 and schedule.chain.map(link => link.operation) == [0, 1]
  schedule.improve()
  expect schedule.sequences == [[2, 0], [1]] and schedule.finish == 12
}
