// Shops in which every swap on the chain is a circular wait, though a better schedule exists.
import jobshop { Changeover, Job, MachineState, Options, Schedule, Shop, Step }

fn paint(kind: Str) -> Step { Step { machine: "booth", duration: 1, kind } }

const oven = Step { machine: "oven", duration: 1 }

test "two jobs change places on the booth and in the oven at once" {
  jobs: List<Job> = [
    Job { name: "a", route: [paint("red"), oven] },
    Job { name: "b", route: [Step { machine: "saw", duration: 2 }, oven, paint("white")] },
  ]

  changeovers = [
    Changeover { from: "red", to: "white", time: 60 },
    Changeover { from: "white", to: "red", time: 1 },
  ]

  shop = Shop.new(jobs, changeovers)
  expect jobshop.solve(shop).finish == 7
  expect jobshop.solve(shop, Options { max_steps: 0 }).finish == 62
}

const sign = Job { name: "sign", route: [paint("red"), oven, paint("white")] }

test "another job is put between two steps of one, to save their changeover" {
  shop = Shop.new(
    [sign, Job { name: "tray", route: [paint("clear")] }],
    [
      Changeover { from: "red", to: "white", time: 60 },
      Changeover { from: "clear", to: "clear", time: 0 },
    ],
  )

  var schedule = Schedule.new(shop, [[3, 0, 2], [1]])
  expect schedule.finish == 63
  schedule.improve()
  expect schedule.sequences == [[0, 3, 2], [1]] and schedule.finish == 3
}

test "the search ends by itself if it finds no way out" {
  shop = Shop.new(
    [sign, Job { name: "tray", route: [Step { ..paint("red"), duration: 0 }] }],
    [Changeover { from: "red", to: "white", time: 60 }],
  )

  var schedule = Schedule.new(shop, [[3, 0, 2], [1]])
  schedule.improve(Options { max_steps: 1 << 50 })
  expect schedule.finish == 62
}

test "another job goes first, to save a first changeover that's on a chain with no swaps" {
  door = Job { name: "door", route: [paint("white"), Step { ..oven, duration: 10 }] }
  shop = Shop.new(
    [door, Job { name: "tray", route: [paint("clear")] }],
    [
      Changeover { from: "red", to: "white", time: 60 },
      Changeover { from: "clear", to: "clear", time: 0 },
    ],
    [MachineState { machine: "booth", set_up_for: "red" }],
  )

  var schedule = Schedule.new(shop, [[0, 2], [1]])
  expect schedule.finish == 71 and schedule.chain.map(link => link.operation) == [0, 1]
  schedule.improve()
  expect schedule.sequences == [[2, 0], [1]] and schedule.finish == 12
}
