// Shops in which every swap on the chain is a circular wait, though a better schedule exists.
import jobshop { Changeover, Job, Shop, Step }

fn paint(kind: Str) -> Step { Step { machine: "booth", duration: 1, kind } }

const oven = Step { machine: "oven", duration: 1 }

test "two jobs change places on the booth and in the oven at once" {
  jobs: List<Job> = [
    Job { name: "a", route: [paint("red"), oven] },
    Job { name: "b", route: [Step { machine: "saw", duration: 2 }, oven, paint("white")] },
  ]

  changeovers = [
    Changeover { from: "red", to: "white", time: 60 },
    Changeover { from: "white", to: "red", time: 1 },
  ]

  expect jobshop.solve(Shop.new(jobs, changeovers)).finish == 7
}
