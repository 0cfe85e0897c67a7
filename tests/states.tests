// Machines that are busy, or are still set up for earlier work.
import jobshop { Changeover, Job, Link, Schedule, Shop, Step }

import ./helpers { job, limit, painting, red_and_white, sawing, state }

fn with_booth(jobs: [Job], free_at: Int, take set_up_for: Text?) -> Shop {
  Shop.new(jobs, red_and_white(back: 5), [state("booth", free_at, set_up_for)])
}

test "a state gives its machine a free time and a first changeover" {
  shop = with_booth([sawing(1), painting(1, "white"), painting(1, "red")], 20, "red")
  expect shop.free_at(0) == 0 and shop.free_at(1) == 20
  expect [0, 1, 2].map(id => shop.first_changeover(id)) == [0, 60, 0]
}

test "being set up for nothing isn't being set up for the empty kind" {
  changeovers = [Changeover { from: "", to: "red", time: 7 }]
  jobs = [painting(1, "red")]
  expect Shop.new(jobs, changeovers, [state("booth", 0, none)]).first_changeover(0) == 0
  expect Shop.new(jobs, changeovers, [state("booth", 0, "")]).first_changeover(0) == 7
}

test "a negative free time is refused, even for a machine with no steps" {
  jobs = [each(sawing(1), painting(1, "red"))]
  expect Shop.new(jobs, [], [state("booth", -1, none)]) fails :negative_free_time("booth")
}

test "a state may be repeated, but not contradicted" {
  jobs = [each(sawing(1), painting(1, "red"))]
  _ = Shop.new(jobs, [], [state("booth", 5, ""), state("booth", 5, "")])

  other = each(state("booth", 6, ""), state("booth", 5, "red"), state("booth", 5, none))
  states = [state("booth", 5, ""), state("saw", 0), other]
  expect Shop.new(jobs, [], states) fails :conflicting_states("booth")
}

test "the kind that a machine is set up for counts as one of its kinds" {
  expect with_booth([painting(1, "white")], 0, "Red") fails :unlisted_setup("booth", "Red")
  expect with_booth([painting(1, "white")], 0, "") fails :unlisted_setup("booth", "")
  expect with_booth([painting(1, "White")], 0, "red") fails :unlisted_kind(0, 0, "booth", "White")

  _ = with_booth([painting(1, "White")], 0, "Red")
  _ = with_booth([sawing(1)], 0, "Red")
}

test "a machine with no steps has no number, and doesn't delay the finish" {
  shop = Shop.new([sawing(1)], [], [state("oven", 500)])
  expect shop.machines == ["saw"] and jobshop.solve(shop).finish == 1
}

test "a misspelled machine is another machine, in a state or in a step" {
  white = painting(10, "white")
  changeovers = red_and_white(back: 60)
  expect jobshop.solve(Shop.new([white], changeovers, [state("booth", 100, "red")])).starts == [160]
  expect jobshop.solve(Shop.new([white], changeovers, [state("Booth", 100, "red")])).starts == [0]

  red = job([Step { machine: "Booth", duration: 10, kind: "red" }])
  expect jobshop.solve(Shop.new([white, red], changeovers)).starts == [0, 0]
}

test "the latest release or free time counts once toward the limit" {
  shop = Shop.new([painting(1, "red", limit - 1)], [], [state("booth", limit - 1, none)])
  expect jobshop.solve(shop).finish == limit

  jobs = [each(sawing(1), painting(1, "red"))]
  expect Shop.new(jobs, [], [state("booth", each(limit, Int.max_value()), none)]) fails :too_long
}

test "a machine starts on the kind that it's set up for, once it's free" {
  schedule = jobshop.solve(with_booth([painting(1, "white"), painting(1, "red")], 20, "red"))
  expect schedule.starts == [81, 20] and schedule.finish == 82
  expect schedule.chain == [
    Link { operation: 1, waited_for: :free_time, wait: 20, changeover: 0, duration: 1 },
    Link { operation: 0, waited_for: :machine, changeover: 60, duration: 1 },
  ]
}

test "a machine that's set up for nothing may start on any kind" {
  schedule = jobshop.solve(with_booth([painting(1, "white"), painting(1, "red")], 20, none))
  expect schedule.starts == [20, 26] and schedule.finish == 27
}

test "the first changeover waits for the machine, but not for the job" {
  (free_at, start) = each((20, 80), (0, 60))
  schedule = jobshop.solve(with_booth([painting(1, "white", 50)], free_at, "red"))
  expect schedule.starts == [start]
  expect schedule.chain
    == [Link { operation: 0, waited_for: :free_time, wait: free_at, changeover: 60, duration: 1 }]
}

test "when the first changeover ends just as the job is released, the chain follows the release" {
  schedule = jobshop.solve(with_booth([painting(1, "white", 80)], 20, "red"))
  expect schedule.starts == [80]
  expect schedule.chain
    == [Link { operation: 0, waited_for: :release, wait: 80, changeover: 0, duration: 1 }]
}

test "a chain that starts at 0 has no opening wait" {
  chain = jobshop.solve(with_booth([painting(1, "red")], 0, "red")).chain
  expect chain == [Link { operation: 0, waited_for: :nothing, changeover: 0, duration: 1 }]
}

test "my own sequences and swaps give the first changeover to whichever operation is first" {
  shop = with_booth([painting(1, "white"), painting(1, "red")], 20, "red")
  var schedule = Schedule.new(shop, [[0, 1]])
  expect schedule.starts == [80, 86]
  schedule.swap(0, 1)
  expect schedule.starts == [81, 20]
}
