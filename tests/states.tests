// Machines that are busy, or are still set up for earlier work.
import jobshop { Changeover, Job, MachineState, Shop, Step }

const limit = 1_000_000_000_000_000_000

const red_and_white: List<Changeover> = [
  Changeover { from: "red", to: "white", time: 60 },
  Changeover { from: "white", to: "red", time: 5 },
]

const sawing = Job { name: "plank", route: [Step { machine: "saw", duration: 1 }] }

fn painting(kind: Str, release: Int = 0) -> Job {
  Job { name: kind, route: [Step { machine: "booth", duration: 1, kind }], release }
}

fn booth(free_at: Int, take set_up_for: Text?) -> MachineState {
  MachineState { machine: "booth", free_at, set_up_for }
}

test "a state gives its machine a free time and a first changeover" {
  shop = Shop.new([sawing, painting("white"), painting("red")], red_and_white, [booth(20, "red")])
  expect shop.free_at(0) == 0 and shop.free_at(1) == 20
  expect [0, 1, 2].map(id => shop.first_changeover(id)) == [0, 60, 0]
}

test "being set up for nothing isn't being set up for the empty kind" {
  changeovers = [Changeover { from: "", to: "red", time: 7 }]
  expect Shop.new([painting("red")], changeovers, [booth(0, none)]).first_changeover(0) == 0
  expect Shop.new([painting("red")], changeovers, [booth(0, "")]).first_changeover(0) == 7
}

test "a negative free time is refused, even for a machine with no steps" {
  jobs = [each(sawing, painting("red"))]
  expect Shop.new(jobs, [], [booth(-1, none)]) fails :negative_free_time("booth")
}

test "a state may be repeated, but not contradicted" {
  jobs = [each(sawing, painting("red"))]
  _ = Shop.new(jobs, [], [booth(5, ""), booth(5, "")])

  other = each(booth(6, ""), booth(5, "red"), booth(5, none))
  states = [booth(5, ""), MachineState { machine: "saw" }, other]
  expect Shop.new(jobs, [], states) fails :conflicting_states("booth")
}

test "the kind that a machine is set up for counts as one of its kinds" {
  expect Shop.new([painting("white")], red_and_white, [booth(0, "Red")]) fails :unlisted_setup(
    "booth",
    "Red",
  )
  expect Shop.new([painting("white")], red_and_white, [booth(0, "")]) fails :unlisted_setup(
    "booth",
    "",
  )
  expect Shop.new([painting("White")], red_and_white, [booth(0, "red")]) fails :unlisted_kind(
    0,
    0,
    "booth",
    "White",
  )

  _ = Shop.new([painting("White")], red_and_white, [booth(0, "Red")])
  _ = Shop.new([sawing], red_and_white, [booth(0, "Red")])
}

test "a machine with no steps has no number, and doesn't delay the finish" {
  shop = Shop.new([sawing], [], [MachineState { machine: "oven", free_at: 500 }])
  expect shop.machines == ["saw"] and jobshop.solve(shop).finish == 1
}

test "the latest release or free time counts once toward the limit" {
  _ = Shop.new([painting("red", limit - 1)], [], [booth(limit - 1, none)])

  jobs = [each(sawing, painting("red"))]
  expect Shop.new(jobs, [], [booth(each(limit, Int.max_value()), none)]) fails :too_long
}
