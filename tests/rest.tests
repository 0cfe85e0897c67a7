// Replanning during the day, from what's left of a schedule.
import jobshop { Job, Rest, Schedule, Shop, Step, TimeOutOfRange }

import ./helpers { booth, job, limit, oven, painting, red_and_white, saw, sawing, shop_left, state }
import ./lines { paint_line_in_progress }

// The door is sawn at 30 and painted at 70, after a changeover that begins at 10.
fn morning() -> Schedule {
  jobs: List<Job> = [
    Job { name: "sign", route: [booth(10, "red")] },
    Job { name: "plank", route: [saw(30)] },
    Job { name: "door", route: [saw(20), booth(10, "white")] },
  ]

  Schedule.new(Shop.new(jobs, red_and_white(back: 5)), [[0, 3], [1, 2]])
}

fn resumed(rest: Rest) -> Schedule { Schedule.new(shop_left(rest), rest.sequences) }

fn solve_with_rush_job(rest: Rest, release: Int) -> Schedule {
  jobshop.solve(shop_left(rest, [painting(5, "red", release)]))
}

test "work that has begun is kept, and the rest is a shop with its own numbers" {
  expect morning().starts == [0, 0, 30, 70]

  rest = morning().rest(10)
  expect rest == Rest {
    kept: [0, 1],
    jobs: [
      Job { name: "sign", route: [], release: 10 },
      Job { name: "plank", route: [], release: 30 },
      Job { name: "door", route: [saw(20), booth(10, "white")], release: 10 },
    ],
    changeovers: red_and_white(back: 5),
    states: [state("booth", 10, "red"), state("saw", 30, "")],
    sequences: [[0], [1]],
  }

  expect resumed(rest).starts == [30, 70]
}

test "a rush job goes ahead of a changeover that hasn't begun" {
  schedule = solve_with_rush_job(morning().rest(10), 10)
  expect schedule.starts == [30, 75, 10] and schedule.finish == 85
}

test "once a changeover has begun, its operation and all before it are kept" {
  rest = morning().rest(11)
  expect rest.kept == [0, 1, 2, 3] and rest.sequences.is_empty()
  expect rest.jobs.map(job => (job.route.size, job.release)) == [(0, 11), (0, 30), (0, 80)]
  expect rest.states == [state("booth", 80, "white"), state("saw", 50, "")]
  expect solve_with_rush_job(rest, 11).starts == [85]
}

test "a machine with no work left keeps its state through another replan" {
  rest = resumed(morning().rest(11)).rest(60)
  expect rest.states == [state("booth", 80, "white"), state("saw", 60, "")]
}

test "an operation is kept once its machine's first changeover has begun" {
  door = Job { name: "door", route: [booth(1, "white")], release: 100 }
  schedule = Schedule.first(Shop.new([door], red_and_white(back: 5), [state("booth", 20, "red")]))
  expect schedule.rest(40).kept.is_empty()
    and schedule.rest(40).states == [state("booth", 40, "red")]
  expect schedule.rest(41).kept == [0]
}

test "each machine gets one state, and stays set up for nothing until it has worked" {
  oven = state("oven", 3, none)
  schedule =
    Schedule.first(Shop.new([Job { name: "plank", route: [saw(0)], release: 5 }], [], [oven, oven]))
  expect schedule.rest(5).states == [state("saw", 5, none), state("oven", 5, none)]
  expect schedule.rest(6).states == [state("saw", 6, ""), state("oven", 6, none)]
}

// The oven runs until 500, and the sawing is released at 20.
fn rest_while_baking() -> Rest {
  schedule = jobshop.solve(Shop.new([job([oven(500)]), sawing(5, 20)]))
  expect schedule.finish == 500
  schedule.rest(10)
}

test "the finish of what's left doesn't count the kept work" {
  rest = rest_while_baking()
  expect rest.kept == [0] and jobshop.solve(shop_left(rest)).finish == 25
}

test "a job that's added on a new machine starts in the past, unless it has a release" {
  release = each(0, 10)
  drilling = job([Step { machine: "drill", duration: 5 }], release)
  expect jobshop.solve(shop_left(rest_while_baking(), [drilling])).starts == [20, release]
}

test "a time below 0 or above the limit is refused" {
  time = each(-1, limit + 1, Int.min_value(), Int.max_value())
  expect morning().rest(time) fails TimeOutOfRange { time }
  expect "{TimeOutOfRange { time: -1 }}" == "the time -1 isn't between 0 and 1000000000000000000"
}

test "the rest of a shop that's at the limit is within the limit" {
  door = job([booth(1, "red"), booth(1, "white")], limit - 122)
  schedule =
    Schedule.first(Shop.new([door], red_and_white(back: 5), [state("booth", limit - 122, "white")]))
  time = each(0, limit - each(0..125))
  rest = schedule.rest(time)
  expect resumed(rest).starts == schedule.starts[rest.kept.size..]
}

test "a solved paint line's remaining sequences keep their starts, at any time" {
  set_time_limit(120s)
  schedule = jobshop.solve(paint_line_in_progress())
  for time in 0..=schedule.finish {
    rest = schedule.rest(time)
    left = List.filled_by(schedule.starts.size, id => id).filter(id => not rest.kept.has(id))
    expect resumed(rest).starts == left.map(id => schedule.starts[id])
  }
}

test "a piece that's still drying isn't released until it's dry, though its machine is free" {
  door = Job { name: "door", route: [booth(5, drying: 30), saw(4)] }
  rest = Schedule.first(Shop.new([door])).rest(10)
  expect rest.jobs == [Job { name: "door", route: [saw(4)], release: 35 }]
  expect rest.states == [state("booth", 10, ""), state("saw", 10, none)]
  expect resumed(rest).starts == [35] and resumed(rest).chain[0].waited_for is :release
}

test "a step that's added to a finished job waits for its drying" {
  door = Job { name: "door", route: [booth(5, drying: 30)] }
  var rest = Schedule.first(Shop.new([door])).rest(10)
  expect resumed(rest).finish == 0
  rest.jobs[0].route.push(saw(4))
  expect jobshop.solve(shop_left(rest)).starts == [35]
}

test "the rest of a shop whose drying takes it to the limit is within the limit" {
  route = each([booth(1, drying: limit - 2), saw(1)], [saw(1), booth(1, drying: limit - 2)])
  schedule = Schedule.first(Shop.new([Job { name: "door", route: copy route[..] }]))
  rest = schedule.rest(each(0, 1, 2, limit - 1, limit))
  expect resumed(rest).starts == schedule.starts[rest.kept.size..]
}
