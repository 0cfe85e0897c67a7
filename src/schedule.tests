import ./samples
import ./shop { Changeover, Job }

test "an operation starts when its job and its machine are both ready" {
  schedule = Schedule.new(samples.crossing_jobs(), [[0, 3], [2, 1]])
  expect schedule.starts == [0, 5, 0, 4] and schedule.end(1) == 7
}

test "the other direction has its own changeover" {
  expect Schedule.new(samples.crossing_jobs(), [[0, 3], [1, 2]]).starts == [0, 3, 10, 14]
}

test "a machine changes over while the job is still on its way" {
  expect Schedule.new(samples.crossing_jobs(), [[3, 0], [2, 1]]).starts == [5, 8, 0, 4]
}

test "a job that stays on one machine still waits for the changeover" {
  route = ["red", "white"].map(kind => Step { machine: "booth", duration: 2, kind })
  shop = Shop.new([Job { name: "sign", route }], [Changeover { from: "red", to: "white", time: 5 }])
  expect Schedule.new(shop, [[0, 1]]).starts == [0, 7]
  expect Schedule.new(shop, [[1, 0]]) fails :circular_wait([0, 1])
}

test "sequences with a circular wait are rejected" {
  expect Schedule.new(samples.crossing_jobs(), [[3, 0], [1, 2]]) fails :circular_wait([0, 3, 2, 1])
}

test "a circular wait is rejected even if it takes no time" {
  step = Step { machine: "saw", duration: 0 }
  shop = Shop.new([Job { name: "shim", route: [step, step] }])
  expect Schedule.new(shop, [[1, 0]]) fails :circular_wait([0, 1])
}

test "the chain says what each of its operations waited for" {
  schedule = Schedule.new(samples.crossing_jobs(), [[0, 3], [1, 2]])
  expect schedule.finish == 15
  expect schedule.chain == [
    Link { operation: 0, waited_for: :nothing, changeover: 0, duration: 3 },
    Link { operation: 1, waited_for: :job, changeover: 0, duration: 2 },
    Link { operation: 2, waited_for: :machine, changeover: 5, duration: 4 },
    Link { operation: 3, waited_for: :job, changeover: 0, duration: 1 },
  ]
}

test "the chain leaves out operations that have slack" {
  schedule = Schedule.new(samples.crossing_jobs(), [[0, 3], [2, 1]])
  expect schedule.finish == 7 and schedule.chain.map(link => link.operation) == [2, 1]
}

test "when the job and the machine are ready together, the chain follows the job" {
  saw = Step { machine: "saw", duration: 2 }
  drill = Step { machine: "drill", duration: 2 }
  shop = Shop.new([Job { name: "a", route: [drill] }, Job { name: "b", route: [saw, drill] }])
  chain = Schedule.new(shop, [[0, 2], [1]]).chain
  expect chain.map(link => (link.operation, link.waited_for)) == [(1, :nothing), (2, :job)]
}

test "a shop with no work finishes at once" {
  schedule = Schedule.new(Shop.new([Job { name: "idle", route: [] }]), [])
  expect schedule.finish == 0 and schedule.chain.is_empty()
}

test "a swap retimes the schedule, and swapping again undoes it" {
  var schedule = Schedule.new(samples.crossing_jobs(), [[0, 3], [1, 2]])
  schedule.swap(1, 2)
  expect schedule.sequences == [[0, 3], [2, 1]] and schedule.finish == 7
  schedule.swap(1, 2)
  expect schedule.sequences == [[0, 3], [1, 2]] and schedule.finish == 15
}

test "a swap that would create a circular wait changes nothing" {
  var schedule = Schedule.new(samples.crossing_jobs(), [[0, 3], [1, 2]])
  expect schedule.swap(0, 3) fails :circular_wait([0, 3, 2, 1])
  expect schedule.sequences == [[0, 3], [1, 2]] and schedule.starts == [0, 3, 10, 14]
}

test "only neighbors on one machine can be swapped" {
  job = Job { name: "plank", route: [Step { machine: "saw", duration: 1 }] }
  drilled = Job { name: "peg", route: [Step { machine: "drill", duration: 1 }] }
  var schedule = Schedule.new(Shop.new([job, job, job, drilled]), [[0, 1, 2], [3]])
  other = each(0, 2, 3, 4)
  expect schedule.swap(0, other) fails :not_neighbors(0, _)
}

test "every shop has a first schedule" (small: samples.SmallShop) {
  schedule = Schedule.first(small.shop())
  expect schedule.starts.size == small.routes.sum(route => route.size)
}

test "an operation that starts at time 0 waited for nothing" {
  jobs = [0, 2].map(duration => Job { name: "job", route: [Step { machine: "saw", duration }] })
  chain = Schedule.new(Shop.new(jobs), [[0, 1]]).chain
  expect chain == [Link { operation: 1, waited_for: :nothing, changeover: 0, duration: 2 }]
}

test "where several chains are critical, the first listed operation ends the chain" {
  jobs = [("saw", 1), ("drill", 2), ("booth", 2)].map(((machine, duration)) => Job {
    name: "job",
    route: [Step { machine, duration }],
  })

  expect Schedule.first(Shop.new(jobs)).chain.map(link => link.operation) == [1]
}

test "a refused swap says which operations are at fault" {
  var schedule = Schedule.new(samples.crossing_jobs(), [[0, 3], [1, 2]])
  expect schedule.swap(2, 0) fails :not_neighbors(2, 0)
}
