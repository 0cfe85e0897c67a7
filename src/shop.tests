fn one_job(durations: [Int]) -> List<Job> {
  [Job { name: "job", route: durations.map(duration => Step { machine: "saw", duration }) }]
}

test "steps are numbered job by job" {
  shop = Shop.new([
    Job {
      name: "table",
      route: [
        Step { machine: "saw", duration: 3, kind: "oak" },
        Step { machine: "booth", duration: 2, kind: "red" },
      ],
    },
    Job { name: "nothing to do", route: [] },
    Job { name: "sign", route: [Step { machine: "booth", duration: 0, kind: "red" }] },
  ])

  expect shop.machines == ["saw", "booth"] and shop.kinds == ["oak", "red"]
  expect shop.operations == [
    Operation { job: 0, step: 0, machine: 0, kind: 0, duration: 3 },
    Operation { job: 0, step: 1, machine: 1, kind: 1, duration: 2 },
    Operation { job: 2, step: 0, machine: 1, kind: 1, duration: 0 },
  ]

  expect shop.job_of(2).name == "sign" and shop.step_of(1).kind == "red"
  expect shop.operation_id(0, 1) == 1 and shop.operation_id(2, 0) == 2
  (job, step) = each((0, 2), (0, -1), (1, 0), (3, 0), (-1, 0))
  expect shop.operation_id(job, step) is none
}

test "a changeover has a direction, and a pair that isn't listed costs nothing" {
  route = ["red", "white"].map(kind => Step { machine: "booth", duration: 1, kind })
  shop = Shop.new(
    [Job { name: "sign", route }],
    [
      Changeover { from: "red", to: "white", time: 9 },
      Changeover { from: "red", to: "red", time: 1 },
      Changeover { from: "unused", to: "red", time: 5 },
    ],
  )

  expect shop.changeover(0, 1) == 9 and shop.changeover(1, 0) == 0
  expect shop.changeover(0, 0) == 1 and shop.changeover(1, 1) == 0
}

test "batches are only moved on a machine that jobs share, where a changeover can take time" {
  shared = [("saw", "oak"), ("sander", ""), ("booth", "red")]
  jobs = [shared[..] + [("sprayer", "red"), ("sprayer", "white")], copy shared[..]].map(
    steps => Job {
      name: "job",
      route: steps.map(((machine, kind)) => Step { machine, duration: 1, kind }),
    }
  )

  (from, to) = each(("red", "white"), ("white", "red"))
  shop =
    Shop.new(jobs, [Changeover { from, to, time: 9 }, Changeover { from: "", to: "", time: 0 }])
  expect shop.batch_machines.map(machine => shop.machines[machine]) == ["booth"]
}

test "negative times are refused" {
  expect Shop.new(one_job([1, -1])) fails :negative_duration(0, 1)
  expect Shop.new([], [Changeover { from: "a", to: "b", time: -1 }]) fails :negative_changeover(
    "a",
    "b",
  )
}

test "a changeover may be repeated, but not contradicted" {
  listed = Changeover { from: "a", to: "b", time: 2 }
  _ = Shop.new([], [listed, listed])
  expect Shop.new([], [listed, Changeover { ..listed, time: 3 }]) fails :conflicting_changeovers(
    "a",
    "b",
  )
}

test "work that could overflow is refused" {
  _ = Shop.new(one_job([max_total_time - 1, 1]))
  expect Shop.new(one_job([max_total_time, 1])) fails :too_long
  expect Shop.new(one_job([Int.max_value(), Int.max_value()])) fails :too_long

  slow = Changeover { from: "", to: "", time: max_total_time / 2 }
  _ = Shop.new(one_job([0, 0]), [slow])
  expect Shop.new(one_job([0, 1]), [slow]) fails :too_long
}

test "each error says what's wrong" {
  (error, text): (ShopError, Str) = each(
    (:negative_duration(2, 5), "step 5 of job 2 has a negative duration"),
    (:negative_drying(2, 5), "step 5 of job 2 has a negative drying time"),
    (:negative_changeover("red", "white"), "the changeover from red to white has a negative time"),
    (:conflicting_changeovers("red", "white"), "the changeover from red to white has two times"),
    (:negative_release(2), "job 2 has a negative release"),
    (:negative_free_time("saw"), "saw has a negative free time"),
    (:conflicting_states("saw"), "saw has two different states"),
    (
      :unlisted_setup("booth", "Red"),
      "booth is set up for the kind \"Red\", which no changeover lists, but other kinds on it are listed",
    ),
    (
      :too_long,
      "the durations, drying times, changeovers, and the latest release or free time could add up to more than 1000000000000000000",
    ),
  )

  expect "{error}" == text
}
