import ./samples

test "an operation waits for its job's previous step and its machine's previous work" {
  expect waits_in(samples.crossing_jobs(), [[0, 3], [2, 1]]) == [
    Waits { job: none, machine: none },
    Waits { job: 0, machine: 2 },
    Waits { job: none, machine: none },
    Waits { job: 2, machine: 0 },
  ]
}

test "sequences have to list each operation once, on its own machine" {
  shop = samples.crossing_jobs()
  expect waits_in(shop, [[0, 3]]) fails :wrong_machine_count(2)
  expect waits_in(shop, [[0, 3, 1], [2]]) fails :not_for_this_machine(0, 1)
  expect waits_in(shop, [[0, 3], [2, 1, 4]]) fails :not_for_this_machine(1, 4)
  expect waits_in(shop, [[0, 3], [2, 1, 2]]) fails :repeated(2)
  expect waits_in(shop, [[0], [2, 1]]) fails :left_out(3)
}
