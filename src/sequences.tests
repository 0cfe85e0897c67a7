import ./samples

test "an operation waits for its job's previous step and its machine's previous work" {
  expect waits_in(samples.crossing_jobs(), [[0, 3], [2, 1]]) == [
    Waits { job: none, machine: none },
    Waits { job: 0, machine: 2 },
    Waits { job: none, machine: none },
    Waits { job: 2, machine: 0 },
  ]
}

test "sequences have to list each operation once, on its own machine" {
  shop = samples.crossing_jobs()
  expect waits_in(shop, [[0, 3]]) fails :wrong_machine_count(2)
  expect waits_in(shop, [[0, 3, 1], [2]]) fails :not_for_this_machine(0, 1)
  expect waits_in(shop, [[0, 3], [2, 1, 4]]) fails :not_for_this_machine(1, 4)
  expect waits_in(shop, [[0, 3], [2, 1, 2]]) fails :repeated(2)
  expect waits_in(shop, [[0], [2, 1]]) fails :left_out(3)
}

test "each error says what's wrong" {
  (error, text): (SequenceError, Str) = each(
    (:wrong_machine_count(2), "there has to be a sequence for each of 2 machines"),
    (:not_for_this_machine(1, 4), "machine 1 has no operation 4"),
    (:repeated(3), "operation 3 is in its machine's sequence twice"),
    (:left_out(3), "operation 3 isn't in its machine's sequence"),
    (:not_neighbors(0, 2), "operations 0 and 2 aren't next to each other on a machine"),
    (:circular_wait([0, 1]), "operations [0, 1] would wait for each other in a circle"),
  )

  expect "{error}" == text
}
