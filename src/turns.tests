import random

import ./samples { SmallShop }

test "a schedule's turns give the same schedule again" (small: SmallShop) {
  first = Schedule.first(small.shop())
  expect schedule_from(first.shop, turns_in(first)).sequences == first.sequences
}

test "turns in any order give a schedule" (small: SmallShop, seed: Int) {
  shop = small.shop()
  var turns = turns_in(Schedule.first(shop)), rng = random.new(seed)
  rng.shuffle(edit turns)
  expect schedule_from(shop, turns).starts.size == shop.operations.size
}

test "a spare turn does nothing, and a missing one is an error" {
  shop = samples.crossing_jobs()
  expect schedule_from(shop, [1, 1, 1, 0, 0]).sequences == [[3, 0], [2, 1]]
  expect schedule_from(shop, [1, 1, 0]) fails :left_out(1)
}
