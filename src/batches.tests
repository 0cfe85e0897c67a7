import ./samples
import ./schedule { Schedule }

fn changeover_time(shop: Shop, sequence: [OperationId]) -> Int {
  shop.first_changeover(sequence[0])
    + List.filled_by(sequence.size - 1, at => shop.changeover(sequence[at], sequence[at + 1])).sum()
}

test "a move exchanges two stretches of a sequence" {
  expect Move { from: 1, middle: 3, to: 4 }.applied_to([5, 6, 7, 8, 9]) == [5, 8, 6, 7, 9]
}

test "a move saves the changeover time that it says it does" {
  seed = each(0..5)
  shop = each(samples.busy_shop(seed, 8, 1), samples.shop_in_progress(seed, 8, 1))
  sequence = Schedule.first(shop).sequences[0]
  var rng = random.new(seed)
  for _ in 0..200 {
    move = draw_move(shop, sequence, edit rng) else continue
    moved = move.applied_to(sequence)
    expect moved != sequence and moved.sorted() == sequence.sorted()
    expect move.saving(shop, sequence)
      == changeover_time(shop, sequence) - changeover_time(shop, moved)
  }
}

test "the plan stays a schedule, never gets worse, and is stale after 100 tries with no gain" {
  seed = each(0..5)
  shop = samples.busy_shop(seed, 8, 5)
  var mover = Mover.new(Frozen.of(shop), Schedule.first(shop).sequences, random.new(seed))
  var fruitless = 0
  while fruitless < 100 {
    expect not mover.is_stale()
    before = cost(mover.plan)
    mover.try_move()
    expect cost(mover.plan) <= before
    expect Schedule.new(shop, mover.plan.sequences).finish <= mover.plan.finish
    fruitless = if cost(mover.plan) < before { 0 } else { fruitless + 1 }
  }

  expect mover.is_stale() and mover.plan.finish < max_total_time
  mover.restart(mover.plan.sequences)
  expect not mover.is_stale()
}
