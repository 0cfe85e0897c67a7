import ./samples { SmallShop }
import ./shop { Changeover }
import /tests/helpers { painting }

test "the job with the most work left goes first" {
  shop = Shop.new([painting(1, "red"), painting(3, "red"), painting(2, "red")])
  expect first_sequences(shop) == [[1, 2, 0]]
}

test "work that needs no changeover goes before work that does" {
  jobs = [painting(3, "red"), painting(2, "white"), painting(1, "red")]
  shop = Shop.new(jobs, [Changeover { from: "red", to: "white", time: 1 }])
  expect first_sequences(shop) == [[0, 2, 1]]
}

// Looks at every job's next step each time, with no queues and no heap.
fn plain_sequences(shop: Shop) -> List<Sequence> {
  var sequences = List<Sequence>.filled(shop.machines.size, [])
  var ends = List<Int?>.filled(shop.operations.size, none)
  for _ in shop.operations {
    var choices = List<(Int, Int, Int)>()
    for id, operation in shop.operations {
      if ends[id] is not none { continue }
      release = shop.jobs[operation.job].release
      var start = if operation.step == 0 { release } else { ends[id - 1] else continue }
      if operation.step > 0 { start += shop.step_of(id - 1).drying }
      if sequences[operation.machine].last() is some(last) {
        start = max(start, (ends[last] else panic("it has run")) + shop.changeover(last, id))
      } else {
        start = max(start, shop.free_at(operation.machine) + shop.first_changeover(id))
      }

      work_left = shop.jobs[operation.job].route[operation.step..].sum(step => step.duration)
      choices.push((start, -work_left, id))
    }

    (start, _, id) = choices.min() else panic("some job has a step left")
    ends[id] = start + shop.operations[id].duration
    sequences[shop.operations[id].machine].push(id)
  }

  sequences
}

test "it makes the same choices as a plain version" (small: SmallShop) {
  shop = small.shop()
  expect first_sequences(shop) == plain_sequences(shop)
}

test "it does so in busy shops" {
  seed = each(0..20)
  for shop in [samples.busy_shop(seed, 12, 5), samples.shop_in_progress(seed, 12, 5)] {
    expect first_sequences(shop) == plain_sequences(shop)
  }
}

test "it does so while pieces dry" {
  shop = samples.wet_shop(each(0..20), 12, 5)
  expect first_sequences(shop) == plain_sequences(shop)
}
