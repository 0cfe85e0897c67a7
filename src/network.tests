// The network is tested against Schedule, which works everything out afresh and is proved.
import random

import ./samples { SmallShop }
import ./schedule { Schedule }
import ./sequences { waits_in }
import ./waits { order_or_circle }

pub fn network_of(schedule: Schedule) -> Network {
  waits = waits_in(schedule.shop, schedule.sequences)
  :order(order) = order_or_circle(waits) else panic("a schedule has no circular wait")
  Network.new(schedule.shop, waits, order)
}

fn all_pairs(schedule: Schedule) -> List<Pair> {
  var pairs = List<Pair>()
  for sequence in schedule.sequences {
    for at in 1..sequence.size {
      pairs.push(Pair { first: sequence[at - 1], second: sequence[at] })
    }
  }

  pairs
}

fn pairs_on_chain(schedule: Schedule) -> List<Pair> {
  var pairs = List<Pair>()
  for at, link in reverse schedule.chain {
    if link.waited_for is :machine {
      pairs.push(Pair { first: schedule.chain[at - 1].operation, second: link.operation })
    }
  }

  pairs
}

fn try_swap(edit schedule: Schedule, pair: Pair) -> Bool {
  schedule.swap(pair.first, pair.second) catch :circular_wait(_) { return false }
  true
}

fn compare_reversals(shop: Shop, picks: [u8]) {
  var schedule = Schedule.first(shop)
  var network = network_of(schedule)
  for pick in picks {
    pairs = all_pairs(schedule)
    if pairs.is_empty() { return }
    pair = pairs[Int(pick) % pairs.size]
    estimate = network.estimate(pair)
    is_reversed = network.reverse(pair)
    expect is_reversed == try_swap(edit schedule, pair)
    expect network.sequences() == schedule.sequences and network.finish == schedule.finish
    expect network.critical_pairs() == pairs_on_chain(schedule)
    expect network.nodes == network_of(schedule).nodes
    for id in 0..network.nobody { expect network.nodes[id].end == schedule.end(id) }

    if is_reversed {
      through = [pair.first, pair.second].map(id => schedule.starts[id] + network.nodes[id].tail)
      expect estimate == max(through[0], through[1]) and estimate <= schedule.finish
    }
  }
}

test "it reverses, rejects, estimates and retimes as a schedule does" (
  small: SmallShop,
  picks: List<u8>,
) {
  compare_reversals(small.shop(), picks)
}

test "it does so over long runs in busy shops" {
  seed = each(0..20)
  var rng = random.new(seed)
  compare_reversals(samples.busy_shop(seed, 8, 5), rng.bytes(200))
  compare_reversals(samples.shop_in_progress(seed, 8, 5), rng.bytes(200))
  compare_reversals(samples.wet_shop(seed, 8, 5), rng.bytes(200))
}
