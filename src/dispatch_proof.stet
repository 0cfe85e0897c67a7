// Why dispatching runs every operation once, with no circular wait and no overflow. Nothing here is
// compiled.
part of dispatch

// The operations that have run, in order, and each one's place in that order, or -1 if it has none.
spec data History { ids: List<OperationId>, ranks: List<Int> }

spec fn History.has(self, id: Int) -> Bool { 0 <= id < @ranks.size and @ranks[id] >= 0 }

// Whether the operation is the first of its job that hasn't run.
spec fn History.is_next(self, shop: Shop, id: Int) -> Bool {
  0 <= id < shop.operations.size
    and not @has(id)
    and (shop.operations[id].step == 0 or @has(id - 1))
}

spec fn History.with_next(self, id: OperationId) -> History {
  if id >= @ranks.size { return self }
  History { ids: @ids + [id], ranks: @ranks.with_item_at(id, @ids.size) }
}

spec fn History.is_sound(self, shop: Shop) -> Bool {
  @ranks.size == shop.operations.size
    and (every rank, id in @ids { id < @ranks.size and @ranks[id] == rank })
    and every id, rank in @ranks {
      rank < @ids.size
        and if rank >= 0 and shop.operations[id].step > 0 { @has(id - 1) and @ranks[id - 1] < rank }
    }
}

spec fn Machine.has_queued(self, id: Int) -> Bool {
  any arrival in @queue { arrival.id == id }
}

spec fn Machine.is_in_range(self, shop: Shop) -> Bool {
  0 <= @free_at <= max_total_time
    and (every id in @sequence { id < shop.operations.size })
    and every arrival in @queue { arrival.id < shop.operations.size }
}

// Whether the machine offers to run something from its queue, unless that's empty.
spec fn Machine.has_best(self, shop: Shop) -> Bool {
  best = @best else return @queue.is_empty()
  any arrival in @queue { @is_offer_for(shop, arrival, best) }
}

spec fn Machine.is_offer_for(self, shop: Shop, arrival: Arrival, offer: Offer) -> Bool {
  (offer.id == arrival.id and offer.work_left == arrival.work_left)
    and offer.id < shop.operations.size
    and offer.start >= 0
    and offer.start + shop.operations[offer.id].time()
      <= max(arrival.ready, @free_at) + shop.allowance(offer.id)
}

spec fn Machine.has_run(self, before: Machine, id: OperationId, end: Int) -> Bool {
  @sequence == before.sequence + [id]
    and @free_at == end
    and (every arrival in @queue { arrival.id != id and before.queue.has(arrival) })
    and every arrival in before.queue { arrival.id == id or @queue.has(arrival) }
}

// Whether the machine has run its share of the history, in order, and only queues what may go next.
// No time is later than the allowances of all that has run.
spec fn Machine.is_sound(self, shop: Shop, history: History, number: Int) -> Bool {
  latest = shop.allowance_for(history.ids)
  history.ranks.size == shop.operations.size
    and (every id in @sequence { history.has(id) and shop.operations[id].machine == number })
    and (every later, id in @sequence {
      every earlier in 0..later { history.ranks[@sequence[earlier]] < history.ranks[id] }
    })
    and (every id, operation in shop.operations {
      if operation.machine == number and history.has(id) { @sequence.has(id) }
    })
    and 0 <= @free_at <= latest <= max_total_time
    and (every arrival in @queue {
      history.is_next(shop, arrival.id)
        and shop.operations[arrival.id].machine == number
        and arrival.ready <= latest
        and arrival.work_left >= -latest
    })
    and @has_best(shop)
}

spec fn are_sound(shop: Shop, history: History, machines: [Machine]) -> Bool {
  machines.size == shop.machines.size
    and every number, machine in machines { machine.is_sound(shop, history, number) }
}

// Whether the heap has each machine's best offer.
spec fn are_offered(shop: Shop, machines: [Machine], offers: [Offer]) -> Bool {
  (every offer in offers { offer.id < shop.operations.size }) and every machine in machines {
    if machine.best is some(best) { offers.has(best) }
  }
}

proof fn history_grows(shop: Shop, history: History, id: OperationId) {
  require history.is_sound(shop), history.is_next(shop, id)

  spec next = history.with_next(id)
  claim next.is_sound(shop)
  claim shop.allowance_for(next.ids) == shop.allowance_for(history.ids) + shop.allowance(id)
  claim shop.allowance_for(next.ids) <= max_total_time

  allowances_fit(shop, next.ids)
}

proof fn run_is_sound(
  shop: Shop,
  history: History,
  before: Machine,
  after: Machine,
  id: OperationId,
  end: Int,
) {
  require history.is_sound(shop), history.is_next(shop, id)
  require before.is_sound(shop, history, shop.operations[id].machine)
  require after.has_run(before, id, end), after.has_best(shop)
  require 0 <= end <= shop.allowance_for(history.with_next(id).ids)
  claim after.is_sound(shop, history.with_next(id), shop.operations[id].machine)

  history_grows(shop, history, id)
}

proof fn bystander_is_sound(
  shop: Shop,
  history: History,
  machine: Machine,
  number: Int,
  id: OperationId,
) {
  require history.is_sound(shop), history.is_next(shop, id)
  require machine.is_sound(shop, history, number), shop.operations[id].machine != number
  claim machine.is_sound(shop, history.with_next(id), number)

  history_grows(shop, history, id)
}

proof fn everything_has_run(shop: Shop, history: History) {
  require history.is_sound(shop),
    every id in 0..shop.operations.size { not history.is_next(shop, id) }
  claim every id in 0..shop.operations.size { history.has(id) }
}
