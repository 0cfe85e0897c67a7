// Builds the first sequences by playing the shop forward in time. The operation that can start
// soonest, counting its changeover, always goes next. Ties go to the job with the most work left.
part dispatch_proof

import ./sequences { Sequence, is_circular_wait, is_complete, no_circle_in_rank_order }
import ./shop { OperationId, Shop, allowances_fit, max_total_time }

// An operation whose job has been released, and whose earlier steps have ended and dried, by
// `ready`.
data Arrival { id: OperationId, ready: Int, work_left: Int }

// The time at which an operation would start if its machine took it next.
data Offer { id: OperationId, start: Int, work_left: Int }

type Machine {
  sequence: Sequence = [],
  free_at: Int,
  queue: List<Arrival> = [],
  best: Offer? = none,
}

// Since an operation is only added after all that it waits for, there can be no circular wait.
pub fn first_sequences(shop: Shop) -> List<Sequence> {
  claim is_complete(shop, result)
  claim every circle: List<OperationId> { not is_circular_wait(shop, result, circle) }
  claim never panics
  claim terminates

  var machines =
    List.filled_by(shop.machines.size, number => Machine { free_at: shop.free_at(number) })
  var offers = Heap<Offer>()
  spec var history = History { ids: [], ranks: shop.operations.map(_ => -1) }
  for job, given in shop.jobs {
    invariant are_sound(shop, history, machines) and are_offered(shop, machines, offers.items())
    invariant every id, operation in shop.operations {
      if operation.step == 0 and operation.job < job { machines[operation.machine].has_queued(id) }
    }

    id = shop.operation_id(job, 0) else continue
    work_left = given.route.sum(step => step.duration)
    arrival = Arrival { id, ready: given.release, work_left }
    machines[shop.operations[id].machine].admit(shop, arrival, edit offers)
  }

  while offers.pop(goes_before) is some(offer) {
    decreases (history.ranks.count(rank => rank < 0), offers.size)
    invariant history.is_sound(shop)
    invariant are_sound(shop, history, machines)
    invariant are_offered(shop, machines, offers.items())
    invariant every id, operation in shop.operations {
      if history.is_next(shop, id) { machines[operation.machine].has_queued(id) }
    }

    operation = shop.operations[offer.id]

    // An offer stays in the heap after its machine has made another.
    if machines[operation.machine].best != offer { continue }

    // The operation joins the history, which every machine still agrees with once it has run.
    spec earlier = history
    spec before = machines
    prove machines[operation.machine].is_sound(shop, history, operation.machine)
    prove history.is_next(shop, offer.id)
    spec history = history.with_next(offer.id)
    proof history_grows(shop, earlier, offer.id)
    prove 0 <= offer.start and offer.start + operation.time() <= shop.allowance_for(history.ids)

    end = offer.start + operation.duration
    machines[operation.machine].run(shop, offer.id, end, edit offers)
    prove are_sound(shop, history, machines) by {
      prove every number in 0..machines.size {
        machines[number].is_sound(shop, history, number)
      } by {
        if number == operation.machine {
          run_is_sound(shop, earlier, before[number], machines[number], offer.id, end)
        } else {
          bystander_is_sound(shop, earlier, before[number], number, offer.id)
        }
      }
    }

    prove are_offered(shop, machines, offers.items())
    prove every id, each in shop.operations {
      if history.is_next(shop, id) and not (id == offer.id + 1 and each.step > 0) {
        machines[each.machine].has_queued(id)
      }
    }

    if shop.operation_id(operation.job, operation.step + 1) is some(id) {
      ready = end + operation.drying
      arrival = Arrival { id, ready, work_left: offer.work_left - operation.duration }
      machines[shop.operations[id].machine].admit(shop, arrival, edit offers)
    }
  }

  sequences = machines.map(machine => machine.sequence)
  proof everything_has_run(shop, history)
  prove every circle: List<OperationId> { not is_circular_wait(shop, sequences, circle) } by {
    no_circle_in_rank_order(shop, sequences, history.ranks, circle)
  }

  sequences
}

fn goes_before(a: Offer, b: Offer) -> Bool {
  (a.start, b.work_left, a.id) < (b.start, a.work_left, b.id)
}

fn Machine.admit(edit self, shop: Shop, arrival: Arrival, edit offers: Heap<Offer>) {
  proved require @is_in_range(shop) and arrival.id < shop.operations.size and @has_best(shop)
  claim identical(self, Machine { ..old self, queue: @queue, best: @best })
  claim @queue == old @queue + [arrival] and @has_best(shop)
  claim every offer in (old offers).items() { offers.items().has(offer) }
  claim every offer in offers.items() { offer.id == arrival.id or (old offers).items().has(offer) }
  claim @best is some(best) and (old @best == best or offers.items().has(best))
  claim never panics

  @queue.push(arrival)
  if @consider(shop, arrival) is some(offer) { offers.push(offer, goes_before) }
}

fn Machine.run(edit self, shop: Shop, id: OperationId, end: Int, edit offers: Heap<Offer>) {
  proved require @is_in_range(shop) and id < shop.operations.size and 0 <= end <= max_total_time
  claim @has_run(old self, id, end) and @has_best(shop)
  claim every offer in (old offers).items() { offers.items().has(offer) }
  claim every offer in offers.items() {
    offer.id < shop.operations.size or (old offers).items().has(offer)
  }

  claim if @best is some(best) { offers.items().has(best) }
  claim never panics

  @sequence.push(id)
  @free_at = end
  @queue.retain(arrival => arrival.id != id)
  @best = none
  for at in 0..@queue.size { _ = @consider(shop, @queue[at]) }
  if @best is some(offer) { offers.push(offer, goes_before) }
}

// Returns the arrival's offer if it has become the machine's best.
fn Machine.consider(edit self, shop: Shop, arrival: Arrival) -> Offer? {
  start = max(arrival.ready, @free_at + shop.changeover_after(@sequence.last(), arrival.id))
  offer = Offer { id: arrival.id, start, work_left: arrival.work_left }
  if @best is some(best) and not goes_before(offer, best) { return none }
  @best = offer
  offer
}
