// Builds the first sequences by playing the shop forward in time. The operation that can start
// soonest, counting its changeover, always goes next. Ties go to the job with the most work left.
import ./sequences { Sequence }
import ./shop { OperationId, Shop }

// An operation whose job has finished all its earlier steps by `ready`.
data Arrival { id: OperationId, ready: Int, work_left: Int }

// The time at which an operation would start if its machine took it next.
data Offer { id: OperationId, start: Int, work_left: Int }

type Machine {
  sequence: Sequence = [],
  free_at: Int = 0,
  queue: List<Arrival> = [],
  best: Offer? = none,
}

// Since an operation is only added after all that it waits for, there can be no circular wait.
pub fn first_sequences(shop: Shop) -> List<Sequence> {
  var machines = List.filled(shop.machines.size, Machine {}), offers = Heap<Offer>()
  for job, given in shop.jobs {
    id = shop.operation_id(job, 0) else continue
    arrival = Arrival { id, ready: 0, work_left: given.route.sum(step => step.duration) }
    machines[shop.operations[id].machine].admit(shop, arrival, edit offers)
  }

  while offers.pop(goes_before) is some(offer) {
    operation = shop.operations[offer.id]

    // An offer stays in the heap after its machine has made another.
    if machines[operation.machine].best != offer { continue }

    end = offer.start + operation.duration
    machines[operation.machine].run(shop, offer.id, end, edit offers)
    if shop.operation_id(operation.job, operation.step + 1) is some(id) {
      arrival = Arrival { id, ready: end, work_left: offer.work_left - operation.duration }
      machines[shop.operations[id].machine].admit(shop, arrival, edit offers)
    }
  }

  machines.map(machine => machine.sequence)
}

fn goes_before(a: Offer, b: Offer) -> Bool {
  (a.start, b.work_left, a.id) < (b.start, a.work_left, b.id)
}

fn Machine.admit(edit self, shop: Shop, arrival: Arrival, edit offers: Heap<Offer>) {
  @queue.push(arrival)
  if @consider(shop, arrival) is some(offer) { offers.push(offer, goes_before) }
}

fn Machine.run(edit self, shop: Shop, id: OperationId, end: Int, edit offers: Heap<Offer>) {
  @sequence.push(id)
  @free_at = end
  @queue.retain(arrival => arrival.id != id)
  @best = none
  for at in 0..@queue.size { _ = @consider(shop, @queue[at]) }
  if @best is some(offer) { offers.push(offer, goes_before) }
}

// Returns the arrival's offer if it has become the machine's best.
fn Machine.consider(edit self, shop: Shop, arrival: Arrival) -> Offer? {
  changeover = if @sequence.last() is some(last) { shop.changeover(last, arrival.id) } else { 0 }
  start = max(arrival.ready, @free_at + changeover)
  offer = Offer { id: arrival.id, start, work_left: arrival.work_left }
  if @best is some(best) and not goes_before(offer, best) { return none }
  @best = offer
  offer
}
