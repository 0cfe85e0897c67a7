// Improves a plan by moving a batch, which is a run of work of one kind, to another place on its
// machine. Swaps of neighbors seldom get there, since the first of them split the batch and add
// changeovers.
import random

import ./plans { Plan, are_ids }
import ./sequences { Sequence, is_complete }
import ./shop { OperationId, Shop, max_total_time }

// A plan is stale after this many tries in a row that don't improve it.
pub const patience = 100

// A try draws up to this many moves, and takes the one that saves the most changeover time. Drawing
// one costs far less than planning around it.
const most_draws = 16

pub type Mover {
  pub readonly plan: Plan,
  pub readonly shop: Frozen<Shop>,
  rng: random.Rng,
  tries_left: Int = patience,
}
  claim @plan.is_in_range(@shop)

// The positions `from..middle` of a sequence change places with `middle..to`.
data Move { from: Size, middle: Size, to: Size }

pub fn Mover.new(
  take shop: Frozen<Shop>,
  take sequences: List<Sequence>,
  take rng: random.Rng,
) -> Mover {
  proved require is_complete(shop, sequences)
  claim identical(result.shop, old shop)

  Mover { plan: untimed(sequences), shop, rng }
}

pub fn Mover.restart(edit self, take sequences: List<Sequence>) {
  proved require is_complete(@shop, sequences)
  claim identical(@shop, old @shop)

  @plan = untimed(sequences)
  @tries_left = patience
}

// Any plan can replace this one. So the first move is made even if it's for the worse, and two
// starts from the same sequences can end in different places.
fn untimed(take sequences: List<Sequence>) -> Plan {
  Plan { sequences, finish: max_total_time, changeover_time: max_total_time }
}

pub fn Mover.is_stale(self) -> Bool { @tries_left == 0 }

// Draws a move, and makes it unless the plan would get worse.
pub fn Mover.try_move(edit self) {
  claim identical(@shop, old @shop)
  claim never panics

  if @tries_left > 0 { @tries_left -= 1 }
  machine = @rng.choice(@shop.batch_machines) else return
  sequence = @plan.sequences[machine]
  move = draw_move(@shop, sequence, edit @rng) else return

  // Another machine with changeovers may have good batches of its own to keep, or may do better to
  // follow this one, so both are tried.
  var fixed = List<Sequence?>.filled(@plan.sequences.size, none)
  fixed[machine] = move.applied_to(sequence)
  if @rng.chance(0.5) {
    for other in @shop.batch_machines {
      invariant plans.are_in_range(@shop, fixed)

      if other != machine { fixed[other] = @plan.sequences[other] }
    }
  }

  plan = plans.around(@shop, fixed, @plan.finish) else return
  if cost(plan) < cost(@plan) { @tries_left = patience }
  if cost(plan) <= cost(@plan) { @plan = plan }
}

// Saving changeovers counts even if the finish stays the same, as it does while another machine
// ends just as late.
fn cost(plan: Plan) -> (Int, i128) { (plan.finish, plan.changeover_time) }

// Most moves take one batch to the edge of another. Some take several, and some treat each
// operation as a batch. Returns none if everything that was drawn would stay where it is.
fn draw_move(shop: Shop, sequence: [OperationId], edit rng: random.Rng) -> Move? {
  proved require are_ids(shop, sequence)
  claim if result is some(move) { move.fits(sequence) }
  claim never panics

  splits_batches = rng.chance(0.25)
  var edges: List<Size> = [0]
  for at in 1..sequence.size {
    invariant edges.size > 0 and every edge in edges { edge <= sequence.size }

    if splits_batches
        or shop.operations[sequence[at - 1]].kind != shop.operations[sequence[at]].kind {
      edges.push(at)
    }
  }

  edges.push(sequence.size)

  var moves = List<Move>()
  for _ in 0..rng.between(1, most_draws) {
    invariant every move in moves { move.fits(sequence) }

    start = rng.below(edges.size - 1)
    end = if rng.chance(0.3) { rng.below(edges.size) } else { start + 1 }
    var cuts = [edges[start], edges[end], edges[rng.below(edges.size)]]
    cuts.sort()
    [from, middle, to] = cuts
    if from < middle < to { moves.push(Move { from, middle, to }) }
  }

  moves.max_by(move => move.saving(shop, sequence))
}

fn Move.applied_to(self, sequence: [OperationId]) -> Sequence {
  proved require @fits(sequence)

  sequence[..@from] + sequence[@middle..@to] + sequence[@from..@middle] + sequence[@to..]
}

// How much less changeover time the machine would need.
fn Move.saving(self, shop: Shop, sequence: [OperationId]) -> Int {
  proved require @fits(sequence) and are_ids(shop, sequence)
  claim never panics

  before = sequence[..@from].last()
  (left_first, left_last) = (sequence[@from], sequence[@middle - 1])
  (right_first, right_last) = (sequence[@middle], sequence[@to - 1])
  var broken = shop.changeover_after(before, left_first) + shop.changeover(left_last, right_first)
  var joined = shop.changeover_after(before, right_first) + shop.changeover(right_last, left_first)
  if sequence.get(@to) is some(after) {
    broken += shop.changeover(right_last, after)
    joined += shop.changeover(left_last, after)
  }

  broken - joined
}

spec fn Move.fits(self, sequence: [OperationId]) -> Bool { @from < @middle < @to <= sequence.size }
