// Orders operations on several machines when each job follows its own route.

pub module

import ./src/chain
import ./src/schedule as schedules
import ./src/search
import ./src/sequences
import ./src/shop as shops
import ./src/waves { solve_by_waves, waves_in }

pub type Step = shops.Step
pub type Job = shops.Job
pub type Changeover = shops.Changeover
pub type MachineState = shops.MachineState
pub type Shop = shops.Shop
pub type ShopError = shops.ShopError
pub type Operation = shops.Operation
pub type OperationId = shops.OperationId

pub type Schedule = schedules.Schedule
pub type Sequence = sequences.Sequence
pub type SequenceError = sequences.SequenceError
pub type Link = chain.Link
pub type Cause = chain.Cause
pub type Rest = schedules.Rest
pub type TimeOutOfRange = schedules.TimeOutOfRange
pub type Options = search.Options

// Builds a first schedule and improves it. If some jobs are only released once that has done all
// the others, it gets those others done early too, so far as the finish allows.
pub fn solve(shop: Shop, options: Options = Options {}) -> Schedule {
  claim identical(result.shop, Frozen.of(shop))
  claim result.finish <= Schedule.first(shop).finish
  claim never panics
  claim terminates

  var schedule = Schedule.first(shop)
  waves = waves_in(schedule)
  if waves.size > 1 and options.max_steps > 0 {
    // Solving by waves isn't proved to succeed or to be as early, so its answer is checked.
    by_waves: Schedule? = solve_by_waves(schedule, waves, options) catch _ { none }
    if by_waves is some(found) and found.finish <= schedule.finish { return found }
  }

  schedule.improve(options)
  schedule
}
