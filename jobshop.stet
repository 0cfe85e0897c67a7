// Orders operations on several machines when each job follows its own route.

pub module

import ./src/chain
import ./src/schedule as schedules
import ./src/search
import ./src/sequences
import ./src/shop as shops

pub type Step = shops.Step
pub type Job = shops.Job
pub type Changeover = shops.Changeover
pub type MachineState = shops.MachineState
pub type Shop = shops.Shop
pub type ShopError = shops.ShopError
pub type Operation = shops.Operation
pub type OperationId = shops.OperationId

pub type Schedule = schedules.Schedule
pub type Sequence = sequences.Sequence
pub type SequenceError = sequences.SequenceError
pub type Link = chain.Link
pub type Cause = chain.Cause
pub type Rest = schedules.Rest
pub type TimeOutOfRange = schedules.TimeOutOfRange
pub type Options = search.Options

// Builds a first schedule and improves it.
pub fn solve(shop: Shop, options: Options = Options {}) -> Schedule {
  claim identical(result.shop, Frozen.of(shop))
  claim result.finish <= Schedule.first(shop).finish
  claim never panics
  claim terminates

  var schedule = Schedule.first(shop)
  schedule.improve(options)
  schedule
}
