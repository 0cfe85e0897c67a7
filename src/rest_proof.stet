// Why what's left of a schedule is a valid shop, whose sequences give the same starts. Nothing here
// is compiled.
part of schedule

// After a step that's left, all of its job's steps are left.
proof fn later_steps_are_left(
  schedule: Schedule,
  is_kept: [Bool],
  time: Int,
  id: OperationId,
  step: Size,
) {
  require schedule.is_cut(is_kept, time), id < is_kept.size
  require step <= schedule.shop.operations[id].step
  require schedule.shop.operation_id(schedule.shop.operations[id].job, step) is some(first)
    and not is_kept[first]
  decreases schedule.shop.operations[id].step
  claim not is_kept[id]

  if schedule.shop.operations[id].step > step and schedule.waits[id].job is some(before) {
    later_steps_are_left(schedule, is_kept, time, before, step)
  }
}
