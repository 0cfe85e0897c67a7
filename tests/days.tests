// Shops in which some jobs are released only after the first schedule has done all the others.
import jobshop { Job, Schedule, Shop, Step }

import ./lines { paint_line }

// When the jobs that are released before `cut` are all done.
fn done_before(schedule: Schedule, cut: Int) -> Int {
  ends = List.filled_by(schedule.starts.size, id => {
    if schedule.shop.job_of(id).release < cut { schedule.end(id) } else { 0 }
  })

  ends.max() else 0
}

test "one small job tomorrow doesn't spoil today's plan" {
  set_time_limit(120s)
  today = paint_line(30)
  route = today.jobs[0].route.map(step => Step { ..step, duration: 5 })
  small = Job { name: "small", route, release: 1_440 }
  schedule = jobshop.solve(Shop.new(today.jobs + [small], today.changeovers))
  expect schedule.finish == 1_455 and done_before(schedule, 1_440) <= 628
}

test "nor does a second day's work" {
  set_time_limit(120s)
  today = paint_line(30)
  tomorrow = today.jobs.map(job => Job { ..job, release: 1_440 })
  schedule = jobshop.solve(Shop.new(today.jobs + tomorrow, today.changeovers))
  expect schedule.finish <= 2_085 and done_before(schedule, 1_440) <= 628
}
