// A kind that's misspelled or left out mustn't let a machine skip its changeovers.
import jobshop { Changeover, Job, Shop }

import ./helpers { booth, painting, red_and_white, red_to_white, refusal, saw }

fn booth_jobs(kinds: [Str]) -> List<Job> { kinds.map(kind => painting(1, kind)) }

test "a misspelled or missing kind is refused, with its step, its machine and its spelling" {
  kind = each("White", "")
  expect refusal(booth_jobs(["red", "white", kind]), red_and_white(back: 60))
    == "step 0 of job 2 has the kind \"{kind}\", which no changeover lists, but other kinds on booth are listed"
}

test "spelled right, the same work takes its changeover" {
  shop = Shop.new(booth_jobs(["red", "white", "white"]), red_and_white(back: 60))
  expect jobshop.solve(shop).finish == 63
}

test "the first unlisted step is named, and a machine with only unlisted kinds is fine" {
  var jobs: List<Job> = [
    Job { name: "a", route: [saw(2, ""), booth(1, "")] },
    Job { name: "b", route: [saw(2, "oak"), booth(1, "red")] },
    Job { name: "c", route: [booth(1, "Red")] },
  ]

  expect Shop.new(jobs, red_and_white(back: 60)) fails :unlisted_kind(0, 1, "booth", "")

  jobs[0].route[1].kind = "red"
  jobs[2].route[0].kind = "red"
  expect jobshop.solve(Shop.new(jobs, red_and_white(back: 60))).finish == 5
}

test "a kind that's listed with a time of 0 needs no changeover" {
  (from, to) = each(("clear", "clear"), ("clear", "red"), ("unused", "clear"))
  changeovers = red_and_white(back: 60) + [Changeover { from, to, time: 0 }]
  schedule = jobshop.solve(Shop.new(booth_jobs(["red", "white", "clear"]), changeovers))
  expect schedule.finish == 3 and schedule.sequences[0][1] == 2
}

test "with no changeovers, any kinds may share a machine" {
  expect jobshop.solve(Shop.new(booth_jobs(["red", "Red", ""]))).finish == 3
}

test "a changeover that's listed in only one direction costs nothing in the other" {
  jobs = [painting(10, "red"), painting(10, "white")]
  expect jobshop.solve(Shop.new(jobs, red_and_white(back: 60))).finish == 80
  expect jobshop.solve(Shop.new(jobs, [red_to_white])).finish == 20
}

test "once the empty kind is listed, a step with no kind can stand in for a changeover" {
  jobs = [painting(10, "red"), painting(10, "white"), painting(10, "")]
  changeovers = red_and_white(back: 60) + [Changeover { from: "", to: "", time: 0 }]
  expect jobshop.solve(Shop.new(jobs, changeovers)).finish == 30
}
