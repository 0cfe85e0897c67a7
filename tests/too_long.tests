// What a user is told about a shop whose times could add up to too much.
import jobshop { Changeover, Step }

import ./helpers { booth, job, limit, refusal, sander, saw, sawing, state }

test "the refusal gives the limit, and names all that counts toward it" {
  nanoseconds = 1_800_000_000_000_000_000
  text = each(
    refusal([sawing(1, nanoseconds)]),
    refusal([sawing(1)], [], [state("saw", nanoseconds)]),
    refusal([job([booth(1, drying: limit - 1), sander(1)])]),
  )

  expect text.contains(each("durations", "drying times", "changeovers", "release", "free time"))
  expect text.contains("1000000000000000000")
}

// Every time that a user can give.
table Time   | words: Str {
  duration   | "duration"
  drying     | "drying time"
  changeover | "changeover"
  release    | "release"
  free_at    | "free time"
}

test "a shop that's refused for one of its times, whether too long or negative, is told which" {
  faulty = each(Time.all)
  value = each(limit + 1, Int.max_value(), -1, Int.min_value())
  times = Time.all.map(time => if time == faulty { value } else { 0 })
  step = Step { ..saw(times[Int(Time.duration)]), drying: times[Int(Time.drying)] }
  text = refusal(
    [job([step], times[Int(Time.release)])],
    [Changeover { from: "", to: "", time: times[Int(Time.changeover)] }],
    [state("saw", times[Int(Time.free_at)])],
  )

  expect text.contains(faulty.words)
}
