// What a user is told about a shop whose times could add up to too much.
import jobshop { Changeover, Job, MachineState, Shop, Step }

const limit = 1_000_000_000_000_000_000

const saw = Step { machine: "saw", duration: 1 }

fn refusal(job: Job, states: [MachineState] = [], changeovers: [Changeover] = []) -> Text {
  _ = Shop.new([job], changeovers, states) catch e { return "{e}" }
  panic("the shop was accepted")
}

test "the refusal gives the limit, and names all that counts toward it" {
  nanoseconds = 1_800_000_000_000_000_000
  wet = Step { machine: "booth", duration: 1, drying: limit - 1 }
  text = each(
    refusal(Job { name: "late", route: [saw], release: nanoseconds }),
    refusal(Job { name: "job", route: [saw] }, [
      MachineState { machine: "saw", free_at: nanoseconds },
    ]),
    refusal(Job { name: "wet", route: [wet, Step { machine: "sander", duration: 1 }] }),
  )

  expect text.contains(each("durations", "drying times", "changeovers", "release", "free time"))
  expect text.contains("1000000000000000000")
}

// Every time that a user can give.
table Time   | words: Str {
  duration   | "duration"
  drying     | "drying time"
  changeover | "changeover"
  release    | "release"
  free_at    | "free time"
}

test "a shop that's refused for one of its times, whether too long or negative, is told which" {
  faulty = each(Time.all)
  value = each(limit + 1, Int.max_value(), -1, Int.min_value())
  times = Time.all.map(time => if time == faulty { value } else { 0 })
  step = Step { ..saw, duration: times[Int(Time.duration)], drying: times[Int(Time.drying)] }
  text = refusal(
    Job { name: "job", route: [step], release: times[Int(Time.release)] },
    [MachineState { machine: "saw", free_at: times[Int(Time.free_at)] }],
    [Changeover { from: "", to: "", time: times[Int(Time.changeover)] }],
  )

  expect text.contains(faulty.words)
}
