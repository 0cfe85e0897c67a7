// What a user is told about a shop whose times could add up to too much.
import jobshop { Job, MachineState, Shop, Step }

const limit = 1_000_000_000_000_000_000

const saw = Step { machine: "saw", duration: 1 }

fn refusal(job: Job, states: [MachineState] = []) -> Text {
  _ = Shop.new([job], [], states) catch e { return "{e}" }
  panic("the shop was accepted")
}

test "the refusal gives the limit, and names all that counts toward it" {
  nanoseconds = 1_800_000_000_000_000_000
  wet = Step { machine: "booth", duration: 1, drying: limit - 1 }
  text = each(
    refusal(Job { name: "late", route: [saw], release: nanoseconds }),
    refusal(Job { name: "job", route: [saw] }, [
      MachineState { machine: "saw", free_at: nanoseconds },
    ]),
    refusal(Job { name: "wet", route: [wet, Step { machine: "sander", duration: 1 }] }),
  )

  expect text.contains(each("durations", "drying times", "changeovers", "release", "free time"))
  expect text.contains("1000000000000000000")
}
