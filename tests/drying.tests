// Pieces that have to dry before their next step, while their machine gets on with other work.
import jobshop { Job, Shop, Step }

const limit = 1_000_000_000_000_000_000

fn booth(duration: Int, drying: Int = 0, kind: Str = "") -> Step {
  Step { machine: "booth", duration, kind, drying }
}

fn sander(duration: Int) -> Step { Step { machine: "sander", duration } }
fn job(take route: List<Step>) -> Job { Job { name: "job", route } }

test "a negative drying time is refused, with its job and step" {
  expect Shop.new([job([booth(1, drying: -1), sander(1)])]) fails :negative_drying(0, 0)

  last = booth(1, drying: each(-1, Int.min_value()))
  expect Shop.new([job([]), job([sander(1), sander(1), last])]) fails :negative_drying(1, 2)
}

test "a drying time counts toward the limit" {
  _ = Shop.new([job([booth(1, drying: limit - 2), sander(1)])])

  drying = each(limit - 1, Int.max_value())
  expect Shop.new([job([booth(1, drying), sander(1)])]) fails :too_long
}

test "so do those after a last step, and those that could run at once" {
  half = job([booth(1, drying: limit / 2 - 1)])
  _ = Shop.new([half, half])
  expect Shop.new([half, job([booth(1, drying: limit / 2)])]) fails :too_long
}
