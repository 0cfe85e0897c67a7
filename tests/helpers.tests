// Short ways to write the small shops of the other tests.
import jobshop { Changeover, Job, MachineState, Rest, Shop, Step }

// This is written out, so that it doesn't follow the package's own constant.
pub const limit = 1_000_000_000_000_000_000

pub fn saw(duration: Int, kind: Str = "") -> Step { Step { machine: "saw", duration, kind } }
pub fn sander(duration: Int) -> Step { Step { machine: "sander", duration } }
pub fn oven(duration: Int) -> Step { Step { machine: "oven", duration } }

pub fn booth(duration: Int, kind: Str = "", drying: Int = 0) -> Step {
  Step { machine: "booth", duration, kind, drying }
}

pub fn job(take route: List<Step>, release: Int = 0) -> Job { Job { name: "job", route, release } }
pub fn sawing(duration: Int, release: Int = 0) -> Job { job([saw(duration)], release) }

pub fn painting(duration: Int, kind: Str, release: Int = 0) -> Job {
  job([booth(duration, kind)], release)
}

pub fn state(machine: Str, free_at: Int, take set_up_for: Text? = none) -> MachineState {
  MachineState { machine, free_at, set_up_for }
}

pub const red_to_white = Changeover { from: "red", to: "white", time: 60 }

// Red to white takes 60, and white to red takes `back`.
pub fn red_and_white(back: Int) -> List<Changeover> {
  [red_to_white, Changeover { from: "white", to: "red", time: back }]
}

// This lists a kind that needs no changeover.
pub const clear = Changeover { from: "clear", to: "clear", time: 0 }

// Changing to a higher shade takes 5, and to a lower one 60. A shade's kind is its number.
pub fn shade_changeovers(count: Size) -> List<Changeover> {
  List.filled_by(count * count, at => {
    (from, to) = (at / count, at % count)
    time = if from == to { 0 } else if from < to { 5 } else { 60 }
    Changeover { from: "{from}", to: "{to}", time }
  })
}

// The shop of what's left, with any jobs that have come since.
pub fn shop_left(rest: Rest, added: [Job] = []) -> Shop {
  Shop.new(rest.jobs + added, rest.changeovers, rest.states)
}

// What the user is told about a shop that has to be refused.
pub fn refusal(jobs: [Job], changeovers: [Changeover] = [], states: [MachineState] = []) -> Text {
  _ = Shop.new(jobs, changeovers, states) catch e { return "{e}" }
  panic("the shop was accepted")
}
