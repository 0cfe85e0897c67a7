// What the user asks for, and the checked and numbered form of it that scheduling works on.
import ./names { Names }

// No schedule of a shop may be able to last longer than this. It leaves room in an Int for the
// search to add a few such times together.
pub const max_total_time = 1_000_000_000_000_000_000

// One visit of a job to a machine. The kind of work decides which changeovers apply.
pub data Step { machine: Text, duration: Int, kind: Text = "" }

// A job takes its steps in the order of its route. The name is only a label.
pub data Job { name: Text, route: List<Step> }

// The time that a machine needs between work of one kind and work of the next, in that direction.
pub data Changeover { from: Text, to: Text, time: Int }

// A step in numbered form. `job`, `machine` and `kind` are positions in the shop's lists, and
// `step` is a position in the job's route.
pub data Operation { job: Size, step: Size, machine: Size, kind: Size, duration: Int }

// An operation's position in `Shop.operations`.
pub type OperationId = Size

pub type Shop {
  pub readonly jobs: List<Job>,
  // These two are in the order that they're first named.
  pub readonly machines: List<Text>,
  pub readonly kinds: List<Text>,
  // The steps of the first job, then those of the second, and so on.
  pub readonly operations: List<Operation>,
  first_operations: List<OperationId>,
  changeovers: Map<(Size, Size), Int>,
}

pub type ShopError =
  | negative_duration(job: Size, step: Size)
  | negative_changeover(from: Text, to: Text)
  | conflicting_changeovers(from: Text, to: Text)
  | too_long

ShopError is Shown {
  fn text(self) -> Text {
    match self {
      :negative_duration(job, step) => "step {step} of job {job} has a negative duration"
      :negative_changeover(from, to) => "the changeover from {from} to {to} has a negative time"
      :conflicting_changeovers(from, to) => "the changeover from {from} to {to} has two times"
      :too_long => "the durations and changeovers could add up to more than {max_total_time}"
    }
  }
}

// Checks and numbers the work. Times are whole numbers in any one unit, and a pair of kinds that
// isn't listed needs no changeover.
pub fn Shop.new(jobs: [Job], changeovers: [Changeover] = []) -> Shop fails ShopError {
  var machines = Names.new(), kinds = Names.new()
  var operations = List<Operation>(), first_operations = List<OperationId>()
  for job in 0..jobs.size {
    first_operations.push(operations.size)
    for step, given in jobs[job].route {
      if given.duration < 0 { fail :negative_duration(job, step) }
      machine = machines.number(given.machine)
      kind = kinds.number(given.kind)
      operations.push(Operation { job, step, machine, kind, duration: given.duration })
    }
  }

  times = changeover_times(changeovers, edit kinds)
  if not is_short_enough(operations, changeovers) { fail :too_long }

  Shop {
    jobs: copy jobs,
    machines: machines.list,
    kinds: kinds.list,
    operations,
    first_operations,
    changeovers: times,
  }
}

fn changeover_times(changeovers: [Changeover], edit kinds: Names) -> Map<(Size, Size), Int> {
  var times = Map<(Size, Size), Int>()
  for given in changeovers {
    if given.time < 0 { fail ShopError.negative_changeover(given.from, given.to) }
    pair = (kinds.number(given.from), kinds.number(given.to))
    if times.get(pair) is some(earlier) and earlier != given.time {
      fail ShopError.conflicting_changeovers(given.from, given.to)
    }

    times[pair] = given.time
  }

  times
}

// The longest that a schedule could be is every operation in turn, each after the longest
// changeover.
fn is_short_enough(operations: [Operation], changeovers: [Changeover]) -> Bool {
  longest = changeovers.map(changeover => changeover.time).max() else 0
  operations.sum(operation => i128(operation.duration) + longest) <= max_total_time
}

// Returns the operation for a step of a job, or none if there's no such step.
pub fn Shop.operation_id(self, job: Int, step: Int) -> OperationId? {
  route = try @jobs.get(job)?.route
  if 0 <= step < route.size { @first_operations[job] + step } else { none }
}

// The time that a machine needs between the end of one operation and the start of the next.
pub fn Shop.changeover(self, from: OperationId, to: OperationId) -> Int {
  require from < @operations.size, to < @operations.size

  @changeovers.get((@operations[from].kind, @operations[to].kind)) else 0
}
