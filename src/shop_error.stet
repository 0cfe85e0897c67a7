// Why `Shop.new` may refuse a shop, and what the user is told.
part of shop

pub type ShopError =
  | negative_duration(job: Size, step: Size)
  | negative_changeover(from: Text, to: Text)
  | conflicting_changeovers(from: Text, to: Text)
  | too_long
  // The first step whose kind no changeover names, on a machine that also has a kind that one does.
  | unlisted_kind(job: Size, step: Size, machine: Text, kind: Text)
  | negative_release(job: Size)
  | negative_free_time(machine: Text)
  | conflicting_states(machine: Text)
  // A machine is set up for a kind that no changeover names, and has a step of a kind that one
  // does.
  | unlisted_setup(machine: Text, kind: Text)
  | negative_drying(job: Size, step: Size)

ShopError is Shown {
  fn text(self) -> Text {
    match self {
      :negative_duration(job, step) => "step {step} of job {job} has a negative duration"
      :negative_changeover(from, to) => "the changeover from {from} to {to} has a negative time"
      :conflicting_changeovers(from, to) => "the changeover from {from} to {to} has two times"
      :too_long => "the durations, drying times, changeovers, and the latest release or free time "
        + "could add up to more than {max_total_time}"
      :unlisted_kind(job, step, machine, kind) =>
        "step {step} of job {job} has the kind \"{kind}\", which no changeover lists, "
          + "but other kinds on {machine} are listed"
      :negative_release(job) => "job {job} has a negative release"
      :negative_free_time(machine) => "{machine} has a negative free time"
      :conflicting_states(machine) => "{machine} has two different states"
      :unlisted_setup(machine, kind) =>
        "{machine} is set up for the kind \"{kind}\", which no changeover lists, "
          + "but other kinds on it are listed"
      :negative_drying(job, step) => "step {step} of job {job} has a negative drying time"
    }
  }
}
