// Plans a morning in a furniture workshop, and shows why it ends when it does. Times are in
// minutes.
import jobshop { Changeover, Job, Schedule, Shop, Step }

const minutes_per_column = 5

fn saw(duration: Int, wood: Str) -> Step { Step { machine: "saw", duration, kind: wood } }
fn sand(duration: Int) -> Step { Step { machine: "sander", duration } }
fn paint(duration: Int, color: Str) -> Step { Step { machine: "booth", duration, kind: color } }

fn workshop() -> Shop {
  jobs: List<Job> = [
    Job { name: "table", route: [saw(40, "oak"), sand(30), paint(35, "red")] },
    Job { name: "chair", route: [saw(15, "pine"), paint(30, "white"), sand(20)] },
    Job { name: "door", route: [sand(35), paint(25, "white"), saw(15, "pine")] },
    Job { name: "sign", route: [paint(20, "red"), saw(20, "oak"), sand(15)] },
    Job { name: "bench", route: [saw(25, "pine"), sand(25), paint(20, "red")] },
  ]

  changeovers: List<Changeover> = [
    Changeover { from: "oak", to: "pine", time: 10 },
    Changeover { from: "pine", to: "oak", time: 10 },
    Changeover { from: "white", to: "red", time: 5 },
    Changeover { from: "red", to: "white", time: 25 },
  ]

  Shop.new(jobs, changeovers)
}

// Draws each operation as its job's initial, which is a capital if it's on the critical chain.
fn print_chart(schedule: Schedule) {
  shop = schedule.shop
  for machine, sequence in schedule.sequences {
    var row = ""
    for at, id in sequence {
      if at > 0 {
        row.add("~".repeat(shop.changeover(sequence[at - 1], id) / minutes_per_column))
      }

      row = row.pad_end(schedule.starts[id] / minutes_per_column, '.')

      initial = shop.job_of(id).name.first_bytes(1)
      is_critical = schedule.chain.any(link => link.operation == id)
      mark: Text = if is_critical { initial.upper_ascii() } else { initial }
      row.add(mark.repeat(shop.step_of(id).duration / minutes_per_column))
    }

    Console.print("  {shop.machines[machine].pad_end(7)}{row}")
  }
}

fn print_chain(schedule: Schedule) {
  for link in schedule.chain {
    id = link.operation
    reason: Text = match link.waited_for {
      :nothing => "starts at once"
      :release => "waits {link.wait} for its release"
      :free_time => "waits {link.wait} for the machine, and {link.changeover} for its changeover"
      :job if link.drying > 0 => "waits for its previous step and {link.drying} of drying"
      :job => "waits for its previous step"
      :machine if link.changeover > 0 =>
        "waits for the machine and a changeover of {link.changeover}"
      :machine => "waits for the machine"
    }

    times = "{schedule.starts[id]}-{schedule.end(id)}"
    name = schedule.shop.job_of(id).name
    machine = schedule.shop.step_of(id).machine
    Console.print("  {times.pad_end(9)}{name.pad_end(7)}{machine.pad_end(8)}{reason}")
  }
}

fn main() {
  var schedule = Schedule.first(workshop())
  Console.print("The first schedule takes {schedule.finish} minutes:")
  print_chart(schedule)

  schedule.improve()
  Console.print("After swaps along the critical chain, it takes {schedule.finish}:")
  print_chart(schedule)
  Console.print("The chain, in capitals above, is:")
  print_chain(schedule)
}
