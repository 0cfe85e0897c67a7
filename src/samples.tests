// Shops for the other tests to use.
import random

import ./shop { Changeover, Job, MachineState, Shop, Step }

// The saw (machine 0) has operations 0 and 3, and the booth (machine 1) has 1 and 2.
pub fn crossing_jobs() -> Shop {
  table_route: List<Step> = [
    Step { machine: "saw", duration: 3 },
    Step { machine: "booth", duration: 2, kind: "red" },
  ]

  sign_route: List<Step> = [
    Step { machine: "booth", duration: 4, kind: "white" },
    Step { machine: "saw", duration: 1 },
  ]

  Shop.new(
    [Job { name: "table", route: table_route }, Job { name: "sign", route: sign_route }],
    [
      Changeover { from: "red", to: "white", time: 5 },
      Changeover { from: "white", to: "red", time: 1 },
    ],
  )
}

// Generated shops have few machines and kinds and short times, so that ties, repeated visits to a
// machine and steps that take no time are common.
pub type Few = Int where 0 <= it < 3
pub type ShortTime = Int where 0 <= it <= 9
pub data SmallStep { machine: Few, kind: Few, duration: ShortTime }
pub type SmallRoute = List<SmallStep> where it.size <= 5
pub type SmallRoutes = List<SmallRoute> where it.size <= 6

pub data SmallShop {
  routes: SmallRoutes,
  changeovers: [[ShortTime; 3]; 3],
  // This is none for a shop that's empty at time 0.
  progress: SmallProgress?,
  // These are by job and step, or none for a shop in which nothing has to dry.
  drying: [[ShortTime; 5]; 6]?,
}

pub data SmallProgress { releases: [ShortTime; 6], states: [SmallState?; 3] }
pub data SmallState { free_at: ShortTime, kind: Few? }

pub fn SmallShop.shop(self) -> Shop {
  jobs = List.filled_by(@routes.size, job => Job {
    name: "job",
    route: List.filled_by(@routes[job].size, at => {
      step = @routes[job][at]
      drying = if @drying is some(times) { times[job][at] } else { 0 }
      Step { machine: "m{step.machine}", duration: step.duration, kind: "k{step.kind}", drying }
    }),
    release: if @progress is some(progress) { progress.releases[job] } else { 0 },
  })

  var changeovers = List<Changeover>()
  for from, row in @changeovers {
    for to, time in row {
      changeovers.push(Changeover { from: "k{from}", to: "k{to}", time })
    }
  }

  var states = List<MachineState>()
  if @progress is some(progress) {
    for machine, each in progress.states {
      state = each else continue
      set_up_for: Text? = state.kind.map(kind => "k{kind}")
      states.push(MachineState { machine: "m{machine}", free_at: state.free_at, set_up_for })
    }
  }

  Shop.new(jobs, changeovers, states)
}

// Generated shops are mostly nearly empty. Each job here has `steps` steps on random machines.
pub fn busy_shop(seed: Int, job_count: Size, steps: Size) -> Shop {
  (jobs, changeovers) = busy_work(seed, job_count, steps)
  Shop.new(jobs, changeovers)
}

fn busy_work(seed: Int, job_count: Size, steps: Size) -> (List<Job>, List<Changeover>) {
  var rng = random.new(seed)
  jobs = List.filled_by(job_count, job => Job {
    name: "job {job}",
    route: List.filled_by(steps, _ => Step {
      machine: "m{rng.below(steps)}",
      duration: rng.below(10),
      kind: "k{rng.below(3)}",
    }),
  })

  changeovers =
    List.filled_by(9, at => Changeover { from: "k{at / 3}", to: "k{at % 3}", time: rng.below(15) })
  (jobs, changeovers)
}

// A busy shop in which about half of the jobs come late, and most machines are busy and set up.
pub fn shop_in_progress(seed: Int, job_count: Size, steps: Size) -> Shop {
  var rng = random.stream(seed, 1)
  (jobs, changeovers) = busy_work(seed, job_count, steps)
  late_jobs = jobs.map(job => Job { ..job, release: rng.below(2) * rng.below(60) })
  states = List.filled_by(steps, machine => MachineState {
    machine: "m{machine}",
    free_at: rng.below(3) * rng.below(20),
    set_up_for: if rng.chance(0.8) { "k{rng.below(3)}" } else { none },
  })

  Shop.new(late_jobs, changeovers, states)
}

// A shop in progress in which about half of the steps have to dry.
pub fn wet_shop(seed: Int, job_count: Size, steps: Size) -> Shop {
  var rng = random.stream(seed, 2)
  shop = shop_in_progress(seed, job_count, steps)
  jobs = shop.jobs.map(job => Job {
    ..job,
    route: job.route.map(step => Step { ..step, drying: rng.below(2) * rng.below(40) }),
  })

  Shop.new(jobs, shop.changeovers, shop.states)
}
