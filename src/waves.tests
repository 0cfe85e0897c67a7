import ./shop { Job, Step }

fn sawing(duration: Int, release: Int) -> Job {
  Job { name: "job", route: [Step { machine: "saw", duration }], release }
}

fn waves_of(jobs: [Job]) -> List<Wave> { waves_in(Schedule.first(Shop.new(jobs))) }

test "a wave begins with a job that's released once all the earlier ones are done" {
  idle = Job { name: "idle", route: [], release: 50 }
  expect waves_of([sawing(1, 21), sawing(5, 9), idle, sawing(10, 0), sawing(2, 20), sawing(1, 15)])
    == [
      Wave { release: 0, jobs: [1, 3] },
      Wave { release: 15, jobs: [5] },
      Wave { release: 20, jobs: [0, 4] },
    ]
}

test "jobs that are released together are one wave, even if they take no time" {
  expect waves_of([sawing(0, 7), sawing(0, 7)]) == [Wave { release: 7, jobs: [0, 1] }]
  expect waves_of([]) == []
}
