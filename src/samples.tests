// Shops for the other tests to use.
import ./shop { Changeover, Job, Shop, Step }

// The saw (machine 0) has operations 0 and 3, and the booth (machine 1) has 1 and 2.
pub fn crossing_jobs() -> Shop {
  table_route: List<Step> = [
    Step { machine: "saw", duration: 3 },
    Step { machine: "booth", duration: 2, kind: "red" },
  ]

  sign_route: List<Step> = [
    Step { machine: "booth", duration: 4, kind: "white" },
    Step { machine: "saw", duration: 1 },
  ]

  Shop.new(
    [Job { name: "table", route: table_route }, Job { name: "sign", route: sign_route }],
    [
      Changeover { from: "red", to: "white", time: 5 },
      Changeover { from: "white", to: "red", time: 1 },
    ],
  )
}
