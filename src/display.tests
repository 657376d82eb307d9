fn toy_plan() -> Plan {
  Plan.new([PlannedTrial { trial: 2, frames: 5, picture: "toy" }])
}

fn session_text(mishaps: Mishaps) -> Text {
  var text = ""
  show_session(toy_plan(), mishaps, 24, (is_light, _) => text.add(if is_light { "#" } else { "." }))
  text
}

test "each mishap changes just its own frames" {
  rest = ".".repeat(24)
  marker = "#####.#.#.#.#.#...#...###.#.#...#....."
  smudged = "#####.#.#.#...........###.#.#...#....."
  expect session_text(Mishaps {}) == "{rest}{marker}#.#.#{rest}"
  expect session_text(Mishaps { drops: [(2, 1), (2, 1)] }) == "{rest}{marker}#...#.#{rest}"
  expect session_text(Mishaps { skips: [(2, 1)] }) == "{rest}{marker}##.#{rest}"
  expect session_text(Mishaps { smudges: [2] }) == "{rest}{smudged}#.#.#{rest}"
}

test "a mishap has to name a planned trial, and one of its frames" {
  plan = toy_plan()
  expect Mishaps { drops: [(2, 4)], smudges: [2] }.misfit(plan) is none
  expect Mishaps { skips: [(2, 5)] }.misfit(plan) == "trial 2 has no frame 5"
  expect Mishaps { drops: [(3, 0)] }.misfit(plan) == "trial 3 isn't in the plan"
  expect Mishaps { smudges: [3] }.misfit(plan) == "trial 3 isn't in the plan"
}
