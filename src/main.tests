// These tests run the real main on a simulated machine.
import server/scenarios { CommandResult, run_command, write_file }

const plan_text = "trial,frames,picture\n1,6,face\n2,5,\"toy, red\"\n3,12,house\n"

fn with_tool(scene: fn()) {
  scenarios.run(main, autostart: false, files: [("plan.csv", plan_text)], scene)
}

fn printed(lines: [Str], exit_code: Int = 0, stderr: Str = "") -> CommandResult {
  CommandResult { exit_code, stdout: lines.join("\n") + "\n", stderr }
}

fn refusal(message: Str) -> CommandResult {
  CommandResult { exit_code: 2, stderr: "flashmark: {message}\n" }
}

test "pattern prints each trial's frames" with scenarios {
  with_tool(() => {
    expect run_command("pattern plan.csv") == printed([
      "trial,marker,picture",
      "1,#####.#.#.#.#.#.###...#...###.#...###.....,##.#.#",
      "2,#####.#.#.#.#.#...#...###.#.#...#.....,#.#.#",
      "3,#####.#.#.#.#.#...###...###...#...###.###.....,##.#.#.#.#.#",
    ])
  })
}

test "a plan that can't be used is refused, with the reason" with scenarios {
  with_tool(() => {
    expect run_command("pattern none.csv") == refusal("none.csv: no such file or folder")
    write_file("twice.csv", "{plan_text}2,9,again\n")
    expect run_command("pattern twice.csv") == refusal("twice.csv: trial 2 is planned twice")
    write_file("large.csv", "{plan_text}4096,9,late\n")
    expect run_command("pattern large.csv")
      == refusal("large.csv: trial: must be 0 to 4095, on line 5")
  })
}
