// These tests run the real main on a simulated machine.
import server/scenarios { CommandResult, run_command, start_command, write_file }

const plan_text = "trial,frames,picture\n1,6,face\n2,5,\"toy, red\"\n3,12,house\n"

fn with_tool(scene: fn()) {
  scenarios.run(main, autostart: false, files: [("plan.csv", plan_text)], scene)
}

fn printed(lines: [Str], exit_code: Int = 0, stderr: Str = "") -> CommandResult {
  CommandResult { exit_code, stdout: lines.join("\n") + "\n", stderr }
}

fn refusal(message: Str) -> CommandResult {
  CommandResult { exit_code: 2, stderr: "flashmark: {message}\n" }
}

test "pattern prints each trial's frames" with scenarios {
  with_tool(() => {
    expect run_command("pattern plan.csv") == printed([
      "trial,marker,picture",
      "1,#####.#.#.#.#.#.###...#...###.#...###.....,##.#.#",
      "2,#####.#.#.#.#.#...#...###.#.#...#.....,#.#.#",
      "3,#####.#.#.#.#.#...###...###...#...###.###.....,##.#.#.#.#.#",
    ])
  })
}

test "a plan that can't be used is refused, with the reason" with scenarios {
  with_tool(() => {
    expect run_command("pattern none.csv") == refusal("none.csv: no such file or folder")
    write_file("twice.csv", "{plan_text}2,9,again\n")
    expect run_command("pattern twice.csv") == refusal("twice.csv: trial 2 is planned twice")
    write_file("large.csv", "{plan_text}4096,9,late\n")
    expect run_command("pattern large.csv")
      == refusal("large.csv: trial: must be 0 to 4095, on line 5")
  })
}

// Returns the recording that `simulate` makes of a plan, at 1,200 samples a second.
fn simulated(options: Str, plan_file: Str = "plan.csv") -> List<u8> {
  process = start_command("simulate {plan_file} --rate 1200 {options}")
  expect process.wait_for_exit(1m) == 0
  process.stdout_bytes()
}

test "simulate writes two bytes for each sample of each frame" with scenarios {
  with_tool(() => {
    frames = 4 * 60 + (42 + 6) + (38 + 5) + (46 + 12)
    expect simulated("").size == frames * 20 * 2
    expect simulated("--drop 1=0 --drop 3=11 --skip 2=2").size == (frames + 1) * 20 * 2
  })
}

test "simulate refuses what it couldn't show" with scenarios {
  with_tool(() => {
    expect run_command("simulate plan.csv --rate 1200 --drop 1=6")
      == refusal("trial 1 has no frame 6")
    expect run_command("simulate plan.csv --rate 400")
      == refusal("--rate has to be at least 8 times --refresh")
    expect run_command("simulate plan.csv --rate 1200 --rest 23").exit_code == 2
    expect run_command("simulate plan.csv --rate 1200", has_terminal: true).exit_code == 2
  })
}
