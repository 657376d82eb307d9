// These helpers run the real main on a simulated machine. The tests that use them are in
// end_to_end/, with a file for each subject.
import server/scenarios { CommandResult, run_command, start_command, write_file }

pub const usual_plan = "trial,frames,picture\n1,6,face\n2,5,\"toy, red\"\n3,12,house\n"

pub const header = "trial,picture,status,onset_sample,end_sample,onset_s,duration_s,frames,"
  + "planned_frames,dropped,dropped_before,faults"

pub const timed_header = "{header},trigger,trigger_sample,lag_ms"

// The usual plan's rows at 1200 Hz. Its pictures begin in frames 102, 206 and 317.
pub const good_face = "1,face,good,2040,2160,1.700000,0.100000,6,6,0,0,"
pub const good_toy = `2,"toy, red",good,4120,4220,3.433333,0.083333,5,5,0,0,`
pub const good_house = "3,house,good,6340,6580,5.283333,0.200000,12,12,0,0,"

// The machine starts with the usual plan in plan.csv.
pub fn with_tool(scene: fn()) {
  scenarios.run(main, autostart: false, files: [("plan.csv", usual_plan)], scene)
}

// For a test that provides its own ports.
pub fn run_main() -> u8 { main() }

// Returns a plan of trials from 1 on, whose pictures have these counts of frames.
pub fn plan_of(frames: [Int]) -> Text {
  var text = "trial,frames,picture\n"
  for at, count in frames {
    text.add("{at + 1},{count},{["face", "toy", "house", "ball"][at]}\n")
  }

  text
}

// Returns the recording that `simulate` makes of this plan, which it leaves in plan.csv.
pub fn simulated(plan: Str, options: Str) -> List<u8> {
  write_file("plan.csv", plan)
  process = start_command("simulate plan.csv {options}")
  expect process.wait_for_exit(1m) == 0
  process.stdout_bytes()
}

// Returns what `decode` answers by this plan, which it leaves in plan.csv. The answer has to be the
// same from a pipe as from a file, which is named session.
pub fn decoded(plan: Str, recording: [u8], options: Str = "") -> CommandResult {
  write_file("plan.csv", plan)
  write_file("session", recording)
  result = run_command("decode plan.csv session {options}")
  expect run_command("decode plan.csv - {options}", input: recording)
    == CommandResult { ..result, stderr: result.stderr.replace("session:", "-:") }
  result
}

pub fn rows_of(report: CommandResult) -> List<Text> {
  report.stdout.lines()[1..].map(row => "{row}")
}

pub fn printed(lines: [Str], exit_code: Int = 0, stderr: Str = "") -> CommandResult {
  CommandResult { exit_code, stdout: lines.join("\n") + "\n", stderr }
}

pub fn refusal(message: Str) -> CommandResult {
  CommandResult { exit_code: 2, stderr: "flashmark: {message}\n" }
}
