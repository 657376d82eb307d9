// The command line. Only this module reads and writes anything.
import cli
import io
import system
import ./code
import ./plan { Plan }

// Finds when each picture reached the screen, from a light sensor taped over a blinking patch.
type Command =
  | pattern(plan: cli.File)  // print what the patch should blink for each trial

Command is cli.Cli

// Each case holds the message for the user.
type Failure = bad_input(Text) | lost_output(Text)

fn read_plan(file: cli.File) -> Plan {
  text = io.read_text(file.path()) catch e { fail Failure.bad_input("{e.unquoted()}") }
  Plan.parse(text) catch e { fail Failure.bad_input("{file.text()}: {e}") }
}

fn patch_text(is_light: Bool) -> Str {
  if is_light { "#" } else { "." }
}

fn print_pattern(plan: Plan) {
  io.with_stdout(add => {
    add("trial,marker,picture\n")
    for planned in plan.trials {
      add("{planned.trial},")
      for is_light in code.marker_frames(planned.trial) { add(patch_text(is_light)) }
      add(",")
      for frame in 0..planned.frames {
        add(patch_text(code.is_light_in_picture(frame, planned.frames)))
      }

      add("\n")
    }
  }) catch e {
    fail Failure.lost_output("{e.unquoted()}")
  }
}

fn run(command: Command) -> u8 {
  match command {
    :pattern(file) => print_pattern(read_plan(file))
  }

  0
}

fn report_error(exit_code: u8, message: Str) -> u8 {
  io.report(exit_code, "flashmark: {system.unquoted_line(message)}")
}

fn main() -> u8 {
  command = cli.read<Command>("flashmark") catch e { return cli.report(e) }
  run(command) catch failure {
    match failure {
      :bad_input(message) => report_error(2, message)
      :lost_output(message) => report_error(3, "the output is incomplete: {message}")
    }
  }
}
