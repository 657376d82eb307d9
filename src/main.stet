// The command line. Only this module reads and writes anything.
import cli
import io
import system
import ./code { TrialNumber }
import ./display { Mishaps, RestFrames }
import ./plan { Plan }
import ./sensor { Conditions, Percent, Sensor }
import ./timebase { RefreshRate, SampleRate, Timebase }

// Finds when each picture reached the screen, from a light sensor taped over a blinking patch.
type Command =
  | pattern(plan: cli.File)             // print what the patch should blink for each trial
  | simulate(plan: cli.File, Simulate)  // write a simulated recording to standard output

data Simulate {
  rate: SampleRate,                 // the sensor's samples per second
  refresh: RefreshRate = 60,        // the display's frames per second
  rest: RestFrames = 60,            // dark frames between trials
  flicker: Percent = 30,            // how deep the backlight's flicker is, in percent
  flicker_hz: u16 = 200,            // how fast it is
  fade: Percent = 40,               // how deep the slow fades are, in percent
  noise: u16 = 100,                 // the most that noise changes a sample by
  response: Duration = 0s,          // the pixels' time constant, such as 2ms
  seed: u32 = 1,                    // chooses the noise
  drop: List<(TrialNumber, Size)>,  // hold this frame of a picture for one more refresh
  skip: List<(TrialNumber, Size)>,  // leave out this frame of a picture
  smudge: List<TrialNumber>,        // hide a part of this trial's marker from the sensor
}

Command is cli.Cli

Simulate is cli.Cli {
  drop as "--drop TRIAL=FRAME", skip as "--skip TRIAL=FRAME", smudge as "--smudge TRIAL"
}

// Each case holds the message for the user.
type Failure = bad_input(Text) | lost_output(Text)

fn read_plan(file: cli.File) -> Plan {
  text = io.read_text(file.path()) catch e { fail Failure.bad_input("{e.unquoted()}") }
  Plan.parse(text) catch e { fail Failure.bad_input("{file.text()}: {e}") }
}

fn choose_timebase(rate: SampleRate, refresh: RefreshRate) -> Timebase {
  Timebase.checked(rate, refresh) else fail Failure.bad_input(
    "--rate has to be at least {timebase.min_samples_per_frame} times --refresh"
  )
}

fn patch_text(is_light: Bool) -> Str {
  if is_light { "#" } else { "." }
}

fn print_pattern(plan: Plan) {
  io.with_stdout(add => {
    add("trial,marker,picture\n")
    for planned in plan.trials {
      add("{planned.trial},")
      for is_light in code.marker_frames(planned.trial) { add(patch_text(is_light)) }
      add(",")
      for frame in 0..planned.frames {
        add(patch_text(code.is_light_in_picture(frame, planned.frames)))
      }

      add("\n")
    }
  }) catch e {
    fail Failure.lost_output("{e.unquoted()}")
  }
}

fn simulate_session(plan: Plan, options: Simulate) {
  Simulate { flicker, flicker_hz, fade, noise, response, seed, .. } = options
  conditions = Conditions { flicker, flicker_hz, fade, noise, response, seed }
  mishaps = Mishaps { drops: options.drop, skips: options.skip, smudges: options.smudge }
  if mishaps.misfit(plan) is some(reason) { fail Failure.bad_input(reason) }

  var light_sensor = Sensor.new(choose_timebase(options.rate, options.refresh), conditions)
  if Terminal.is_terminal(:output) {
    fail Failure.bad_input("a recording isn't text, so send it to a file or a pipe")
  }

  var samples = List<u8>()
  io.with_stdout(add => display.show_session(plan, mishaps, options.rest, is_light => {
    samples.clear()
    light_sensor.record_frame(is_light, edit samples)
    add(samples)
  })) catch e {
    fail Failure.lost_output("{e.unquoted()}")
  }
}

fn run(command: Command) -> u8 {
  match command {
    :pattern(file) => print_pattern(read_plan(file))
    :simulate(file, options) => simulate_session(read_plan(file), options)
  }

  0
}

fn report_error(exit_code: u8, message: Str) -> u8 {
  io.report(exit_code, "flashmark: {system.unquoted_line(message)}")
}

fn main() -> u8 {
  command = cli.read<Command>("flashmark") catch e { return cli.report(e) }
  run(command) catch failure {
    match failure {
      :bad_input(message) => report_error(2, message)
      :lost_output(message) => report_error(3, "the output is incomplete: {message}")
    }
  }
}
