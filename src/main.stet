// The command line. Only this module opens or writes anything.
import cli
import io
import system
import ./bursts
import ./channels { Channel, ChannelCount, ChannelNumber }
import ./code { TrialNumber }
import ./decoder { Decoder }
import ./display { Mishaps, RestFrames }
import ./edges { MinStep }
import ./ledger { Fault }
import ./plan { Plan }
import ./pulser { Pulser }
import ./recording { Recording }
import ./report { Report }
import ./sensor { Conditions, Percent, Sensor }
import ./sieve { Sieve }
import ./timebase { RefreshRate, SampleRate, Timebase }
import ./triggers

// Finds when each picture reached the screen, from a light sensor taped over a blinking patch.
type Command =
  | decode(plan: cli.File, recording: cli.FileOrDash, Decode)  // list onsets, durations and faults
  | pattern(plan: cli.File)  // print what the patch should blink for each trial
  | simulate(plan: cli.File, Simulate)  // write a simulated recording to standard output

data Decode {
  rate: SampleRate?,  // samples per second in each channel, which a raw recording needs
  refresh: RefreshRate = 60,  // the display's frames per second
  min_step: MinStep = 200,  // a change in the reading has to be larger than this to be a blink
  channels: ChannelCount?,  // how many channels a raw recording interleaves, if it's more than 1
  sensor: ChannelNumber = 1,  // the sensor's channel, counting from 1
  invert: Bool,  // more light is a smaller number, on the sensor's channel
  trigger: ChannelNumber?,  // the channel that pulses when each picture is requested
  trigger_level: i16 = 10_000,  // a pulse is at or above this
  allow: List<Fault>,  // a picture with this fault can still be good, if it has its planned frames
} where trigger != sensor, "--sensor and --trigger have to be different channels"

data Simulate {
  rate: SampleRate,                 // the sensor's samples per second
  refresh: RefreshRate = 60,        // the display's frames per second
  rest: RestFrames = 60,            // dark frames between trials
  flicker: Percent = 30,            // how deep the backlight's flicker is, in percent
  flicker_hz: u16 = 200,            // how fast it is
  fade: Percent = 40,               // how deep the slow fades are, in percent
  noise: u16 = 100,                 // the most that noise changes a sample by
  response: Duration = 0s,          // the pixels' time constant, such as 2ms
  seed: u32 = 1,                    // chooses the noise
  lag: Duration?,                   // add a trigger channel that pulses this long before each onset
  drop: List<(TrialNumber, Size)>,  // hold this frame of a picture for one more refresh
  skip: List<(TrialNumber, Size)>,  // leave out this frame of a picture
  smudge: List<TrialNumber>,        // hide a part of this trial's marker from the sensor
}

Command is cli.Cli
Decode is cli.Cli { allow as "--allow FAULT" }

Simulate is cli.Cli {
  drop as "--drop TRIAL=FRAME", skip as "--skip TRIAL=FRAME", smudge as "--smudge TRIAL"
}

// Each case holds the message for the user.
type Failure = bad_input(Text) | lost_output(Text)

fn read_plan(file: cli.File) -> Plan {
  text = io.read_text(file.path()) catch e { fail Failure.bad_input("{e.unquoted()}") }
  Plan.parse(text) catch e { fail Failure.bad_input("{file.text()}: {e}") }
}

fn choose_timebase(rate: SampleRate, refresh: RefreshRate, rate_name: Str = "--rate") -> Timebase {
  Timebase.checked(rate, refresh) else fail Failure.bad_input(
    "{rate_name} has to be at least {timebase.min_samples_per_frame} times --refresh"
  )
}

fn choose_channel(source: Recording, number: ChannelNumber, is_inverted: Bool) -> Channel {
  Channel.checked(number, source.format.channels, is_inverted) else fail Failure.bad_input(
    "there's no channel {number}, as the recording has only {source.format.channels}"
  )
}

fn fill(edit source: Recording) -> Bool {
  source.fill() catch e { fail Failure.bad_input("{e.unquoted()}") }
}

fn open_recording(file: cli.FileOrDash, options: Decode) -> Recording {
  Recording.open(io.reader_or_stdin(file.path()), options.rate, options.channels) catch e {
    fail Failure.bad_input(match e {
      recording.Unusable(unusable) => "{file.text()}: {unusable.reason}"
      io.Error(error) => "{error.unquoted()}"
    })
  }
}

fn print_rows(edit rows: Report) {
  text = rows.take_text()
  if text.is_empty() { return }
  io.write_stdout(text) catch e { fail Failure.lost_output("{e.unquoted()}") }
}

// Returns whether every trial was good. Each row is printed as soon as its trial is over.
fn decode_recording(take plan: Plan, file: cli.FileOrDash, options: Decode) -> Bool {
  // The answer is about a report that lists every planned trial, and has been printed to its end.
  claim if succeeds { last Report.is_all_good returned answer and result == answer }
  claim before Report.is_all_good(rows) { rows.lists_all(plan) and not rows.sheet.has_text }
  claim if succeeds {
    io.printed() == Report.take_text.calls.flat_map(call => (call.result else "").bytes)
  }

  // Every sighting but faint blinks gets a row, even one that the end of the recording cut off.
  claim if succeeds {
    Decoder.take_unfinished.calls.size == 1
      and Sieve.admit.calls.size
        == bursts.BurstReader.push.calls.count(call => call.result is some(some(_)))
          + Decoder.take_unfinished.calls.count(call => call.result is some(some(_)))
      and Report.add.calls.size == Sieve.admit.calls.count(call => call.result is some(true))
  }

  // A recording is found to end badly just when it does, and then there's no answer.
  claim never uses files except [files.read]
  claim if succeeds { open_recording returned _ and Recording.finish returned none }
  claim every open_recording returned opened {
    every contents: List<u8> {
      if io.holds(opened.input.name, contents) {
        every Recording.finish returned ending { ending == opened.bad_ending(contents.size) }
      }
    }
  }

  var source = open_recording(file, options)
  spec unread = source
  rate_name = if options.rate is none { "the header's rate" } else { "--rate" }
  timing = choose_timebase(source.format.rate, options.refresh, rate_name)
  light = choose_channel(source, options.sensor, options.invert)
  pulses = options.trigger.map(number => choose_channel(source, number, is_inverted: false))
  var stream = Decoder.new(timing, options.min_step)
  var rows = Report.new(plan, timing, pulses.map(_ => options.trigger_level), options.allow)
  while fill(edit source) {
    invariant io.printed() == Report.take_text.calls.flat_map(call => (call.result else "").bytes)
    invariant Sieve.admit.calls.size
      == bursts.BurstReader.push.calls.count(call => call.result is some(some(_)))
    invariant Report.add.calls.size == Sieve.admit.calls.count(call => call.result is some(true))
    invariant source.input.end == system.no_limit
    invariant source.input.name == unread.input.name
    invariant every contents: List<u8> {
      if io.holds(source.input.name, contents) {
        source.input.position() <= contents.size
          and source.bad_ending(contents.size) == unread.bad_ending(contents.size)
      }
    }

    sets = source.sets()
    if pulses is some(channel) { rows.feed_triggers(channel.pick(sets), stream.awaited()) }
    stream.feed(
      if light.is_whole_recording() { sets } else { light.pick(sets)[..] },
      sighting => rows.add(sighting),
    )
    source.skip_sets()
    print_rows(edit rows)
  }

  bad_ending = source.finish() catch e { fail Failure.bad_input("{e.unquoted()}") }
  if stream.finish() is some(sighting) { rows.add(sighting) }
  rows.add_missing()
  print_rows(edit rows)
  io.print_error(rows.summary())
  if bad_ending is some(ending) {
    fail Failure.bad_input("{file.text()}: the recording ends {ending.place}")
  }

  rows.is_all_good()
}

fn patch_text(is_light: Bool) -> Str {
  if is_light { "#" } else { "." }
}

fn print_pattern(plan: Plan) {
  io.with_stdout(add => {
    add("trial,marker,picture\n")
    for planned in plan.trials {
      add("{planned.trial},")
      for is_light in code.marker_frames(planned.trial) { add(patch_text(is_light)) }
      add(",")
      for frame in 0..planned.frames {
        add(patch_text(code.is_light_in_picture(frame, planned.frames)))
      }

      add("\n")
    }
  }) catch e {
    fail Failure.lost_output("{e.unquoted()}")
  }
}

fn simulate_session(plan: Plan, options: Simulate) {
  Simulate { flicker, flicker_hz, fade, noise, response, seed, .. } = options
  conditions = Conditions { flicker, flicker_hz, fade, noise, response, seed }
  mishaps = Mishaps { drops: options.drop, skips: options.skip, smudges: options.smudge }
  if mishaps.misfit(plan) is some(reason) { fail Failure.bad_input(reason) }

  timing = choose_timebase(options.rate, options.refresh)
  var light_sensor = Sensor.new(timing, conditions)
  var trigger_line = options.lag.map(lag => {
    Pulser.checked(timing, lag)
      else fail Failure.bad_input("--lag has to be from 0 to {triggers.frames_before} frames")
  })

  if Terminal.is_terminal(:output) {
    fail Failure.bad_input("a recording isn't text, so send it to a file or a pipe")
  }

  var samples = List<u8>()
  io.with_stdout(
    add => display.show_session(plan, mishaps, options.rest, (is_light, frames_to_onset) => {
      samples.clear()
      light_sensor.record_frame(is_light, edit samples)
      if edit trigger_line is some(line) { samples = line.record_beside(samples, frames_to_onset) }
      add(samples)
    })
  ) catch e {
    fail Failure.lost_output("{e.unquoted()}")
  }
}

fn run(command: Command) -> u8 {
  match command {
    :decode(file, recorded, options) => {
      if not decode_recording(read_plan(file), recorded, options) { return 1 }
    }
    :pattern(file) => print_pattern(read_plan(file))
    :simulate(file, options) => simulate_session(read_plan(file), options)
  }

  0
}

fn report_error(exit_code: u8, message: Str) -> u8 {
  io.report(exit_code, "flashmark: {system.unquoted_line(message)}")
}

fn main() -> u8 {
  // `decode` exits with 0 or 1 only after a whole report, and with 0 only if all of it was good.
  claim cli.read called
  claim every cli.read<Command> returned command {
    if command is :decode(_, _, _) {
      (result == 0) == (decode_recording returned true)
        and (result == 1) == (decode_recording returned false)
    }
  }

  command = cli.read<Command>("flashmark") catch e { return cli.report(e) }
  run(command) catch failure {
    match failure {
      :bad_input(message) => report_error(2, message)
      :lost_output(message) => report_error(3, "the output is incomplete: {message}")
    }
  }
}
