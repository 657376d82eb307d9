// Finds the triggers on their channel, and the ones in a picture's window.
//
// A picture's row comes long after its onset, and any number of triggers can come in between. So
// what's kept is the window of the picture that's up, and what the next one's could reach back to.
import ./samples { sample_at }
import ./timebase { Timebase }

// A picture's window, around its onset.
pub const frames_before = 12
const frames_after = 4

// Its number is its place among all the recording's triggers, from 1.
pub data Trigger { number: Size, at: Size }

// What a picture's window holds.
pub type Pairing = no_trigger | single(Trigger) | many_triggers

// Whether the last sample is at or above the level, and directly follows half a frame below it.
spec fn ends_in_trigger(samples: [i16], level: i16, timebase: Timebase) -> Bool {
  sample = samples.last() else return false
  sample >= level and timebase.lasts_half_frames(low_run(samples[..samples.size - 1], level), 1)
}

// How many samples at the end are below the level.
spec fn low_run(samples: [i16], level: i16) -> Int {
  sample = samples.last() else return 0
  if sample < level { low_run(samples[..samples.size - 1], level) + 1 } else { 0 }
}

spec fn trigger_positions(samples: [i16], level: i16, timebase: Timebase) -> [Int] {
  if samples.is_empty() { return [] }
  earlier = trigger_positions(samples[..samples.size - 1], level, timebase)
  if ends_in_trigger(samples, level, timebase) { earlier + [samples.size - 1] } else { earlier }
}

spec fn is_in_window(at: Int, onset: Int, timebase: Timebase) -> Bool {
  -12 * timebase.rate * 1000 <= (at - onset) * timebase.refresh.units <= 4 * timebase.rate * 1000
}

fn window_has(onset: Size, at: Size, timebase: Timebase) -> Bool {
  claim result == is_in_window(at, onset, timebase)

  -timebase.samples_within(frames_before) <= at - onset <= timebase.samples_within(frames_after)
}

// The onsets that pictures may still be given out with.
pub data Awaited { current: Size? = none, earliest_new: Size = 0 }

pub fn Awaited.has(self, onset: Size) -> Bool { @current == onset or onset >= @earliest_new }

fn Awaited.needs(self, at: Size, timebase: Timebase) -> Bool {
  at >= @earliest_new - timebase.samples_within(frames_before)
    or (@current is some(onset) and window_has(onset, at, timebase))
}

pub type TriggerLine {
  pub readonly timebase: Timebase,
  level: i16,
  half_frame: Size,
  position: Size = 0,
  low_samples: Size = 0,  // How many of the latest were below the level.
  pub readonly count: Size = 0,
  kept: List<Trigger> = [],
  pub readonly awaited: Awaited = Awaited {},

  // Every sample and every trigger so far.
  samples: ProofOnly<List<i16>> = proof_only([]),
  all: ProofOnly<List<Trigger>> = proof_only([]),
}
  claim @half_frame == @timebase.half_frame()
  claim @position == @samples.size and @low_samples == low_run(@samples, @level)
  claim @all.map(trigger => Int(trigger.at)) == trigger_positions(@samples, @level, @timebase)
  claim @count == @all.size and every index, trigger in @all { trigger.number == index + 1 }

  // Nothing is forgotten that a picture may need.
  claim every onset: Size {
    if @awaited.has(onset) {
      in_window(@kept, onset, @timebase) == in_window(@all, onset, @timebase)
    }
  }

spec fn in_window(triggers: [Trigger], onset: Int, timebase: Timebase) -> [Trigger] {
  triggers.filter(trigger => is_in_window(trigger.at, onset, timebase))
}

// Those of all the triggers so far that are in this onset's window.
pub spec fn TriggerLine.window(self, onset: Int) -> [Trigger] { in_window(@all, onset, @timebase) }

pub fn TriggerLine.new(timebase: Timebase, level: i16) -> TriggerLine {
  TriggerLine { timebase, level, half_frame: timebase.half_frame() }
}

inline fn TriggerLine.push(edit self, sample: i16) {
  claim @samples == old @samples + [sample]

  if sample < @level {
    @low_samples += 1
  } else {
    if @low_samples >= @half_frame {
      @count += 1
      trigger = Trigger { number: @count, at: @position }
      @kept.push(trigger)
      @all = proof_only(@all + [trigger])
    }

    @low_samples = 0
  }

  @position += 1
  @samples = proof_only(@samples + [sample])
}

// Takes the bytes of the channel's next samples.
pub fn TriggerLine.feed(edit self, bytes: [u8]) {
  require bytes.size % 2 == 0
  claim @samples
    == old @samples + range_list(0, bytes.size / 2).map(index => sample_at(bytes, index))

  for index in 0..bytes.size / 2 { @push(sample_at(bytes, index)) }
}

pub fn TriggerLine.pair(self, onset: Size) -> Pairing {
  require @awaited.has(onset)
  claim match result {
    :no_trigger => @window(onset).is_empty()
    :single(trigger) => @window(onset) == [trigger]
    :many_triggers => @window(onset).size > 1
  }

  match @kept.filter(trigger => window_has(onset, trigger.at, @timebase)) {
    [] => :no_trigger
    [trigger] => :single(trigger)
    else => :many_triggers
  }
}

proof fn window_is_needed(triggers: [Trigger], awaited: Awaited, onset: Size, timebase: Timebase) {
  require awaited.has(onset)

  claim in_window(triggers.filter(trigger => awaited.needs(trigger.at, timebase)), onset, timebase)
    == in_window(triggers, onset, timebase)

  if not triggers.is_empty() {
    window_is_needed(triggers[..triggers.size - 1], awaited, onset, timebase)
  }
}

// Forgets the triggers that can't be in the window of any of these onsets.
pub fn TriggerLine.keep_only(edit self, awaited: Awaited) {
  require awaited.earliest_new >= @awaited.earliest_new
  require if awaited.current is some(onset) { @awaited.has(onset) }

  @awaited = awaited
  @kept = @kept.filter(trigger => awaited.needs(trigger.at, @timebase))
  prove every onset: Size {
    if awaited.has(onset) {
      in_window(@kept, onset, @timebase) == in_window(old @kept, onset, @timebase)
    }
  } by {
    window_is_needed(old @kept, awaited, onset, @timebase)
  }
}
