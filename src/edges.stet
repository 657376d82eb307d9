// Finds the samples at which the patch changed, in a recording that arrives in pieces.
//
// The filtered level says reliably that the patch has changed, but says it late and only to the
// nearest block. So each change is then located in the raw samples that led up to it.
//
// The finder is between bursts, in a light run or in a dark one. A dark run is a *lull* once it
// rounds to 5 frames, as a marker's pause and the rest after a picture do. Stray light would spoil
// the slicer's threshold, so the climb corrects that for a fall, and the gauge for the rise after a
// lull. The meter only looks on.
import ./climb { Climb }
import ./code
import ./crossing { is_clean_step, locate_step, reach_of }
import ./filter { Level }
import ./gauge { Gauge }
import ./measures { Measures }
import ./meter { Meter, Rise }
import ./samples { Reading }
import ./signal { Signal }
import ./slicer { Slicer }
import ./timebase { Timebase }

pub type MinStep = Reading where 1 <= it <= 65_535

// An edge has the position of the first sample at the new level, counting from 0. Each burst of
// blinks begins with a rise, alternates, and ends with `silence` once a run has been too long.
pub type Change = rise(Size) | fall(Size) | silence

// `ended` is about the run that the change ends. It's blank for a burst's first rise.
pub data Event { change: Change, ended: Measures = Measures {} }

const any_reach: u16 = 65_535

pub type EdgeFinder {
  pub readonly signal: Signal,
  min_step: slicer.Step,
  silence_samples: Int,
  lull_samples: Int,
  slicer: Slicer,
  climb: Climb,
  gauge: Gauge = Gauge.new(),
  meter: Meter,
  last_edge: Size = 0,
  reach: u16 = any_reach,  // How far the samples around that edge were from its threshold.
  is_in_lull: Bool = false,
}
  // Between bursts, nothing is left of how bright the last one was.
  claim @slicer.min_step == @min_step and if @slicer.is_resting { @reach == any_reach }

pub fn EdgeFinder.new(timebase: Timebase, min_step: MinStep) -> EdgeFinder {
  signal = Signal.new(timebase)
  min_level = signal.filter.level_of(min_step)
  EdgeFinder {
    signal,
    min_step: min_level,
    silence_samples: timebase.samples_in(code.silence_frames),
    lull_samples: timebase.samples_in(2 * code.short_rest_frames - 1) / 2,
    slicer: Slicer.new(min_level, 0),
    climb: Climb.new(timebase),
    meter: Meter.new(timebase),
  }
}

// How many of the latest samples an edge is looked for in. More would only let flicker move it, but
// a dim patch may not pass `min_step` until its edge has left the filter.
fn EdgeFinder.lookback(self) -> Int {
  if @slicer.is_dim { @signal.recent_samples() } else { @signal.filter.span() }
}

fn EdgeFinder.locate_edge(edit self, threshold: Level) -> Change {
  proved require not @slicer.is_resting

  // If the samples that are searched step cleanly, the edge is that step's position in the whole
  // recording.
  claim {
    first = max(@signal.now - @lookback(), old @last_edge + 1)
    behind = @signal.recording[2 * first..2 * @signal.now]
    every at in first..@signal.now {
      if is_clean_step(
        behind,
        i16(@signal.filter.floor_reading(threshold)),
        @slicer.is_light,
        at - first,
      ) {
        result == if @slicer.is_light { :rise(at) } else { :fall(at) }
      }
    }
  }

  // However noisy they are, it's in the recording and after the edge before.
  claim result is :rise(at) | :fall(at)
    and at == @last_edge
    and old @last_edge < at < @signal.recording.size / 2

  from = max(@signal.now - @lookback(), @last_edge + 1)
  window = @signal.between(from, @signal.now)
  reading = i16(@signal.filter.floor_reading(threshold))
  limit = replace(edit @reach, reach_of(window, reading))

  // Strays are rare, and the search is faster when it has no limit to apply.
  @last_edge = from
    + if @reach <= Int(limit) * 3 / 2 {
      locate_step(window, reading, @slicer.is_light, none)
    } else {
      locate_step(window, reading, @slicer.is_light, limit)
    }

  if @slicer.is_light { :rise(@last_edge) } else { :fall(@last_edge) }
}

// How many samples the current run has had.
inline fn EdgeFinder.run_age(self) -> Int { @signal.now - @last_edge }

// Returns what's been measured of the run that hasn't ended yet.
pub fn EdgeFinder.current_run(self) -> Measures {
  if @slicer.is_resting { return Measures {} }
  @meter.current_run(if @slicer.is_light { @slicer.peak } else { 0 })
}

// Waits for a new burst. Light that stays on is the room's and not the patch's, so this level
// becomes the new dark.
fn EdgeFinder.rest(edit self, level: Level) {
  @slicer = Slicer.new(@min_step, level)
  (@reach, @gauge, @is_in_lull) = (any_reach, Gauge.new(), false)
}

fn EdgeFinder.end_burst(edit self, level: Level) -> Event {
  ended = @current_run()
  @rest(@slicer.next_dark(level))
  Event { change: :silence, ended }
}

// Starts on the light run whose edge has just been located, and returns that rise for the meter.
inline fn EdgeFinder.begin_light_run(edit self, threshold: Level) -> Rise {
  @climb.begin_run(@signal.now)
  ends_lull = replace(edit @is_in_lull, false)
  Rise { at: @last_edge, dark: @slicer.previous_extreme, threshold, ends_lull }
}

inline fn EdgeFinder.await_burst(edit self, level: Level) -> Event? {
  if @signal.is_filling() {
    @rest(level)
    return none
  }

  threshold = try @slicer.push(level)
  change = @locate_edge(threshold)
  rise = @begin_light_run(threshold)
  @meter.begin_blink(@signal, rise)
  Event { change }
}

inline fn EdgeFinder.follow_light(edit self, level: Level) -> Event? {
  swing = @climb.swing_for_fall(@slicer.height(), @signal.now)
  if @slicer.push(level, swing) is some(threshold) {
    change = @locate_edge(threshold)
    @gauge.add(@slicer.last_swing)
    return Event { change, ended: @meter.end_light_run(@signal, @last_edge, @slicer.peak) }
  }

  @meter.follow_light(@signal)

  // The climb goes first, since a step in this very block puts off the silence.
  @climb.follow(@slicer.height(), @min_step, @signal.now)
  if @run_age() < @silence_samples or @climb.awaits_lead_in(@signal.now) { return none }
  @end_burst(level)
}

// The meter judges a blink by the gauge as that was at its fall. So at a lull, and at a rise, the
// meter goes before the gauge.
inline fn EdgeFinder.follow_dark(edit self, level: Level) -> Event? {
  // This comes before the slicer, since a rise in the block that makes a lull is timed as its end.
  if not @is_in_lull {
    @meter.follow_dark(@signal, level)
    if @run_age() >= @lull_samples {
      @is_in_lull = true
      @meter.note_lull(@signal, @gauge)
      @gauge.measure_at_lull()
    }
  }

  depth = -@slicer.height()
  swing = if @is_in_lull { @gauge.swing_for_rise(depth) } else { depth }
  if @slicer.push(level, swing) is some(threshold) {
    change = @locate_edge(threshold)
    rise = @begin_light_run(threshold)
    ended = @meter.end_dark_run(@signal, rise, @gauge)
    @gauge.add(@slicer.last_swing)
    return Event { change, ended }
  }

  if @run_age() < @silence_samples { return none }
  @end_burst(level)
}

// Takes the filter's next level, and returns the change that it shows.
inline fn EdgeFinder.take_level(edit self, level: Level) -> Event? {
  if @slicer.is_resting {
    @await_burst(level)
  } else if @slicer.is_light {
    @follow_light(level)
  } else {
    @follow_dark(level)
  }
}

// Takes the next bytes of the recording, which may end anywhere, and appends what they show.
pub simd fn EdgeFinder.feed(edit self, bytes: [u8], edit events: List<Event>) {
  claim @signal.recording == old @signal.recording + bytes

  // No whole block is left.
  claim @signal.kept_from + @signal.kept.size / 2 - @signal.now < @signal.filter.block_samples

  // Every edge that's located is passed on as it is, and no other.
  claim events.map(event => event.change).filter(change => change is not :silence)
    == (old events).map(event => event.change).filter(change => change is not :silence)
      + EdgeFinder.locate_edge.calls.filter_map(call => call.result)

  // The thresholds start again at a silence.
  claim if events.size > (old events).size and events.last()?.change is some(:silence) {
    @slicer.is_resting
  }

  // What's kept has a limit, which doesn't grow with the recording.
  claim @signal.kept.size < @signal.kept_limit()
    and @signal.kept_limit() == (old @signal).kept_limit()

  @signal.add(bytes)
  while @signal.has_block() {
    invariant events.map(event => event.change).filter(change => change is not :silence)
      == (old events).map(event => event.change).filter(change => change is not :silence)
        + EdgeFinder.locate_edge.calls.filter_map(call => call.result)

    level = @signal.next_level()
    if @take_level(level) is some(event) { events.push(event) }
  }

  @signal.forget_old()
}
