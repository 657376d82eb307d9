// Finds the samples at which the patch changed, in a recording that arrives in pieces.
//
// The filtered level says reliably that the patch has changed, but says it late and only to the
// nearest block. So each change is then located in the raw samples that led up to it.
import ./climb { Climb }
import ./code
import ./crossing { is_clean_step, locate_step, reach_of }
import ./dips { Baseline, Dip }
import ./filter { Level, max_level }
import ./gauge { Gauge }
import ./measures { Measures }
import ./samples { Reading }
import ./signal { Signal }
import ./slicer { Slicer }
import ./timebase { Timebase }

pub type MinStep = Reading where 1 <= it <= 65_535

// An edge has the position of the first sample at the new level, counting from 0. Each burst of
// blinks begins with a rise, alternates, and ends with `silence` once a run has been too long.
pub type Change = rise(Size) | fall(Size) | silence

// `ended` is about the run that the change ends. It's blank for a burst's first rise.
pub data Event { change: Change, ended: Measures = Measures {} }

const any_reach: u16 = 65_535

// The levels on the dark side of the latest blink's edges.
data Sides {
  before_rise: Level? = none,  // The sample before its rise, if that ended a lull.

  // The sample at its fall, or any later level that's brighter: a flash can lift the threshold so
  // far that the patch's next blink isn't found at all.
  after_fall: Level = 0,
  darkest: Level = max_level,  // Since the fall.
}

pub type EdgeFinder {
  timebase: Timebase,
  pub readonly signal: Signal,
  min_step: slicer.Step,
  silence_samples: Int,
  lull_samples: Int,  // The fewest in a marker's pause, or in the rest after a picture.
  slicer: Slicer,
  climb: Climb,
  last_edge: Size = 0,
  noticed: Size = 0,       // When that edge was found.
  reach: u16 = any_reach,  // How far the samples around that edge were from its threshold.
  baseline: Baseline = Baseline {},
  gauge: Gauge = Gauge.new(),
  sides: Sides = Sides {},
  measures: Measures = Measures {},
  is_in_lull: Bool = false,  // The current run is dark, and has lasted for `lull_samples`.
  lull_noise: Reading = 0,   // How far the samples went below the dark, in the latest lull.
  is_dip_due: Bool = false,  // The last edge was a rise, and its dip hasn't been reported.
}
  // Between bursts, nothing is left of how bright the last one was.
  claim @slicer.min_step == @min_step and if @slicer.is_resting { @reach == any_reach }

pub fn EdgeFinder.new(timebase: Timebase, min_step: MinStep) -> EdgeFinder {
  signal = Signal.new(timebase)
  min_level = signal.filter.level_of(min_step)
  EdgeFinder {
    timebase,
    signal,
    min_step: min_level,
    silence_samples: timebase.samples_in(code.silence_frames),
    lull_samples: timebase.samples_in(2 * code.short_rest_frames - 1) / 2,
    slicer: Slicer.new(min_level, 0),
    climb: Climb.new(timebase),
  }
}

// How many of the latest samples an edge is looked for in. More would only let flicker move it, but
// a dim patch may not pass `min_step` until its edge has left the filter.
fn EdgeFinder.lookback(self) -> Int {
  if @slicer.is_dim { @signal.recent_samples() } else { @signal.filter.span() }
}

fn EdgeFinder.locate_edge(edit self, threshold: Level) -> Change {
  proved require not @slicer.is_resting

  // If the samples that are searched step cleanly, the edge is that step's position in the whole
  // recording.
  claim {
    first = max(@signal.now - @lookback(), old @last_edge + 1)
    behind = @signal.recording[2 * first..2 * @signal.now]
    every at in first..@signal.now {
      if is_clean_step(
        behind,
        i16(@signal.filter.floor_reading(threshold)),
        @slicer.is_light,
        at - first,
      ) {
        result == if @slicer.is_light { :rise(at) } else { :fall(at) }
      }
    }
  }

  // However noisy they are, it's in the recording and after the edge before.
  claim result is :rise(at) | :fall(at)
    and at == @last_edge
    and old @last_edge < at < @signal.recording.size / 2

  from = max(@signal.now - @lookback(), @last_edge + 1)
  window = @signal.between(from, @signal.now)
  reading = i16(@signal.filter.floor_reading(threshold))
  limit = replace(edit @reach, reach_of(window, reading))

  // Strays are rare, and the search is faster when it has no limit to apply.
  @last_edge = from
    + if @reach <= Int(limit) * 3 / 2 {
      locate_step(window, reading, @slicer.is_light, none)
    } else {
      locate_step(window, reading, @slicer.is_light, limit)
    }

  if @slicer.is_light { :rise(@last_edge) } else { :fall(@last_edge) }
}

// Deep flicker and slow pixels can move a run's edges by enough to hide a dropped or skipped frame.
// So the filter times the run too, and has to come within 2/5 of a frame of its count. A run of one
// frame may be shorter, since it couldn't have had fewer. Slow flicker misleads the filter too, so
// a longer run's edges mustn't be that much too far apart either.
fn EdgeFinder.has_unclear_frames(self, start: Size) -> Bool {
  frames = @timebase.frames_in(u32(@last_edge - start))
  (by_filter, by_edges) = (5 * (@signal.now - @noticed), 5 * (@last_edge - start))
  too_long = @timebase.samples_in(5 * frames + 2)
  by_filter >= too_long
    or (frames > 1 and (by_edges >= too_long or by_filter <= @timebase.samples_in(5 * frames - 2)))
}

// Sets the baseline for the blink that has just crossed this threshold.
inline fn EdgeFinder.begin_blink(edit self, threshold: Level, dark_since: Size?) {
  dark = @slicer.previous_extreme
  @baseline.dark = i32(@signal.filter.floor_reading(dark))
  @baseline.height = i32(@signal.filter.ceil_reading(2 * (threshold - dark)))
  if dark_since is some(start) and start <= @signal.now - @signal.recent_samples() {
    @baseline.noise = @baseline.noise_in(@signal.recent())
  }

  @is_dip_due = true
}

inline fn EdgeFinder.dip_in(self, from: Int, to: Int) -> Dip {
  @baseline.dip_in(@signal.between(from, to))
}

// This is due when half a frame has passed, or at the fall if that's noticed sooner.
inline fn EdgeFinder.dip_after_rise(edit self) -> Dip {
  @is_dip_due = false
  @dip_in(@last_edge, min(@last_edge + @signal.half_frame, @signal.now))
}

inline fn EdgeFinder.note_edge(edit self) {
  if @slicer.is_light {
    @sides = Sides {
      before_rise: if @is_in_lull { @signal.level_at(@last_edge - 1) } else { none },
    }
  } else {
    @sides.after_fall = @signal.level_at(@last_edge)
  }

  @is_in_lull = false
  @climb.begin_run(@signal.now)
}

// Whether the patch was light at this level, beyond what noise could make of the dark.
inline fn EdgeFinder.was_light_at(self, level: Level) -> Bool {
  @gauge.is_light(level - @sides.darkest - @signal.filter.level_of(2 * @lull_noise))
}

// A flash lifts the threshold, so an edge can be found where the patch is light on both sides. That
// only shows beside the dark that follows, since the flash may have lit the dark before.
inline fn EdgeFinder.is_rise_mistimed(self) -> Bool {
  @sides.before_rise is some(level) and @was_light_at(level)
}

// Follows a dark run until it's a lull. Then returns whether the blink before it was mistimed.
inline fn EdgeFinder.watch_dark(edit self, level: Level) -> Bool {
  age = @signal.now - @last_edge
  @sides.darkest = min(@sides.darkest, level)
  if age >= @signal.filter.span() { @sides.after_fall = max(@sides.after_fall, level) }
  if age < @lull_samples { return false }

  lull = Baseline { ..@baseline, dark: @signal.filter.floor_reading(@sides.darkest) }
  @lull_noise = lull.noise_in(@signal.recent())
  is_mistimed = @is_rise_mistimed() or @was_light_at(@sides.after_fall)
  (@is_in_lull, @sides) = (true, Sides {})
  @gauge.measure_at_lull()
  is_mistimed
}

// The most of the current swing that's taken to be the patch's.
inline fn EdgeFinder.patch_swing(self) -> Level {
  if @is_in_lull { return @gauge.swing_for_rise(-@slicer.height()) }
  if @slicer.is_light { @climb.swing_for_fall(@slicer.height(), @signal.now) } else { max_level }
}

inline fn EdgeFinder.has_gone_silent(self) -> Bool {
  @signal.now - @last_edge >= @silence_samples and not @climb.awaits_lead_in(@signal.now)
}

// Waits for a new burst. Light that stays on is the room's and not the patch's, so this level
// becomes the new dark.
fn EdgeFinder.rest(edit self, level: Level) {
  @slicer = Slicer.new(@min_step, level)
  (@reach, @measures) = (any_reach, Measures {})
  @climb.begin_run(@signal.now)
  (@gauge, @sides, @is_in_lull) = (Gauge.new(), Sides {}, false)
}

// Takes the next bytes of the recording, which may end anywhere, and appends what they show.
pub simd fn EdgeFinder.feed(edit self, bytes: [u8], edit events: List<Event>) {
  claim @signal.recording == old @signal.recording + bytes

  // No whole block is left.
  claim @signal.kept_from + @signal.kept.size / 2 - @signal.now < @signal.filter.block_samples

  // Every edge that's located is passed on as it is, and no other.
  claim events.map(event => event.change).filter(change => change is not :silence)
    == (old events).map(event => event.change).filter(change => change is not :silence)
      + EdgeFinder.locate_edge.calls.filter_map(call => call.result)

  // The thresholds start again at a silence.
  claim if events.size > (old events).size and events.last()?.change is some(:silence) {
    @slicer.is_resting
  }

  // What's kept has a limit, which doesn't grow with the recording.
  claim @signal.kept.size < @signal.kept_limit()
    and @signal.kept_limit() == (old @signal).kept_limit()

  @signal.add(bytes)
  while @signal.has_block() {
    invariant events.map(event => event.change).filter(change => change is not :silence)
      == (old events).map(event => event.change).filter(change => change is not :silence)
        + EdgeFinder.locate_edge.calls.filter_map(call => call.result)

    level = @signal.next_level()
    was_resting = @slicer.is_resting
    if not (was_resting or @slicer.is_light or @is_in_lull) and @watch_dark(level) {
      (@measures.rise.is_mistimed, @measures.fall.is_mistimed) = (true, true)
    }

    if @signal.is_filling() {
      @rest(level)
    } else if @slicer.push(level, @patch_swing()) is some(threshold) {
      if @is_dip_due { @measures.rise.dip = @dip_after_rise() }
      if @slicer.is_light and @is_rise_mistimed() {
        (@measures.rise.is_mistimed, @measures.fall.is_mistimed) = (true, true)
      }

      if not was_resting { @gauge.add(@slicer.last_swing) }
      run_start: Size? = if was_resting { none } else { @last_edge }
      edge = @locate_edge(threshold)
      has_unclear_frames = run_start is some(start) and @has_unclear_frames(start)
      height: Level = if @slicer.is_light { 0 } else { @slicer.peak }
      events.push(Event {
        change: edge,
        ended: Measures { ..@measures, height, has_unclear_frames },
      })

      @noticed = @signal.now
      if @slicer.is_light {
        @measures = Measures {}
        @begin_blink(threshold, run_start)
      } else {
        @measures.fall.dip = @dip_in(max(@last_edge - @signal.half_frame, 0), @last_edge)
      }

      @note_edge()
    } else if not was_resting {
      if @slicer.is_light { @climb.follow(@slicer.height(), @min_step, @signal.now) }
      if @is_dip_due {
        if @signal.now - @last_edge >= @signal.half_frame { @measures.rise.dip = @dip_after_rise() }
      } else if @has_gone_silent() {
        events.push(Event { change: :silence, ended: @current_run() })
        @rest(@slicer.next_dark(level))
      }
    }
  }

  @signal.forget_old()
}

// Returns what's been measured of the run that hasn't ended yet.
pub fn EdgeFinder.current_run(self) -> Measures {
  Measures { ..@measures, height: if @slicer.is_light { @slicer.peak } else { 0 } }
}
