// Measures the runs between the edges that it's told of. Nothing here moves an edge.
//
// Few samples are kept, so each measure is taken as soon as its samples have come, and is held
// until its run ends.
import ./dips { Baseline, Dip }
import ./filter { Level }
import ./gauge { Gauge }
import ./measures { Evidence, Measures }
import ./sides { Sides }
import ./signal { Signal }
import ./timebase { Timebase }

// A rise, and the levels that it was found by.
pub data Rise { at: Size, dark: Level, threshold: Level, ends_lull: Bool }

pub type Meter {
  timebase: Timebase,
  run_start: Size = 0,
  noticed: Size = 0,  // When that edge was found.
  baseline: Baseline = Baseline {},
  sides: Sides = Sides.new(),

  // These are about the latest blink.
  rise_dip: Dip? = none,
  fall_dip: Dip? = none,
  is_mistimed: Bool = false,
}

pub fn Meter.new(timebase: Timebase) -> Meter { Meter { timebase } }

// Returns the measures of the current run so far, given its height.
pub inline fn Meter.current_run(self, height: Level) -> Measures {
  Measures {
    height,
    rise: Evidence { dip: @rise_dip, is_mistimed: @is_mistimed },
    fall: Evidence { dip: @fall_dip, is_mistimed: @is_mistimed },
  }
}

// Deep flicker and slow pixels can move a run's edges by enough to hide a dropped or skipped frame.
// So the filter times the run too, and has to come within 2/5 of a frame of its count. A run of one
// frame may be shorter, since it couldn't have had fewer. Slow flicker misleads the filter too, so
// a longer run's edges mustn't be that much too far apart either. Both times are in samples.
fn has_unclear_frames(by_edges: Int, by_filter: Int, timebase: Timebase) -> Bool {
  frames = timebase.frames_in(u32(by_edges))
  too_long = timebase.samples_in(5 * frames + 2)
  5 * by_filter >= too_long
    or (frames > 1
      and (5 * by_edges >= too_long or 5 * by_filter <= timebase.samples_in(5 * frames - 2)))
}

inline fn Meter.end_run(edit self, signal: Signal, edge: Size, height: Level) -> Measures {
  (by_edges, by_filter) = (edge - @run_start, signal.now - @noticed)
  (@run_start, @noticed) = (edge, signal.now)
  Measures {
    ..@current_run(height),
    has_unclear_frames: has_unclear_frames(by_edges, by_filter, @timebase),
  }
}

// Starts on a blink. Of the earlier ones, only what's known of the noise is kept.
pub inline fn Meter.begin_blink(edit self, signal: Signal, rise: Rise) {
  (@run_start, @noticed) = (rise.at, signal.now)
  (@rise_dip, @fall_dip, @is_mistimed) = (none, none, false)
  @baseline.dark = i32(signal.filter.floor_reading(rise.dark))
  @baseline.height = i32(signal.filter.ceil_reading(2 * (rise.threshold - rise.dark)))
  @sides.begin_blink(if rise.ends_lull { signal.level_at(rise.at - 1) } else { none })
}

// This is due when half a frame has passed, or at the fall if that's noticed sooner.
inline fn Meter.measure_rise_dip(edit self, signal: Signal) {
  end = min(@run_start + signal.half_frame, signal.now)
  @rise_dip = @baseline.dip_in(signal.between(@run_start, end))
}

pub inline fn Meter.follow_light(edit self, signal: Signal) {
  if @rise_dip is none and signal.now - @run_start >= signal.half_frame {
    @measure_rise_dip(signal)
  }
}

pub inline fn Meter.end_light_run(
  edit self,
  signal: Signal,
  fall: Size,
  height: Level,
) -> Measures {
  if @rise_dip is none { @measure_rise_dip(signal) }
  ended = @end_run(signal, fall, height)
  @fall_dip = @baseline.dip_in(signal.between(max(fall - signal.half_frame, 0), fall))
  @sides.note_fall(signal.level_at(fall))
  ended
}

// Takes each level of a dark run, until it ends or is a lull.
pub inline fn Meter.follow_dark(edit self, signal: Signal, level: Level) {
  @sides.follow_dark(level, is_settled: signal.now - @run_start >= signal.filter.span())
}

// Judges both edges of the blink before a lull. The baseline's noise is no use here: it's from
// before that blink, and counts from the slicer's dark, where the sides count from the darkest
// level.
pub inline fn Meter.note_lull(edit self, signal: Signal, gauge: Gauge) {
  darkest = Baseline { ..@baseline, dark: signal.filter.floor_reading(@sides.darkest) }
  @sides.note_lull(signal.filter.level_of(darkest.noise_in(signal.recent())))
  @is_mistimed = @sides.was_light_before_rise(gauge) or @sides.was_light_after_fall(gauge)
}

// If the dark was too short for a lull, the rise before it is judged here.
pub inline fn Meter.end_dark_run(edit self, signal: Signal, rise: Rise, gauge: Gauge) -> Measures {
  if not rise.ends_lull { @is_mistimed = @sides.was_light_before_rise(gauge) }
  is_long = signal.now - @run_start >= signal.recent_samples()
  ended = @end_run(signal, rise.at, height: 0)
  @begin_blink(signal, rise)
  if is_long { @baseline.noise = @baseline.noise_in(signal.recent()) }
  ended
}
