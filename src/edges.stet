// Finds the samples at which the patch changed, in a recording that arrives in pieces.
//
// The filtered level says reliably that the patch has changed, but says it late and only to the
// nearest block. So each change is then located in the raw samples that led up to it.
import ./climb { Climb }
import ./code
import ./dips { Baseline, Dip }
import ./filter { Filter, Level, max_level }
import ./gauge { Gauge }
import ./measures { Measures }
import ./samples { Reading, sample_at }
import ./slicer { Slicer }
import ./timebase { Timebase }

pub type MinStep = Reading where 1 <= it <= 65_535

// An edge has the position of the first sample at the new level, counting from 0. Each burst of
// blinks begins with a rise, alternates, and ends with `silence` once a run has been too long.
pub type Change = rise(Size) | fall(Size) | silence

// `ended` is about the run that the change ends. It's blank for a burst's first rise.
pub data Event { change: Change, ended: Measures = Measures {} }

const any_reach: u16 = 65_535

// A dim patch may not pass `min_step` until its edge has left the filter, so that edge is looked
// for this many of the filter's spans back.
const dim_spans = 3

// The levels on the dark side of the latest blink's edges.
data Sides {
  before_rise: Level? = none,  // The sample before its rise, if that ended a lull.

  // The sample at its fall, or any later level that's brighter: a flash can lift the threshold so
  // far that the patch's next blink isn't found at all.
  after_fall: Level = 0,
  darkest: Level = max_level,  // Since the fall.
}

pub type EdgeFinder {
  timebase: Timebase,
  filter: Filter,
  min_step: slicer.Step,
  silence_samples: Int,
  lull_samples: Int,  // The fewest in a marker's pause, or in the rest after a picture.
  half_frame: Size,   // The fewest samples that count as a frame.
  slicer: Slicer,
  climb: Climb,
  filtered: Size = 0,  // How many samples have been through the filter.
  last_edge: Size = 0,
  noticed: Size = 0,       // What `filtered` was when that edge was found.
  reach: u16 = any_reach,  // How far the samples around that edge were from its threshold.
  baseline: Baseline = Baseline {},
  gauge: Gauge = Gauge.new(),
  sides: Sides = Sides {},
  measures: Measures = Measures {},
  is_in_lull: Bool = false,  // The current run is dark, and has lasted for `lull_samples`.
  lull_noise: Reading = 0,   // How far the samples went below the dark, in the latest lull.
  is_dip_due: Bool = false,  // The last edge was a rise, and its dip hasn't been reported.

  // The samples that an edge or its dip may yet be found in, and then the start of a block.
  kept: List<u8> = [],
  pub readonly kept_from: Size = 0,

  pub readonly recording: ProofOnly<List<u8>> = proof_only([]),  // Every byte so far.
}
  claim 2 * @kept_from <= 2 * @filtered <= @recording.size and @kept == @recording[2 * @kept_from..]

  // Between bursts, nothing is left of how bright the last one was.
  claim @slicer.min_step == @min_step and if @slicer.is_resting { @reach == any_reach }

pub fn EdgeFinder.new(timebase: Timebase, min_step: MinStep) -> EdgeFinder {
  low_pass = Filter.new(timebase)
  EdgeFinder {
    timebase,
    filter: low_pass,
    min_step: low_pass.level_of(min_step),
    silence_samples: timebase.samples_in(code.silence_frames),
    lull_samples: timebase.samples_in(2 * code.short_rest_frames - 1) / 2,
    half_frame: timebase.half_frame(),
    slicer: Slicer.new(low_pass.level_of(min_step), 0),
    climb: Climb.new(timebase),
  }
}

// Whether the samples from `step` on, and only those, are on the new side of the threshold.
spec fn is_clean_step(window: [u8], threshold: i16, is_rising: Bool, step: Int) -> Bool {
  every index in 0..window.size / 2 {
    ((sample_at(window, index) > threshold) == is_rising) == (index >= step)
  }
}

// Returns where the samples step across the threshold: the split that puts the most weight on the
// right side of it. A stray sample or a dip of the backlight is outweighed by its neighbors, since
// none counts as further from the threshold than `reach`.
inline fn locate_step(window: [u8], threshold: i16, is_rising: Bool, reach: u16?) -> Size {
  require window.size >= 2
  claim result < window.size / 2
  claim every step in 0..window.size / 2 {
    if is_clean_step(window, threshold, is_rising, step) { result == step }
  }

  // Everything is doubled, so that the threshold lies between two readings and none ties with it.
  toward_new = if is_rising { 2 } else { -2 }
  offset = toward_new * threshold + toward_new / 2
  var sum = 0, lowest = 0, split: Size = 0
  for index in 1..window.size / 2 {
    // The sum falls with each sample before a clean step, and rises with each one after it.
    invariant lowest <= sum and every step in 0..window.size / 2 {
      if is_clean_step(window, threshold, is_rising, step) {
        split == min(step, index - 1) and (index - 1 > step or sum == lowest)
      }
    }

    weight = toward_new * sample_at(window, index - 1) - offset
    sum += if reach is some(most) {
      weight.clamp(-2 * Int(most) - 1, 2 * Int(most) + 1)
    } else {
      weight
    }

    if sum < lowest { (lowest, split) = (sum, index) }
  }

  split
}

// Returns how far the furthest sample is from the threshold.
fn reach_of(window: [u8], threshold: i16) -> u16 {
  var low = threshold, high = threshold
  for index in 0..window.size / 2 {
    (low, high) = (min(low, sample_at(window, index)), max(high, sample_at(window, index)))
  }

  u16(max(Int(high) - threshold, Int(threshold) - low))
}

// How many of the latest samples an edge is looked for in. More would only let flicker move it.
fn EdgeFinder.lookback(self) -> Int {
  @filter.span() * if @slicer.is_dim { dim_spans } else { 1 }
}

fn EdgeFinder.locate_edge(edit self, threshold: Level) -> Change {
  proved require not @slicer.is_resting

  // If the samples that are searched step cleanly, the edge is that step's position in the whole
  // recording.
  claim {
    first = max(@filtered - @lookback(), old @last_edge + 1)
    behind = @recording[2 * first..2 * @filtered]
    every at in first..@filtered {
      if is_clean_step(
        behind,
        i16(@filter.floor_reading(threshold)),
        @slicer.is_light,
        at - first,
      ) {
        result == if @slicer.is_light { :rise(at) } else { :fall(at) }
      }
    }
  }

  // However noisy they are, it's in the recording and after the edge before.
  claim result is :rise(at) | :fall(at)
    and at == @last_edge
    and old @last_edge < at < @recording.size / 2

  from = max(@filtered - @lookback(), @last_edge + 1)
  window = @kept[2 * (from - @kept_from)..2 * (@filtered - @kept_from)]
  reading = i16(@filter.floor_reading(threshold))
  limit = replace(edit @reach, reach_of(window, reading))

  // Strays are rare, and the search is faster when it has no limit to apply.
  @last_edge = from
    + if @reach <= Int(limit) * 3 / 2 {
      locate_step(window, reading, @slicer.is_light, none)
    } else {
      locate_step(window, reading, @slicer.is_light, limit)
    }

  if @slicer.is_light { :rise(@last_edge) } else { :fall(@last_edge) }
}

// Deep flicker and slow pixels can move a run's edges by enough to hide a dropped or skipped frame.
// So the filter times the run too, and has to come within 2/5 of a frame of its count. A run of one
// frame may be shorter, since it couldn't have had fewer. Slow flicker misleads the filter too, so
// a longer run's edges mustn't be that much too far apart either.
fn EdgeFinder.has_unclear_frames(self, start: Size) -> Bool {
  frames = @timebase.frames_in(u32(@last_edge - start))
  (by_filter, by_edges) = (5 * (@filtered - @noticed), 5 * (@last_edge - start))
  too_long = @timebase.samples_in(5 * frames + 2)
  by_filter >= too_long
    or (frames > 1 and (by_edges >= too_long or by_filter <= @timebase.samples_in(5 * frames - 2)))
}

inline fn EdgeFinder.latest_spans(self) -> [u8] {
  @kept[2 * (@filtered - dim_spans * @filter.span() - @kept_from)..2 * (@filtered - @kept_from)]
}

// Sets the baseline for the blink that has just crossed this threshold.
inline fn EdgeFinder.begin_blink(edit self, threshold: Level, dark_since: Size?) {
  dark = @slicer.previous_extreme
  @baseline.dark = i32(@filter.floor_reading(dark))
  @baseline.height = i32(@filter.ceil_reading(2 * (threshold - dark)))
  if dark_since is some(start) and start <= @filtered - dim_spans * @filter.span() {
    @baseline.noise = @baseline.noise_in(@latest_spans())
  }

  @is_dip_due = true
}

inline fn EdgeFinder.dip_in(self, from: Int, to: Int) -> Dip {
  @baseline.dip_in(@kept[2 * (from - @kept_from)..2 * (to - @kept_from)])
}

// This is due when half a frame has passed, or at the fall if that's noticed sooner.
inline fn EdgeFinder.dip_after_rise(edit self) -> Dip {
  @is_dip_due = false
  @dip_in(@last_edge, min(@last_edge + @half_frame, @filtered))
}

inline fn EdgeFinder.level_at(self, at: Size) -> Level {
  @filter.level_of(sample_at(@kept, at - @kept_from))
}

inline fn EdgeFinder.note_edge(edit self) {
  if @slicer.is_light {
    @sides = Sides { before_rise: if @is_in_lull { @level_at(@last_edge - 1) } else { none } }
  } else {
    @sides.after_fall = @level_at(@last_edge)
  }

  @is_in_lull = false
  @climb.begin_run(@filtered)
}

// Whether the patch was light at this level, beyond what noise could make of the dark.
inline fn EdgeFinder.was_light_at(self, level: Level) -> Bool {
  @gauge.is_light(level - @sides.darkest - @filter.level_of(2 * @lull_noise))
}

// A flash lifts the threshold, so an edge can be found where the patch is light on both sides. That
// only shows beside the dark that follows, since the flash may have lit the dark before.
inline fn EdgeFinder.is_rise_mistimed(self) -> Bool {
  @sides.before_rise is some(level) and @was_light_at(level)
}

// Follows a dark run until it's a lull. Then returns whether the blink before it was mistimed.
inline fn EdgeFinder.watch_dark(edit self, level: Level) -> Bool {
  age = @filtered - @last_edge
  @sides.darkest = min(@sides.darkest, level)
  if age >= @filter.span() { @sides.after_fall = max(@sides.after_fall, level) }
  if age < @lull_samples { return false }

  lull = Baseline { ..@baseline, dark: @filter.floor_reading(@sides.darkest) }
  @lull_noise = lull.noise_in(@latest_spans())
  is_mistimed = @is_rise_mistimed() or @was_light_at(@sides.after_fall)
  (@is_in_lull, @sides) = (true, Sides {})
  @gauge.measure_at_lull()
  is_mistimed
}

// The most of the current swing that's taken to be the patch's.
inline fn EdgeFinder.patch_swing(self) -> Level {
  if @is_in_lull { return @gauge.swing_for_rise(-@slicer.height()) }
  if @slicer.is_light { @climb.swing_for_fall(@slicer.height(), @filtered) } else { max_level }
}

inline fn EdgeFinder.has_gone_silent(self) -> Bool {
  @filtered - @last_edge >= @silence_samples and not @climb.awaits_lead_in(@filtered)
}

// Waits for a new burst. Light that stays on is the room's and not the patch's, so this level
// becomes the new dark.
fn EdgeFinder.rest(edit self, level: Level) {
  @slicer = Slicer.new(@min_step, level)
  (@reach, @measures) = (any_reach, Measures {})
  @climb.begin_run(@filtered)
  (@gauge, @sides, @is_in_lull) = (Gauge.new(), Sides {}, false)
}

spec fn EdgeFinder.kept_limit(self) -> Int {
  2 * (dim_spans * @filter.span() + @half_frame + @filter.block_samples)
}

// Takes the next bytes of the recording, which may end anywhere, and appends what they show.
pub simd fn EdgeFinder.feed(edit self, bytes: [u8], edit events: List<Event>) {
  claim @recording == old @recording + bytes
  claim @kept_from + @kept.size / 2 - @filtered < @filter.block_samples  // No whole block is left.

  // Every edge that's located is passed on as it is, and no other.
  claim events.map(event => event.change).filter(change => change is not :silence)
    == (old events).map(event => event.change).filter(change => change is not :silence)
      + EdgeFinder.locate_edge.calls.filter_map(call => call.result)

  // The thresholds start again at a silence.
  claim if events.size > (old events).size and events.last()?.change is some(:silence) {
    @slicer.is_resting
  }

  // What's kept has a limit, which doesn't grow with the recording.
  claim @kept.size < @kept_limit() and @kept_limit() == (old self).kept_limit()

  @recording = proof_only(@recording + bytes)
  @kept.extend(bytes)
  block_bytes = 2 * @filter.block_samples
  span = @filter.span()
  var at = 2 * (@filtered - @kept_from)
  while at + block_bytes <= @kept.size {
    invariant at == 2 * (@filtered - @kept_from)
    invariant events.map(event => event.change).filter(change => change is not :silence)
      == (old events).map(event => event.change).filter(change => change is not :silence)
        + EdgeFinder.locate_edge.calls.filter_map(call => call.result)

    level = @filter.push(@kept[at..at + block_bytes])
    at += block_bytes
    @filtered += @filter.block_samples
    was_resting = @slicer.is_resting
    if not (was_resting or @slicer.is_light or @is_in_lull) and @watch_dark(level) {
      (@measures.rise.is_mistimed, @measures.fall.is_mistimed) = (true, true)
    }

    if @filtered <= span {
      @rest(level)  // The filter is still filling.
    } else if @slicer.push(level, @patch_swing()) is some(threshold) {
      if @is_dip_due { @measures.rise.dip = @dip_after_rise() }
      if @slicer.is_light and @is_rise_mistimed() {
        (@measures.rise.is_mistimed, @measures.fall.is_mistimed) = (true, true)
      }

      if not was_resting { @gauge.add(@slicer.last_swing) }
      run_start: Size? = if was_resting { none } else { @last_edge }
      edge = @locate_edge(threshold)
      has_unclear_frames = run_start is some(start) and @has_unclear_frames(start)
      height: Level = if @slicer.is_light { 0 } else { @slicer.peak }
      events.push(Event {
        change: edge,
        ended: Measures { ..@measures, height, has_unclear_frames },
      })

      @noticed = @filtered
      if @slicer.is_light {
        @measures = Measures {}
        @begin_blink(threshold, run_start)
      } else {
        @measures.fall.dip = @dip_in(max(@last_edge - @half_frame, 0), @last_edge)
      }

      @note_edge()
    } else if not was_resting {
      if @slicer.is_light { @climb.follow(@slicer.height(), @min_step, @filtered) }
      if @is_dip_due {
        if @filtered - @last_edge >= @half_frame { @measures.rise.dip = @dip_after_rise() }
      } else if @has_gone_silent() {
        events.push(Event { change: :silence, ended: @current_run() })
        @rest(@slicer.next_dark(level))
      }
    }
  }

  keep_from = max(@filtered - dim_spans * span - @half_frame, 0)
  @kept.remove_range(0, 2 * (keep_from - @kept_from))
  @kept_from = keep_from
}

// Returns what's been measured of the run that hasn't ended yet.
pub fn EdgeFinder.current_run(self) -> Measures {
  Measures { ..@measures, height: if @slicer.is_light { @slicer.peak } else { 0 } }
}
