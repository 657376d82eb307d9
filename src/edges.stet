// Finds the samples at which the patch changed, in a recording that arrives in pieces.
//
// The filtered level says reliably that the patch has changed, but says it late and only to the
// nearest block. So each change is then located in the raw samples that the filter had just read.
import ./code
import ./filter { Filter, sample_at }
import ./slicer { Slicer }
import ./timebase { Timebase }

pub type MinStep = Int where 1 <= it <= 65_535

// An edge has the position of the first sample at the new level, counting from 0. Each burst of
// blinks begins with a rise, alternates, and ends with `silence` once a run has been too long.
pub type Event = rise(Size) | fall(Size) | silence

const any_reach: u16 = 65_535

pub type EdgeFinder {
  filter: Filter,
  min_step: Size,
  silence_samples: Int,
  slicer: Slicer,
  filtered: Size = 0,  // How many samples have been through the filter.
  last_edge: Size = 0,
  reach: u16 = any_reach,  // How far the samples around that edge were from its threshold.

  // The samples that an edge may yet be found in, and then the start of a block.
  kept: List<u8> = [],
  kept_from: Size = 0,
}

pub fn EdgeFinder.new(timebase: Timebase, min_step: MinStep) -> EdgeFinder {
  low_pass = Filter.new(timebase)
  EdgeFinder {
    filter: low_pass,
    min_step: min_step * low_pass.gain(),
    silence_samples: timebase.samples_in(code.silence_frames),
    slicer: Slicer.new(min_step * low_pass.gain(), 0),
  }
}

// Whether the samples from `step` on, and only those, are on the new side of the threshold.
spec fn is_clean_step(window: [u8], threshold: i16, is_rising: Bool, step: Int) -> Bool {
  every index in 0..window.size / 2 {
    ((sample_at(window, index) > threshold) == is_rising) == (index >= step)
  }
}

// Returns where the samples step across the threshold: the split that puts the most weight on the
// right side of it. A stray sample or a dip of the backlight is outweighed by its neighbors, since
// none counts as further from the threshold than `reach`.
inline fn locate_step(window: [u8], threshold: i16, is_rising: Bool, reach: u16?) -> Size {
  require window.size >= 2
  claim result < window.size / 2
  claim every step in 0..window.size / 2 {
    if is_clean_step(window, threshold, is_rising, step) { result == step }
  }

  // Everything is doubled, so that the threshold lies between two readings and none ties with it.
  toward_new = if is_rising { 2 } else { -2 }
  offset = toward_new * threshold + toward_new / 2
  var sum = 0, lowest = 0, split: Size = 0
  for index in 1..window.size / 2 {
    // The sum falls with each sample before a clean step, and rises with each one after it.
    invariant lowest <= sum and every step in 0..window.size / 2 {
      if is_clean_step(window, threshold, is_rising, step) {
        split == min(step, index - 1) and (index - 1 > step or sum == lowest)
      }
    }

    weight = toward_new * sample_at(window, index - 1) - offset
    sum += if reach is some(most) {
      weight.clamp(-2 * Int(most) - 1, 2 * Int(most) + 1)
    } else {
      weight
    }

    if sum < lowest { (lowest, split) = (sum, index) }
  }

  split
}

// Returns how far the furthest sample is from the threshold.
fn reach_of(window: [u8], threshold: i16) -> u16 {
  var low = threshold, high = threshold
  for index in 0..window.size / 2 {
    (low, high) = (min(low, sample_at(window, index)), max(high, sample_at(window, index)))
  }

  u16(max(Int(high) - threshold, Int(threshold) - low))
}

fn EdgeFinder.locate_edge(edit self, threshold: Int) -> Event {
  from = max(@filtered - @filter.span(), @last_edge + 1)
  window = @kept[2 * (from - @kept_from)..2 * (@filtered - @kept_from)]
  reading = i16(threshold.floor_div(@filter.gain()))
  limit = replace(edit @reach, reach_of(window, reading))

  // Strays are rare, and the search is faster when it has no limit to apply.
  @last_edge = from
    + if @reach <= Int(limit) * 3 / 2 {
      locate_step(window, reading, @slicer.is_light, none)
    } else {
      locate_step(window, reading, @slicer.is_light, limit)
    }

  if @slicer.is_light { :rise(@last_edge) } else { :fall(@last_edge) }
}

// Takes the next bytes of the recording, which may end anywhere, and appends what they show.
pub simd fn EdgeFinder.feed(edit self, bytes: [u8], edit events: List<Event>) {
  @kept.extend(bytes)
  block_bytes = 2 * @filter.block_samples
  span = @filter.span()
  var at = 2 * (@filtered - @kept_from)
  while at + block_bytes <= @kept.size {
    level = @filter.push(@kept[at..at + block_bytes])
    at += block_bytes
    @filtered += @filter.block_samples
    if @filtered <= span {
      @slicer = Slicer.new(@min_step, level)  // The filter is still filling.
    } else if @slicer.push(level) is some(threshold) {
      events.push(@locate_edge(threshold))
    } else if not @slicer.is_resting and @filtered - @last_edge >= @silence_samples {
      // Light that stays on is the room's and not the patch's, so it becomes the new dark.
      @slicer = Slicer.new(@min_step, level)
      @reach = any_reach
      events.push(:silence)
    }
  }

  keep_from = max(@filtered - span, 0)
  @kept.remove_range(0, 2 * (keep_from - @kept_from))
  @kept_from = keep_from
}

// Whether the bytes so far stop in the middle of a sample.
pub fn EdgeFinder.has_half_sample(self) -> Bool { @kept.size % 2 == 1 }
