// Finds the exact sample at which some unfiltered samples cross a threshold.
import ./samples { sample_at }

// Whether the samples from `step` on, and only those, are on the new side of the threshold.
pub spec fn is_clean_step(window: [u8], threshold: i16, is_rising: Bool, step: Int) -> Bool {
  every index in 0..window.size / 2 {
    ((sample_at(window, index) > threshold) == is_rising) == (index >= step)
  }
}

// Returns where the samples step across the threshold: the split that puts the most weight on the
// right side of it. A stray sample or a dip of the backlight is outweighed by its neighbors, since
// none counts as further from the threshold than `reach`.
pub inline fn locate_step(window: [u8], threshold: i16, is_rising: Bool, reach: u16?) -> Size {
  require window.size >= 2
  claim result < window.size / 2
  claim every step in 0..window.size / 2 {
    if is_clean_step(window, threshold, is_rising, step) { result == step }
  }

  // Everything is doubled, so that the threshold lies between two readings and none ties with it.
  toward_new = if is_rising { 2 } else { -2 }
  offset = toward_new * threshold + toward_new / 2
  var sum = 0, lowest = 0, split: Size = 0
  for index in 1..window.size / 2 {
    // The sum falls with each sample before a clean step, and rises with each one after it.
    invariant lowest <= sum and every step in 0..window.size / 2 {
      if is_clean_step(window, threshold, is_rising, step) {
        split == min(step, index - 1) and (index - 1 > step or sum == lowest)
      }
    }

    weight = toward_new * sample_at(window, index - 1) - offset
    sum += if reach is some(most) {
      weight.clamp(-2 * Int(most) - 1, 2 * Int(most) + 1)
    } else {
      weight
    }

    if sum < lowest { (lowest, split) = (sum, index) }
  }

  split
}

// Returns how far the furthest sample is from the threshold.
pub fn reach_of(window: [u8], threshold: i16) -> u16 {
  var low = threshold, high = threshold
  for index in 0..window.size / 2 {
    (low, high) = (min(low, sample_at(window, index)), max(high, sample_at(window, index)))
  }

  u16(max(Int(high) - threshold, Int(threshold) - low))
}
