// Tells a flash beside an edge from flicker, noise and slow pixels.
//
// The filter blurs such a flash into the blink, so the edge is found at the flash. The raw samples
// still show the dark between the two. But flicker, noise and slow pixels make dips too, so what's
// clearly dark depends on how deep the marker's own dips went.
import ./samples { Reading, sample_at }

// With this many samples in half a frame, a single dark one is too brief to be more than noise.
const fine_half_frame = 50

pub type Height = Reading where it >= 1

// What a blink is measured against. It's taken from just before that blink, so it
// follows a fade, and a flash in the blink can't raise it.
pub data Baseline {
  dark: Reading = 0,
  height: Height = 1,  // That of the blink before.
  noise: Reading = 0,  // How far the samples went below the dark, in the latest long dark run.
}

// The lowest sample within half a frame after a rise, or before a fall, and the noise at that time.
// Both are in percent of the blink's height, where the dark is 0.
pub data Dip { percent: i32, noise_percent: i32 }

// Returns the lowest sample, or the next lowest if that one is below `stray_below`.
inline fn lowest_sample(window: [u8], stray_below: Reading) -> i16 {
  require window.size >= 2

  var lowest = i16.max_value()
  for index in 0..window.size / 2 { lowest = min(lowest, sample_at(window, index)) }
  if lowest < stray_below and window.size >= 4 { second_lowest(window) } else { lowest }
}

fn second_lowest(window: [u8]) -> i16 {
  var lowest = i16.max_value(), second = i16.max_value()
  for index in 0..window.size / 2 {
    sample = sample_at(window, index)
    (lowest, second) = (min(lowest, sample), min(second, max(lowest, sample)))
  }

  second
}

pub inline fn Baseline.noise_in(self, window: [u8]) -> Reading {
  max(@dark - lowest_sample(window, @dark - @height / 4), 0)
}

// One stray sample is left out, if it's too brief or too low to be the patch's own dark.
pub inline fn Baseline.dip_in(self, window: [u8]) -> Dip {
  is_fine = window.size / 2 >= fine_half_frame
  stray_below = if is_fine { @dark + @height / 4 } else { @dark - @height / 4 }
  above_dark = lowest_sample(window, stray_below) - @dark
  Dip { percent: i32(100 * above_dark / @height), noise_percent: i32(100 * @noise / @height) }
}

// `marker_dip` is the `percent` of the marker's deep dips. A clearly dark one leaves less than a
// quarter of the blink, which the marker's didn't. It's also deeper than the marker's by a
// quarter of the blink, and by twice the noise.
pub fn Dip.is_clearly_dark(self, marker_dip: Int) -> Bool {
  @percent < 25 <= marker_dip and @percent + max(25, 2 * Int(@noise_percent)) < marker_dip
}
