// Tells a flash beside an edge from flicker, noise and slow pixels.
//
// The filter blurs such a flash into the blink, so the edge is found at the flash. The raw samples
// still show the dark between the two. But flicker, noise and slow pixels make dips too, so what's
// clearly dark depends on how deep the marker's own dips went.
import ./filter { sample_at }

// With this many samples in half a frame, a single dark one is too brief to be more than noise.
const fine_half_frame = 50

pub type Height = i32 where it >= 1

// What a blink is measured against, in readings. It's taken from just before that blink, so it
// follows a fade, and a flash in the blink can't raise it.
pub data Baseline {
  dark: i32 = 0,
  height: Height = 1,  // That of the blink before.
  noise: i32 = 0,      // How far the samples went below the dark, in the latest long dark run.
}

// The lowest sample within half a frame after a rise, or before a fall.
pub data Dip { lowest: i16, baseline: Baseline }

// Returns the lowest sample, or the next lowest if that one is below `stray_below`.
inline fn lowest_sample(window: [u8], stray_below: Int) -> i16 {
  require window.size >= 2

  var lowest = i16.max_value()
  for index in 0..window.size / 2 { lowest = min(lowest, sample_at(window, index)) }
  if lowest < stray_below and window.size >= 4 { second_lowest(window) } else { lowest }
}

fn second_lowest(window: [u8]) -> i16 {
  var lowest = i16.max_value(), second = i16.max_value()
  for index in 0..window.size / 2 {
    sample = sample_at(window, index)
    (lowest, second) = (min(lowest, sample), min(second, max(lowest, sample)))
  }

  second
}

pub inline fn Baseline.measure_noise(edit self, window: [u8]) {
  @noise = max(@dark - lowest_sample(window, @dark - @height / 4), 0)
}

// One stray sample is left out, if it's too brief or too low to be the patch's own dark.
pub inline fn Baseline.dip_in(self, window: [u8]) -> Dip {
  is_fine = window.size / 2 >= fine_half_frame
  stray_below = if is_fine { @dark + @height / 4 } else { @dark - @height / 4 }
  Dip { lowest: lowest_sample(window, stray_below), baseline: self }
}

// Returns how much of the blink's height is left at the bottom of the dip.
pub fn Dip.percent(self) -> Int { 100 * (Int(@lowest) - @baseline.dark) / @baseline.height }

// `marker_percent` is that of the marker's deepest dip. A clearly dark one leaves less than a
// quarter of the blink, which the marker's never did. It's also deeper than the marker's by a
// quarter of the blink, and by twice the noise.
pub fn Dip.is_clearly_dark(self, marker_percent: Int) -> Bool {
  margin = max(25, 200 * Int(@baseline.noise) / @baseline.height)
  @percent() < 25 <= marker_percent and @percent() + margin < marker_percent
}
