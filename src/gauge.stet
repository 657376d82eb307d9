// Knows how high the patch blinks, so that a flash can't set the level that an edge is timed from.
//
// A *swing* is the difference between a run's level and that of the run before. Slow pixels don't
// finish a one-frame run, so those runs have the low swings, and the patch's full height only shows
// in a marker. The gauge can't tell a marker's pause from any other *lull*, which is a dark run
// that's as long, so it measures that height at each of them.
import ./code
import ./filter { Level }

// At a marker's pause, the window has the swings from its lead-in to just before its last blink.
const window = code.marker_runs - 2

// A flash spoils two swings at most, so the gauge goes by their ranks. These are the lowest and the
// highest that are sure to be ordinary. At the top, the lead-in's may stand out too.
const spoiled_swings = 2
const low_rank = spoiled_swings
const top_rank = window - 1
const high_rank = top_rank - (spoiled_swings + 1)

// This many swings after a pause, the picture's one-frame runs are the lowest in the window.
const ticks_due = 10

type Slot = Int where 0 <= it < window

pub type Gauge {
  swings: [Level; window] = [0; window],  // A ring.
  oldest: Slot = 0,
  newest: Level = 0,  // It waits outside the window, since it's the one that's judged.
  swings_since_lull: Size = 0,
  full: Level = 0,  // The patch's full height at the latest lull.
  low: Level = 0,   // A low swing of that time, to follow a fade by.
}

pub fn Gauge.new() -> Gauge { Gauge {} }

fn Gauge.ranked(self) -> [Level; window] {
  var swings = @swings
  swings.sort()
  swings
}

fn Gauge.low_swing(self) -> Level { @ranked()[low_rank] }

pub fn Gauge.add(edit self, swing: Level) {
  @swings[@oldest] = replace(edit @newest, swing)
  @oldest = (@oldest + 1) % window
  @swings_since_lull += 1

  // The marker may have had too few one-frame runs to show how low they are.
  if @swings_since_lull == ticks_due { @low = min(@low, @low_swing()) }
}

// The full height is the highest swing that isn't a flash's. Slow pixels and fades spread out all
// the swings, so one is a flash's only if it stands out by more than their spread.
pub fn Gauge.measure_at_lull(edit self) {
  ranked = @ranked()
  (low, high) = (ranked[low_rank], ranked[high_rank])
  spread = high - low
  (@full, @low, @swings_since_lull) = (high, low, 0)
  for swing in ranked {
    if swing <= high + spread { @full = swing }
  }

  // If this lull is a marker's pause, the oldest swing is its lead-in's. That may stand out
  // further, since it can be the only one that slow pixels finish, or from before a fade's bottom.
  lead_in = @swings[@oldest]
  if lead_in <= high + 4 * spread { @full = max(@full, lead_in) }
}

// Returns the swing that the rise after a lull is timed by, given the one that began that lull.
pub fn Gauge.swing_for_rise(self, swing: Level) -> Level {
  if @full > 0 and swing > @full + @full / 8 { @full } else { swing }
}

// Whether light that's this far above the dark is clearly past halfway.
pub fn Gauge.is_light(self, above_dark: Level) -> Bool {
  // Until the picture's one-frame runs are due, a lower swing is put down to them and not to a
  // fade.
  low_now = @low_swing()
  low_at_lull = if @swings_since_lull < ticks_due { min(@low, low_now) } else { @low }

  // A dark run of one frame falls by a low swing, so halfway is at least 50% of that below the full
  // height. The bar is 45% below. With fast pixels all swings are full, so it's 55% of the way up.
  bar_hundredths = 100 * @full - 45 * low_at_lull

  // A fade since the lull has scaled the bar by `low_now / low_at_lull`. Nothing is divided here,
  // so nothing is rounded.
  100 * i128(above_dark) * Int(low_at_lull) > i128(bar_hundredths) * Int(low_now)
}
