// Knows how high the patch blinks, so that a flash can't set the level that an edge is timed from.
//
// A *swing* is the difference between a run's level and that of the run before. A flash spoils two
// swings at most, so the gauge goes by their ranks. Slow pixels don't finish a one-frame run, so
// the patch's full height only shows in a marker, and is measured at the pause that ends it.
import ./filter { Level }

const window = 20  // A marker's swings, up to its last blink.
const low_rank = 2

// This many after a pause, the picture's one-frame runs are the lowest in the window.
const ticks_due = 10

pub type Gauge {
  swings: [Level; window] = [0; window],
  newest: Level = 0,  // It waits outside the window, since it's the one that's judged.
  count: Size = 0,
  paused_at: Size = 0,  // What `count` was at the latest pause.
  full: Level = 0,      // The patch's full height then.
  low: Level = 0,       // A low swing of that time, to follow a fade by.
}

pub fn Gauge.new() -> Gauge { Gauge {} }

fn Gauge.ranked(self) -> [Level; window] {
  var swings = @swings
  swings.sort()
  swings
}

fn Gauge.low_swing(self) -> Level { @ranked()[low_rank] }

pub fn Gauge.add(edit self, swing: Level) {
  @swings[@count % window] = replace(edit @newest, swing)
  @count += 1
  if @count == @paused_at + ticks_due { @low = min(@low, @low_swing()) }
}

// The full height is the highest swing that isn't a flash's. Slow pixels and fades spread out all
// the swings, so one is a flash's only if it stands out by more than their spread. The lead-in's
// may stand out by four times that, since it can be the only one that slow pixels finish, and the
// only one from before a fade's bottom.
pub fn Gauge.pause(edit self) {
  (swings, lead_in) = (@ranked(), @swings[@count % window])
  (high, spread) = (swings[window - 4], swings[window - 4] - swings[low_rank])
  (@full, @low, @paused_at) = (high, swings[low_rank], @count)
  for swing in swings {
    if swing <= high + spread { @full = swing }
  }

  if lead_in <= high + 4 * spread { @full = max(@full, lead_in) }
}

// Returns the swing that the rise after a pause is timed by, given the one that began that pause.
pub fn Gauge.swing_after_pause(self, swing: Level) -> Level {
  if @full > 0 and swing > @full + @full / 8 { @full } else { swing }
}

// Whether light that's this far above the dark is clearly past halfway: within 45% of a low swing
// of the patch's full height. With fast pixels, that's 55% of the way.
pub fn Gauge.is_light(self, above_dark: Level) -> Bool {
  now = @low_swing()
  then = if @count < @paused_at + ticks_due { min(@low, now) } else { @low }
  100 * i128(above_dark) * Int(then) > i128(100 * @full - 45 * then) * Int(now)
}
