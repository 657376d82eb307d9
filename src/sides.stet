// Tells whether a blink was *mistimed*, by the light just outside its edges.
//
// A flash lifts the threshold, so an edge can be found where the patch is light on both sides. That
// only shows beside the dark that follows the blink, since the flash may have lit the dark before.
// Only an edge that's beside a lull is looked at, as each onset and each end is.
import ./filter { Level, max_level }
import ./gauge { Gauge }

pub type Sides {
  before_rise: Level? = none,  // The sample before the blink's rise, if that ended a lull.

  // The sample at its fall, or any later level that's brighter: a flash can lift the threshold so
  // far that the patch's next blink isn't found at all.
  after_fall: Level = 0,
  pub readonly darkest: Level = max_level,  // Since the fall.
  margin: Level = 0,  // How much light is put down to noise, as of the latest lull.
}

pub fn Sides.new() -> Sides { Sides {} }

pub inline fn Sides.begin_blink(edit self, before_rise: Level?) {
  self = Sides { before_rise, margin: @margin }
}

pub inline fn Sides.note_fall(edit self, at_fall: Level) { @after_fall = at_fall }

// A level that isn't settled still has some of the blink in it.
pub inline fn Sides.follow_dark(edit self, level: Level, is_settled: Bool) {
  @darkest = min(@darkest, level)
  if is_settled { @after_fall = max(@after_fall, level) }
}

// `noise` is how far the lull's samples went below `darkest`.
pub inline fn Sides.note_lull(edit self, noise: Level) { @margin = 2 * noise }

inline fn Sides.was_light(self, level: Level, gauge: Gauge) -> Bool {
  gauge.is_light(level - @darkest - @margin)
}

pub inline fn Sides.was_light_before_rise(self, gauge: Gauge) -> Bool {
  @before_rise is some(level) and @was_light(level, gauge)
}

pub inline fn Sides.was_light_after_fall(self, gauge: Gauge) -> Bool {
  @was_light(@after_fall, gauge)
}
