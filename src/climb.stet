// Follows the steps by which a light run gets brighter.
//
// The room's light can begin a run that a lead-in then joins, with no edge of its own. If that
// light is no stronger than the patch, the lead-in at least doubles the run's height, so it shows
// as a step.
import ./filter { Level }
import ./timebase { Timebase }

// The log of a time constant in blocks, which comes to about 5 frames.
const follow_shift = 6

// These times after a step are in quarters of a frame. Each step takes half as much light again, so
// a run has 27 at most, and never waits until it's 255 frames long.
const lead_in_wait = 32
const most_of_lead_in = 16
const over_lead_in = 21

pub type Climb {
  five_frames: Int,  // In samples.
  height: Level = 0,  // The run's height at its latest step, and any gentle rise since.
  stepped: Int = 0,  // When that step was.
  raised_from: Int = Int.max_value(),  // When `is_raised_lead_in` becomes true.
}

pub fn Climb.new(timebase: Timebase) -> Climb { Climb { five_frames: timebase.samples_in(5) } }

inline fn Climb.after_step(self, quarters: Int) -> Int { @stepped + @five_frames * quarters / 20 }

pub inline fn Climb.begin_run(edit self, now: Size) {
  (@height, @stepped, @raised_from) = (0, now, Int.max_value())
}

pub inline fn Climb.follow(edit self, height: Level, min_step: Level, now: Size) {
  if 2 * height > 3 * max(@height, min_step) {
    lit_too_long = @after_step(over_lead_in)
    (@height, @stepped) = (height, now)
    @raised_from = max(lit_too_long, @after_step(most_of_lead_in))
  } else {
    @height += max(height - @height, 0) >> follow_shift
  }
}

// Whether a lead-in may have joined the run, and not have ended yet.
pub inline fn Climb.awaits_lead_in(self, now: Size) -> Bool { now < @after_step(lead_in_wait) }

// Whether a lead-in may be ending on top of other light: the latest step has lasted nearly as long
// as a lead-in, and the one before it for longer.
pub inline fn Climb.is_raised_lead_in(self, now: Size) -> Bool { now >= @raised_from }
