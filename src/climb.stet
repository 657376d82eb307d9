// Follows the steps by which a light run gets brighter.
//
// The room's light can begin a run that a lead-in then joins, with no edge of its own. If that
// light is no stronger than the patch, the lead-in at least doubles the run's height, so it shows
// as a step. The run's own rise is its first step.
import ./code
import ./filter { Level }
import ./slicer
import ./timebase { Timebase }

const not_due = Int.max_value()

// Its times are in samples.
pub type Climb {
  most_of_lead_in: Int,
  over_lead_in: Int,

  // Each step takes half as much light again, so a run has 27 at most. With this wait after each,
  // it's still never 255 frames long.
  lead_in_wait: Int,
  height: Level = 0,           // The run's height at its latest step, and any gentle rise since.
  stepped_at: Int = 0,         // When that step was, or else when the run began.
  outlasts_at: Int = not_due,  // When `has_outlasted_lead_in` becomes true.
}

pub fn Climb.new(timebase: Timebase) -> Climb {
  lead_in = timebase.samples_in(code.fence_frames)
  Climb {
    most_of_lead_in: lead_in * 80 / 100,
    over_lead_in: lead_in * 105 / 100,
    lead_in_wait: lead_in * 160 / 100,
  }
}

pub inline fn Climb.begin_run(edit self, now: Size) {
  (@height, @stepped_at, @outlasts_at) = (0, now, not_due)
}

pub inline fn Climb.follow(edit self, height: Level, min_step: Level, now: Size) {
  if 2 * height > 3 * max(@height, min_step) {
    @outlasts_at = max(@stepped_at + @over_lead_in, now + @most_of_lead_in)
    (@height, @stepped_at) = (height, now)
  } else {
    @height += slicer.drift(max(height - @height, 0))
  }
}

// Whether a lead-in may have joined the run, and not have ended yet.
pub inline fn Climb.awaits_lead_in(self, now: Size) -> Bool { now < @stepped_at + @lead_in_wait }

// Whether the latest step has lasted for most of a lead-in, and the light before that step has
// been on for more than a whole one. That's how a lead-in ends on top of other light. But it also
// comes true of any steady light run by its sixth frame, such as a stalled picture's.
inline fn Climb.has_outlasted_lead_in(self, now: Size) -> Bool { now >= @outlasts_at }

// Returns the swing that the fall of a run this high is timed by. A lead-in on top of light as
// strong as itself falls by only half of the run's height, so there a fall of 2/5 has to do.
pub inline fn Climb.swing_for_fall(self, height: Level, now: Size) -> Level {
  if @has_outlasted_lead_in(now) { height * 4 / 5 } else { height }
}
