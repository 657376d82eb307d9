// A simulated display, which shows the planned trials and has the mishaps that it's told to have.
import ./code { TrialNumber }
import ./plan { Plan, PlannedTrial }

pub type RestFrames = Int where it >= code.min_rest_frames

// A frame is named by its trial, and its place in that trial's picture, counting from 0.
pub data Mishaps {
  drops: List<(TrialNumber, Size)> = [],  // The frame stays up for one more refresh.
  skips: List<(TrialNumber, Size)> = [],  // The frame is never shown.
  smudges: List<TrialNumber> = [],        // The sensor misses a part of the marker.
}

const smudge_from = 12
const smudge_to = 20

// Describes the first mishap that couldn't happen in this plan.
pub fn Mishaps.misfit(self, plan: Plan) -> Text? {
  for (number, frame) in @drops + @skips {
    position = plan.position_of(number) else return "trial {number} isn't in the plan"
    if frame >= plan.trials[position].frames { return "trial {number} has no frame {frame}" }
  }

  number = try @smudges.first_where(smudged => plan.position_of(smudged) is none)
  "trial {number} isn't in the plan"
}

fn show_trial<E>(planned: PlannedTrial, mishaps: Mishaps, show: fn(Bool, Size?) fails E) {
  is_smudged = mishaps.smudges.has(planned.trial)
  marker = code.marker_frames(planned.trial)
  for frame, is_light in marker {
    show(is_light and not (is_smudged and smudge_from <= frame < smudge_to), marker.size - frame)
  }

  for frame in 0..planned.frames {
    if mishaps.skips.has((planned.trial, Size(frame))) { continue }
    drops = mishaps.drops.count(drop => drop == (planned.trial, frame))
    for _ in 0..=drops { show(code.is_light_in_picture(frame, planned.frames), none) }
  }
}

// Calls `show` for each refresh of the display, with whether the patch is light, and in a marker,
// how many frames later its picture begins. There's a rest before the first trial, and after each.
pub fn show_session<E>(
  plan: Plan,
  mishaps: Mishaps,
  rest: RestFrames,
  show: fn(Bool, Size?) fails E,
) {
  for _ in 0..rest { show(false, none) }
  for planned in plan.trials {
    show_trial(planned, mishaps, show)
    for _ in 0..rest { show(false, none) }
  }
}
