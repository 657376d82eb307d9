// The adaptive threshold, which decides from the filtered level whether the patch is light or dark.
//
// It lies halfway between the brightest level of the latest light run and the darkest of the latest
// dark one, so it follows a fade from blink to blink. Just after a crossing, the new run's extreme
// is still near the old threshold, so the level has to go well back to cross again.

// Each is the log of a time constant in blocks. They come to about 5 frames and 85 frames.
const follow_shift = 6
const forget_shift = 10

pub type Slicer {
  min_step: Int,
  pub readonly is_light: Bool = false,
  pub readonly is_resting: Bool = true,
  extreme: Int,           // The darkest level of this run if it's dark, or else the brightest.
  previous_extreme: Int,  // The same for the run before.
}

// Starts at rest in the dark. A change of `min_step` or less is never taken for a blink.
pub fn Slicer.new(min_step: Int, level: Int) -> Slicer {
  Slicer { min_step, extreme: level, previous_extreme: level }
}

// Takes the next level. If the patch has changed, returns the threshold that was crossed.
pub inline fn Slicer.push(edit self, level: Int) -> Int? {
  toward_other = if @is_light { -1 } else { 1 }
  moved = (level - @extreme) * toward_other
  step = max(@min_step, ((@previous_extreme - @extreme) * toward_other) >> 1)
  if moved > step {
    threshold = @extreme + step * toward_other
    (@previous_extreme, @extreme) = (@extreme, level)
    (@is_light, @is_resting) = (not @is_light, false)
    return threshold
  }

  @extreme += if moved < 0 { level - @extreme } else { (level - @extreme) >> follow_shift }

  // The screen may fade a long way between trials, so the last blink's height is slowly forgotten.
  if @is_resting {
    @previous_extreme += (@extreme - @previous_extreme) >> forget_shift
  }

  none
}

// Call this when the blinking has stopped. Light that stays on is the room's and not the patch's,
// so it becomes the new dark.
pub fn Slicer.rest(edit self) {
  @previous_extreme = if @is_light { @extreme } else { (@extreme + @previous_extreme) / 2 }
  (@is_light, @is_resting) = (false, true)
}
