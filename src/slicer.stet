// The adaptive threshold, which decides from the filtered level whether the patch is light or dark.
//
// It lies halfway between the brightest level of the latest light run and the darkest of the latest
// dark one, so it follows a fade from blink to blink. Just after a crossing, the new run's extreme
// is still near the old threshold, so the level has to go well back to cross again.
//
// A slicer serves for one burst of blinks. If it were kept for the next, a glint would leave its
// threshold above a dim patch, and hide the trials that follow.
import ./filter { Level, max_level }

// Returns how much of a gap is closed in one block, by something that only follows slow changes.
// The time constant is 64 blocks, which comes to about 5 frames.
pub inline fn drift(gap: Level) -> Level { gap >> 6 }

pub type Step = Level where it >= 0

pub type Slicer {
  pub readonly min_step: Step,
  pub readonly is_light: Bool = false,
  pub readonly is_resting: Bool = true,
  pub readonly is_dim: Bool = false,  // The latest change was noticed only past its threshold.
  extreme: Level,  // The darkest level of this run if it's dark, or else the brightest.
  pub readonly previous_extreme: Level,  // The same for the run before.
  pub readonly last_swing: Level = 0,  // How far that run was from the one before it.
  pub readonly peak: Level = 0,  // The most that `height` came to in the latest light run.
}
  claim not (@is_resting and @is_light)

// Starts at rest in the dark. A change of `min_step` or less is never taken for a blink.
pub fn Slicer.new(min_step: Step, level: Level) -> Slicer {
  Slicer { min_step, extreme: level, previous_extreme: level }
}

// How much brighter this run is than the one before.
pub fn Slicer.height(self) -> Level { @extreme - @previous_extreme }

// Returns the dark for the next burst to start from, if this one ends at this level. A dim blink
// may have begun unnoticed, and what's left of it would be too little, so its dark is kept.
pub fn Slicer.next_dark(self, level: Level) -> Level {
  if @is_dim and not @is_light and level - @extreme <= @min_step { @extreme } else { level }
}

// Takes the next level. If the patch has changed, returns the threshold that was crossed. Any of
// the swing that's beyond `patch_swing` is taken for stray light.
pub inline fn Slicer.push(edit self, level: Level, patch_swing: Level = max_level) -> Level? {
  // No earlier light, however bright, can hide the first blink of a burst.
  claim if old @is_resting {
    (result is not none) == (level > old @extreme + @min_step)
      and (result is not none or @extreme <= level)
  }

  // Once a burst has begun, no edge is timed from past the middle of the levels that were seen.
  claim if result is some(crossed) and not old @is_resting {
    2 * Int(crossed - old @extreme).abs()
      <= max(Int(level - old @extreme).abs(), Int(old @previous_extreme - old @extreme).abs())
  }

  toward_other = if @is_light { -1 } else { 1 }
  moved = (level - @extreme) * toward_other
  whole_swing = if @is_resting { 0 } else { (@previous_extreme - @extreme) * toward_other }
  swing = min(whole_swing, patch_swing)
  if moved > max(@min_step, swing >> 1) {
    // A dim patch has to go past halfway to count as a blink, but it's still timed from there.
    step = if @is_resting { @min_step } else { max(swing, @min_step) >> 1 }
    @is_dim = step < @min_step
    threshold = @extreme + step * toward_other
    (@previous_extreme, @extreme, @last_swing) = (@extreme, level, whole_swing)
    (@is_light, @is_resting) = (not @is_light, false)
    if @is_light { @peak = moved }
    return threshold
  }

  @extreme += if moved < 0 { level - @extreme } else { drift(level - @extreme) }
  if @is_light { @peak = max(@peak, @height()) }
  none
}
