// A simulated light sensor, which turns the patch's frames into samples.
import random
import ./timebase { Timebase }

pub type Percent = Int where 0 <= it <= 100

// What stands between the patch and a clean recording. The defaults leave it clean.
pub data Conditions {
  swing: u16 = 19_200,   // How much more the light patch reads than the dark one.
  flicker: Percent = 0,  // How far the backlight dims, for half of each of its cycles.
  flicker_hz: u16 = 240,
  fade: Percent = 0,        // How far the screen dims at the bottom of a slow fade.
  noise: u16 = 0,           // The most that's added to or taken from a sample.
  response: Duration = 0s,  // The time constant with which the pixels change.
  seed: u32 = 1,
}

// Readings, in the sensor's counts.
const room_light = 1000.0

// The screen's contrast is 25 to 1.
fn Conditions.patch_reading(self, is_light: Bool) -> F64 {
  F64(@swing) / 24.0 + if is_light { F64(@swing) } else { 0.0 }
}

const fade_seconds = 20

pub type Sensor {
  timebase: Timebase,
  conditions: Conditions,
  rng: random.Rng,
  frames: Size = 0,
  pub readonly samples: Size = 0,
  pixels: F64,
  flicker_phase: Int = 0,  // A whole cycle is the sample rate.
}

pub fn Sensor.new(timebase: Timebase, conditions: Conditions) -> Sensor {
  pixels = conditions.patch_reading(false)
  Sensor { timebase, conditions, rng: random.new(conditions.seed), pixels }
}

// Returns the share of the light that's left by the fade, which goes down and up again.
fn Sensor.fade_gain(self) -> F64 {
  period = fade_seconds * @timebase.rate
  phase = @samples % period
  depth = 2.0 * F64(min(phase, period - phase)) / F64(period)
  1.0 - depth * F64(@conditions.fade) / 100.0
}

// Returns the share of a change that the pixels still have to make after one sample.
fn Sensor.pixel_lag(self) -> F64 {
  samples = @conditions.response.float_seconds() * F64(@timebase.rate)
  if samples > 0.0 { (-1.0 / samples).exp() } else { 0.0 }
}

// Appends the samples of the next frame, as signed 16-bit little-endian numbers.
pub fn Sensor.record_frame(edit self, is_light: Bool, edit recording: List<u8>) {
  target = @conditions.patch_reading(is_light)
  (gain, lag, rate) = (@fade_gain(), @pixel_lag(), @timebase.rate)
  dimmed = 1.0 - F64(@conditions.flicker) / 100.0
  flicker_step = Int(@conditions.flicker_hz) % rate
  noise = Int(@conditions.noise)

  @frames += 1
  end = @timebase.samples_in(@frames)
  for _ in @samples..end {
    @pixels = target + (@pixels - target) * lag
    backlight = if 2 * @flicker_phase < rate { 1.0 } else { dimmed }
    @flicker_phase += flicker_step
    if @flicker_phase >= rate { @flicker_phase -= rate }

    reading = gain * (room_light + backlight * @pixels) + F64(@rng.between(-noise, noise))

    // A real converter clips too.
    recording.put_le16(u16.wrap(reading.to_int_clamped(-32_768, 32_767)))
  }

  @samples = end
}
