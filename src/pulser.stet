// A simulated trigger line, which pulses for a frame at a fixed time before each onset.
import ./timebase { Timebase }
import ./triggers

const pulse_reading = 20_000

pub type Pulser {
  timebase: Timebase,
  lag_samples: Size,
  frames: Size = 0,
  pulse_start: Size? = none,
}

// Returns none if the lag is below 0, or longer than a window reaches back.
pub fn Pulser.checked(timebase: Timebase, lag: Duration) -> Pulser? {
  longest = 1000s * triggers.frames_before / timebase.refresh.units
  if lag < 0s or lag > longest { return none }
  Pulser { timebase, lag_samples: (lag.micros() * timebase.rate + 500_000) / 1_000_000 }
}

// Takes the sensor's samples of the next frame, and returns each with this line's after it. A
// marker is longer than any lag, so an onset is always known before its pulse is due.
pub fn Pulser.record_beside(edit self, light: [u8], frames_to_onset: Size?) -> List<u8> {
  if frames_to_onset is some(frames) {
    @pulse_start = @timebase.samples_in(@frames + frames) - @lag_samples
  }

  (first, pulse_samples) = (@timebase.samples_in(@frames), @timebase.samples_in(1))
  var sets = List<u8>()
  for index in 0..light.size / 2 {
    is_high = @pulse_start is some(start) and start <= first + index < start + pulse_samples
    sets.put_le16(light.load_le16(2 * index))
    sets.put_le16(if is_high { pulse_reading } else { 0 })
  }

  @frames += 1
  sets
}
