import ./helpers { samples_of }

// Returns what the sensor reads of these frames. Other modules' tests use this too.
pub fn sensed(lights: [Bool], timebase: Timebase, conditions: Conditions) -> List<Int> {
  var sensor = Sensor.new(timebase, conditions), recording = List<u8>()
  for is_light in lights { sensor.record_frame(is_light, edit recording) }
  samples_of(recording)
}

// With ten samples to a frame.
fn readings(conditions: Conditions, lights: [Bool]) -> List<Int> {
  sensed(lights, Timebase { rate: 600, refresh: 60 }, conditions)
}

test "a clean sensor steps at the frame's first sample" {
  expect readings(Conditions {}, [false, true]) == List.filled(10, 1800) + List.filled(10, 21_000)
}

test "a dim screen is dimmer in the dark too" {
  expect readings(Conditions { swing: 480 }, [false, true])[9..11] == [1020, 1500]
}

test "flicker dims the screen for half of each cycle, and not the room" {
  expect readings(Conditions { flicker: 50, flicker_hz: 150 }, [true])[..5]
    == [21_000, 21_000, 11_000, 11_000, 21_000]
}

test "a fade is deepest after ten seconds, and gone after twenty" {
  samples = readings(Conditions { fade: 50 }, List.filled(1201, true))
  expect [samples[0], samples[6000], samples[12_000]] == [21_000, 10_500, 21_000]
}

test "slow pixels make 63% of a change in one time constant" {
  samples = readings(Conditions { response: 10ms }, [true])
  expect (samples[5] - 1800) * 100 / 19_200 == 63
}

test "noise keeps within its size" (seed: u32) {
  samples = readings(Conditions { noise: 50, seed }, [false, false, false])
  expect samples.all(sample => 1750 <= sample <= 1850) and Set.of(samples).size > 1
}
