// Converts between the sensor's samples, the display's frames and seconds.

pub type SampleRate = Int where 1 <= it <= 10_000_000
pub type Hertz = Decimal(3)
pub type RefreshRate = Hertz where 1 <= it <= 1000
pub type Milliseconds = Decimal(3)

// With fewer, there's no room in a frame for the filter.
pub const min_samples_per_frame = 8

pub data Timebase { rate: SampleRate, refresh: RefreshRate } where is_fine_enough(rate, refresh)

fn is_fine_enough(rate: SampleRate, refresh: RefreshRate) -> Bool {
  rate * 1000 >= min_samples_per_frame * refresh.units
}

// Returns none if a frame would have too few samples.
pub fn Timebase.checked(rate: SampleRate, refresh: RefreshRate) -> Timebase? {
  if is_fine_enough(rate, refresh) { Timebase { rate, refresh } } else { none }
}

// Returns how many samples these frames take, rounded up.
pub fn Timebase.samples_in(self, frames: Size) -> Int {
  frames.mul_div(@rate * 1000, @refresh.units, :up) else panic("a recording's length fits an Int")
}

// Returns how many whole samples fit in these frames.
pub fn Timebase.samples_within(self, frames: u8) -> Size {
  Int(frames) * @rate * 1000 / @refresh.units
}

// Returns the fewest samples that take half a frame.
pub fn Timebase.half_frame(self) -> Size {
  claim every samples: Int { (samples >= result) == @lasts_half_frames(samples, 1) }

  (@rate * 500).ceil_div(@refresh.units)
}

// Whether these samples take at least this many half frames.
pub spec fn Timebase.lasts_half_frames(self, samples: Int, halves: Int) -> Bool {
  2 * samples * @refresh.units >= halves * @rate * 1000
}

// Whether these samples take this many frames, give or take half of one.
pub spec fn Timebase.rounds_to(self, samples: Int, frames: Int) -> Bool {
  @lasts_half_frames(samples, 2 * frames - 1) and not @lasts_half_frames(samples, 2 * frames + 1)
}

// Returns the whole number of frames that's nearest to this many samples.
pub fn Timebase.frames_in(self, samples: u32) -> Size {
  claim @rounds_to(samples, result)

  (Int(samples) * @refresh.units + @rate * 500) / (@rate * 1000)
}

// Returns the time that these samples take, to the nearest microsecond.
pub fn Timebase.seconds_text(self, samples: Size) -> Text {
  micros = (samples % @rate * 1_000_000 + @rate / 2) / @rate
  "{samples / @rate + micros / 1_000_000}.{(micros % 1_000_000).zero_pad(6)}"
}

// Returns the time that these samples take, or an equal part of it, with halves rounded away from
// zero.
pub fn Timebase.milliseconds(self, samples: Int, parts: Size = 1) -> Milliseconds {
  require parts >= 1
  claim {
    twice_excess = 2 * (result.units * @rate * parts - samples * 1_000_000)
    -@rate * parts < (if samples < 0 { -twice_excess } else { twice_excess }) <= @rate * parts
  }

  Milliseconds.units(
    samples.mul_div(1_000_000, @rate * parts, :half_up) else panic("a lag is a few frames")
  )
}
