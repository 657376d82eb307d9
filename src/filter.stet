// The integer low-pass filter that takes the backlight's flicker and the noise out of the samples.
//
// Samples are added up in blocks of about a twelfth of a frame, so that only that sum is paid for
// with each sample. Two moving sums then run over the blocks, of half a frame and a third of one.
// At 60 Hz they cancel each multiple of 120 Hz and of 180 Hz, and leave little of what's between.
// Together they're shorter than a frame, so a blink of one frame still reaches its full height.
import ./samples { Reading, sample_at }
import ./timebase { Timebase }

const blocks_per_frame = 12
const ring_size = 16

// An amount of light in the filter's units, which are much finer than readings. The filter only
// adds samples up, and never divides, so it loses nothing.
pub type Level = distinct Int

// More than any light comes to.
pub const max_level = Level(Int.max_value())

type Width = Int where 1 <= it < ring_size
type BlockSamples = Int where 1 <= it <= 1 << 20

type MovingSum {
  width: Width,
  recent: [Int; ring_size] = [0; ring_size],
  next: u8 = 0,
  total: Int = 0,
}

fn MovingSum.push(edit self, value: Int) -> Int {
  @total += value - @recent[(Int(@next) + ring_size - @width) % ring_size]
  @recent[@next % ring_size] = value
  @next = @next +% 1
  @total
}

pub type Filter { pub readonly block_samples: BlockSamples, half: MovingSum, third: MovingSum }

pub fn Filter.new(timebase: Timebase) -> Filter {
  frame_samples = timebase.samples_in(1)
  block_samples = max(frame_samples / blocks_per_frame, 1)
  Filter {
    block_samples,
    half: MovingSum { width: blocks_in(frame_samples, 2, block_samples) },
    third: MovingSum { width: blocks_in(frame_samples, 3, block_samples) },
  }
}

// Returns the number of blocks that's nearest to one of this many equal parts of a frame.
fn blocks_in(frame_samples: Int, parts: Int, block_samples: Int) -> Width {
  (2 * frame_samples + parts * block_samples) / (2 * parts * block_samples)
}

fn Filter.gain(self) -> Int { @block_samples * @half.width * @third.width }

// Returns the level that this reading comes to, if it's steady.
pub fn Filter.level_of(self, reading: Reading) -> Level { Level(reading * @gain()) }

// These go the other way, and round down or up.
pub fn Filter.floor_reading(self, level: Level) -> Reading {
  claim result * @gain() <= Int(level) < (result + 1) * @gain()

  Int(level).floor_div(@gain())
}

pub fn Filter.ceil_reading(self, level: Level) -> Reading { Int(level).ceil_div(@gain()) }

// How many of the latest samples a level depends on.
pub fn Filter.span(self) -> Int { @block_samples * (@half.width + @third.width - 1) }

// Takes the bytes of the next block of samples, and returns the level of light at its end.
pub inline fn Filter.push(edit self, block: [u8]) -> Level {
  var sum = 0
  for index in 0..block.size / 2 { sum += sample_at(block, index) }
  Level(@third.push(@half.push(sum)))
}
