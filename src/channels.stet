// Picks one channel out of a recording. A *set* has a sample of each channel, all taken at once.
import ./samples { sample_at }

pub type ChannelCount = Int where 1 <= it <= 65_535
pub type ChannelNumber = Int where 1 <= it <= 65_535

pub type Channel { number: ChannelNumber, count: ChannelCount, is_inverted: Bool }
  where number <= count

// Returns none if there's no such channel.
pub fn Channel.checked(number: ChannelNumber, count: ChannelCount, is_inverted: Bool) -> Channel? {
  if number <= count { Channel { number, count, is_inverted } } else { none }
}

// Whether `pick` would only copy the sets.
pub fn Channel.is_whole_recording(self) -> Bool { @count == 1 and not @is_inverted }

// Returns the bytes of this channel's samples. An inverted one is taken from -1 and not from 0, so
// that the lowest sample has an opposite too. Edges depend only on differences.
pub fn Channel.pick(self, sets: [u8]) -> List<u8> {
  require sets.size % (2 * @count) == 0
  claim result.size * @count == sets.size
  claim every set in 0..result.size / 2 {
    recorded = sample_at(sets, set * @count + @number - 1)
    sample_at(result, set) == if @is_inverted { -1 - recorded } else { recorded }
  }

  set_count = sets.size / (2 * @count)
  var picked = List.filled(2 * set_count, u8(0))
  for set in 0..set_count {
    sample = sample_at(sets, set * @count + @number - 1)
    picked.store_le16(2 * set, u16.wrap(if @is_inverted { -1 - sample } else { sample }))
  }

  picked
}
