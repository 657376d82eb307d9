// Reads a recording's samples in whole sets of channels, however its bytes arrive.
import io
import ./channels { ChannelCount }

pub type Recording { input: io.Reader, pub readonly channels: ChannelCount }

pub fn Recording.new(take input: io.Reader, count: ChannelCount) -> Recording {
  Recording { input, channels: count }
}

// Waits for at least one set. Returns false if there are no more.
pub fn Recording.fill(edit self) -> Bool { @input.fill(2 * @channels) >= 2 * @channels }

// Returns the bytes of the sets that have arrived, and haven't been skipped yet.
pub fn Recording.sets(self) -> [u8] {
  size = @input.buffered().size
  @input.buffered()[..size - size % (2 * @channels)]
}

pub fn Recording.skip_sets(edit self) { @input.skip(@sets().size) }

// Once there are no more sets, says what's wrong with the way that they ended.
pub fn Recording.bad_ending(self) -> Str? {
  if @input.buffered().is_empty() { return none }
  if @channels == 1 { "in the middle of a sample" } else { "partway through a set of channels" }
}
