// How a recording holds its samples, which are signed 16-bit little-endian numbers.

// An amount of light in the sensor's own units, as a sample is. The filter's is a `Level`.
pub type Reading = Int

pub inline fn sample_at(bytes: [u8], index: Size) -> i16 {
  require 2 * index + 2 <= bytes.size
  claim Int(result).floor_mod(65_536) == bytes[2 * index] + 256 * bytes[2 * index + 1]

  i16.wrap(bytes.load_le16(2 * index))
}
