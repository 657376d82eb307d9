// Builds recordings for the tests.

pub fn bytes_of(samples: [Int]) -> List<u8> {
  var bytes = List<u8>()
  for sample in samples { bytes.put_le16(u16.wrap(sample)) }
  bytes
}

pub fn interleaved(tracks: [List<Int>]) -> List<u8> {
  count = tracks.size
  bytes_of(List.filled_by(count * tracks[0].size, at => tracks[at % count][at / count]))
}

pub fn samples_of(bytes: [u8]) -> List<Int> { bytes.load_le16s(sample => Int(i16.wrap(sample))) }

pub fn chunk_start(tag: Str, size: Int) -> List<u8> { concat([tag, u32(size).le_bytes()]) }

pub fn chunk(tag: Str, body: [u8]) -> List<u8> {
  concat([chunk_start(tag, body.size), body, List.filled(body.size % 2, u8(0))])
}

pub fn riff(chunks: [List<u8>]) -> List<u8> {
  chunk("RIFF", concat(["WAVE", chunks.flat_map(bytes => bytes)]))
}

pub fn plain_format(rate: Int, count: Int, tag: Int = 1, bits: Int = 16) -> List<u8> {
  var body = List<u8>()
  body.put_le16(u16(tag))
  body.put_le16(u16(count))
  body.put_le32(u32(rate))
  body.put_le32(u32(rate * count * bits / 8))
  body.put_le16(u16(count * bits / 8))
  body.put_le16(u16(bits))
  body
}

pub fn extensible_format(rate: Int, count: Int, tag: Int = 1, valid_bits: Int = 16) -> List<u8> {
  var body = plain_format(rate, count, 0xfffe)
  body.put_le16(22)
  body.put_le16(u16(valid_bits))
  for word in [0, tag, 0x0010_0000, 0xaa00_0080, 0x719b_3800] { body.put_le32(u32(word)) }
  body
}

pub fn wav_file(rate: Int, tracks: [List<Int>]) -> List<u8> {
  riff([chunk("fmt ", plain_format(rate, tracks.size)), chunk("data", interleaved(tracks))])
}
