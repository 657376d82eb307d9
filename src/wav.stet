// Reads the header of a RIFF WAV file. After 12 bytes of tags, such a file is a series of chunks.
// Each has a tag, a size and that many bytes, and then one more if the size is odd.
import io
import ./channels { ChannelCount }
import ./timebase { SampleRate }

pub data Format { rate: SampleRate, channels: ChannelCount }

// With no `sample_bytes`, the samples run to the end.
pub data Header { format: Format, sample_bytes: Size? }

pub table Problem | message: Str {
  not_riff        | "only RIFF WAV files can be read, and not RIFX, RF64 or BW64"
  bad_tags        | "this isn't a RIFF WAV file, or its header is damaged"
  not_pcm         | "this WAV file's samples aren't 16-bit PCM"
  bad_rate        | "the WAV header's rate has to be from 1 to 10,000,000"
  cut_short       | "the WAV header is damaged: it ends before the samples begin"
  no_format       | "the WAV header is damaged: it has no format before the samples"
  short_format    | "the WAV header is damaged: its format is incomplete"
  no_channels     | "the WAV header is damaged: it has no channels"
  contradiction   | "the WAV header is damaged: its format contradicts itself"
}

const pcm_tag = 1
const plain_format_bytes = 16

// An extensible format has more fields, and ends with a GUID that says what its samples are.
const extensible_tag = 0xfffe
const extensible_format_bytes = 40
const pcm_guid: [u8; 16] = [1, 0, 0, 0, 0, 0, 0x10, 0, 0x80, 0, 0, 0xaa, 0, 0x38, 0x9b, 0x71]

fn check_extension(body: [u8]) {
  if body.size < extensible_format_bytes { fail Problem.short_format }
  (added_bytes, valid_bits) = (body.load_le16(16), body.load_le16(18))
  if 18 + Int(added_bytes) < extensible_format_bytes { fail Problem.short_format }
  if body[24..40] != pcm_guid[..] or valid_bits > 16 { fail Problem.not_pcm }
}

fn parse_format(body: [u8]) -> Format {
  claim never panics

  if body.size < plain_format_bytes { fail Problem.short_format }
  (tag, bits) = (body.load_le16(0), body.load_le16(14))
  if (tag != pcm_tag and tag != extensible_tag) or bits != 16 { fail Problem.not_pcm }
  if tag == extensible_tag { check_extension(body) }

  count = ChannelCount.of(Int(body.load_le16(2))) else fail Problem.no_channels
  rate = SampleRate.of(Int(body.load_le32(4))) else fail Problem.bad_rate

  // These add nothing new, but they show damage that would change every time in the report.
  (bytes_per_second, set_bytes) = (Int(body.load_le32(8)), Int(body.load_le16(12)))
  if set_bytes != 2 * count or bytes_per_second != set_bytes * rate { fail Problem.contradiction }

  Format { rate, channels: count }
}

type Container = raw | riff_wav | other_wav | unknown

// Returns what a recording is, by its first bytes. One of a header's two tags is enough to show
// that they aren't raw samples. Wave64 begins with `riff`.
fn container_of(start: [u8]) -> Container {
  is_riff = start.starts_with("RIFF")
  is_other_kind = ["RIFX", "RF64", "BW64"].any(tag => start.starts_with(tag))
  is_wave = start.size >= 12 and start[8..12] == "WAVE".bytes
  if is_riff and is_wave { return :riff_wav }
  if is_other_kind and is_wave { return :other_wav }
  if is_riff or is_other_kind or is_wave or start.starts_with("riff") { :unknown } else { :raw }
}

fn peek(edit input: io.Reader, size: Size) -> List<u8> {
  if input.fill(size) < size { fail Problem.cut_short }
  copy input.buffered()[..size]
}

fn skip(edit input: io.Reader, size: Size) {
  if not input.seek(input.position() + size) { fail Problem.cut_short }
}

// Reads up to the first sample. If there's no header, returns none and takes no bytes.
pub fn read_header(edit input: io.Reader) -> Header? {
  claim input.name == old input.name and input.end == old input.end
  claim if succeeds and result is none { input.position() == (old input).position() }

  // The samples never begin past the end of the input.
  claim every contents: List<u8> {
    if succeeds and result is not none and io.holds(input.name, contents) {
      input.position() <= contents.size
    }
  }

  _ = input.fill(12)
  match container_of(input.buffered()) {
    :raw => return none
    :riff_wav => input.skip(12)
    :other_wav => fail Problem.not_riff
    :unknown => fail Problem.bad_tags
  }

  var format: Format? = none
  loop {
    start = peek(edit input, 8)
    input.skip(8)
    size = Int(start.load_le32(4))
    if start.starts_with("data") {
      sample_bytes: Size? = if size == 0 or size == 0xffff_ffff { none } else { size }
      return Header { format: format else fail Problem.no_format, sample_bytes }
    }

    if start.starts_with("fmt ") {
      found = parse_format(peek(edit input, min(size, extensible_format_bytes)))
      if format is some(earlier) and earlier != found { fail Problem.contradiction }
      format = found
    }

    skip(edit input, size + size % 2)
  }
}
