import system { Stdin }
import ./helpers { chunk, chunk_start, extensible_format, plain_format, riff }
import ./pipes { Pipes }

fn read_in_pieces(bytes: [u8], piece_bytes: Int) -> Text {
  with Stdin = Pipes { recording: copy bytes, piece_bytes },
      Fs, Disk, FileInfo, FileControl = system.FakeDisk.new() {
    var source = Recording.open(io.stdin(), none, none) catch Unusable(e) { return e.reason }
    var samples = List<u8>()
    while source.fill() {
      samples.extend(source.sets())
      source.skip_sets()
    }

    text = "{source.format.channels} at {source.format.rate}: {samples.utf8_lossy()}"
    ending = source.finish()
    expect Stdin.played == bytes.size
    if ending is some(bad) { "{text}, ends {bad.place}" } else { text }
  }
}

// Returns the format and the samples, or the reason for refusing them.
fn outcome(bytes: [u8]) -> Text {
  whole = read_in_pieces(bytes, 1 << 20)
  for piece_bytes in [1, 3, 7] { expect read_in_pieces(bytes, piece_bytes) == whole }
  whole
}

fn stereo() -> List<u8> { chunk("fmt ", plain_format(600, 2)) }
fn two_sets() -> List<u8> { chunk("data", "aabbccdd") }
const both_sets = "2 at 600: aabbccdd"

fn with_format(body: [u8]) -> Text { outcome(riff([chunk("fmt ", body), two_sets()])) }

test with_format {
  plain_format(600, 2)                                  => both_sets
  plain_format(600, 2) + [0, 0]                         => both_sets
  plain_format(600, 2) + List.filled(99, u8(0))         => both_sets
  plain_format(10_000_000, 4)                           => "4 at 10000000: aabbccdd"
  extensible_format(600, 2)                             => both_sets
  extensible_format(600, 2, valid_bits: 12)             => both_sets
  extensible_format(600, 2, valid_bits: 17)             => wav.Problem.not_pcm.message
  extensible_format(600, 2, tag: 3)                     => wav.Problem.not_pcm.message
  concat([extensible_format(600, 2)[..39], "x"])        => wav.Problem.not_pcm.message
  plain_format(600, 2, tag: 3)                          => wav.Problem.not_pcm.message
  plain_format(600, 2, bits: 8)                         => wav.Problem.not_pcm.message
  plain_format(600, 2)[..15]                            => wav.Problem.short_format.message
  extensible_format(600, 2)[..39]                       => wav.Problem.short_format.message
  plain_format(600, 2, 0xfffe) + List.filled(24, u8(0)) => wav.Problem.short_format.message
  plain_format(600, 0)                                  => wav.Problem.no_channels.message
  plain_format(0, 2)                                    => wav.Problem.bad_rate.message
  plain_format(10_000_001, 2)                           => wav.Problem.bad_rate.message
}

test "a format with any one bit wrong is refused" {
  var body = plain_format(600, 2)
  body[each(0..16)] ^= u8(1 << each(0..8))
  expect wav.Problem.all.any(problem => problem.message == with_format(body))
}

test "there has to be one format, before the samples" {
  mono = chunk("fmt ", plain_format(600, 1))
  expect outcome(riff([two_sets(), stereo()])) == wav.Problem.no_format.message
  expect outcome(riff([mono, stereo(), two_sets()])) == wav.Problem.contradiction.message
  expect outcome(riff([stereo(), stereo(), two_sets(), mono, two_sets()])) == both_sets
}

test "other chunks are skipped, wherever they are" (
  first: List<u8>,
  second: List<u8>,
  last: List<u8>,
) {
  decoy = chunk("LIST", chunk("data", "zzzz") + second)
  expect outcome(riff([chunk("JUNK", first), stereo(), decoy, two_sets(), chunk("id3 ", last)]))
    == both_sets
}

test "a file that's cut short is refused in its header, and gives its whole sets after that" {
  file = riff([stereo(), chunk("JUNK", "odd"), two_sets()])
  start = file.size - 8
  for size in 12..start {
    expect outcome(file[..size]) == wav.Problem.cut_short.message
  }

  for size in 0..8 {
    sets = if size < 4 { "" } else { "aabb" }
    expect outcome(file[..start + size]) == "2 at 600: {sets}, ends before its declared samples do"
  }
}

test "with no data size, the samples run to the end" {
  header = riff([stereo(), chunk_start("data", each(0, 0xffff_ffff))])
  expect outcome(header) == "2 at 600: "
  expect outcome(concat([header, "aabbccdd"])) == both_sets
  expect outcome(concat([header, "aabbccddee"]))
    == "{both_sets}, ends partway through a set of channels"
}

test "a torn end is noticed with any number of channels" {
  count = each(1, 2, 3, 7, 64)
  header = riff([chunk("fmt ", plain_format(600, count)), chunk_start("data", 0)])
  set = "ab".repeat(count)
  place = if count == 1 { "in the middle of a sample" } else { "partway through a set of channels" }
  expect outcome(concat([header, set])) == "{count} at 600: {set}"
  for extra in 1..set.size {
    expect outcome(concat([header, set, set[..extra]])) == "{count} at 600: {set}, ends {place}"
  }
}

test "a set is never completed by the chunk after it" {
  file = riff([stereo(), chunk("data", "aabbccddeee"[..each(9..12)]), chunk("JUNK", "zzzz")])
  expect outcome(file) == "{both_sets}, ends partway through a set of channels"
}

test "a file with any damage reads the same however it arrives" (changes: List<(u8, u8)>) {
  var file = riff([chunk("fmt ", extensible_format(600, 2)), chunk("JUNK", "odd"), two_sets()])
  for (at, byte) in changes {
    file[Int(at) % file.size] = byte
    _ = outcome(file)
  }
}

// With no --rate, this is how a recording that's taken for raw is answered.
const taken_for_raw = "it has no WAV header, so it needs --rate"

test "a file is raw just if it has neither of a header's tags, and else is a WAV file or refused" (
  size_field: u32,
) {
  containers = ["RIFF", "RIFX", "RF64", "BW64", "riff"]
  container = each("RIFF", "RIFX", "RF64", "BW64", "riff", "RIFG", "Riff", "rf64", ".RIF", "WAVE")
  form = each("WAVE", "WAVF", "wave", "AVI ", "RIFF")
  file = concat([container, size_field.le_bytes(), form, stereo(), two_sets()])
  for size in [0, 3, 4, 5, 11, 12, 13, file.size] {
    found = outcome(file[..size])
    if not (size >= 4 and containers.has(container)) and not (size >= 12 and form == "WAVE") {
      expect found == taken_for_raw
    } else if container == "RIFF" and form == "WAVE" and size == file.size {
      expect found == both_sets
    } else {
      expect wav.Problem.all.any(problem => problem.message == found)
    }
  }
}

test "no one wrong byte makes a header's bytes count as samples" {
  var file = riff([stereo(), two_sets()])
  at = each(0..file.size - 12)
  file[at] ^= u8(each(1, 0x20, 0xff))
  found = outcome(file)
  expect found == both_sets or wav.Problem.all.any(problem => problem.message == found)
}
