// Reads a recording's samples in whole sets of channels, however its bytes arrive.
import io
import ./channels { ChannelCount }
import ./timebase { SampleRate }
import ./wav { Format, Header }

pub type Recording {
  input: io.Reader,
  pub readonly format: Format,
  bytes_due: Size?,  // What's left of the declared samples, unless they run to the end.
}

pub data Unusable { reason: Text }

// `rate` and `count` are what the user said, which a header has to agree with.
pub fn Recording.open(take input: io.Reader, rate: SampleRate?, count: ChannelCount?) -> Recording {
  claim if succeeds and rate is some(given) { result.format.rate == given }
  claim if succeeds and count is some(given) { result.format.channels == given }

  header = wav.read_header(edit input) catch wav.Problem(problem) {
    fail Unusable { reason: problem.message }
  }

  some(Header { format, sample_bytes }) = header else {
    raw_rate = rate else fail Unusable { reason: "it has no WAV header, so it needs --rate" }
    return Recording {
      input,
      format: Format { rate: raw_rate, channels: count else 1 },
      bytes_due: none,
    }
  }

  if rate is some(given) and given != format.rate {
    fail Unusable { reason: "--rate is {given}, but the header says {format.rate}" }
  }

  if count is some(given) and given != format.channels {
    fail Unusable { reason: "--channels is {given}, but the header says {format.channels}" }
  }

  Recording { input, format, bytes_due: sample_bytes }
}

fn Recording.set_bytes(self) -> Int { 2 * @format.channels }

fn Recording.bytes_ready(self) -> Size {
  size = @input.buffered().size
  if @bytes_due is some(due) { min(size, due) } else { size }
}

// Waits for at least one set. Returns false if there are no more.
pub fn Recording.fill(edit self) -> Bool {
  _ = @input.fill(@set_bytes())
  @bytes_ready() >= @set_bytes()
}

// Returns the bytes of the sets that have arrived, and haven't been skipped yet.
pub fn Recording.sets(self) -> [u8] {
  @input.buffered()[..@bytes_ready() - @bytes_ready() % @set_bytes()]
}

pub fn Recording.skip_sets(edit self) {
  size = @sets().size
  @input.skip(size)
  if edit @bytes_due is some(due) { due -= size }
}

// Once there are no more sets, returns what's wrong with the way that they ended. Any later chunks
// are skipped and not just left, so that a program that's piping them in can finish.
pub fn Recording.finish(take self) -> Text? {
  (left_over, due) = (@bytes_ready(), @bytes_due)
  while @input.fill(1) > 0 { @input.skip(@input.buffered().size) }

  if due is some(declared) and declared > left_over { return "before its declared samples do" }
  if left_over == 0 { return none }
  if @format.channels == 1 {
    "in the middle of a sample"
  } else {
    "partway through a set of channels"
  }
}
