// Reads a recording's samples in whole sets of channels, however its bytes arrive.
import io
import ./channels { ChannelCount }
import ./timebase { SampleRate }
import ./wav { Format, Header }

pub type Recording {
  pub readonly input: io.Reader,
  pub readonly format: Format,
  bytes_due: Size?,  // What's left of the declared samples, unless they run to the end.
}

pub data Unusable { reason: Text }

pub table BadEnding | place: Str {
  cut_short         | "before its declared samples do"
  torn_sample       | "in the middle of a sample"
  torn_set          | "partway through a set of channels"
}

// What's wrong with the way that the samples from here on end, in an input of this many bytes.
pub spec fn Recording.bad_ending(self, input_size: Int) -> BadEnding? {
  present = input_size - @input.position()
  sample_bytes = @bytes_due else present
  if sample_bytes > present { return :cut_short }
  if sample_bytes % (2 * @format.channels) == 0 { return none }
  if @format.channels == 1 { :torn_sample } else { :torn_set }
}

// `rate` and `count` are what the user said, which a header has to agree with.
pub fn Recording.open(take input: io.Reader, rate: SampleRate?, count: ChannelCount?) -> Recording {
  claim if succeeds and rate is some(given) { result.format.rate == given }
  claim if succeeds and count is some(given) { result.format.channels == given }

  // With no header, every byte is a sample's.
  claim if succeeds {
    last wav.read_header returned found and match found {
      some(declared) =>
        result.format == declared.format and result.bytes_due == declared.sample_bytes
      none => result.input.position() == (old input).position() and result.bytes_due is none
    }
  }

  header = wav.read_header(edit input) catch wav.Problem(problem) {
    fail Unusable { reason: problem.message }
  }

  some(Header { format, sample_bytes }) = header else {
    raw_rate = rate else fail Unusable { reason: "it has no WAV header, so it needs --rate" }
    return Recording {
      input,
      format: Format { rate: raw_rate, channels: count else 1 },
      bytes_due: none,
    }
  }

  if rate is some(given) and given != format.rate {
    fail Unusable { reason: "--rate is {given}, but the header says {format.rate}" }
  }

  if count is some(given) and given != format.channels {
    fail Unusable { reason: "--channels is {given}, but the header says {format.channels}" }
  }

  Recording { input, format, bytes_due: sample_bytes }
}

fn Recording.set_bytes(self) -> Int { 2 * @format.channels }

fn Recording.bytes_ready(self) -> Size {
  size = @input.buffered().size
  if @bytes_due is some(due) { min(size, due) } else { size }
}

// Waits for at least one set. Returns false if there are no more.
pub fn Recording.fill(edit self) -> Bool {
  _ = @input.fill(@set_bytes())
  @bytes_ready() >= @set_bytes()
}

// Returns the bytes of the sets that have arrived, and haven't been skipped yet.
pub fn Recording.sets(self) -> [u8] {
  @input.buffered()[..@bytes_ready() - @bytes_ready() % @set_bytes()]
}

pub fn Recording.skip_sets(edit self) {
  // Only whole sets are skipped, so that can't hide a torn end, or make one.
  claim every input_size: Size {
    if input_size >= @input.position() {
      @bad_ending(input_size) == (old self).bad_ending(input_size)
    }
  }

  size = @sets().size
  @input.skip(size)
  if edit @bytes_due is some(due) { due -= size }
}

// Once there are no more sets, returns what's wrong with the way that they ended. Any later chunks
// are skipped and not just left, so that a program that's piping them in can finish.
pub fn Recording.finish(take self) -> BadEnding? {
  (left_over, due) = (@bytes_ready(), @bytes_due)
  while @input.fill(1) > 0 { @input.skip(@input.buffered().size) }

  if due is some(declared) and declared > left_over { return :cut_short }
  if left_over == 0 { return none }
  if @format.channels == 1 { :torn_sample } else { :torn_set }
}
