// Standard input and output for the tests, which take no memory as they go.
import system { Stdin, Stdout }

// A pipe that plays a header and then one recording again and again, and another that only counts
// lines.
pub shared type Pipes {
  pub start: List<u8> = [],
  pub recording: List<u8>,
  pub repeats: Int = 1,
  pub piece_bytes: Int = Int.max_value(),  // The most of the recording that one read gets.
  pub played: Int = 0,
  pub lines: Int = 0,
}

pub Pipes is Stdin {
  fn read(edit self, max_bytes: Int) -> Stdin.read {
    if not @start.is_empty() {
      rest = @start.split_off(min(@start.size, max_bytes))
      return :ok(replace(edit @start, rest))
    }

    if @played == @repeats * @recording.size { return :closed }
    piece = copy @recording[@played % @recording.size..].first_items(min(max_bytes, @piece_bytes))
    @played += piece.size
    :ok(piece)
  }

  fn read_into(edit self, edit into: [u8]) -> Stdin.read_into {
    :ok(piece) = @read(into.size) else return :closed
    into[..piece.size].copy_from(piece)
    :ok(piece.size)
  }

  fn open_file(self) -> Stdin.open_file { :stream }
  fn stat_file(self) -> Stdin.stat_file { :stream }
}

pub Pipes is Stdout {
  fn write(edit self, data: [u8]) { @lines += data.count(byte => byte == '\n') }
  fn flush(self) -> Stdout.flush { :done }

  fn write_unbuffered(edit self, data: [u8], _more_ms: Int) -> Stdout.write_unbuffered {
    @write(data)
    :done
  }
}
