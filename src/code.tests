const numbers = 4096

// The CRC as a long division of polynomials.
fn plain_check(number: Int) -> Int {
  var remainder = (number << 8) ^ (0xff << 12)
  for shift in reverse 0..12 {
    if (remainder >> (shift + 8)) & 1 == 1 { remainder ^= 0x12f << shift }
  }

  remainder
}

test "every marker spells its number and that number's CRC, and reads back" {
  for number in 0..numbers {
    bits = number.to_radix(2, 12) + plain_check(number).to_radix(2, 8)
    runs = marker_of(number)
    expect runs[0] == 5 and runs[21] == 5
    expect runs[1..21] == bits.bytes.map(digit => if digit == '1' { u8(3) } else { u8(1) })
    expect read_marker(runs) == number
  }
}

test "a marker still reads with a dropped frame in any of its runs" (
  number: TrialNumber,
  is_stretched: [Bool; marker_runs],
) {
  var runs = marker_of(number)
  for at in 0..marker_runs { runs[at] += u8(Int(is_stretched[at])) }
  expect read_marker(runs) == number
}

test "one, two or three wrong bits never pass" {
  for first in 1..=20 {
    for second in first..=20 {
      for third in second..=20 {
        var runs = marker_of(1234)
        for at in Set.of([first, second, third]) { runs[at] = 4 - runs[at] }
        expect read_marker(runs) is none
      }
    }
  }
}

test "a run of an impossible length is refused" {
  var runs = marker_of(7)
  (at, frames) = each((0, 4), (21, 4), (1, 0), (12, 5))
  runs[at] = u8(frames)
  expect read_marker(runs) is none
}

test "a patch that merely alternates isn't a marker" {
  var runs = [u8(1); marker_runs]
  runs[0] = 5
  runs[21] = 5
  expect read_marker(runs) is none
}

fn picture_text(frames: PictureFrames) -> Text {
  List
    .filled_by(frames, frame => if is_light_in_picture(frame, frames) { "#" } else { "." })
    .join("")
}

test picture_text {
  1 => "#"
  2 => "##"
  5 => "#.#.#"
  6 => "##.#.#"
}
