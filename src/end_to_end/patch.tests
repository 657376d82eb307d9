// Builds readings from the frames of the patch, where `#` is light and `.` is dark.
import /src/code { TrialNumber }

// A marker and its picture, frame by frame, for each trial of `plan_of([3, 4, 5])`.
pub const face = "#####.#.#.#.#.#.###...#...###.#...###.....#.#"
pub const toy = "#####.#.#.#.#.#...#...###.#.#...#.....##.#"
pub const house = "#####.#.#.#.#.#...###...###...#...###.###.....#.#.#"
pub const damaged_toy = "#####.#...#.#.#.#...#...###.#.#...#.....##.#"

pub const dark_reading = 11_822
pub const blink_height = 12_336

pub fn dark(frames: Size) -> Text { ".".repeat(frames) }

pub fn marker(number: TrialNumber) -> Text {
  code.marker_frames(number).map(is_light => if is_light { "#" } else { "." }).join("")
}

// Returns what a perfect sensor reads of these frames.
pub fn readings_of(frames: Str, rate: Int, height: Int = blink_height) -> List<Int> {
  frames.bytes.flat_map(frame => {
    List.filled(rate / 60, dark_reading + if frame == '#' { height } else { 0 })
  })
}

// Returns the readings of these trials, whose pictures blink these frames, between rests of 24.
pub fn session(trials: [(TrialNumber, Str)], rate: Int) -> List<Int> {
  var frames = ""
  for (number, picture) in trials { frames.add("{dark(24)}{marker(number)}{picture}") }
  readings_of(frames + dark(24), rate)
}

pub fn upside_down(readings: [Int]) -> List<Int> {
  readings.map(reading => 2 * dark_reading + blink_height - reading)
}

pub fn quartered(readings: [Int]) -> List<Int> { readings.map(reading => reading / 4) }

// Each pulse is its first sample and its length.
pub fn pulsed(size: Size, pulses: [(Int, Int)], high: Int = 31_354) -> List<Int> {
  var line = List.filled(size, 8224)
  for (start, length) in pulses { line[start..start + length].fill(high) }
  line
}
