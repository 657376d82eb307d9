// The code that the corner patch blinks. A *run* is a stretch of frames for which the patch stays
// light or stays dark. A trial is these runs, which begin with a light one and then alternate:
//
//   lead-in   5 frames, light
//   20 bits   1 frame for a 0 and 3 for a 1: the trial's number in 12 bits, and then a CRC-8 of it
//   pause     5 frames, dark. The picture appears with the edge that ends it
//   picture   1 frame each, for as long as the picture is up. If it's up for an even number of
//             frames, the first run has 2, so that the picture goes away with an edge too
//
// The lead-in, the bits and the pause are the *marker*. After the picture, the patch rests in the
// dark. No run is long, so frames can be counted without knowing the refresh rate exactly.

must not panic

const number_bits = 12
const check_bits = 8
const word_bits = number_bits + check_bits
pub const marker_runs = word_bits + 2

// A dropped frame makes a run one frame longer. These lengths are two apart, so that it still reads
// the same.
const zero_frames = 1
const one_frames = 3
pub const fence_frames = 5  // The lead-in and the pause.

// A run this long ends a trial. The rest between trials is a little longer, to leave a margin.
pub const silence_frames = 20
pub const min_rest_frames = 24

// The next marker ends a trial too. Its picture then has an end if it rested for this long first.
pub const short_rest_frames = 5

pub type TrialNumber = Int where 0 <= it < 1 << number_bits
pub type PictureFrames = Int where it >= 1

// The length in frames of each run of a marker.
pub type Marker = [u8; marker_runs]

// Returns the CRC-8 of a number, with the polynomial 0x2f. It starts from all ones, so that a patch
// that merely alternates doesn't spell trial 0.
fn check_of(number: u32) -> u32 {
  var crc: u32 = 0xff
  for bit in reverse 0..number_bits {
    carry = ((crc >> 7) ^ (number >> bit)) & 1
    crc = ((crc <<% 1) & 0xff) ^ if carry == 1 { 0x2f } else { 0 }
  }

  crc
}

fn word_of(number: u32) -> u32 {
  claim if number < 1 << number_bits { result < 1 << word_bits and result >> check_bits == number }

  (number <<% check_bits) | check_of(number)
}

fn passes_check(word: u32) -> Bool { word == word_of(word >> check_bits) }

// Changing one, two or three bits of a word that passes the check never gives another that does.
pub proof fn check_catches_three_bits(word: u32, wrong: u32) {
  require word < 1 << word_bits, wrong < 1 << word_bits
  require passes_check(word), 1 <= wrong.count_ones() <= 3

  claim not passes_check(word ^ wrong) by bits
}

// The length of the run at this place in a marker, where the highest bit comes first.
spec fn bit_frames(word: u32, at: Int) -> Int {
  if 1 <= at <= 20 and (word >> (20 - at)) & 1 == 1 { 3 } else { 1 }
}

// Whether the runs have this word's bits, with at most one dropped frame in each.
spec fn has_bits(runs: Marker, word: u32) -> Bool {
  every at in 1..21 { bit_frames(word, at) <= runs[at] <= bit_frames(word, at) + 1 }
}

// Whether the runs are a lead-in, this number, its check and a pause.
pub spec fn spells(runs: Marker, number: TrialNumber) -> Bool {
  runs[0] >= 5 and has_bits(runs, word_of(u32(number))) and runs[21] >= 5
}

pub fn marker_of(number: TrialNumber) -> Marker {
  claim spells(result, number)

  word = word_of(u32(number))
  var runs = [u8(fence_frames); marker_runs]
  for bit in 0..word_bits {
    runs[word_bits - bit] = if (word >> bit) & 1 == 1 { one_frames } else { zero_frames }
  }

  runs
}

// Returns none if a run is too short or too long for a bit.
fn read_bits(runs: Marker) -> u32? {
  claim if result is some(word) { word < 1 << word_bits and has_bits(runs, word) }
  claim if result is none {
    every word: u32 { not has_bits(runs, word) }
  }

  var word: u32 = 0
  for at in 1..=word_bits {
    if runs[at] < zero_frames or runs[at] >= fence_frames { return none }
    word = (word <<% 1) | if runs[at] >= one_frames { 1 } else { 0 }
  }

  word
}

proof fn bits_are_unambiguous(runs: Marker, word: u32, other: u32) {
  claim if word < 1 << word_bits
      and other < 1 << word_bits
      and has_bits(runs, word)
      and has_bits(runs, other) {
    word == other
  } by bits
}

// Returns the number that these runs spell, or none if they aren't a marker that passes its check.
pub fn read_marker(runs: Marker) -> TrialNumber? {
  claim if result is some(number) { spells(runs, number) }
  claim every number: TrialNumber {
    if spells(runs, number) { result == number }
  }

  if runs[0] < fence_frames or runs[marker_runs - 1] < fence_frames { return none }
  word = try read_bits(runs)
  prove every number: TrialNumber {
    if spells(runs, number) {
      word == word_of(u32(number)) and word >> check_bits == number
    }
  } by {
    bits_are_unambiguous(runs, word, word_of(u32(number)))
  }

  if passes_check(word) { TrialNumber.of(Int(word >> check_bits)) } else { none }
}

pub fn first_picture_run(frames: PictureFrames) -> Int {
  if frames % 2 == 0 { 2 } else { 1 }
}

// Whether the patch is light in this frame of a picture, counting from 0.
pub fn is_light_in_picture(frame: Int, frames: PictureFrames) -> Bool {
  require 0 <= frame < frames

  frame == 0 or (frames - frame) % 2 == 1
}

// A picture begins and ends light, and changes with every frame but the second of an even count.
pub proof fn picture_ticks(frames: PictureFrames) {
  claim is_light_in_picture(0, frames) and is_light_in_picture(frames - 1, frames)
  claim every frame in 1..frames {
    (is_light_in_picture(frame, frames) == is_light_in_picture(frame - 1, frames))
      == (frame == 1 and frames % 2 == 0)
  }
}

// Whether the patch is light, for each frame of a trial's marker.
pub fn marker_frames(number: TrialNumber) -> List<Bool> {
  var lights = List<Bool>()
  for at, frames in marker_of(number) { lights.grow_by(frames, at % 2 == 0) }
  lights
}
