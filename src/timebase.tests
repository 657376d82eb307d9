const ntsc = Timebase { rate: 48_000, refresh: 59.94 }

test "frames are counted to the nearest" {
  even = Timebase { rate: 6000, refresh: 60 }
  expect [u32(0), 49, 50, 149, 150].map(samples => even.frames_in(samples)) == [0, 0, 1, 1, 2]
  expect ntsc.samples_in(1) == 801 and ntsc.samples_in(5994) == 4_800_000
}

test "counting the samples of some frames gives those frames" (timebase: Timebase, frames: u8) {
  expect timebase.frames_in(u32(timebase.samples_in(frames))) == frames
}

test "a frame needs eight samples" {
  expect Timebase.checked(480, 60) is not none
  expect Timebase.checked(479, 60) is none
}

test "seconds have six places" {
  expect ntsc.seconds_text(0) == "0.000000"
  expect ntsc.seconds_text(48_001) == "1.000021"
  expect Timebase { rate: 10_000_000, refresh: 60 }.seconds_text(19_999_999) == "2.000000"
}

test "milliseconds have three places, with halves rounded away from zero, and no sign on zero" {
  fine = Timebase { rate: 10_000_000, refresh: 60 }
  expect [-25, -5, -4, 0, 4, 5, 25, 250_000].map(samples => "{fine.milliseconds(samples)}")
    == ["-0.003", "-0.001", "0.000", "0.000", "0.000", "0.001", "0.003", "25.000"]
}
