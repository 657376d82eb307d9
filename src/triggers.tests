import ./helpers { bytes_of }

const lab = Timebase { rate: 600, refresh: 60 }

// `#` is a sample at the level, and `.` is one just below it.
fn fed(samples: Str, timebase: Timebase = lab, level: i16 = 10_000) -> TriggerLine {
  var line = TriggerLine.new(timebase, level)
  line.feed(bytes_of(samples.bytes.map(sample => Int(level) - if sample == '#' { 0 } else { 1 })))
  line
}

fn positions(samples: Str, rate: Int) -> List<Int> {
  line = fed(samples, Timebase { rate, refresh: 60 }, i16(each(-32_767, 0, 10_000, 32_767)))
  line.kept.map(trigger => Int(trigger.at))
}

test "a trigger directly follows half a frame of recorded samples below the level" {
  expect positions("#....#.....###", 600) == [11]
  expect positions("....#", 600) == []
  expect positions(".....#.#....#....#.....#", 600) == [5, 23]

  // Half a frame is just over 5 samples.
  expect positions(".....#......#", 601) == [12]
}

fn pairing_of(gaps: [Int], onset: Size, timebase: Timebase = lab) -> Pairing {
  fed(gaps.map(gap => ".".repeat(gap) + "#").join(""), timebase).pair(onset)
}

test "a window includes both its ends, which aren't rounded outward" {
  // At 1003 Hz, they're 200.6 samples before the onset and 66.9 after it.
  (rate, first, last) = each((600, 880, 1040), (1003, 800, 1066))
  timing = Timebase { rate, refresh: 60 }
  for at in [first, last] {
    expect pairing_of([at], 1000, timing) == :single(Trigger { number: 1, at })
  }

  for at in [first - 1, last + 1] { expect pairing_of([at], 1000, timing) == :no_trigger }
}

test "triggers outside a window only change its trigger's number" {
  expect pairing_of([100, 100, 788, 100], 1000) == :single(Trigger { number: 3, at: 990 })
  expect pairing_of([880, 159], 1000) == :many_triggers
}

test "a long picture keeps its own trigger, and few others" {
  var line = fed(".".repeat(100) + "#" + ".".repeat(99) + ".....#".repeat(1000))
  line.keep_only(Awaited { current: 110, earliest_new: 6200 })
  expect line.count == 1001 and line.kept.size == 1 + 20
  expect line.pair(110) == :single(Trigger { number: 1, at: 100 })
  expect line.pair(6199 + 120) == :single(Trigger { number: 1001, at: 6199 })
}
