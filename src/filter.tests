import random
import ./helpers { bytes_of }

fn levels(timebase: Timebase, samples: [Int]) -> List<Int> {
  var filter = Filter.new(timebase), found = List<Int>()
  for block in bytes_of(samples).chunks(2 * filter.block_samples) {
    found.push(Int(filter.push(block)))
  }

  found
}

test "the filter matches a plain weighted sum" (seed: u32) {
  // The rate, the samples in a block, and the blocks in each moving sum.
  (rate, block, half, third) = each((480, 1, 4, 3), (1380, 1, 12, 8), (2160, 3, 6, 4))
  var rng = random.new(seed)
  samples = List.filled_by(300 * block, _ => rng.between(-32_768, 32_767))
  for index, level in levels(Timebase { rate, refresh: 60 }, samples) {
    var expected = 0
    for first in 0..half {
      for second in 0..third {
        at = (index - first - second) * block
        if at >= 0 { expected += samples[at..at + block].sum() }
      }
    }

    expect level == expected
  }
}

test "the filter is shorter than a frame at every rate" (timebase: Timebase) {
  expect Filter.new(timebase).span() < timebase.samples_in(1)
}

// The worst is near the rate of the blocks, 720 Hz here, which is aliased past the second sum.
test "full flicker from 150 Hz up leaves a ripple of at most a tenth" {
  timebase = Timebase { rate: 14_400, refresh: 60 }
  steady = 1000 * Filter.new(timebase).gain()
  for hertz in 150..=1000 by 10 {
    samples = List.filled_by(1200, at => if at * hertz % 14_400 < 7200 { 2000 } else { 0 })
    settled = levels(timebase, samples)[12..]
    expect settled.all(level => (level - steady).abs() * 10 <= steady)
  }
}
