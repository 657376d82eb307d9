import ./helpers { bytes_of, samples_of }

fn picked(samples: [Int], number: Int, count: Int, is_inverted: Bool = false) -> List<Int> {
  samples_of(Channel { number, count, is_inverted }.pick(bytes_of(samples)))
}

test "a channel has one sample of each set" {
  samples = [1, 2, 3, -4, -5, -6]
  expect picked(samples, 1, 1) == samples
  expect picked(samples, 1, 2) == [1, 3, -5]
  expect picked(samples, 3, 3) == [3, -6]
  expect picked([], 2, 3) == []
}

test "inverting keeps every difference, even at the ends of the range" {
  expect picked([-32_768, -32_767, 0, 32_767], 1, 1, true) == [32_767, 32_766, -1, -32_768]
}
