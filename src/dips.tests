import ./helpers { bytes_of }

// The dark reads 1000 and a blink 2000. These samples come first in a half frame of this size.
fn is_dark(samples: [Int], size: Int = 10, marker_percent: Int = 100, noise: Size = 0) -> Bool {
  window = bytes_of(List.filled_by(size, at => samples.get(at) else 2000))
  Baseline { dark: 1000, height: 1000, noise }.dip_in(window).is_clearly_dark(marker_percent)
}

test "a dip is dark if it leaves less than a quarter of the blink" {
  expect is_dark([1000]) and is_dark([1249])
  expect not is_dark([1250]) and not is_dark([])
}

test "a dip has to be well below the marker's own, and beyond the noise" {
  expect is_dark([1100], marker_percent: 40) and not is_dark([1200], marker_percent: 40)
  expect not is_dark([900, 900], marker_percent: 24)
  expect is_dark([1100], noise: 400) and not is_dark([1100], noise: 450)
}

test "one sample is a stray if it's far too low, or very brief, but two aren't" {
  expect not is_dark([-32_768]) and is_dark([-32_768, -32_768]) and is_dark([-32_768, 1000])
  expect not is_dark([1000], size: 50) and is_dark([1000, 1000], size: 50)
}
