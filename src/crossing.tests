import ./helpers { bytes_of }

test "a stray sample doesn't move a step" {
  expect locate_step(bytes_of([0, 90, 0, 0, 100, 100, 10, 100]), 50, true, none) == 4
  expect locate_step(bytes_of([100, 10, 100, 100, 0, 0, 90, 0]), 50, false, none) == 4
  expect locate_step(bytes_of([0, 30_000, 0, 0, 100, 100, -30_000, 100]), 50, true, 50) == 4
}
