// Returns the thresholds that the levels cross.
fn Slicer.crossings(edit self, levels: [Int]) -> List<Int> {
  var found = List<Int>()
  for level in levels {
    if @push(level) is some(threshold) { found.push(threshold) }
  }

  found
}

test "the first threshold is the smallest step, and later ones are halfway" {
  var slicer = Slicer.new(100, 0)
  expect slicer.crossings([0, 8000, 0, 6000, 2000, 6000]) == [100, 4000, 4000, 3000, 4000]
}

test "a level that wavers at the threshold crosses it once" {
  var slicer = Slicer.new(100, 0)
  expect slicer.crossings([8000, 0, 4100, 3900, 4100, 3900, 8000]).size == 3
}

test "blinks are followed as they fade to a twentieth" {
  var slicer = Slicer.new(100, 0)
  levels = List.filled_by(192, at => if at % 2 == 0 { 20_000 - 100 * at } else { 0 })
  expect slicer.crossings(levels).size == levels.size
}

test "a slow change of the room's light isn't a blink" {
  var slicer = Slicer.new(1000, 0)
  expect slicer.crossings(List.filled_by(10_000, at => 10 * min(at, 10_000 - at))) == []
}

test "after a bright trial, a dim blink is ignored at first and seen after a long rest" {
  var slicer = Slicer.new(1000, 0)
  expect slicer.crossings([1_000_000, 0]).size == 2
  slicer.rest()
  expect slicer.crossings([20_000, 0]) == []
  expect slicer.crossings(List.filled(4000, 0) + [20_000, 0]).size == 2
}

test "light that stays on becomes the new dark" {
  var slicer = Slicer.new(100, 0)
  expect slicer.crossings([5000]) == [100]
  slicer.rest()
  expect slicer.crossings([5000, 9000, 5000]) == [5100, 7000]
}
