// Returns the thresholds that the levels cross.
fn Slicer.crossings(edit self, levels: [Level]) -> List<Level> {
  var found = List<Level>()
  for level in levels {
    if @push(level) is some(threshold) { found.push(threshold) }
  }

  found
}

test "the first threshold is the smallest step, and later ones are halfway" {
  var slicer = Slicer.new(100, 0)
  expect slicer.crossings([0, 8000, 0, 6000, 2000, 6000]) == [100, 4000, 4000, 3000, 4000]
}

test "a dim blink has to pass the smallest step, and its threshold is still halfway" {
  var slicer = Slicer.new(100, 0)
  expect slicer.crossings([150, 0, 90, 0, 150]) == [100, 75, 75]
}

test "a level that wavers at the threshold crosses it once" {
  var slicer = Slicer.new(100, 0)
  expect slicer.crossings([8000, 0, 4100, 3900, 4100, 3900, 8000]).size == 3
}

test "blinks are followed as they fade to a twentieth" {
  var slicer = Slicer.new(100, 0)
  levels = List.filled_by(192, at => Level(if at % 2 == 0 { 20_000 - 100 * at } else { 0 }))
  expect slicer.crossings(levels).size == levels.size
}

test "a slow change of the room's light isn't a blink" {
  var slicer = Slicer.new(1000, 0)
  expect slicer.crossings(List.filled_by(10_000, at => Level(10 * min(at, 10_000 - at)))) == []
}

test "a dim blink is seen just after a lamp has gone off" {
  var slicer = Slicer.new(1000, 1_000_000)
  expect slicer.crossings([0, 20_000, 0]) == [1000, 10_000]
}
