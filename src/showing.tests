// Returns a picture that began at sample 600. Other modules' tests use this too.
pub fn shown(
  number: TrialNumber,
  runs: [u8] = [1, 1, 1],
  ending: Ending = :at(900),
  dropped_before: u8 = 0,
) -> Showing {
  var marker = code.marker_of(number)
  marker[7] += dropped_before
  var seen = Showing.begin(marker, 600) else panic("that's a marker")
  for frames in runs { seen.add_run(frames) }
  seen.ending = ending
  seen
}

test "a marker that fails its check begins nothing" {
  var marker = code.marker_of(5)
  marker[1] = 3
  expect Showing.begin(marker, 0) is none
}

test "the double run that begins an even picture isn't a dropped frame" {
  expect shown(5, [2, 1, 1]).dropped(4) == 0
  expect shown(5, [2, 1, 1]).dropped(3) == 1
  expect shown(5, [3, 1, 4]).dropped(4) == 4
  expect shown(5, [1, 2, 1]).dropped(4) == 1
}

test "frames are added up, and a run of none is a glitch" {
  expect shown(5, [2, 1, 3]).frames == 6 and not shown(5, [2, 1, 3]).has_glitch
  expect shown(5, [1, 0, 1]).has_glitch
}

test "frames that were dropped in the marker are counted apart" {
  var marker = code.marker_of(5)
  marker[3] += 1
  marker[21] += 4
  expect Showing.begin(marker, 0)?.dropped_before() == 5
  expect Showing.begin(marker, 0)?.dropped(1) == 0
}
