import ./code { TrialNumber }
import ./dips
import ./edges { Change }

// A hundred samples to a frame.
const lab = Timebase { rate: 6000, refresh: 60 }

// Returns the edges of these runs, of which the first is light.
fn edges_of(from: Size, runs: [u8]) -> List<Change> {
  var changes: List<Change> = [:rise(from)], at = from
  for index, frames in runs {
    at += 100 * Int(frames)
    changes.push(if index % 2 == 0 { :fall(at) } else { :rise(at) })
  }

  changes
}

fn trial_runs(number: TrialNumber, picture: [u8]) -> List<u8> {
  var runs = copy code.marker_of(number)[..]
  runs.extend(picture)
  runs
}

fn describe(sighting: Sighting) -> Text {
  match sighting {
    :picture(seen) => "trial {seen.number} from {seen.onset}, {seen.frames} frames, {seen.ending}"
    :unreadable(from, to, _) => "unreadable from {from} to {to}"
  }
}

fn read_all(changes: [Change]) -> List<Text> {
  var reader = BurstReader.new(lab), found = List<Text>()
  for change in changes {
    if reader.push(Event { change }) is some(sighting) { found.push(describe(sighting)) }
  }

  if reader.finish(Measures {}) is some(sighting) { found.push(describe(sighting)) }
  found
}

// Trial 2's marker has 38 frames.
test "a picture begins where its marker ends, and ends at its last edge" {
  expect read_all(edges_of(1000, trial_runs(2, [2, 1, 1])) + [:silence])
    == ["trial 2 from 4800, 4 frames, at(5200)"]
}

test "a picture has no end if the patch stays light, or the recording stops" {
  expect read_all(edges_of(0, trial_runs(2, [1, 1])) + [:silence])
    == ["trial 2 from 3800, 2 frames, stuck"]
  expect read_all(edges_of(0, trial_runs(2, [1, 1, 1]))) == ["trial 2 from 3800, 3 frames, unseen"]
}

test "a marker is found after stray blinks, which are reported" {
  expect read_all(edges_of(0, [1, 7] + trial_runs(2, [1])) + [:silence])
    == ["unreadable from 0 to 800", "trial 2 from 4600, 1 frames, at(4700)"]
}

test "a marker with its light and dark swapped isn't read" {
  expect read_all(edges_of(0, [1] + trial_runs(2, [])) + [:silence])
    == ["unreadable from 0 to 3900"]
}

test "no one wrong frame in a marker gives another number" (number: TrialNumber) {
  lights = code.marker_frames(number) + [true, false, true, false, true]
  for wrong in 1..lights.size - 5 {
    var damaged = copy lights
    damaged[wrong] = not damaged[wrong]
    runs = damaged.chunks_by(is_light => is_light).map(run => u8(run.size))
    found = read_all(edges_of(0, runs) + [:silence])
    expect found.all(text => text.starts_with("unreadable") or text.starts_with("trial {number} "))
  }
}

type RunFrames = u8 where it < 20

test "whatever came before a silence, the next trial reads the same" (
  junk: List<RunFrames>,
  number: TrialNumber,
) {
  trial = edges_of(10_000_000, trial_runs(number, [1, 1, 1])) + [:silence]
  expect read_all(edges_of(0, junk.map(frames => u8(frames))) + [:silence] + trial).last()
    == read_all(trial).first()
}

test "with no silence before a marker, each trial reads as it would alone" (
  blinks: List<(RunFrames, RunFrames)>,
  number: TrialNumber,
) {
  // The last of these runs is the rest. If there are none, the lead-in begins at the onset.
  first = trial_runs(2, blinks.flat_map(((light, dark)) => [u8(light), u8(dark)]))
  next = edges_of(100 * first.sum(frames => Int(frames)), trial_runs(number, [1, 1, 1]))
  edges = edges_of(0, first)[..first.size]
  alone = match blinks.last() {
    some((_, rest)) => read_all(if rest >= 5 { edges + [:silence] } else { edges })
    none => read_all(edges + next[..1])
  }

  expect read_all(edges + next + [:silence]) == alone + read_all(next + [:silence])
}

// Trial 2's picture is runs 22 to 26, and its rest is run 27. A silence or a marker ends that.
fn picture_with(run: Int, measures: Measures) -> Showing {
  runs = trial_runs(2, [1, 1, 1, 1, 1])
  var reader = BurstReader.new(lab)
  for index, change in edges_of(0, each(runs, runs + [5] + trial_runs(3, [1]))) + [:silence] {
    ended = if index == run + 1 { measures } else { Measures {} }
    if reader.push(Event { change, ended }) is some(:picture(seen)) { return seen }
  }

  panic("that's a picture")
}

test "evidence only counts against a picture's onset or end" {
  run = each(0..30)
  dark = dips.Dip { percent: 0, noise_percent: 0 }
  evidence = each(Evidence { is_mistimed: true }, Evidence { dip: dark })
  expect picture_with(run, Measures { rise: evidence }).has_unclear_edge == (run is 22 | 23)
  expect picture_with(run, Measures { fall: evidence }).has_unclear_edge == (run == 27)
}

test "only a picture's own runs make its count unclear" {
  run = each(0..30)
  seen = picture_with(run, Measures { has_unclear_frames: true })
  expect seen.has_unclear_frames == (22 <= run <= 26)
}
