import random
import ./helpers { bytes_of }

const lab = Timebase { rate: 6000, refresh: 60 }

fn events_of(timebase: Timebase, bytes: [u8]) -> List<Event> {
  var finder = EdgeFinder.new(timebase, 200), events = List<Event>()
  finder.feed(bytes, edit events)
  events
}

fn changes_of(timebase: Timebase, samples: [Int]) -> List<Change> {
  events_of(timebase, bytes_of(samples)).map(event => event.change)
}

test "clean edges are found at their exact samples, at any rate and levels" (seed: u32) {
  timebase = Timebase { rate: each(480, 1000, 1380, 2048, 10_000), refresh: 60 }
  var rng = random.new(seed)
  dark = rng.between(-32_768, 32_000)
  light = rng.between(dark + 250, each(dark + 400, 32_767))
  frame = timebase.samples_in(1)
  var samples = List.filled(2 * frame + rng.below(frame), dark), expected = List<Change>()
  for run in 0..12 {
    expected.push(if run % 2 == 0 { :rise(samples.size) } else { :fall(samples.size) })
    samples.grow_by(frame + rng.below(4 * frame), if run % 2 == 0 { light } else { dark })
  }

  samples.grow_by(21 * frame, dark)
  expect changes_of(timebase, samples) == expected + [:silence]
}

test "the widest swing doesn't overflow" {
  samples = [-32_768, 32_767, -32_768, 32_767].flat_map(sample => List.filled(300, sample))
  expect changes_of(lab, samples) == [:rise(300), :fall(600), :rise(900)]
}

test "a recording that starts in the light has no edge there" {
  samples = [9000, 0, 9000].flat_map(sample => List.filled(300, sample))
  expect changes_of(lab, samples) == [:rise(600)]
}

// Each run is a reading and the number of samples that have it.
fn events_of_runs(runs: [(Int, Int)]) -> List<Event> {
  events_of(lab, bytes_of(runs.flat_map(((reading, samples)) => List.filled(samples, reading))))
}

fn changes_of_runs(runs: [(Int, Int)]) -> List<Change> {
  events_of_runs(runs).map(event => event.change)
}

test "after a silence, a dim blink is seen however bright the last one was" {
  expect changes_of_runs([(0, 300), (32_767, 300), (0, 2100), (300, 300), (0, 300)])
    == [:rise(300), :fall(600), :silence, :rise(2700), :fall(3000)]
}

test "a run of 19 frames goes on with its burst, and one of 20 ends it" {
  expect changes_of_runs([(0, 300), (9000, 100), (0, 1900), (9000, 100)])
    == [:rise(300), :fall(400), :rise(2300)]
  expect changes_of_runs([(0, 300), (9000, 100), (0, 2000), (9000, 100)])
    == [:rise(300), :fall(400), :silence, :rise(2400)]
}

test "a blink as high as the last is found, however it falls around the silence" {
  (height, gap) = (each(250, 300, 390, 410, 450, 9000), each(1880..2020))
  changes = changes_of_runs([(0, 300), (height, 100), (0, gap), (height, 500), (0, 300)])
  expect changes.count(change => change is :rise(_)) == 2 and changes.last() is some(:fall(_))
}

// The light goes from 1000 to this reading after 17 frames, and then off after these many more.
fn is_waited_for(reading: Int, frames: Int) -> Bool {
  not changes_of_runs([(0, 300), (1000, 1700), (reading, 100 * frames), (0, 100)]).has(:silence)
}

test "a light run gets 20 frames, and 8 from any step that may be a lead-in" {
  expect is_waited_for(1400, 2) and not is_waited_for(1400, 3)
  reading = each(1600, 1900, 2100)
  expect is_waited_for(reading, 7) and not is_waited_for(reading, 9)
}

test "light that keeps stepping up, from the least to the most, makes a run of under 255 frames" {
  var samples = List.filled(300, -32_768) + List.filled(1900, -32_766), height = 2
  while height < 65_535 {
    height = min(height * 8 / 5 + 1, 65_535)
    samples.grow_by(750, height - 32_768)
  }

  samples.truncate(samples.size - 700)
  samples.grow_by(300, -32_768)
  var finder = EdgeFinder.new(lab, 1), events = List<Event>()
  finder.feed(bytes_of(samples), edit events)
  expect not events.any(event => event.change is :silence)
  expect events.any(event => event.change is :fall(at) and 15_000 < at - 300 < 25_500)
}

fn has_unclear_frames(samples: Int) -> Bool {
  events = events_of_runs([(0, 300), (9000, 500), (0, samples), (9000, 100)])
  events[events.size - 1].ended.has_unclear_frames
}

// A frame has 100 samples.
test has_unclear_frames {
  70  => false
  100 => false
  130 => false
  149 => true
  151 => true
  170 => false
  230 => false
  249 => true
}

test "light that stays on becomes the new dark" {
  expect changes_of_runs([(0, 300), (5000, 2100), (9000, 300), (5000, 300)])
    == [:rise(300), :silence, :rise(2400), :fall(2700)]
}

test "any bytes give the same events however they arrive, and few of them are kept" (seed: u32) {
  var rng = random.new(seed)
  bytes = rng.bytes(6000)
  var finder = EdgeFinder.new(lab, 200), events = List<Event>(), at = 0
  while at < bytes.size {
    end = min(at + rng.below(100), bytes.size)
    finder.feed(bytes[at..end], edit events)
    expect finder.signal.kept.size < 2 * lab.samples_in(3)
    expect finder.signal.kept.size % 2 == end % 2
    at = end
  }

  expect events.size > 0 and events == events_of(lab, bytes)
}

// Random bytes are never quiet. These runs go from one sample to longer than a silence, at readings
// that are near each other or far apart.
test "whatever the light does, edges alternate and no run outlasts a silence" (seed: u32) {
  timebase = Timebase { rate: each(480, 1380, 3000), refresh: 60 }
  frame = timebase.samples_in(1)
  var rng = random.new(seed), samples = List<Int>()
  for _ in 0..60 {
    longest = [2, frame, 25 * frame][rng.below(3)]
    samples.grow_by(rng.between(1, longest), rng.between(-32_768, 32_767) >> rng.below(8))
  }

  samples.grow_by(43 * frame, 0)
  var previous = Change.silence
  for change in changes_of(timebase, samples) {
    expect match (previous, change) {
      (:silence, _) => change is :rise(_)
      (:rise(from), :fall(to)) => {
        has_stepped_up = not samples[max(to - 10 * frame, 0)..to].reversed().is_sorted()
        0 < to - from and (to - from < 21 * frame or has_stepped_up)
      }
      (:fall(from), :rise(to)) => 0 < to - from < 21 * frame
      else => change is :silence
    }

    previous = change
  }

  expect previous is :silence
}
