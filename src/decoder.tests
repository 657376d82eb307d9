// Whole simulated sessions, compared with what the display really showed.
import random
import ./code
import ./display { Mishaps }
import ./helpers { bytes_of, samples_of }
import ./ledger { Ledger }
import ./lighting { faded_up, hummed, lit }
import ./plan { Plan, PlannedTrial }
import ./sensor { Conditions, sensed }

const usual_rate = 1000
const rest = 24
const long_rest = 60
const usual = Conditions { flicker: 30, flicker_hz: 203, fade: 60, noise: 100 }

// Blocks of one sample, the widest filter, and blocks of several samples.
const rates = [480, 1000, 1380, 3000]

// With the usual flicker, the dimmest fades to about 400 in three trials, and to 238 at the worst.
const swings: [u16; 3] = [19_200, 3000, 700]

fn first_sample(frame: Int, rate: Int = usual_rate) -> Int { (frame * rate * 100).ceil_div(5994) }

fn record(
  plan: Plan,
  mishaps: Mishaps,
  conditions: Conditions,
  rate: Int = usual_rate,
  rest_frames: Int = rest,
) -> List<Int> {
  var lights = List<Bool>()
  display.show_session(plan, mishaps, rest_frames, (is_light, _) => lights.push(is_light))
  sensed(lights, Timebase { rate, refresh: 59.94 }, conditions)
}

data Found {
  number: Int,
  onset: Int,
  end: Int?,
  frames: Int,
  is_good: Bool,
  dropped_before: Int = 0,
}

// The decoder is told 60 Hz, which is a little off, as it would be in a lab.
fn sightings_in(recording: [Int], rate: Int, min_step: Int = 200) -> List<Sighting> {
  var stream = Decoder.new(Timebase { rate, refresh: 60 }, min_step), sightings = List<Sighting>()
  stream.feed(bytes_of(recording), sighting => sightings.push(sighting))
  if stream.finish() is some(sighting) { sightings.push(sighting) }
  sightings
}

fn pictures_in(
  recording: [Int],
  plan: Plan,
  rate: Int = usual_rate,
  min_step: Int = 200,
) -> List<Found> {
  var judged = Ledger.new(plan), found = List<Found>()
  for sighting in sightings_in(recording, rate, min_step) {
    :picture(seen) = sighting else continue
    is_good = judged.judge(seen).is_good([])
    end: Int? = if seen.ending is :at(at) { at } else { none }
    found.push(Found {
      number: seen.number,
      onset: seen.onset,
      end,
      frames: seen.frames,
      is_good,
      dropped_before: seen.dropped_before(),
    })
  }

  found
}

// `catch_up` drops a frame and skips the next, so the count of frames still matches.
type Mishap = nothing | drop | skip | catch_up | smudge
type Session = List<Mishap> where it.size <= 8

// Returns a random plan, its recording, and the pictures that the display showed.
fn stage(session: [Mishap], conditions: Conditions, rate: Int) -> (Plan, List<Int>, List<Found>) {
  var rng = random.new(conditions.seed)
  numbers = rng.sample(List.filled_by(4096, number => number), session.size)
  var trials = List<PlannedTrial>(), mishaps = Mishaps {}, expected = List<Found>(), frame = rest
  for index, mishap in session {
    number = numbers[index]
    planned = rng.between(if mishap is :skip | :catch_up { 4 } else { 1 }, 30)
    trials.push(PlannedTrial { trial: number, frames: planned, picture: "" })
    var frames = planned
    match mishap {
      :nothing => {}
      :drop => {
        mishaps.drops.push((number, rng.below(planned)))
        frames += 1
      }
      :skip => {
        mishaps.skips.push((number, rng.between(1, planned - 2)))
        frames -= 1
      }
      :catch_up => {
        late = rng.between(1, planned - 3)
        mishaps.drops.push((number, late))
        mishaps.skips.push((number, late + 1))
      }
      :smudge => mishaps.smudges.push(number)
    }

    frame += code.marker_frames(number).size
    if mishap is not :smudge {
      is_good = mishap is :nothing
      (onset, end) = (first_sample(frame, rate), first_sample(frame + frames, rate))
      expected.push(Found { number, onset, end, frames, is_good })
    }

    frame += frames + rest
  }

  plan = Plan.new(trials)
  recording = record(plan, mishaps, conditions, rate)
  (plan, recording, expected)
}

test "the decoder finds what the display showed" (session: Session, seed: u32) {
  set_time_limit(120s)
  (rate, swing) = (each(rates), each(swings))

  // With more noise than this, a sample can be on the wrong side of halfway, as in the next test.
  noise = min(usual.noise, swing / 30)
  (plan, recording, shown) = stage(session, Conditions { ..usual, swing, noise, seed }, rate)
  expect pictures_in(recording, plan, rate, min(200, Int(swing) / 5)) == shown
}

test "noise that takes a sample past halfway moves its edge, and nothing else" {
  conditions = Conditions { ..usual, swing: 700, seed: 0 }
  (plan, recording, shown) = stage(List.filled(6, Mishap.nothing), conditions, 480)

  // The last picture's last sample is nearer to the frame after it than to its own.
  halfway = recording[4405..4421].sum() / 16
  expect shown[5].end == 4413 and recording[4411] > halfway and recording[4412] < halfway
  expect pictures_in(recording, plan, 480) == shown[..5] + [Found { ..shown[5], end: 4412 }]
}

test "a patch that fades to near the smallest step is lost, until that's lowered" {
  conditions = Conditions { ..usual, swing: 700, noise: 23, seed: 0 }
  (plan, recording, shown) = stage(List.filled(7, Mishap.nothing), conditions, 1380)
  expect pictures_in(recording, plan, 1380, min_step: 200) == shown[..6]
  expect pictures_in(recording, plan, 1380, min_step: 238 * 2 / 3) == shown
}

fn three_trials() -> Plan {
  Plan.new([1, 2, 3].map(trial => PlannedTrial { trial, frames: 15, picture: "" }))
}

test "a patch that's barely above the smallest step has exact onsets" {
  (plan, rate) = (three_trials(), 6000)
  bright = Conditions { flicker: 30, flicker_hz: 200 }
  expect pictures_in(
    record(plan, Mishaps {}, Conditions { ..bright, swing: 258 }, rate),
    plan,
    rate,
  ) == pictures_in(record(plan, Mishaps {}, bright, rate), plan, rate)
}

test "however dim the patch, a good picture's samples are exact" {
  set_time_limit(120s)
  (rate, swing) = (each(1000, 6000), u16(each(200..330)))
  (flicker, flicker_hz) = each((0, 203), (30, 203), (30, 100))
  conditions = Conditions { swing, flicker, flicker_hz: u16(flicker_hz), seed: swing }
  (plan, recording, shown) = stage(List.filled(4, Mishap.nothing), conditions, rate)
  good = pictures_in(recording, plan, rate).filter(seen => seen.is_good)
  expect good.filter(seen => not shown.has(seen)) == []
  expect swing < 300 or good == shown
}

// Trial 2's marker begins in this frame, and its picture is over 53 frames later.
const second_trial = 24 + 42 + 15 + 24

type Damage = loose | saturated | static

test "damage to one trial's samples leaves the others as they were" (damage: Damage, seed: u32) {
  var rng = random.new(seed)
  (plan, rate, swing) = (three_trials(), rates[rng.below(rates.size)], each(swings))
  var recording = record(plan, Mishaps {}, Conditions { ..usual, swing }, rate)
  clean = pictures_in(recording, plan, rate)
  end = first_sample(second_trial + 53, rate)
  from = rng.between(first_sample(second_trial, rate), end)
  for at in from..rng.between(from, end) {
    recording[at] = match damage {
      :loose => 1000
      :saturated => 32_767
      :static => rng.below(32_768)
    }
  }

  expect clean.size == 3 and clean.all(found => found.is_good)
  expect pictures_in(recording, plan, rate).filter(found => found.number != 2)
    == [clean[0], clean[2]]
}

test "a glint in a dim marker costs only that trial" {
  (plan, rate) = (three_trials(), each(rates))
  var recording = record(plan, Mishaps {}, Conditions { swing: 300 }, rate)
  (from, to) = (first_sample(second_trial + 28, rate), first_sample(second_trial + 30, rate))
  recording[from..to].fill(32_767)
  found = pictures_in(recording, plan, rate)
  expect found.map(seen => (seen.number, seen.is_good)) == [(1, true), (3, true)]
}

// At this rate, one sample is too little to pass for a blink by itself.
test "a stray sample near an onset doesn't move it, however dim the patch" {
  (plan, rate) = (Plan.new(three_trials().trials[..1]), 12_000)
  steady = record(plan, Mishaps {}, Conditions { swing: u16(each(19_200, 3000, 1200)) }, rate)
  clean = pictures_in(steady, plan, rate)
  expect clean.size == 1 and clean[0].is_good
  for distance in [-60, -20, -3, 3, 20, 60] {
    var recording = copy steady
    recording[clean[0].onset + distance] = if distance < 0 { 32_767 } else { -32_768 }
    expect pictures_in(recording, plan, rate) == clean
  }
}

test "a flash that's taken for a good picture's onset is within half a frame of it" {
  (plan, rate) = (Plan.new(three_trials().trials[..1]), 1200)
  steady = record(plan, Mishaps {}, Conditions { swing: each(swings) }, rate)
  (onset, width) = (pictures_in(steady, plan, rate)[0].onset, each(1, 4, 12, 30))
  for from in onset - 40..onset + 20 {
    var recording = copy steady
    recording[from..from + width].fill(32_767)
    found = pictures_in(recording, plan, rate)
    expect found.all(seen => not seen.is_good or (seen.onset - onset).abs() <= 10)
  }
}

test "with a flash near a picture that doesn't touch it, a good row is still exact" {
  set_time_limit(120s)
  (plan, rate, swing) = (Plan.new(three_trials().trials[..1]), each(rates), each(swings))
  conditions = each(Conditions { swing }, Conditions { ..usual, swing, noise: swing / 30 })
  steady = record(plan, Mishaps {}, conditions, rate)
  [shown] = pictures_in(steady, plan, rate) else panic("one picture was shown")
  (end, frame) = (shown.end else panic("it ended"), rate / 60)
  expect shown.is_good

  (width, height) =
    (each(1, frame / 5, frame / 3, frame), each(Int(swing) * 2 / 3, Int(swing), 32_767))

  // Glare can lift the threshold above the patch before its fall is noticed. The end is then a
  // little early, with no dark before it to make it unclear.
  most_early = if height > 10 * Int(swing) { frame / 8 } else { 0 }
  for gap in 1..2 * frame {
    for from in [shown.onset - gap - width, end + gap] {
      recording = lit(steady, from, from + width, height)
      for seen in pictures_in(recording, plan, rate).filter(seen => seen.is_good) {
        expect Found { ..seen, end } == shown
        expect seen.end is some(at) and end - most_early <= at <= end
      }
    }
  }
}

// One trial, and what the display showed of it.
data Lone { plan: Plan, recording: List<Int>, rate: Int, shown: Found }

// The patch blinks by a little more than this, averaged over the usual flicker.
const lone_blink = 6500

// With a drop, that frame stays up for one more refresh.
fn lone_trial(number: Int, planned: Int, drop: Int?, screen: Conditions, rate: Int) -> Lone {
  plan = Plan.new([PlannedTrial { trial: number, frames: planned, picture: "" }])
  var mishaps = Mishaps {}
  if drop is some(frame) { mishaps.drops.push((number, frame)) }
  (first, frames) = (rest + code.marker_frames(number).size, planned + mishaps.drops.size)
  (onset, end) = (first_sample(first, rate), first_sample(first + frames, rate))
  shown = Found { number, onset, end, frames, is_good: drop is none }
  Lone {
    plan,
    recording: record(plan, mishaps, Conditions { ..screen, swing: 9000 }, rate),
    rate,
    shown,
  }
}

fn any_lone_trial(edit rng: random.Rng, has_drop: Bool = false) -> Lone {
  planned = rng.between(1, 30)
  frames = [0, planned - 1, max(planned - 2, 0), rng.below(planned)]
  drop: Int? = if has_drop { frames[rng.below(4)] } else { none }
  screen = Conditions { ..usual, flicker: 30 * rng.below(2), seed: u32(rng.below(1000)) }
  lone_trial(rng.below(4096), planned, drop, screen, rates[rng.between(1, 3)])
}

data Flash { from: Int, to: Int, height: Int }

fn Lone.end(self) -> Int { @shown.end else panic("it was shown to its end") }

fn Lone.pictures_with(self, flashes: [Flash]) -> List<Found> {
  var recording = copy @recording
  for flash in flashes {
    recording = lit(recording, flash.from, flash.to, flash.height)
  }

  pictures_in(recording, @plan, @rate)
}

// Most are brief, and begin or stop in the frames that the onset or the end is timed from.
fn Lone.any_flash(self, highest: Int, edit rng: random.Rng) -> Flash {
  frame = @rate / 60
  at = match rng.below(5) {
    0 | 1 => @shown.onset + rng.between(-9 * frame, 2 * frame)
    2 | 3 => @end() + rng.between(-4 * frame, frame)
    else => rng.between(frame, @end())
  }

  width = rng.between(1, [1, 4, 4, 40][rng.below(4)] * frame)
  from = at - width * rng.below(2)
  Flash { from, to: from + width, height: rng.between(1, highest) }
}

test "no flash makes a picture with a dropped frame good" (seed: u32) {
  set_time_limit(120s)
  var rng = random.new(seed)
  trial = any_lone_trial(edit rng, has_drop: true)
  for _ in 0..60 {
    flash = trial.any_flash(lone_blink * rng.between(1, 3), edit rng)
    expect trial.pictures_with([flash]).filter(seen => seen.is_good) == []
  }
}

test "a good picture's edge is exact unless a flash touches it, and then within half a frame" (
  seed: u32,
) {
  set_time_limit(120s)
  var rng = random.new(seed)
  trial = any_lone_trial(edit rng)
  for _ in 0..60 {
    flash = trial.any_flash(lone_blink, edit rng)
    for seen in trial.pictures_with([flash]).filter(seen => seen.is_good) {
      for (found, shown) in [(seen.onset, trial.shown.onset), (seen.end else 0, trial.end())] {
        most = if flash.from <= shown <= flash.to { trial.rate / 120 + 1 } else { 0 }
        expect (found - shown).abs() <= most
      }
    }
  }
}

// The marker's last blink ends 5 frames before the picture.
test "a weaker flash within the marker's last blink leaves its picture as it was" (seed: u32) {
  set_time_limit(120s)
  var rng = random.new(seed)
  trial = any_lone_trial(edit rng)
  pause = rest + code.marker_frames(trial.shown.number).size - 5
  start = first_sample(pause - code.marker_of(trial.shown.number)[20], trial.rate)
  for _ in 0..20 {
    to = rng.between(start + 1, first_sample(pause, trial.rate))
    flash = Flash { from: rng.between(start, to - 1), to, height: rng.below(lone_blink * 9 / 10) }
    expect trial.pictures_with([flash]).map(seen => Found { ..seen, dropped_before: 0 })
      == [trial.shown]
  }
}

// It's on the dark side of this edge, with a little dark between them.
fn Lone.flash_beside(self, edge: Int, is_rise: Bool, edit rng: random.Rng) -> Flash {
  frame = @rate / 60
  (gap, width) = (rng.between(1, frame / 6), rng.between(1, frame / 3))
  from = if is_rise { edge - gap - width } else { edge + gap }
  Flash { from, to: from + width, height: rng.between(lone_blink / 2, lone_blink) }
}

test "with a flash or two in its marker, one beside a picture still gives it no wrong time" (
  seed: u32,
) {
  set_time_limit(120s)
  var rng = random.new(seed)
  trial = any_lone_trial(edit rng)
  marker = code.marker_of(trial.shown.number)
  for _ in 0..40 {
    is_at_onset = rng.below(2) == 0
    edge = if is_at_onset { trial.shown.onset } else { trial.end() }
    var flashes: List<Flash> = [trial.flash_beside(edge, is_at_onset, edit rng)]
    for _ in 0..rng.between(1, 2) {
      run = rng.below(code.marker_runs)
      start = first_sample(rest + marker[..run].sum(frames => Int(frames)), trial.rate)
      flashes.push(trial.flash_beside(start, run % 2 == 0, edit rng))
    }

    for seen in trial.pictures_with(flashes).filter(seen => seen.is_good) {
      expect Found { ..seen, dropped_before: 0 } == trial.shown
    }
  }
}

// Their time constant is 12 samples. Trial 1's last blink has 3 frames, and trial 2's has 1.
test "with slow pixels, a flash in the frames before an edge barely moves it, and hides no drop" {
  set_time_limit(120s)
  drop: Int? = each(none, 0, 7)
  trial = lone_trial(each(1, 2), 8, drop, Conditions { response: 4ms }, 3000)
  [clean] = trial.pictures_with([]) else panic("one picture was shown")
  (width, height) = (each(25, 50, 150), each(1000, 2000, 4000, 8000))
  for gap in 25..400 by 15 {
    for to in [trial.shown.onset - gap, trial.end() - gap] {
      if to - width - 50 <= trial.shown.onset < to + 25 { continue }  // It touches the onset.
      found = trial.pictures_with([Flash { from: to - width, to, height }])
      for seen in found.filter(seen => seen.is_good) {
        expect clean.is_good and (seen.onset - clean.onset).abs() <= 6
        expect ((seen.end else 0) - (clean.end else 0)).abs() <= 6
      }
    }
  }
}

fn unclear_edges(recording: [Int], rate: Int) -> Int {
  sightings_in(recording, rate).count(found => found is :picture(seen) and seen.has_unclear_edge)
}

test "flicker, noise, fades and slow pixels make no edge unclear" {
  set_time_limit(120s)
  plan = Plan.new(List.filled_by(20, index => PlannedTrial {
    trial: index * 977 % 4096,
    frames: if index == 0 { 500 } else { 1 + index % 8 },
    picture: "",
  }))

  conditions = Conditions {
    flicker: each(0, 30, 50, 70, 100),
    flicker_hz: u16(each(157, 240)),
    fade: 90,
    noise: u16(each(0, 100, 2000)),
    response: each(0ms, 1ms, 4ms, 12ms),
  }

  rate = each(rates)
  expect unclear_edges(record(plan, Mishaps {}, conditions, rate), rate) == 0
}

// The fade is at its bottom after 600 frames, and these markers have few long runs.
test "with slow pixels, a trial at the bottom of a deep fade is good" {
  set_time_limit(120s)
  plan = Plan.new([PlannedTrial { trial: each(2, 3, 36), frames: each(2, 5, 12), picture: "" }])
  screen = Conditions { fade: 90, response: 4ms }
  recording = record(plan, Mishaps {}, screen, 2048, rest_frames: each(565..590))
  expect pictures_in(recording, plan, 2048).map(seen => seen.is_good) == [true]
}

// A frame has 20 samples, and the picture goes from 1320 to 1340.
test "dark makes an edge unclear just if it's in the picture's first or last half frame" {
  lights = List.filled(rest, false) + code.marker_frames(1) + [true] + List.filled(rest, false)
  var recording = List.filled_by(20 * lights.size, at => if lights[at / 20] { 9000 } else { 0 })

  // The dark beyond a picture of just half a frame is no part of it.
  var short = copy recording
  short[1330..1340].fill(0)
  expect unclear_edges(short, 1200) == 0

  recording[1340..1360].fill(9000)
  dip = each(1323..1357)
  recording[dip] = 0
  expect unclear_edges(recording, 1200) == if 1330 <= dip < 1350 { 0 } else { 1 }
}

test "a flash after a long picture is noticed, though the patch has faded to a fifth" {
  plan = Plan.new([PlannedTrial { trial: 1, frames: 500, picture: "" }])
  var recording = record(plan, Mishaps {}, Conditions { ..usual, fade: 85 })
  end = first_sample(rest + 42 + 500)
  recording[end + 2..end + 6].fill(4000)
  expect unclear_edges(recording, usual_rate) == 1
}

test "a freeze of any length faults its trial and no other" {
  plan = three_trials()
  drops = List.filled(each(2, 18, 19, 20, 100), (code.TrialNumber(2), Size(each(4, 5))))
  found = pictures_in(record(plan, Mishaps { drops }, usual), plan)
  expect found.map(seen => (seen.number, seen.is_good)) == [(1, true), (2, false), (3, true)]
}

test "after a rest of any length, a trial is good, and so is the one before if it had 5 frames" {
  (plan, rate, short_rest) = (three_trials(), each(rates), each(1..rest))
  var lights = List.filled(rest, false), shown = List<Found>()
  for planned in plan.trials {
    lights.append(code.marker_frames(planned.trial))
    onset = first_sample(lights.size, rate)
    for frame in 0..planned.frames { lights.push(code.is_light_in_picture(frame, planned.frames)) }
    frames_after = if planned.trial == 3 { rest } else { short_rest }
    is_good = frames_after >= 5
    end: Int? = if is_good { first_sample(lights.size, rate) } else { none }
    shown.push(Found { number: planned.trial, onset, end, frames: planned.frames, is_good })
    lights.grow_by(frames_after, false)
  }

  conditions = Conditions { ..usual, swing: each(swings), noise: 20 }
  recording = sensed(lights, Timebase { rate, refresh: 59.94 }, conditions)
  expect pictures_in(recording, plan, rate) == shown
}

test "a lamp that's switched on or off during a trial spares the next" {
  set_time_limit(120s)
  (plan, rate, lamp) = (three_trials(), each(rates), each(11_000, -11_000))
  steady = record(plan, Mishaps {}, Conditions { ..usual, swing: each(swings) }, rate)
  clean = pictures_in(steady, plan, rate)

  // A lamp that goes off makes no blink, so that may happen in the rest too.
  for frame in 0..if lamp > 0 { 53 } else { 53 + rest } {
    recording = lit(steady, first_sample(second_trial + frame, rate), steady.size, lamp)
    expect pictures_in(recording, plan, rate).last() == clean[2]
  }
}

type Disturbance = lamp | glint | shadow | hum

// Returns three trials, with other light in the rest before the second. It's under half as strong
// as the patch, and begins after the first trial's silence.
fn disturbed_rest(disturbance: Disturbance, rate: Int, edit rng: random.Rng) -> List<Int> {
  recording = record(three_trials(), Mishaps {}, usual, rate, long_rest)
  marker = first_sample(second_trial + 2 * (long_rest - rest), rate)
  from = marker - rng.below(first_sample(30, rate))
  to = if disturbance is :lamp { recording.size } else { rng.between(from, marker) }
  size = rng.between(3000, 6000) >> rng.below(5)
  match disturbance {
    :lamp | :glint => lit(recording, from, to, size)
    :shadow => lit(recording, from, to, -size)
    :hum => hummed(recording, from, to, size, rate)
  }
}

test "weaker light at any time in a rest leaves every trial as it was" (
  disturbance: Disturbance,
  seed: u32,
) {
  var rng = random.new(seed)
  (plan, rate) = (three_trials(), each(rates))
  clean = pictures_in(record(plan, Mishaps {}, usual, rate, long_rest), plan, rate)
  expect clean.size == 3 and clean.all(found => found.is_good)
  expect pictures_in(disturbed_rest(disturbance, rate, edit rng), plan, rate) == clean
}

test "room light up to the patch's own, that rises before or through a marker, loses no trial" (
  seed: u32,
) {
  set_time_limit(120s)
  var rng = random.new(seed)
  (rate, first_rest) = (rates[rng.below(rates.size)], 90)
  plan = Plan.new([PlannedTrial { trial: rng.below(4096), frames: 5, picture: "" }])
  screen = Conditions {
    ..usual,
    swing: u16([14_000, 3000][rng.below(2)]),
    fade: 0,
    noise: 20,
    seed,
  }

  steady = record(plan, Mishaps {}, screen, rate, first_rest)
  (clean, marker) = (pictures_in(steady, plan, rate), first_sample(first_rest, rate))
  expect clean.size == 1 and clean[0].is_good

  blink = Int(screen.swing) * (200 - screen.flicker) / 200
  for _ in 0..30 {
    // Light that takes less than a second to rise is on before the marker.
    samples = [1, rng.between(1, rate / 2), rng.between(rate, 2 * rate)][rng.below(3)]
    early = rng.below(first_sample([2, 35, 50][rng.below(3)], rate))
    from = if samples < rate { marker - samples - early } else { marker - rng.below(marker) }
    added = [blink, rng.below(blink)][rng.below(2)]
    expect pictures_in(faded_up(steady, from - 1, samples, added), plan, rate) == clean
  }
}

// Each part is some frames, and how high their blinks are.
fn sighted(parts: [(List<Bool>, Int)], rate: Int) -> List<Text> {
  var recording = List<Int>(), frames = 0
  for (lights, height) in parts {
    for is_light in lights {
      frames += 1
      recording.grow_to(first_sample(frames, rate), if is_light { height } else { 0 })
    }
  }

  sightings_in(recording, rate).map(sighting => {
    if sighting is :picture(seen) { "trial {seen.number}" } else { "blinks" }
  })
}

type Part = trial | blinks | blinks_into_trial
type Parts = List<Part> where it.size <= 8

test "stray blinks are left out just if they're all under a quarter of their marker" (
  session: Parts,
  is_cut_off: Bool,
  seed: u32,
) {
  var rng = random.new(seed), latest = 0, expected = List<Text>()
  quiet = (List.filled(rest, false), 0)
  var parts: List<(List<Bool>, Int)> = [quiet]
  for part in session {
    // None of these is near a quarter of another, or high enough to hide a marker.
    height = [1000, 3000, 10_000, 30_000][rng.below(4)]
    var stray = 0, highest = 0
    for _ in 0..if part is :trial { 0 } else { rng.between(1, 30) } {
      // They die away slowly, since a sudden drop would hide them and make a silence.
      stray = if rng.below(10) == 0 { height } else { max(stray * 2 / 3, 300) }
      parts.push(([true, false, false], stray))
      highest = max(highest, stray)
    }

    if part is not :blinks { latest = height }
    if part is not :trial and 4 * highest >= latest { expected.push("blinks") }
    if part is not :blinks {
      number = rng.below(4096)
      parts.push((code.marker_frames(number) + [true], height))
      expected.push("trial {number}")
    }

    parts.push(quiet)
  }

  // Last, a lamp comes on and stays on.
  lamp = [300, 1000, 30_000][rng.below(3)]
  parts.push((List.filled(if is_cut_off { 2 } else { long_rest }, true), lamp))
  if 4 * lamp >= latest { expected.push("blinks") }
  expect sighted(parts, each(rates)) == expected
}

test "a blink that's a quarter as high as the marker is reported, and a slightly lower one isn't" {
  quiet = (List.filled(rest, false), 0)
  rate = each(rates)
  trial: List<(List<Bool>, Int)> = [quiet, (code.marker_frames(1) + [true], 12_000), quiet]
  expect sighted(trial + [([true], 3000), quiet], rate) == ["trial 1", "blinks"]
  expect sighted(trial + [([true], 2880), quiet], rate) == ["trial 1"]
}

test "with a backlight that goes fully dark, an onset is late by less than one flicker" {
  plan = three_trials()
  flicker_hz = u16(each(163, 203, 241))
  clean = pictures_in(record(plan, Mishaps {}, usual), plan)
  found = pictures_in(record(plan, Mishaps {}, Conditions { flicker: 100, flicker_hz }), plan)
  expect found.size == 3
  for index, seen in found {
    expect seen.is_good and 0 <= (seen.onset - clean[index].onset) * flicker_hz < usual_rate
  }
}

test "with slow pixels, an onset is where they're halfway" {
  plan = three_trials()
  clean = pictures_in(record(plan, Mishaps {}, usual), plan)

  // They're halfway after 2.8 ms, which the third sample is the first to show.
  found = pictures_in(record(plan, Mishaps {}, Conditions { response: 4ms }), plan)
  expect found
    == clean.map(seen => Found { ..seen, onset: seen.onset + 2, end: seen.end.map(at => at + 2) })
}

// A marker's last blink is short for an even check, and slow pixels don't quite finish it. That
// lowers the halfway point, by less than a tenth of their time constant.
test "with slow pixels, an onset is halfway at any rate and brightness" {
  (plan, rate, response) = (three_trials(), each(480, 1380, 3000, 12_000), each(1ms, 2ms, 4ms))
  clean = pictures_in(record(plan, Mishaps {}, Conditions {}, rate), plan, rate)
  conditions = Conditions { response, swing: u16(each(19_200, 700, 300)) }
  found = pictures_in(record(plan, Mishaps {}, conditions, rate), plan, rate)
  time_constant = response.float_seconds() * F64(rate)
  expect found.size == 3
  for index, seen in found {
    delay = F64(seen.onset - clean[index].onset)
    expect seen.is_good
    expect (0.59 * time_constant).floor() <= delay <= (0.72 * time_constant).floor()
  }
}

test "whatever the flicker and the pixels, no picture with a wrong count is good" {
  set_time_limit(120s)
  (rate, is_skipped) = (each(1000, 2048), each(false, true))
  plan = Plan.new(List.filled_by(120, index => PlannedTrial {
    trial: index * 977 % 4096,
    frames: 1 + index % 8,
    picture: "",
  }))

  var rng = random.new(1)
  frames = plan.trials.map(planned => (planned.trial, Size(rng.below(planned.frames))))
  mishaps = if is_skipped { Mishaps { skips: frames } } else { Mishaps { drops: frames } }
  conditions = Conditions {
    ..usual,
    flicker: each(30, 50, 70, 100),
    flicker_hz: u16(each(157, 180, 223)),
    response: each(0ms, 4ms, 8ms, 12ms),
  }

  found = pictures_in(record(plan, mishaps, conditions, rate), plan, rate)
  expect found.filter(seen => seen.is_good) == []
}

// Flicker that's near the sample rate looks like flicker of the difference, which the filter
// passes.
test "with flicker of up to 40% that's as slow as the blinks, no picture with a drop is good" {
  set_time_limit(120s)
  plan = Plan.new(List.filled_by(400, index => PlannedTrial {
    trial: index * 977 % 4096,
    frames: 1 + index % 6,
    picture: "",
  }))

  drops = plan.trials.map(planned => (planned.trial, Size(planned.trial % min(planned.frames, 3))))
  conditions = Conditions {
    ..usual,
    flicker: each(30, 40),
    flicker_hz: u16(each(24, 45, 980, 998, 1000, 1002, 1020, 1048)),
    response: each(0ms, 4ms),
  }

  found = pictures_in(record(plan, Mishaps { drops }, conditions, 1024), plan, 1024)
  expect found.size > 100 and found.filter(seen => seen.is_good) == []
}

test "random bytes hold no trial" (seed: u32) {
  var rng = random.new(seed)
  expect pictures_in(samples_of(rng.bytes(20_000)), three_trials()) == []
}

fn sightings_in_pieces(recording: [Int], piece_bytes: Int) -> List<Text> {
  var stream = Decoder.new(Timebase { rate: 3000, refresh: 60 }, 200), found = List<Text>()
  for piece in bytes_of(recording).chunks(piece_bytes) {
    stream.feed(piece, sighting => found.push(match sighting {
      :picture(seen) => "{seen.number} {seen.onset} {seen.ending} {seen.frames} {seen.dropped(15)}"
      :unreadable(from, to, _) => "unreadable {from} {to}"
    }))
  }

  found
}

test "a session reads the same in pieces of any size" {
  recording = record(three_trials(), Mishaps { drops: [(1, 4)], smudges: [2] }, usual, 3000)
  whole = sightings_in_pieces(recording, 2 * recording.size)
  expect whole.size == 3 and sightings_in_pieces(recording, each(1, 2, 7, 8, 333, 4096)) == whole
}
