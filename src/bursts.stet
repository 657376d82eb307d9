// Counts the frames between edges, and reads each burst of blinks as markers and their pictures.
//
// A number comes only from its marker's own runs, and nothing is carried over a silence. That's why
// a damaged burst can't affect a later one.
import ./code { Marker, marker_runs }
import ./edges { Event }
import ./filter { Level }
import ./measures { Evidence, Measures }
import ./showing { MarkerLight, Showing }
import ./timebase { Timebase }

pub type Sighting =
  | picture(Showing)
  | unreadable(from: Size, to: Size, highest: Level)  // Blinks that held no marker.

data Run {
  start: Size = 0,
  frames: u8 = 0,
  // This only matters in a picture, since a marker has its check.
  has_unclear_frames: Bool = false,
  height: Level = 0,                 // 0 for a dark run.
  evidence: Evidence = Evidence {},  // About the edge that began it.
}

// Enough for a marker, and the rest before it.
const latest_runs = marker_runs + 1

type Phase =
  | resting
  | searching(began: Size, highest: Level)  // The burst has had no marker yet.
  | counting(Showing)

pub type BurstReader {
  pub readonly timebase: Timebase,
  phase: Phase = :resting,
  last_edge: Size = 0,  // It began the current run.
  is_light: Bool = false,

  // The runs before the current one, oldest first. Any of them may turn out to be the next
  // marker's, so the last `held` of them, which came after the latest marker, aren't counted yet.
  latest: [Run; latest_runs] = [Run {}; latest_runs],
  held: Size = 0,

  // Every edge since the last silence.
  pub readonly burst: ProofOnly<List<Edge>> = proof_only([]),
}
  claim if @burst.last() is some(edge) { edge.at == @last_edge and edge.is_light == @is_light }
  claim (@phase is :resting) == @burst.is_empty()
  claim @held <= latest_runs and are_latest_runs(@latest, @burst, @timebase)
  claim if @phase is :counting(seen) {
    is_read_from(seen, @burst, @burst.size - 1 - @held, @timebase)
      and seen.ending is :unseen
      and (@held == latest_runs or seen.runs.is_empty())
  }

  // No marker is passed over, whatever came before it.
  claim every pub method {
    every runs: Marker, number: code.TrialNumber {
      if @is_light
          and has_marker(@burst, @burst.size - 1, runs, @timebase)
          and code.spells(runs, number) {
        @phase is :counting(seen) and seen.number == number and seen.onset == @last_edge
      }
    }
  }

// `has_unclear_frames` is about the run that the edge ends.
pub data Edge { at: Size, is_light: Bool, has_unclear_frames: Bool }

pub spec fn with_event(burst: [Edge], event: Event) -> [Edge] {
  has_unclear_frames = event.ended.has_unclear_frames
  match event.change {
    :rise(at) => burst + [Edge { at, is_light: true, has_unclear_frames }]
    :fall(at) => burst + [Edge { at, is_light: false, has_unclear_frames }]
    :silence => []
  }
}

// Whether there are this many frames from one edge of a burst to the next.
pub spec fn has_run(burst: [Edge], from: Int, frames: Int, timebase: Timebase) -> Bool {
  0 <= from < burst.size - 1 and timebase.rounds_to(burst[from + 1].at - burst[from].at, frames)
}

// Those that would be from before the burst began have no frames, so they're in no marker.
spec fn are_latest_runs(runs: [Run; latest_runs], burst: [Edge], timebase: Timebase) -> Bool {
  first = burst.size - 1 - latest_runs
  every at in 0..latest_runs {
    if first + at < 0 {
      runs[at].frames == 0
    } else {
      has_run(burst, first + at, runs[at].frames, timebase)
        and runs[at].start == burst[first + at].at
        and runs[at].has_unclear_frames == burst[first + at + 1].has_unclear_frames
    }
  }
}

// Whether these are the runs just before this edge of the burst.
spec fn has_marker(burst: [Edge], edge: Int, marker: Marker, timebase: Timebase) -> Bool {
  every at in 0..marker_runs {
    has_run(burst, edge - marker_runs + at, marker[at], timebase)
  }
}

// Whether the onset is a rising edge of the burst, the marker is the runs just before that edge,
// and the picture is all the runs from there to the edge `last`, and is unclear if one of them is.
pub spec fn is_read_from(seen: Showing, burst: [Edge], last: Int, timebase: Timebase) -> Bool {
  onset = last - seen.runs.size
  marker_runs <= onset <= last < burst.size
    and burst[onset].at == seen.onset
    and burst[onset].is_light
    and has_marker(burst, onset, seen.marker, timebase)
    and (every run, frames in seen.runs { has_run(burst, onset + run, frames, timebase) })
    and seen.has_unclear_frames
      == any edge in onset + 1..last + 1 { burst[edge].has_unclear_frames }
}

pub fn BurstReader.new(timebase: Timebase) -> BurstReader { BurstReader { timebase } }

// Takes the next event, and returns the sighting that it completes.
pub fn BurstReader.push(edit self, event: Event) -> Sighting? {
  claim never allocates
  claim if event.change is :silence { self == BurstReader.new(old @timebase) }
  claim @timebase == old @timebase
  claim @burst == with_event(old @burst, event)

  // A picture is given out at the silence or the marker after it.
  claim (result is some(:picture(_)))
    == (old @phase is :counting(_)
      and (event.change is :silence or (event.change is :rise(_) and @held == 0)))

  // At a silence, its end is its last edge, if that was a fall.
  claim if result is some(:picture(seen)) and event.change is :silence {
    is_read_from(seen, old @burst, (old @burst).size - 1, @timebase)
      and (old @burst).last() is some(last)
      and seen.ending == if last.is_light { :stuck } else { :at(last.at) }
  }

  // At a marker, it stops at the edge before the lead-in, which is its end if that's 5 frames
  // earlier, to the nearest frame. If the lead-in began at its onset, it has no runs and no end.
  claim if result is some(:picture(seen)) and event.change is :rise(_) {
    last = @burst.size - 1 - marker_runs - 1
    if old @held < marker_runs {
      seen.runs.is_empty()
        and seen.ending is :unseen
        and is_read_from(seen, old @burst, (old @burst).size - 1 - old @held, @timebase)
    } else {
      has_rested = @timebase.lasts_half_frames(@burst[last + 1].at - @burst[last].at, 2 * 5 - 1)
      is_read_from(seen, @burst, last, @timebase)
        and seen.ending == if has_rested { :at(@burst[last].at) } else { :unseen }
    }
  }

  match event.change {
    :rise(at) => {
      @add_edge(at, true, event.ended)
      @look_for_marker()
    }
    :fall(at) => {
      @add_edge(at, false, event.ended)
      none
    }
    :silence => {
      (last_edge, is_light) = (@last_edge, @is_light)
      var sighting = @finish(event.ended)
      if edit sighting is some(:picture(seen)) {
        if is_light { seen.ending = :stuck } else { seen.end_at(last_edge, event.ended.fall) }
      }

      sighting
    }
  }
}

// Returns the height of the latest marker in the current burst.
pub fn BurstReader.marker_height(self) -> Level? {
  if @phase is :counting(seen) { seen.marker_light.height } else { none }
}

// Returns the onset of the picture that's being counted.
pub fn BurstReader.onset(self) -> Size? {
  if @phase is :counting(seen) { seen.onset } else { none }
}

// Takes the measures of the current run, and then returns what there is of its burst, and forgets
// it.
pub fn BurstReader.finish(edit self, current: Measures) -> Sighting? {
  claim self == BurstReader.new(old @timebase)
  claim (result is none) == (old @burst).is_empty()
  claim (result is some(:picture(_))) == (old @phase is :counting(_))
  claim if result is some(:picture(seen)) {
    is_read_from(seen, old @burst, (old @burst).size - 1, @timebase) and seen.ending is :unseen
  }

  @check_onset(current.rise)
  sighting: Sighting? = match @phase {
    :resting => none
    :searching(began, earlier) => {
      var highest = max(earlier, current.height)
      for run in @latest { highest = max(highest, run.height) }
      :unreadable(began, @last_edge, highest)
    }
    :counting(counted) => {
      var seen = counted
      for at in latest_runs - @held..latest_runs {
        invariant is_read_from(seen, @burst, @burst.size - 1 - latest_runs + at, @timebase)

        seen.add_run(@latest[at].frames, @latest[at].has_unclear_frames)
      }

      :picture(seen)
    }
  }

  self = BurstReader.new(@timebase)
  sighting
}

// Takes evidence about the latest rise, which only matters if that was a picture's onset.
inline fn BurstReader.check_onset(edit self, evidence: Evidence) {
  latest_rise = if @is_light { @last_edge } else { @latest[latest_runs - 1].start }
  if edit @phase is :counting(seen) and seen.onset == latest_rise { seen.check_edge(evidence) }
}

fn shift_in(edit runs: [Run; latest_runs], newest: Run) {
  claim every at in 0..latest_runs - 1 { runs[at] == (old runs)[at + 1] }
  claim runs[latest_runs - 1] == newest

  for at in 1..latest_runs { runs[at - 1] = runs[at] }
  runs[latest_runs - 1] = newest
}

// Ends the current run, and holds it back. The oldest run that was held is then counted.
fn BurstReader.add_edge(edit self, at: Size, is_light: Bool, ended: Measures) {
  @check_onset(ended.rise)
  Measures { height, has_unclear_frames, .. } = ended
  (start, evidence) = (@last_edge, if @is_light { ended.rise } else { ended.fall })
  (@last_edge, @is_light) = (at, is_light)
  @burst = proof_only(@burst + [Edge { at, is_light, has_unclear_frames }])
  if @phase is :resting {
    @phase = :searching(at, 0)
    return
  }

  if @held < latest_runs {
    @held += 1
  } else if edit @phase is :counting(seen) {
    seen.add_run(@latest[0].frames, @latest[0].has_unclear_frames)
  }

  // A run too long for these types would have been a silence.
  frames = u8(@timebase.frames_in(u32(at - start)))
  shift_in(edit @latest, Run { start, frames, has_unclear_frames, height, evidence })
  prove are_latest_runs(@latest, @burst, @timebase)

  if edit @phase is :searching(_, highest) { highest = max(highest, @latest[0].height) }
}

fn marker_in(runs: [Run; latest_runs]) -> Marker {
  var marker: Marker = [0; marker_runs]
  for at in 0..marker_runs { marker[at] = runs[at + 1].frames }
  marker
}

// Half of a marker's runs are light.
fn mean_height(marker: [Run]) -> Level { marker.sum(run => run.height) / (marker_runs / 2) }

// A flash beside an edge makes one deep dip, and flicker makes many, so this is the third deepest.
// The lead-in's two dips are left out, since no blink of the patch came before to give a baseline.
fn marker_dip(marker: [Run]) -> Int {
  var deepest = 100, second = 100, third = 100
  for run in marker[2..] {
    percent: Int = run.evidence.dip?.percent else continue
    third = min(third, max(second, percent))
    second = min(second, max(deepest, percent))
    deepest = min(deepest, percent)
  }

  third
}

// Returns the picture that begins at the last edge, if the runs before that are a marker.
fn BurstReader.picture_after_marker(self) -> Showing? {
  claim every runs: Marker, number: code.TrialNumber {
    if has_marker(@burst, @burst.size - 1, runs, @timebase) and code.spells(runs, number) {
      result is some(seen) and seen.number == number
    }
  }

  marker = marker_in(@latest)
  prove every runs: Marker {
    if has_marker(@burst, @burst.size - 1, runs, @timebase) { runs == marker }
  } by {
    prove every run in 0..marker_runs { runs[run] == marker[run] }
  }

  if code.read_marker(marker) is none { return none }  // Most runs aren't worth measuring.
  light = MarkerLight { height: mean_height(@latest[1..]), dip: marker_dip(@latest[1..]) }
  Showing.begin(marker, @last_edge, light)
}

// If the last edge ended a marker, starts to count its picture, and returns what came before it.
fn BurstReader.look_for_marker(edit self) -> Sighting? {
  proved require @is_light

  next = try @picture_after_marker()
  (rest, lead_in) = (@latest[0], @latest[1])
  has_rested = @held == latest_runs and rest.frames >= code.short_rest_frames
  prove if @held == latest_runs and @phase is :counting(_) {
    has_rested == @timebase.lasts_half_frames(lead_in.start - rest.start, 2 * 5 - 1)
  } by {
    prove @timebase.rounds_to(lead_in.start - rest.start, rest.frames)
  }

  @held = 0
  match replace(edit @phase, :counting(next)) {
    :searching(began, highest) if began < lead_in.start =>
      :unreadable(began, lead_in.start, highest)
    :searching(_, _) | :resting => none
    :counting(counted) => {
      var seen = counted
      if has_rested { seen.end_at(rest.start, rest.evidence) }
      :picture(seen)
    }
  }
}
