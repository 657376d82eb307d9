// Counts the frames between edges, and reads each burst of blinks as a marker and a picture.
//
// A number comes only from the burst's own runs, and nothing is carried over a silence. That's why
// a damaged burst can't affect a later one.
import ./code { Marker, marker_runs }
import ./edges { Event }
import ./showing { Ending, Showing }
import ./timebase { Timebase }

pub type Sighting =
  | picture(Showing)
  | unreadable(from: Size, to: Size)  // Blinks that held no marker.

// The latest runs of a burst that has had no marker yet. Trying each stretch of them finds a marker
// even after stray blinks.
type Search {
  began: Size,
  runs: Marker = [0; marker_runs],
  starts: [Size; marker_runs] = [0; marker_runs],
}

fn Search.add_run(edit self, start: Size, frames: u8) {
  for at in 1..marker_runs { (@runs[at - 1], @starts[at - 1]) = (@runs[at], @starts[at]) }
  (@runs[marker_runs - 1], @starts[marker_runs - 1]) = (frames, start)
}

type Phase = resting | searching(Search) | counting(Showing)

pub type BurstReader {
  pub readonly timebase: Timebase,
  phase: Phase = :resting,
  last_edge: Size = 0,
  is_light: Bool = false,

  // Every edge since the last silence.
  pub readonly burst: ProofOnly<List<Edge>> = proof_only([]),
}
  claim if @burst.last() is some(edge) { edge.at == @last_edge and edge.is_light == @is_light }
  claim (@phase is :resting) == @burst.is_empty()
  claim if @phase is :searching(search) { are_latest_runs(search.runs, @burst, @timebase) }
  claim if @phase is :counting(seen) {
    is_read_from(seen, @burst, @timebase) and seen.ending is :unseen
  }

  // No marker is passed over, whatever came before it.
  claim every runs: Marker, number: code.TrialNumber {
    if @is_light and are_latest_runs(runs, @burst, @timebase) and code.spells(runs, number) {
      @phase is :counting(seen) and seen.number == number and seen.onset == @last_edge
    }
  }

pub data Edge { at: Size, is_light: Bool }

pub spec fn with_event(burst: [Edge], event: Event) -> [Edge] {
  match event {
    :rise(at) => burst + [Edge { at, is_light: true }]
    :fall(at) => burst + [Edge { at, is_light: false }]
    :doubt => burst
    :silence => []
  }
}

// Whether there are this many frames from one edge of a burst to the next.
pub spec fn has_run(burst: [Edge], from: Int, frames: Int, timebase: Timebase) -> Bool {
  0 <= from < burst.size - 1 and timebase.rounds_to(burst[from + 1].at - burst[from].at, frames)
}

// Those that would be from before the burst began are 0, which no marker has.
spec fn are_latest_runs(runs: Marker, burst: [Edge], timebase: Timebase) -> Bool {
  first = burst.size - 1 - marker_runs
  every at in 0..marker_runs {
    if first + at < 0 { runs[at] == 0 } else { has_run(burst, first + at, runs[at], timebase) }
  }
}

// Which edge of the burst began the picture.
pub spec fn onset_edge(seen: Showing, burst: [Edge]) -> Int { burst.size - 1 - seen.runs.size }

// Whether the onset is a rising edge of the burst, the marker is the runs just before that edge,
// and the picture is all the runs after it.
pub spec fn is_read_from(seen: Showing, burst: [Edge], timebase: Timebase) -> Bool {
  onset = onset_edge(seen, burst)
  onset >= marker_runs
    and burst[onset].at == seen.onset
    and burst[onset].is_light
    and (every at in 0..marker_runs {
      has_run(burst, onset - marker_runs + at, seen.marker[at], timebase)
    })
    and (every run, frames in seen.runs { has_run(burst, onset + run, frames, timebase) })
}

pub fn BurstReader.new(timebase: Timebase) -> BurstReader { BurstReader { timebase } }

// Takes the next event, and returns the sighting that it completes.
pub fn BurstReader.push(edit self, event: Event) -> Sighting? {
  claim never allocates
  claim if event is :silence { self == BurstReader.new(old @timebase) }
  claim @timebase == old @timebase
  claim @burst == with_event(old @burst, event)

  // A picture is given out at the silence after it. Its end is its last edge, if that was a fall.
  claim (result is some(:picture(_))) == (event is :silence and old @phase is :counting(_))
  claim if result is some(:picture(seen)) {
    is_read_from(seen, old @burst, @timebase)
      and (old @burst).last() is some(last)
      and seen.ending == if last.is_light { :stuck } else { :at(last.at) }
  }

  // A doubt about one of a picture's runs stays with it until it's given out.
  claim if old @phase is :counting(before) and (before.is_unclear or event is :doubt) {
    (@phase is :counting(seen) and seen.is_unclear)
      or (result is some(:picture(given)) and given.is_unclear)
  }

  match event {
    :rise(at) => @add_edge(at, true)
    :fall(at) => @add_edge(at, false)
    :doubt => {
      if edit @phase is :counting(seen) { seen.is_unclear = true }  // A marker has its own check.
      none
    }
    :silence => {
      ending: Ending = if @is_light { :stuck } else { :at(@last_edge) }
      var sighting = @finish()
      if edit sighting is some(:picture(seen)) { seen.ending = ending }
      sighting
    }
  }
}

// Returns what there is of the current burst, and forgets it.
pub fn BurstReader.finish(edit self) -> Sighting? {
  claim self == BurstReader.new(old @timebase)
  claim (result is none) == (old @burst).is_empty()
  claim (result is some(:picture(_))) == (old @phase is :counting(_))
  claim if result is some(:picture(seen)) {
    is_read_from(seen, old @burst, @timebase) and seen.ending is :unseen
  }

  sighting: Sighting? = match @phase {
    :resting => none
    :searching(search) => :unreadable(search.began, @last_edge)
    :counting(seen) => :picture(seen)
  }

  self = BurstReader.new(@timebase)
  sighting
}

fn BurstReader.add_edge(edit self, at: Size, is_light: Bool) -> Sighting? {
  start = replace(edit @last_edge, at)
  @is_light = is_light
  @burst = proof_only(@burst + [Edge { at, is_light }])
  if @phase is :resting {
    @phase = :searching(Search { began: at })
    return none
  }

  // A run too long for these types would have been a silence.
  frames = u8(@timebase.frames_in(u32(at - start)))
  if edit @phase is :counting(seen) { seen.add_run(frames) }
  if edit @phase is :searching(search) {
    search.add_run(start, frames)
    if is_light and Showing.begin(search.runs, at) is some(seen) {
      (began, lead_in) = (search.began, search.starts[0])
      @phase = :counting(seen)
      if began < lead_in { return :unreadable(began, lead_in) }
    }
  }

  none
}
