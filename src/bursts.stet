// Counts the frames between edges, and reads each burst of blinks as a marker and a picture.
//
// A number comes only from the burst's own runs, and nothing is carried over a silence. That's why
// a damaged burst can't affect a later one.
import ./code { Marker, marker_runs }
import ./edges { Event }
import ./showing { Showing }
import ./timebase { Timebase }

pub type Sighting =
  | picture(Showing)
  | unreadable(from: Size, to: Size)  // Blinks that held no marker.

// The latest runs of a burst that has had no marker yet. Trying each stretch of them finds a marker
// even after stray blinks.
type Search {
  began: Size,
  runs: Marker = [0; marker_runs],
  starts: [Size; marker_runs] = [0; marker_runs],
}

fn Search.add_run(edit self, start: Size, frames: u8) {
  for at in 1..marker_runs { (@runs[at - 1], @starts[at - 1]) = (@runs[at], @starts[at]) }
  (@runs[marker_runs - 1], @starts[marker_runs - 1]) = (frames, start)
}

type Phase = resting | searching(Search) | counting(Showing)

pub type BurstReader {
  timebase: Timebase,
  phase: Phase = :resting,
  last_edge: Size = 0,
  is_light: Bool = false,
}

pub fn BurstReader.new(timebase: Timebase) -> BurstReader { BurstReader { timebase } }

// Takes the next event, and returns the sighting that it completes.
pub fn BurstReader.push(edit self, event: Event) -> Sighting? {
  claim if event is :silence { self == BurstReader.new(old @timebase) }

  match event {
    :rise(at) => @add_edge(at, true)
    :fall(at) => @add_edge(at, false)
    :silence => {
      if edit @phase is :counting(seen) {
        seen.ending = if @is_light { :stuck } else { :at(@last_edge) }
      }

      @finish()
    }
  }
}

// Returns what there is of the current burst, and forgets it.
pub fn BurstReader.finish(edit self) -> Sighting? {
  sighting: Sighting? = match @phase {
    :resting => none
    :searching(search) => :unreadable(search.began, @last_edge)
    :counting(seen) => :picture(seen)
  }

  self = BurstReader.new(@timebase)
  sighting
}

fn BurstReader.add_edge(edit self, at: Size, is_light: Bool) -> Sighting? {
  start = replace(edit @last_edge, at)
  @is_light = is_light
  if @phase is :resting {
    @phase = :searching(Search { began: at })
    return none
  }

  // A run too long for these types would have been a silence.
  frames = u8(@timebase.frames_in(u32(at - start)))
  if edit @phase is :counting(seen) { seen.add_run(frames) }
  if edit @phase is :searching(search) {
    search.add_run(start, frames)
    if is_light and Showing.begin(search.runs, at) is some(seen) {
      (began, lead_in) = (search.began, search.starts[0])
      @phase = :counting(seen)
      if began < lead_in { return :unreadable(began, lead_in) }
    }
  }

  none
}
