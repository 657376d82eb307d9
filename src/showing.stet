// What the sensor saw of one picture. There's no way to make one without a marker that passed its
// check.
import ./code { Marker, PictureFrames, TrialNumber }
import ./filter { Level }
import ./measures { Evidence }

pub type Ending =
  | unseen    // The recording has gone no further, or the next marker came too soon.
  | stuck     // The patch stayed light.
  | at(Size)  // The first sample after the picture.

// How a marker's blinks looked, which is what other light is judged by.
pub data MarkerLight {
  height: Level = 0,  // The mean of its blinks', so that a glint on one matters little.
  dip: Int = 100,     // The `percent` of its deep dips, apart from any flash's.
}

pub type Showing {
  pub readonly marker: Marker,
  pub readonly number: TrialNumber,
  pub readonly marker_light: MarkerLight,
  pub readonly onset: Size,
  pub ending: Ending = :unseen,
  pub readonly frames: Size = 0,
  pub readonly has_glitch: Bool = false,          // A run was shorter than half a frame.
  pub readonly has_unclear_frames: Bool = false,  // A run may be miscounted.
  pub readonly has_unclear_edge: Bool = false,    // The onset or the end may be a flash's.
  first_run: u8? = none,
  held_later: Size = 0,  // The frames by which the other runs were too long.

  // The frames in each of the picture's runs, which the counts above sum up.
  pub readonly runs: ProofOnly<List<u8>> = proof_only([]),
}
  claim code.spells(@marker, @number)
  claim @frames == @runs.sum() and @has_glitch == @runs.has(0) and @first_run == @runs.first()
  claim @held_later == held_after_first(@runs)

spec fn held_after_first(runs: [u8]) -> Int {
  if runs.is_empty() { 0 } else { runs[1..].sum(frames => max(frames - 1, 0)) }
}

// How many frames this run of a picture should have.
pub spec fn due_frames(run: Int, planned: Int) -> Int {
  if run == 0 and planned % 2 == 0 { 2 } else { 1 }
}

// Whether the patch ever stayed as it was when it should have changed.
pub spec fn Showing.has_long_run(self, planned: Int) -> Bool {
  any run, frames in @runs { frames > due_frames(run, planned) }
}

pub fn Showing.begin(
  marker: Marker,
  onset: Size,
  marker_light: MarkerLight = MarkerLight {},
) -> Showing? {
  Showing { marker, number: try code.read_marker(marker), marker_light, onset }
}

pub fn Showing.add_run(edit self, frames: u8, has_unclear_frames: Bool = false) {
  @runs = proof_only(@runs + [frames])
  @frames += frames
  if frames == 0 { @has_glitch = true }
  if has_unclear_frames { @has_unclear_frames = true }
  if @first_run is none { @first_run = frames } else if frames > 1 { @held_later += frames - 1 }
}

// Takes the evidence about the onset, or about the end.
pub fn Showing.check_edge(edit self, evidence: Evidence) {
  if evidence.makes_edge_unclear(@marker_light.dip) { @has_unclear_edge = true }
}

pub fn Showing.end_at(edit self, fall: Size, evidence: Evidence) {
  @ending = :at(fall)
  @check_edge(evidence)
}

// Returns how often the patch should have changed and didn't, if this many frames were planned.
pub fn Showing.dropped(self, planned: PictureFrames) -> Size {
  claim result
    == range_list(0, @runs.size).sum(run => max(@runs[run] - due_frames(run, planned), 0))
  claim (result > 0) == @has_long_run(planned)

  first_run = @first_run else return 0
  @held_later + max(Int(first_run) - code.first_picture_run(planned), 0)
}

// Returns how many frames were dropped in the marker, before the picture appeared. The lead-in is
// left out: it begins before the thresholds know the patch, so any stray light can lengthen it.
pub fn Showing.dropped_before(self) -> Size {
  @marker[1..].sum(frames => Int(frames)) - code.marker_of(@number)[1..].sum(frames => Int(frames))
}
