// What the sensor saw of one picture. There's no way to make one without a marker that passed its
// check.
import ./code { Marker, PictureFrames, TrialNumber }

pub type Ending =
  | unseen    // The recording has gone no further.
  | stuck     // The patch stayed light.
  | at(Size)  // The first sample after the picture.

pub type Showing {
  pub readonly marker: Marker,
  pub readonly number: TrialNumber,
  pub readonly onset: Size,
  pub ending: Ending = :unseen,
  pub readonly frames: Size = 0,
  pub readonly has_glitch: Bool = false,  // A run was shorter than half a frame.
  first_run: u8? = none,
  held_later: Size = 0,  // The frames by which the other runs were too long.
}
  claim code.spells(@marker, @number)

pub fn Showing.begin(marker: Marker, onset: Size) -> Showing? {
  Showing { marker, number: try code.read_marker(marker), onset }
}

pub fn Showing.add_run(edit self, frames: u8) {
  @frames += frames
  if frames == 0 { @has_glitch = true }
  if @first_run is none { @first_run = frames } else if frames > 1 { @held_later += frames - 1 }
}

// Returns how often the patch should have changed and didn't, if this many frames were planned.
pub fn Showing.dropped(self, planned: PictureFrames) -> Size {
  first_run = @first_run else return 0
  @held_later + max(Int(first_run) - code.first_picture_run(planned), 0)
}

// Returns how many frames were dropped in the marker, before the picture appeared.
pub fn Showing.dropped_before(self) -> Size {
  @marker.sum(frames => Int(frames)) - code.marker_of(@number).sum(frames => Int(frames))
}
