// What's measured of a run besides its edges, including every reason to doubt its picture.
import ./dips { Dip }
import ./filter { Level }

// What may show that an edge is a flash's, and not the patch's.
pub data Evidence {
  dip: Dip? = none,           // In the half frame on its light side.
  is_mistimed: Bool = false,  // The patch was still light just outside either edge of its blink.
}

// `marker_dip` is the `percent` of the deep dips in the picture's own marker.
pub fn Evidence.makes_edge_unclear(self, marker_dip: Int) -> Bool {
  @is_mistimed or (@dip is some(dip) and dip.is_clearly_dark(marker_dip))
}

// `rise` and `fall` are about the latest blink's edges. A light run has no fall yet, and a dark run
// still tells of the rise, since a mistimed blink only shows beside the dark that follows it.
pub data Measures {
  height: Level = 0,                 // The most that a light run came to, or 0 for a dark one.
  has_unclear_frames: Bool = false,  // It may be miscounted.
  rise: Evidence = Evidence {},
  fall: Evidence = Evidence {},
}
