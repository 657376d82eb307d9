// Leaves out blinks that hold no marker and are faint beside the patch's own, such as hum.
//
// This comes after the edges and the markers have been read, and nothing goes back to those. So a
// bright trial can't hide a dim one.
import ./bursts { Sighting }
import ./filter { Level }

pub type Sieve { latest_marker: Level? = none }  // Its height.

pub fn Sieve.new() -> Sieve { Sieve {} }

// Returns whether the sighting gets a row. `next_marker` is the height of the marker that it ran
// straight into, if it did.
pub fn Sieve.admit(edit self, sighting: Sighting, next_marker: Level?) -> Bool {
  claim if sighting is :picture(_) { result }

  match sighting {
    :picture(seen) => {
      @latest_marker = seen.marker_light.height
      true
    }
    :unreadable(_, _, highest) => {
      marker = (next_marker else @latest_marker) else return true
      4 * highest >= marker
    }
  }
}
