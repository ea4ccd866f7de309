// The kinds of sound that are made in the valley.
import ./bell { Bell }

// The reach is how far a voice is clearly heard in still air. The height is how far above the
// traveler's ears it's made. Both are in meters.
pub table Voice | reach: F64 | height: F64 | bell: Bell? {
  church_bell   | 620.0      | 14.0        | :church
  chapel_bell   | 300.0      | 7.0         | :chapel
  school_bell   | 270.0      | 6.0         | :school
  mill          | 250.0      | 8.0         | none
  fiddle        | 80.0       | 0.5         | none
  sleigh        | 110.0      | 0.3         | none
  snow_step     | 30.0       | -1.6        | none
  road_step     | 30.0       | -1.6        | none
}
