// The kinds of sound that are made in the valley.
import ./bell { Bell }

// The title names what makes it. The reach is how far it's clearly heard in still air, and the
// height is how far above the traveler's ears it's made. Both are in meters.
pub table Voice | title: Str | reach: F64 | height: F64 | bell: Bell? {
  church_bell   | "Church"   | 620.0      | 14.0        | :church
  chapel_bell   | "Chapel"   | 300.0      | 7.0         | :chapel
  school_bell   | "School"   | 270.0      | 6.0         | :school
  mill          | "Mill"     | 250.0      | 8.0         | none
  fiddle        | "Inn"      | 80.0       | 0.5         | none
  sleigh        | "Sleigh"   | 110.0      | 0.3         | none
  snow_step     | "Snow"     | 30.0       | -1.6        | none
  road_step     | "Road"     | 30.0       | -1.6        | none
}

// Each bell has just one voice, so no two towers strike the same count.
claim every bell: Bell { Voice.all.count(voice => voice.bell == bell) == 1 }
