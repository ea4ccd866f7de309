// All that belongs to one walk, so that a new one has nothing of the last. This is the only place
// where the truth meets the map, whose code is handed just her facing and her meters.
import ./hearing { Listener }
import ./journey { Journey }
import ./map/chart { Bearing, Chart }
import ./map/fix { describe, try_for_fix }
import ./map/mark { Mark }
import ./scores/scored_bearing { ScoredBearing, add_bearing }
import ./scores/scored_mark { ScoredMark, add_mark }
import ./sketch { to_map }
import ./vector { Vector }
import ./village { Place, Village }

// What she was told of her latest bearing. The number tells apart two that have the same words.
pub data Report { number: Int, words: Text }

pub type Walk {
  // These know only what she does.
  pub readonly chart: Chart = Chart(),
  pub readonly report: Report? = none,

  // These know where she really stood.
  pub journey: Journey,
  pub readonly scored_marks: List<ScoredMark> = [],
  pub readonly scored_bearings: List<ScoredBearing> = [],
}

pub fn Walk.new(start: Listener) -> Walk { Walk { journey: Journey(start) } }

pub fn Walk.mark_map(edit self, spot: Vector) {
  mark = Mark { spot, walked: @journey.meters }
  add_mark(edit @scored_marks, ScoredMark { mark, truth: @journey.traveler.position })
}

pub fn Walk.take_bearing(edit self, village: Village, landmark: Place) {
  bearing = Bearing { landmark, facing: @journey.traveler.heading, walked: @journey.meters }
  outcome = try_for_fix(village, @chart, bearing)
  @chart.draw(bearing)
  number = (@report?.number else 0) + 1
  @report = Report { number, words: describe(village, bearing, outcome) }
  if outcome is :fix(point) { @mark_map(to_map(point)) }
  add_bearing(edit @scored_bearings, ScoredBearing { bearing, truth: @journey.traveler.position })
}
