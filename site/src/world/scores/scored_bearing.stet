// What the ending tells her of her bearings. Unlike the map, this knows where she really stood.
import ../hearing { is_audible }
import ../map/chart { Bearing }
import ../valley { Valley, landmarks_heard }
import ../vector { Vector, turn_between }
import ../village { Place, Village }

// If she takes the same landmark again before walking this many meters, she has changed her mind.
const second_thoughts = 5.0

// In degrees: how far off a bearing is wrong, how near is facing, and how far off is behind her.
const wrong_by = 20.0
const facing_within = 10.0
const behind_beyond = 135.0

// The truth is where she stood as she took the bearing.
pub data ScoredBearing { bearing: Bearing, truth: Vector }

// The list is in the order that she took them, without those that she thought better of.
pub fn add_bearing(edit bearings: List<ScoredBearing>, latest: ScoredBearing) {
  claim identical(
    bearings,
    (old bearings).filter(earlier => {
      not (earlier.bearing.landmark == latest.bearing.landmark
        and latest.bearing.walked - earlier.bearing.walked < 5.0)
    }) + [latest],
  )

  bearings.retain(earlier => not earlier.is_retaken_by(latest))
  bearings.push(latest)
}

fn ScoredBearing.is_retaken_by(self, later: ScoredBearing) -> Bool {
  later.bearing.landmark == @bearing.landmark
    and later.bearing.walked - @bearing.walked < second_thoughts
}

// How many degrees to the right of a place she faced.
fn ScoredBearing.degrees_from(self, village: Village, place: Place) -> F64 {
  turn_between(@truth.bearing_to(village.site(place)), @bearing.facing).to_degrees()
}

pub fn ScoredBearing.error(self, village: Village) -> F64 {
  @degrees_from(village, @bearing.landmark)
}

// What explains a bad bearing.
type Mistake = faced(Place) | behind

fn ScoredBearing.mistake(self, valley: Valley) -> Mistake? {
  // She's only said to have faced another landmark, that she could hear and was nearly facing.
  claim if result is some(:faced(place)) {
    place != @bearing.landmark
      and place != :inn
      and is_audible(place.voice, valley.village.site(place), @truth, valley.wind)
      and @degrees_from(valley.village, place).abs() <= 10.0
      and @error(valley.village).abs() > 20.0
  }

  claim if result is some(:behind) { @error(valley.village).abs() > 135.0 }

  village = valley.village
  error = @error(village).abs()
  faced = landmarks_heard(village, valley.wind, @truth)
    .filter(place => @degrees_from(village, place).abs() <= facing_within)
  if error > wrong_by and faced.min_by(it => @degrees_from(village, it).abs()) is some(place) {
    return :faced(place)
  }

  if error > behind_beyond { :behind } else { none }
}

pub fn ScoredBearing.verdict(self, valley: Valley) -> Text {
  error = @error(valley.village)
  degrees = error.abs().round()
  side = if degrees == 0.0 or degrees == 180.0 {
    "off"
  } else if error > 0.0 {
    "to the right"
  } else {
    "to the left"
  }

  lesson = match @mistake(valley) {
    some(:faced(place)) => " You were facing the {place.name}."
    some(:behind) => " It was behind you."
    none => ""
  }

  "{@bearing.landmark.voice.title}, {degrees.to_fixed(0)}° {side}.{lesson}"
}

// In whole degrees, to either side.
pub fn median_error(village: Village, bearings: [ScoredBearing]) -> F64? {
  if bearings.is_empty() { return none }
  errors = bearings.map(scored => scored.error(village).abs()).sorted()
  ((errors[(errors.size - 1) / 2] + errors[errors.size / 2]) / 2.0).round()
}
