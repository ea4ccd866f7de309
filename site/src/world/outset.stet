// Where she sets out again from, after she has given up.
import ./hearing { Listener, is_audible }
import ./journey { Journey }
import ./obstacles { is_in_the_way }
import ./valley { Valley, landmarks_heard }
import ./vector { Vector }
import ./village { landmarks }

// Within this many meters of the inn's middle, there's too little of a walk left.
const too_near = 100.0

spec fn hears_two(valley: Valley, point: Vector) -> Bool {
  landmarks.count(place => is_audible(place.voice, valley.village.site(place), point, valley.wind))
    >= 2
}

// Why a walk can't begin somewhere.
pub table Hindrance | words: Str {
  near_inn          | "the inn is too near"
  too_quiet         | "too little can be heard here"
  sleigh            | "a sleigh would be in the way"
}

// Each walk starts the valley's clock from zero, which can put a sleigh just where she stood.
fn hindrance_at(valley: Valley, point: Vector) -> Hindrance? {
  // It's the first that applies.
  spec is_far = point.distance_to(valley.village.inn) > 100.0
  claim (result is some(:near_inn)) == not is_far
  claim (result is some(:too_quiet)) == (is_far and not hears_two(valley, point))

  village = valley.village
  is_far_enough = point.distance_to(village.inn) > too_near
  if not is_far_enough { return :near_inn }
  if landmarks_heard(village, valley.wind, point).size < 2 { return :too_quiet }
  if valley.sleighs.any(sleigh => is_in_the_way(sleigh, point, 0.0)) { :sleigh } else { none }
}

fn can_begin(valley: Valley, point: Vector) -> Bool {
  // Nothing but these three things ever stops her.
  claim result
    == (point.distance_to(valley.village.inn) > 100.0
      and hears_two(valley, point)
      and every sleigh in valley.sleighs { not is_in_the_way(sleigh, point, 0.0) })

  hindrance_at(valley, point) is none
}

// Where she stands if a walk can begin there, or else the latest step of her track where one can.
pub fn next_start(valley: Valley, journey: Journey) -> Listener {
  spec steps = journey.footfalls

  // She starts where she really stood in the walk before, facing as she did there.
  claim identical(result, journey.traveler)
    or identical(result, journey.start)
    or any step in steps { identical(result, step.stance) }

  // She's put back only if she has to be, and no farther than she has to be.
  claim if can_begin(valley, journey.traveler.position) {
    identical(result, journey.traveler)
  } else {
    every i, step in steps {
      if can_begin(valley, step.stance.position) {
        any latest in i..steps.size { identical(result, steps[latest].stance) }
      }
    }
  }

  // However often she sets out again, it's never from where a walk can't begin.
  claim if can_begin(valley, journey.start.position) { can_begin(valley, result.position) }
  claim if hears_two(valley, journey.start.position) { hears_two(valley, result.position) }

  if can_begin(valley, journey.traveler.position) { return journey.traveler }
  step = journey.footfalls.last_where(footfall => can_begin(valley, footfall.stance.position))
  step?.stance else journey.start
}

// Where she'd be put back to, how far that is from her in a straight line, and why.
pub data Setback { spot: Vector, meters: F64, reason: Hindrance }

pub fn setback_of(valley: Valley, journey: Journey) -> Setback? {
  // There's a warning exactly when she has given up where a walk can't begin.
  claim (result is none) == (journey.has_arrived or can_begin(valley, journey.traveler.position))

  // She's never moved without one, or to anywhere but its spot.
  claim match result {
    some(setback) => identical(next_start(valley, journey).position, setback.spot)
      and hindrance_at(valley, journey.traveler.position) == setback.reason
    none => journey.has_arrived or identical(next_start(valley, journey), journey.traveler)
  }

  if journey.has_arrived { return none }
  here = journey.traveler.position
  reason = try hindrance_at(valley, here)
  spot = next_start(valley, journey).position
  Setback { spot, meters: here.distance_to(spot), reason }
}

pub fn Setback.warning(self) -> Text {
  distance = max(@meters, 1.0).to_fixed(0)
  "Set out from here starts {distance} m away, back along your track: {@reason.words}."
}
