// Where Set out from here begins her next walk, after she has given up.
import ./hearing { Listener, is_audible }
import ./journey { Journey }
import ./obstacles { is_in_the_way }
import ./valley { Valley, landmarks_heard }
import ./vector { Vector }
import ./village { landmarks }

// Within this many meters of the inn's middle, there's too little of a walk left.
const too_near = 100.0

spec fn hears_two(valley: Valley, point: Vector) -> Bool {
  landmarks.count(place => is_audible(place.voice, valley.village.site(place), point, valley.wind))
    >= 2
}

spec fn can_begin(valley: Valley, point: Vector) -> Bool {
  point.distance_to(valley.village.inn) > 100.0
    and hears_two(valley, point)
    and every sleigh in valley.sleighs { not is_in_the_way(sleigh, point, 0.0) }
}

// Why a walk can't begin somewhere.
pub table Hindrance | words: Str {
  near_inn          | "the inn is too near"
  too_quiet         | "too little can be heard here"
  sleigh            | "a sleigh would be in the way"
}

// Each walk starts the valley's clock from zero, which can put a sleigh just where she stood.
fn hindrance_at(valley: Valley, point: Vector) -> Hindrance? {
  // Nothing but these three things ever stops her, and it's the first that applies.
  spec is_far = point.distance_to(valley.village.inn) > 100.0
  claim (result is none) == can_begin(valley, point)
  claim (result is some(:near_inn)) == not is_far
  claim (result is some(:too_quiet)) == (is_far and not hears_two(valley, point))

  village = valley.village
  is_far_enough = point.distance_to(village.inn) > too_near
  if not is_far_enough { return :near_inn }
  if landmarks_heard(village, valley.wind, point).size < 2 { return :too_quiet }
  if valley.sleighs.any(sleigh => is_in_the_way(sleigh, point, 0.0)) { :sleigh } else { none }
}

// The reason is why it isn't where she stands, and the meters are from there in a straight line.
pub data NewStart { stance: Listener, reason: Hindrance?, meters_away: F64 }

// Where she stands if a walk can begin there, or else the latest step of her track where one can.
pub fn find_new_start(valley: Valley, journey: Journey) -> NewStart? {
  spec steps = journey.footfalls

  // There's one unless she has reached the inn.
  claim (result is none) == journey.has_arrived

  // She starts where she really stood in the walk before, facing as she did there.
  claim if result is some(start) {
    identical(start.stance, journey.traveler)
      or identical(start.stance, journey.start)
      or any step in steps { identical(start.stance, step.stance) }
  }

  // She's moved only if she has to be, and no farther back than she has to be.
  claim if result is some(start) {
    if can_begin(valley, journey.traveler.position) {
      identical(start.stance, journey.traveler)
    } else {
      every i, step in steps {
        if can_begin(valley, step.stance.position) {
          any latest in i..steps.size { identical(start.stance, steps[latest].stance) }
        }
      }
    }
  }

  // There's a reason exactly when a walk can't begin where she stands, and it's the true one.
  claim if result is some(start) {
    (start.reason is none) == can_begin(valley, journey.traveler.position)
      and start.reason == hindrance_at(valley, journey.traveler.position)
  }

  // However often she sets out again, it's never from where a walk can't begin.
  claim if result is some(start) and can_begin(valley, journey.start.position) {
    can_begin(valley, start.stance.position)
  }

  claim if result is some(start) and hears_two(valley, journey.start.position) {
    hears_two(valley, start.stance.position)
  }

  if journey.has_arrived { return none }
  here = journey.traveler.position
  reason = hindrance_at(valley, here)
  stance = if reason is none {
    journey.traveler
  } else {
    step = journey.footfalls.last_where(it => hindrance_at(valley, it.stance.position) is none)
    step?.stance else journey.start
  }

  NewStart { stance, reason, meters_away: here.distance_to(stance.position) }
}

// The spot that the ending shows, if it isn't where she stands.
pub fn NewStart.moved_to(self) -> Vector? {
  claim match result {
    some(spot) => @reason is not none and identical(spot, @stance.position)
    none => @reason is none
  }

  if @reason is none { none } else { @stance.position }
}

pub fn NewStart.warning(self) -> Text? {
  claim (result is none) == (@reason is none)

  reason = try @reason
  distance = max(@meters_away, 1.0).to_fixed(0)
  "Set out from here starts {distance} m away, back along your track: {reason.words}."
}
