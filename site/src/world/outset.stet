// Where she sets out again from, after she has given up.
import ./hearing { Listener, is_audible }
import ./journey { Journey }
import ./obstacles { is_in_the_way }
import ./valley { Valley }
import ./vector { Vector }
import ./village { landmarks }

// Within this many meters of the inn's middle, there's too little of a walk left.
const too_near = 100.0

spec fn hears_two(valley: Valley, point: Vector) -> Bool {
  landmarks.count(place => is_audible(place.voice, valley.village.site(place), point, valley.wind))
    >= 2
}

// Each walk starts the valley's clock from zero, which can put a sleigh just where she stood.
fn can_begin(valley: Valley, point: Vector) -> Bool {
  // Nothing but these three things ever stops her.
  claim result
    == (point.distance_to(valley.village.inn) > 100.0
      and hears_two(valley, point)
      and every sleigh in valley.sleighs { not is_in_the_way(sleigh, point, 0.0) })

  village = valley.village
  point.distance_to(village.inn) > too_near
    and landmarks.count(place => is_audible(place.voice, village.site(place), point, valley.wind))
      >= 2
    and not valley.sleighs.any(sleigh => is_in_the_way(sleigh, point, 0.0))
}

// Where she stands if a walk can begin there, or else the latest step of her track where one can.
pub fn next_start(valley: Valley, journey: Journey) -> Listener {
  spec steps = journey.footfalls

  // She starts where she really stood in the walk before, facing as she did there.
  claim identical(result, journey.traveler)
    or identical(result, journey.start)
    or any step in steps { identical(result, step.stance) }

  // She's put back only if she has to be, and no farther than she has to be.
  claim if can_begin(valley, journey.traveler.position) {
    identical(result, journey.traveler)
  } else {
    every i, step in steps {
      if can_begin(valley, step.stance.position) {
        any latest in i..steps.size { identical(result, steps[latest].stance) }
      }
    }
  }

  // However often she sets out again, it's never from where a walk can't begin.
  claim if can_begin(valley, journey.start.position) { can_begin(valley, result.position) }
  claim if hears_two(valley, journey.start.position) { hears_two(valley, result.position) }

  if can_begin(valley, journey.traveler.position) { return journey.traveler }
  step = journey.footfalls.last_where(footfall => can_begin(valley, footfall.stance.position))
  step?.stance else journey.start
}
