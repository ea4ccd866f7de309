// Where she sets out again from, after she has given up.
import ./hearing { Listener, is_audible }
import ./journey { Journey }
import ./obstacles { is_in_the_way }
import ./valley { Valley }
import ./vector { Vector }
import ./village { landmarks }

// Within this many meters of the inn's middle, there's too little of a walk left.
const too_near = 100.0

// Each walk starts the valley's clock from zero, which can put a sleigh just where she stood.
fn can_begin(valley: Valley, point: Vector) -> Bool {
  village = valley.village
  point.distance_to(village.inn) > too_near
    and landmarks.count(place => is_audible(place.voice, village.site(place), point, valley.wind))
      >= 2
    and not valley.sleighs.any(sleigh => is_in_the_way(sleigh, point, 0.0))
}

// Where she stands if a walk can begin there, or else the latest step of her track where one can.
pub fn next_start(valley: Valley, journey: Journey) -> Listener {
  if can_begin(valley, journey.traveler.position) { return journey.traveler }
  step = journey.footfalls.last_where(footfall => can_begin(valley, footfall.stance.position))
  step?.stance else journey.start
}
