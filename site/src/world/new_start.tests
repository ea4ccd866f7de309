import math { pi }
import ./journey { Intent, closest_call }
import ./obstacles { nearest_footing }
import ./valley { Number, is_within_reach, last_number }
import ./vector { at, toward }

const forward = Intent { walk: 1.0 }

fn walked(valley: Valley, from: Vector, heading: F64, seconds: F64) -> Journey {
  var journey = Journey(Listener { position: from, heading })
  journey.advance(valley, forward, seconds)
  journey
}

fn new_start_of(valley: Valley, journey: Journey) -> NewStart {
  find_new_start(valley, journey) else panic("she has reached the inn")
}

fn is_unhindered(valley: Valley, point: Vector) -> Bool { hindrance_at(valley, point) is none }

fn heard_from(valley: Valley, point: Vector) -> Int {
  landmarks.count(place => is_within_reach(valley, place, point))
}

test "she sets out from where she stands, between two steps, and facing as she has since turned" {
  valley = Valley(1)
  var journey = walked(valley, valley.start.position, pi, 10.0)
  journey.turn(1.0)
  expect journey.footfalls.last()?.stance.position != journey.traveler.position
  expect new_start_of(valley, journey).stance == journey.traveler
}

test "too near the inn, she goes back to her last step that wasn't, and faces as she did then" {
  // She comes to 60 meters, goes out to 116, and comes in again from another side.
  valley = Valley(1)
  inn = valley.village.inn
  var journey = walked(valley, inn + at(0.0, -110.0), 0.0, 18.0)
  journey.turn(journey.traveler.angle_to(inn + at(-30.0, -112.0)))
  journey.advance(valley, forward, 21.0)
  expect journey.traveler.position.distance_to(inn) > 110.0
  journey.turn(journey.traveler.angle_to(inn))
  turned_at = journey.time
  journey.advance(valley, forward, 15.0)
  journey.turn(2.0)

  start = new_start_of(valley, journey).stance
  expect 100.0 < start.position.distance_to(inn) < 102.0 and start.angle_to(inn).abs() < 0.1
  expect journey.footfalls.any(step => step.stance == start and step.time > turned_at)
}

test "if none of her steps will do, she sets out as she did before" {
  valley = Valley(1)
  start = Listener { position: valley.village.inn + at(100.1, 0.0), heading: 0.0 }
  var journey = Journey(start)
  journey.turn(-pi / 2.0)
  journey.advance(valley, forward, each(0.1, 5.0))
  expect new_start_of(valley, journey).stance == start
}

test "where she can hear only one landmark, she goes back to where she last heard two" {
  valley = Valley(9)
  journey = walked(valley, at(-190.0, 0.0), -pi / 2.0, 40.0)
  expect heard_from(valley, journey.traveler.position) == 1
  step = journey.footfalls.last_where(each => heard_from(valley, each.stance.position) >= 2)
  expect new_start_of(valley, journey).stance == step?.stance
}

test "she doesn't set out from under a horse, though its sleigh was long gone when she gave up" {
  valley = Valley(1)
  (spot, across) = (valley.sleighs[0].position(0.0), valley.sleighs[0].heading(0.0) + pi / 2.0)
  journey = walked(valley, spot - toward(across) * 20.0, across, 6.7)
  expect journey.traveler.position.distance_to(spot) < 1.0
  expect 2.5 <= new_start_of(valley, journey).stance.position.distance_to(spot) < 4.5
  expect new_start_of(valley, journey).reason == :sleigh
}

test "a sleigh keeps her from 2.5 meters to each side of it, from 16 ahead to 6 behind" {
  valley = Valley(1)
  sleigh = valley.sleighs[0]
  ahead = toward(sleigh.heading(0.0))
  for (along, across, may_begin) in [
    (0.0, 2.4, false), (0.0, -2.4, false), (15.9, 0.0, false), (-5.9, 0.0, false),
    (0.0, 2.6, true), (0.0, -2.6, true), (16.1, 0.0, true), (-6.1, 0.0, true),
  ] {
    point = sleigh.position(0.0) + ahead * along + ahead.turned_right() * across
    expect (along, across, is_unhindered(valley, point)) == (along, across, may_begin)
  }
}

type Push = Int where -1 <= it <= 1
type Degrees = Int where 0 <= it < 360

test "however near to a sleigh a walk can begin, it passes a meter clear of her" (
  number: Number,
  walk: Push,
  bearing: Degrees,
) {
  set_time_limit(120s)

  valley = Valley(number)
  for sleigh in valley.sleighs {
    for step in 0..36 {
      way = F64(bearing).to_radians() + F64(step) * 0.37 * pi
      spot = sleigh.position(0.0) + toward(way) * (0.5 * F64(step))

      // By a road's end that can be up the mountain, where she can't have stood.
      position = nearest_footing(valley.village, spot)
      if not is_unhindered(valley, position) { continue }
      var journey = Journey(Listener { position, heading: way + pi })
      expect closest_call(valley, edit journey, Intent { walk: F64(walk) }, 3.0, 0.05) > 1.0
    }
  }
}

test "walk after walk, each starts on the last one's track, far from the inn and in earshot of two" (
  number: Number,
  walks: List<(Degrees, u8)>,
) {
  set_time_limit(120s)

  valley = Valley(number)
  var start = valley.start
  for (degrees, seconds) in walks {
    var journey = Journey(start)
    journey.turn(start.angle_to(valley.village.inn) + F64(degrees).to_radians())
    journey.advance(valley, forward, F64(seconds) / 2.0)

    // At the inn there's no new start, so she tries again.
    start = if journey.has_arrived { journey.start } else { new_start_of(valley, journey).stance }
    expect journey.track().has(start.position)
    expect start.position.distance_to(valley.village.inn) > 100.0
    expect heard_from(valley, start.position) >= 2
  }
}

test "a walk can begin at every valley's usual start, and none of those has moved" {
  valleys = List.filled_by(last_number, i => Valley(i + 1))
  expect valleys.all(valley => is_unhindered(valley, valley.start.position))

  // These sums were taken before she could set out from anywhere else.
  expect valleys.sum(valley => valley.start.position.x).is_near(-4063.470195, 1e-6)
  expect valleys.sum(valley => valley.start.position.y).is_near(-2444.492517, 1e-6)
  expect valleys.sum(valley => valley.start.heading).is_near(3206.056146, 1e-6)
}

test "the warning gives the straight way back to the nearest meter, and never 0" {
  valley = Valley(1)
  inn = valley.village.inn
  var journey = walked(valley, inn + at(100.1, 0.0), -pi / 2.0, 0.1)
  expect new_start_of(valley, journey).warning()
    == "Set out from here starts 1 m away, back along your track: the inn is too near."

  // She walks 28 meters in and 28 across, which the wind bends a little.
  journey.advance(valley, forward, 9.9)
  journey.turn(pi / 2.0)
  journey.advance(valley, forward, 10.0)
  expect new_start_of(valley, journey).meters_away.is_near(40.0, 2.0)
  for (meters, shown) in [(41.49, 41), (41.51, 42)] {
    start = NewStart { stance: valley.start, reason: :sleigh, meters_away: meters }
    expect start.warning()?.contains(" {shown} m away") == true
  }
}

test "where a sleigh starts within 100 meters of the inn, the reason is the inn" {
  valley = Valley(1)
  spot = valley.sleighs[2].position(0.0)
  expect is_in_the_way(valley.sleighs[2], spot, 0.0)
  expect hindrance_at(valley, spot) == :near_inn
}
