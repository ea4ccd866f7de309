import math { pi }
import ./valley { Number }
import ./vector { at }
import ./village { Place, outwardness }

const forward = Intent { walk: 1.0 }

fn heading_for(from: Vector, to: Vector) -> Journey {
  Journey(Listener { position: from, heading: from.bearing_to(to) })
}

test "turning her head leaves her where she is" {
  valley = Valley(1)
  var journey = Journey(valley.start)
  journey.advance(valley, Intent { turn: 1.0 }, 0.9)
  expect journey.traveler.heading.is_near(valley.start.heading + pi / 2.0, 1e-9)
  expect journey.traveler.position == valley.start.position and journey.footfalls.is_empty()
}

test "she wades through snow, and a crosswind turns her downwind" {
  valley = Valley(1)
  across = valley.wind.bearing - pi / 2.0
  var journey = Journey(Listener { position: valley.start.position, heading: across })
  journey.advance(valley, forward, 5.0)
  expect journey.meters.is_near(14.0, 1e-6) and journey.meters_on_road == 0.0
  expect journey.footfalls.map(step => step.ground) == List.filled(9, Ground.snow)
  expect (journey.traveler.heading - across).to_degrees().is_near(2.8, 0.01)
}

test "on a road she's quicker, holds her line, and her steps are a road's" {
  valley = Valley(1)
  road = valley.village.roads[0]
  var journey = heading_for(road.point_at(0.02), road.point_at(0.05))
  heading = journey.traveler.heading
  journey.advance(valley, forward, 4.0)
  expect journey.meters_on_road.is_near(16.8, 1e-6) and journey.traveler.heading == heading
  expect journey.footfalls.map(step => step.ground) == List.filled(10, Ground.road)
}

test "walls and mountains stop her, and she feels them" {
  valley = Valley(1)
  mill = valley.village.mill
  var to_mill = heading_for(mill + toward(valley.wind.upwind()) * 9.0, mill)
  to_mill.advance(valley, forward, 3.0)
  expect to_mill.traveler.position.distance_to(mill).is_near(7.0, 1e-6)
  expect obstacles.touch_at(valley.village, to_mill.traveler.position) == :wall(:mill)

  cottage = valley.village.cottages[0]
  var to_cottage = heading_for(cottage + toward(valley.wind.upwind()) * 9.0, cottage)
  to_cottage.advance(valley, forward, 3.0)
  expect to_cottage.traveler.position.distance_to(cottage).is_near(6.0, 1e-6)
  expect obstacles.touch_at(valley.village, to_cottage.traveler.position) == :cottage

  var uphill = heading_for(at(0.0, 195.0), at(0.0, 300.0))
  uphill.advance(valley, forward, 10.0)
  expect uphill.traveler.position.y.is_near(200.0, 0.01)
  expect obstacles.touch_at(valley.village, uphill.traveler.position) == :mountainside
}

test "a walk that begins against a wall or the mountains counts no meters until she moves" {
  valley = Valley(1)
  village = valley.village
  for step in 0..60 {
    way = toward(F64(step))
    for spot in [village.church + way, village.cottages[0] + way, way * 400.0] {
      position = obstacles.nearest_footing(village, spot)
      var journey = Journey(Listener { position })
      journey.advance(valley, Intent { turn: 1.0 }, 0.5)
      expect journey.meters == 0.0 and journey.traveler.position == position
    }
  }
}

test "standing in the road, she steps aside for a sleigh" (number: Number) {
  valley = Valley(number)
  var journey = Journey(Listener { position: valley.village.roads[0].point_at(0.12) })
  journey.advance(valley, Intent {}, 1.0)
  var nearest = F64.infinity()
  while journey.time < 140.0 {
    journey.advance(valley, Intent {}, 0.05)
    sleigh = valley.sleighs[0].position(journey.time)
    nearest = min(nearest, sleigh.distance_to(journey.traveler.position))
  }

  expect 1.5 < nearest < 5.0
}

// How far she is from the line between a sleigh's tail and its horse's nose, as they're painted.
fn clearance(valley: Valley, journey: Journey) -> F64 {
  gaps = valley.sleighs.map(sleigh => {
    ahead = toward(sleigh.heading(journey.time))
    offset = journey.traveler.position - sleigh.position(journey.time)
    offset.distance_to(ahead * offset.dot(ahead).clamp(-2.6, 3.3))
  })

  gaps.min() else panic("there are no sleighs")
}

// The nearest that she comes to any sleigh as she goes on for a while.
pub fn closest_call(
  valley: Valley,
  edit journey: Journey,
  intent: Intent,
  seconds: F64,
  frame: F64,
) -> F64 {
  var nearest = F64.infinity()
  for _ in 0..(seconds / frame).round().to_int_clamped(0) {
    journey.advance(valley, intent, frame)
    nearest = min(nearest, clearance(valley, journey))
  }

  nearest
}

test "crossing a road just as a sleigh comes, she isn't run over" {
  valley = Valley(1)
  sleigh = valley.sleighs[0]
  across = sleigh.heading(3.0) + pi / 2.0
  var journey =
    Journey(Listener { position: sleigh.position(3.0) - toward(across) * 6.0, heading: across })
  expect 1.0 < closest_call(valley, edit journey, forward, 6.0, 0.02) < 10.0

  // Once it has passed, she goes on across.
  expect (journey.traveler.position - sleigh.position(3.0)).dot(toward(across)) > 3.5
}

type Push = Int where -1 <= it <= 1
type Degrees = Int where 0 <= it < 360
type FrameMs = Int where 16 <= it <= 100

// She sets off from all round the spot that each sleigh will pass in four seconds.
fn closest_call_in(valley: Valley, intent: Intent, first_bearing: F64, frame: F64) -> F64 {
  var nearest = F64.infinity()
  for sleigh in valley.sleighs {
    for step in 0..24 {
      heading = first_bearing + F64(step) * 0.37 * pi
      position = sleigh.position(4.0) - toward(heading) * (0.5 * F64(step) * intent.walk)
      var journey = Journey(Listener { position, heading })

      // No walk begins in front of a horse.
      if clearance(valley, journey) < 10.0 { continue }
      nearest = min(nearest, closest_call(valley, edit journey, intent, 5.0, frame))
    }
  }

  nearest
}

test "however she walks into a sleigh's way, it passes a meter clear of her" (
  number: Number,
  walk: Push,
  turn: Push,
  bearing: Degrees,
  frame_ms: FrameMs,
) {
  set_time_limit(120s)

  intent = Intent { walk: F64(walk), turn: 0.2 * F64(turn) }
  frame = F64(frame_ms) / 1000.0
  expect 1.0 < closest_call_in(Valley(number), intent, F64(bearing).to_radians(), frame) < 10.0
}

test "she's clear of a sleigh on a sharp bend, and of two that meet at a junction" {
  for number in [456, 696] {
    expect 1.0 < closest_call_in(Valley(number), forward, F64(number), 0.05) < 10.0
  }
}

test "any walk leaves an unbroken track, with each step on its true ground" (
  number: Number,
  moves: List<(Push, Push, u8)>,
) {
  valley = Valley(number)
  var journey = Journey(valley.start)
  for (walk, turn, tenths) in moves {
    journey.advance(valley, Intent { walk: F64(walk), turn: F64(turn) }, F64(tenths) / 10.0)
  }

  track = journey.track()
  expect track.first() == valley.start.position and track.last() == journey.traveler.position
  for i in 1..track.size { expect track[i - 1].distance_to(track[i]) < 2.3 }
  expect track.all(point => outwardness(point) < 1.000001)
  expect journey.footfalls.all(
    step => step.ground == valley.village.ground_at(step.stance.position)
  )
}

test "heading for the inn gets her there, and the clock stops" (number: Number) {
  valley = Valley(number)
  var journey = Journey(valley.start)
  for _ in 0..200 {
    journey.turn(journey.traveler.angle_to(valley.village.inn))
    journey.advance(valley, forward, 1.0)
  }

  expect journey.has_arrived and journey.time < 180.0
  expect journey.traveler.position.distance_to(valley.village.inn).is_near(15.0, 0.5)
}
