import ../valley { Number, Valley }
import ../vector { at, toward }
import ../village { Place, landmarks }
import ./chart { Landmark, exact, spot_in }

fn taken(landmark: Place, degrees: F64, walked: F64 = 0.0) -> Bearing {
  Bearing { landmark, facing: degrees.to_radians(), walked }
}

// What the last of these lines gives.
fn outcome_of(village: Village, bearings: [Bearing]) -> Outcome {
  var chart = Chart()
  for bearing in bearings { chart.draw(bearing) }
  try_for_fix(village, chart, bearings[bearings.size - 1])
}

// With the church at (0, 100), a church that's due north puts her somewhere on x = 0.
const square = Village {
  roads: [],
  church: at(0.0, 100.0),
  chapel: at(100.0, 50.0),
  school: at(-100.0, 0.0),
  mill: at(10.0, -100.0),
  inn: at(-200.0, -100.0),
}

fn is_fix_at(outcome: Outcome, x: F64, y: F64) -> Bool {
  outcome is :fix(point) and point.distance_to(at(x, y)) < 0.1
}

test "20 degrees is enough, whichever way the lines run and however often she has turned round" {
  for turns in -20..=20 {
    north = taken(:church, 360.0 * F64(turns))
    expect is_fix_at(outcome_of(square, [taken(:mill, 160.0), north]), 0.0, -72.5)
    expect outcome_of(square, [taken(:mill, 160.01), north]) == :too_nearly_in_line
    expect outcome_of(square, [taken(:mill, 0.0), north]) == :too_nearly_in_line
  }
}

test "the partner is the nearest to a right angle, and on a tie the newer" {
  (north, chapel, school) = (taken(:church, 0.0), taken(:chapel, 45.0), taken(:school, 225.0))
  expect is_fix_at(outcome_of(square, [school, chapel, north]), 0.0, -50.0)
  expect is_fix_at(outcome_of(square, [chapel, taken(:school, 315.0), north]), 0.0, -100.0)
  expect is_fix_at(outcome_of(square, [taken(:school, 315.0), chapel, north]), 0.0, -50.0)
  expect is_fix_at(outcome_of(square, [taken(:school, 270.0), chapel, north]), 0.0, 0.0)

  // The school's line is square to the church's, but runs away from it.
  expect is_fix_at(outcome_of(square, [chapel, taken(:school, 90.0), north]), 0.0, -50.0)
}

test "lines don't cross in the mountains, or behind either landmark" {
  for (chapel, church) in [(21.0, 0.0), (270.0, 0.0), (90.0, 180.0)] {
    expect outcome_of(square, [taken(:chapel, chapel), taken(:church, church)]) == :no_crossing
  }

  expect is_fix_at(outcome_of(square, [taken(:chapel, 22.0), taken(:church, 0.0)]), 0.0, -197.5)
}

test "neither a stale line nor the landmark's own last one is a partner" {
  east = taken(:chapel, 90.0)
  expect is_fix_at(outcome_of(square, [east, taken(:church, 0.0, walked: 30.0)]), 0.0, 50.0)
  expect outcome_of(square, [east, taken(:church, 0.0, walked: 30.1)]) == :no_other_line
  expect outcome_of(square, [east, taken(:chapel, 0.0)]) == :no_other_line
}

test "the words round the way to the inn to a compass point and to 10 meters" {
  expect describe(square, taken(:mill, -50.0), :fix(at(-100.0, 6.0)))
    == "Mill, facing northwest. From this fix, the inn is 150 m to the southwest."
  expect describe(square, taken(:school, 380.0), :fix(at(-200.0, -144.9)))
    == "School, facing north. From this fix, the inn is 40 m to the north."
}

test "exact bearings from one spot put any fix within a meter of her, and give one if they can" (
  number: Number,
  east: u16,
  north: u16,
) {
  village = Valley(number).village
  spot = spot_in(village, east, north)
  var chart = Chart()

  // Each landmark comes round twice, so that it's tried against all of the others.
  for landmark in landmarks + landmarks {
    bearing = exact(village, landmark, spot)
    outcome = try_for_fix(village, chart, bearing)
    if outcome is :fix(point) { expect point.distance_to(spot) < 1e-6 }
    is_wide = chart.bearings.any(other => (other.facing - bearing.facing).sin().abs() > 0.3421)
    if is_wide { expect outcome is :fix(_) }
    chart.draw(bearing)
  }
}

// She walks a little, and then faces near a landmark. The coarse angles make ties common.
data Step { landmark: Landmark, tens_of_degrees: u8, meters: u8 }

fn is_on_floor(point: Vector) -> Bool { (point.x / 300.0).hypot(point.y / 200.0) <= 1.0 }

// The model creeps along one line, a tenth of a meter at a time, until it has passed over the
// other.
fn crept_to(village: Village, one: Bearing, other: Bearing) -> Vector? {
  (from, site) = (village.site(one.landmark), village.site(other.landmark))
  (step, back) = (toward(one.facing + pi) * 0.1, toward(other.facing + pi))
  var here = from
  while is_on_floor(here) {
    before = (here - site).dot(back.turned_right())
    after = (here + step - site).dot(back.turned_right())
    if before * after <= 0.0 {
      point = here + step * (before / (before - after))
      return if (point - site).dot(back) >= 0.0 and is_on_floor(point) { point } else { none }
    }

    here += step
  }

  none
}

test "each outcome agrees with a slow model" (number: Number, steps: List<Step>) {
  set_time_limit(120s)

  village = Valley(number).village
  var chart = Chart(), walked = 0, history = List<(Place, Int, Int)>()
  for step in steps {
    walked += step.meters % 3 * 10
    toward_it = Vector {}.bearing_to(village.site(step.landmark)).to_degrees() / 10.0
    degrees = 10 * (toward_it.to_int_clamped(-18, 18) + (Int(step.tens_of_degrees) + 18) % 36 - 18)
    bearing = taken(step.landmark, F64(degrees), walked: F64(walked))

    var seen = Set.of([step.landmark]), angles = List<Int>(), partners = List<(Int, Vector)>()
    for (landmark, facing, since) in reverse history {
      if seen.has(landmark) { continue }
      seen.add(landmark)
      if walked - since > 30 { continue }
      angle = 90 - ((degrees - facing).floor_mod(180) - 90).abs()
      angles.push(angle)
      if angle >= 20 and crept_to(village, bearing, taken(landmark, F64(facing))) is some(point) {
        partners.push((angle, point))
      }
    }

    outcome = try_for_fix(village, chart, bearing)
    if partners.sorted_by(partner => -partner.0).first() is some((_, point)) {
      expect outcome is :fix(found) and found.distance_to(point) < 0.001
    } else if angles.is_empty() {
      expect outcome == :no_other_line
    } else {
      expect outcome == if angles.any(it => it < 20) { :too_nearly_in_line } else { :no_crossing }
    }

    chart.draw(bearing)
    history.push((step.landmark, degrees, walked))
  }
}
