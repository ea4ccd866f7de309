// Where the lines of two of her bearings cross, and the words for it.
import math { pi }
import ../sketch { compass_name }
import ../vector { Vector, turn_between }
import ../village { Village, outwardness }
import ./chart { Bearing, Chart }

// Angles are whole millionths of a degree, so that rounding can't break a tie or miss the limit.
const degree = 1_000_000
const least_angle = 20 * degree

// She can stand at the very foot of the mountains, and rounding mustn't put her fix beyond it.
const edge_of_floor = 1.0 + 1e-9

// A fix is a point on the ground. The others are the reasons for having none.
pub type Outcome = fix(Vector) | no_other_line | too_nearly_in_line | no_crossing

// From 0 to 90 degrees, since lines that run opposite ways are in line too.
fn angle_between(one: Bearing, other: Bearing) -> Int {
  turn = turn_between(one.facing, other.facing).abs()
  (min(turn, pi - turn).to_degrees() * F64(degree)).round().to_int() else panic("it isn't an angle")
}

// A line on the ground, from its landmark. Its way is one meter long.
data Ray { from: Vector, way: Vector }

fn Ray.point(self, meters: F64) -> Vector { @from + @way * meters }
fn Ray.sine(self, other: Ray) -> F64 { @way.dot(other.way.turned_right()) }

// How far along this ray the other meets it, which is negative if that's behind its start.
fn Ray.meters_to(self, other: Ray) -> F64 {
  (other.from - @from).dot(other.way.turned_right()) / @sine(other)
}

// If two rays at a wide angle come within a centimeter of each other where she stands, that's where
// they're found to meet, give or take half a meter. The sine of 20 degrees is 0.34.
pub proof fn exact_rays_meet_at_her(one: Ray, other: Ray, meters: F64, other_meters: F64) {
  require one.from.is_within(1000.0), one.way.is_within(1.0), meters.abs() <= 1000.0
  require other.from.is_within(1000.0), other.way.is_within(1.0), other_meters.abs() <= 1000.0
  require one.sine(other).abs() >= 0.3
  require (one.point(meters) - other.point(other_meters)).is_within(0.01)

  claim (one.point(one.meters_to(other)) - one.point(meters)).is_within(0.35)

  prove (one.meters_to(other) - meters).abs() <= 0.1
}

// Where two lines cross on the floor. Neither runs back behind its landmark.
fn crossing(village: Village, bearing: Bearing, other_bearing: Bearing) -> Vector? {
  one = Ray { from: village.site(bearing.landmark), way: bearing.way() }
  other = Ray { from: village.site(other_bearing.landmark), way: other_bearing.way() }
  point = one.point(one.meters_to(other))
  is_on_both = one.meters_to(other) >= 0.0 and other.meters_to(one) >= 0.0
  if is_on_both and outwardness(point) <= edge_of_floor { point } else { none }
}

spec fn is_fresh_other(bearing: Bearing, other: Bearing) -> Bool {
  other.landmark != bearing.landmark and not (bearing.walked - other.walked > 30.0)
}

spec fn is_partner(village: Village, bearing: Bearing, other: Bearing) -> Bool {
  is_fresh_other(bearing, other)
    and angle_between(bearing, other) >= 20_000_000
    and crossing(village, bearing, other) is not none
}

// Tries a new bearing against the other landmarks' fresh ones.
pub fn try_for_fix(village: Village, chart: Chart, bearing: Bearing) -> Outcome {
  // There's a fix whenever there's a partner. It's with the nearest to a right angle, or the newer.
  claim (result is :fix(_)) == chart.bearings.any(other => is_partner(village, bearing, other))
  claim if result is :fix(point) {
    any i, best in chart.bearings {
      is_partner(village, bearing, best)
        and identical(crossing(village, bearing, best), some(point))
        and every j, other in chart.bearings {
          if is_partner(village, bearing, other) {
            (angle_between(bearing, other), j) <= (angle_between(bearing, best), i)
          }
        }
    }
  }

  // She's never sent into the mountains, or given a false reason.
  claim if result is :fix(point) { outwardness(point) <= 1.000001 }
  claim (result is :no_other_line)
    == not chart.bearings.any(other => is_fresh_other(bearing, other))
  claim if result is not :fix(_) {
    (result is :too_nearly_in_line) == chart.bearings.any(other => {
      is_fresh_other(bearing, other) and angle_between(bearing, other) < 20_000_000
    })
  }

  var outcome = Outcome.no_other_line, best_angle = least_angle
  spec var chosen = 0
  for at, other in chart.bearings {
    invariant every j in 0..at {
      if is_partner(village, bearing, chart.bearings[j]) {
        outcome is :fix(_)
          and (angle_between(bearing, chart.bearings[j]), j) <= (best_angle, chosen)
      }
    }

    invariant if outcome is :fix(point) {
      0 <= chosen < at
        and is_partner(village, bearing, chart.bearings[chosen])
        and best_angle == angle_between(bearing, chart.bearings[chosen])
        and identical(crossing(village, bearing, chart.bearings[chosen]), some(point))
    } else {
      best_angle == least_angle
    }

    if other.landmark == bearing.landmark or other.is_stale(bearing.walked) { continue }
    angle = angle_between(bearing, other)

    // The newer bearings come later, so they win a tie.
    if angle >= best_angle and crossing(village, bearing, other) is some(point) {
      outcome = :fix(point)
      best_angle = angle
      spec chosen = at
    } else if angle < least_angle and outcome is not :fix(_) {
      outcome = :too_nearly_in_line
    } else if outcome is :no_other_line {
      outcome = :no_crossing
    }
  }

  outcome
}

pub fn describe(village: Village, bearing: Bearing, outcome: Outcome) -> Text {
  finding = match outcome {
    :fix(point) => {
      meters = 10.0 * (point.distance_to(village.inn) / 10.0).round()
      way = compass_name(point.bearing_to(village.inn))
      "From this fix, the inn is {meters.to_fixed(0)} m to the {way}."
    }
    :no_other_line => "No fix: there's no other fresh line."
    :too_nearly_in_line => "No fix: too nearly in line with another."
    :no_crossing => "No fix: there's no crossing in the valley."
  }

  "{bearing.landmark.voice.title}, facing {compass_name(bearing.facing)}. {finding}"
}
