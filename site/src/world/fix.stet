// Where two of her lines cross, and the words for it. Like the chart, this is never told where she
// is.
import math { pi }
import ./chart { Chart, Line }
import ./sketch { compass_name }
import ./vector { Vector, turn_between }
import ./village { Village, outwardness }

// Angles are whole millionths of a degree, so that rounding can't break a tie or miss the limit.
const degree = 1_000_000
const least_angle = 20 * degree

// She can stand at the very foot of the mountains, and rounding mustn't put her fix beyond it.
const edge_of_floor = 1.0 + 1e-9

// A fix is a point on the ground. The others are the reasons for having none.
pub type Outcome = fix(Vector) | no_other_line | too_nearly_in_line | no_crossing

// From 0 to 90 degrees, since lines that run opposite ways are in line too.
fn angle_between(one: Line, other: Line) -> Int {
  turn = turn_between(one.facing, other.facing).abs()
  (min(turn, pi - turn).to_degrees() * F64(degree)).round().to_int() else panic("it isn't an angle")
}

// Where two lines cross on the floor. Neither runs back behind its landmark.
fn crossing(village: Village, one: Line, other: Line) -> Vector? {
  gap = village.site(other.landmark) - village.site(one.landmark)
  sine = one.way().dot(other.way().turned_right())
  along_one = gap.dot(other.way().turned_right()) / sine
  along_other = gap.dot(one.way().turned_right()) / sine
  point = village.site(one.landmark) + one.way() * along_one
  if along_one >= 0.0 and along_other >= 0.0 and outwardness(point) <= edge_of_floor {
    point
  } else {
    none
  }
}

// Tries a new line against the other landmarks' fresh ones.
pub fn try_for_fix(village: Village, chart: Chart, line: Line) -> Outcome {
  var outcome = Outcome.no_other_line, best_angle = least_angle
  for other in chart.lines {
    if other.landmark == line.landmark or other.is_stale(line.walked) { continue }
    angle = angle_between(line, other)

    // The newer lines come later, so they win a tie.
    if angle >= best_angle and crossing(village, line, other) is some(point) {
      outcome = :fix(point)
      best_angle = angle
    } else if angle < least_angle and outcome is not :fix(_) {
      outcome = :too_nearly_in_line
    } else if outcome is :no_other_line {
      outcome = :no_crossing
    }
  }

  outcome
}

pub fn describe(village: Village, line: Line, outcome: Outcome) -> Text {
  finding = match outcome {
    :fix(point) => {
      meters = 10.0 * (point.distance_to(village.inn) / 10.0).round()
      way = compass_name(point.bearing_to(village.inn))
      "From this fix, the inn is {meters.to_fixed(0)} m to the {way}."
    }
    :no_other_line => "No fix: there's no other fresh line."
    :too_nearly_in_line => "No fix: too nearly in line with another."
    :no_crossing => "No fix: there's no crossing in the valley."
  }

  "{line.landmark.voice.title}, facing {compass_name(line.facing)}. {finding}"
}
