import ../map/chart { Landmark, spot_in }
import ../valley { Number }
import ../vector { toward }

fn taken_at(truth: Vector, landmark: Place, degrees: F64, walked: F64 = 0.0) -> ScoredBearing {
  ScoredBearing { bearing: Bearing { landmark, facing: degrees.to_radians(), walked }, truth }
}

// From the first valley's start, the church lies at 246.7 degrees, the chapel at 303.3, the school
// at 185.5, the inn at 271, and the mill, which is out of earshot, at 229.6.
fn verdict_at_start(landmark: Place, degrees: F64) -> Text {
  valley = Valley(1)
  taken_at(valley.start.position, landmark, degrees).verdict(valley)
}

test verdict_at_start {
  :church, 251.5  => "Church, 5° to the right."
  :church, -838.5 => "Church, 5° to the left."
  :church, 246.5  => "Church, 0° off."
  :church, 66.7   => "Church, 180° off. It was behind you."
  :church, 21.5   => "Church, 135° to the right."
  :church, 21.9   => "Church, 135° to the right. It was behind you."
  :school, 303.3  => "School, 118° to the right. You were facing the chapel."
  :school, 313.1  => "School, 128° to the right. You were facing the chapel."
  :school, 313.5  => "School, 128° to the right."
  :school, 229.6  => "School, 44° to the right."
  :school, 271.0  => "School, 86° to the right."
  :mill, 249.4    => "Mill, 20° to the right."
  :mill, 249.8    => "Mill, 20° to the right. You were facing the church."
}

test "facing another landmark explains more than its being behind her" {
  valley = Valley(1)
  (church, chapel) = (valley.village.church, valley.village.chapel)
  scored = taken_at(church.part_way(chapel, 0.5), :church, church.bearing_to(chapel).to_degrees())
  expect scored.verdict(valley) == "Church, 180° off. You were facing the chapel."
}

test "of two landmarks ahead, the one that's nearer in angle is named" {
  valley = Valley(1)
  (church, chapel) = (valley.village.church, valley.village.chapel)
  truth = chapel + toward(church.bearing_to(chapel) + 0.1) * 40.0
  for place in [Place.church, :chapel] {
    degrees = truth.bearing_to(valley.village.site(place)).to_degrees()
    expect taken_at(truth, :school, degrees).mistake(valley) == some(:faced(place))
  }
}

test "an exact bearing is never faulted" (
  number: Number,
  landmark: Landmark,
  east: u16,
  north: u16,
) {
  valley = Valley(number)
  truth = spot_in(valley.village, east, north)
  scored = taken_at(truth, landmark, truth.bearing_to(valley.village.site(landmark)).to_degrees())
  expect scored.verdict(valley) == "{landmark.voice.title}, 0° off."
}

test "a bearing is left out just when that landmark's next came before she had walked 5 meters" (
  steps: List<(Landmark, u8)>,
) {
  var kept = List<ScoredBearing>(), all = List<ScoredBearing>(), walked = 0.0
  for i, (landmark, meters) in steps {
    walked += F64(meters % 7)
    all.push(taken_at(Vector {}, landmark, F64(i), walked: walked))
    add_bearing(edit kept, all[i])
  }

  var expected = List<ScoredBearing>()
  for i, scored in all {
    next = all[i + 1..].first_where(it => it.bearing.landmark == scored.bearing.landmark)
    if next is some(again) and again.bearing.walked < scored.bearing.walked + 5.0 { continue }
    expected.push(scored)
  }

  expect kept == expected
}

fn median_of(errors: List<F64>) -> F64? {
  village = Valley(1).village
  truth = village.mill - toward(0.0) * 50.0
  median_error(village, errors.map(error => taken_at(truth, :mill, error)))
}

test "the median ignores sides and order, and is rounded last" {
  expect median_of([]) is none and median_of([-7.0]) == 7.0
  expect median_of([-100.0, 2.0, -9.0]) == 9.0
  expect median_of([170.0, -3.0, 1.0, 9.0]) == 6.0
  expect median_of([0.6, 1.6]) == 1.0
}
