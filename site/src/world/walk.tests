import ./valley { Valley }
import ./vector { at }

// These two bearings are exact if she's at the first valley's start.
fn walk_with_a_fix(position: Vector) -> Walk {
  village = Valley(1).village
  var walk = Walk(Listener { position, heading: 246.7.to_radians() })
  walk.take_bearing(village, :church)
  walk.journey.turn(56.6.to_radians())
  walk.take_bearing(village, :chapel)
  walk
}

test "wherever she really stands, the lines, the fix and the words are the same" (x: i8, y: i8) {
  (start, elsewhere) = (Valley(1).start.position, at(F64(x), F64(y)))
  (right, wrong) = (walk_with_a_fix(start), walk_with_a_fix(elsewhere))
  expect wrong.chart == right.chart and wrong.report == right.report
  expect wrong.scored_marks[0].mark == right.scored_marks[0].mark

  // Only the scores know better.
  expect right.scored_marks[0].error() < 1.0
  expect wrong.scored_marks[0].error().is_near(start.distance_to(elsewhere), 1.0)
  expect wrong.scored_bearings.map(scored => scored.truth) == [elsewhere, elsewhere]
}

test "the same bearing twice gives the same words, as a new report" {
  valley = Valley(1)
  var walk = Walk(valley.start)
  for number in 1..=2 {
    walk.take_bearing(valley.village, :church)
    expect walk.report
      == Report { number, words: "Church, facing west. No fix: there's no other fresh line." }
  }
}
