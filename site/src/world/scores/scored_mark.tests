import ../vector { at }

// She makes a mark after each of these meters, and these are the ones that stay. She gets as far
// from the start as she has walked, or else she's back there each time.
fn kept(meters: [F64], goes_straight: Bool) -> List<F64> {
  var marks = List<ScoredMark>()
  for walked in meters {
    truth = at(if goes_straight { walked } else { 0.0 }, 0.0)
    add_mark(edit marks, ScoredMark { mark: Mark { spot: Vector {}, walked }, truth })
  }

  marks.map(scored => scored.mark.walked)
}

test "a mark replaces the last under 5 meters on, whether she goes straight or in circles" {
  goes_straight = each(true, false)
  expect kept([0.0, 4.99], goes_straight) == [4.99]
  expect kept([0.0, 5.0], goes_straight) == [0.0, 5.0]
  expect kept([0.0, 40.0, 40.0], goes_straight) == [0.0, 40.0]

  // The meters count from the mark that did the replacing.
  expect kept([0.0, 4.0, 8.0, 13.0], goes_straight) == [8.0, 13.0]
}
