// The three bells, and when each one strikes. They take turns, round after round, and a bell's peal
// never changes, so counting its strokes says which bell it is.

pub const round_ms = 11000

pub table Bell | strokes: Int | first_ms: Int | gap_ms: Int {
  church       | 3            | 0             | 1500
  chapel       | 2            | 4800          | 1100
  school       | 5            | 7400          | 520
}

// No two bells have the same count.
claim every a: Bell {
  every b: Bell { a == b or a.strokes != b.strokes }
}

// When each stroke of a peal falls, in milliseconds from the start of a round.
pub fn Bell.peal(self) -> List<Int> {
  claim result.size == @strokes

  // Strokes are never too close together to count, or so far apart as to seem like two peals.
  claim every i in 1..result.size { 500 <= result[i] - result[i - 1] <= 1500 }

  // A peal is over a second before the round is.
  claim every stroke in result { 0 <= stroke < round_ms - 1000 }

  List.filled_by(@strokes, i => @first_ms + i * @gap_ms)
}

// One bell has finished for over a second before another begins.
pub proof fn bells_take_turns(earlier: Bell, later: Bell) {
  require Int(earlier) < Int(later)

  claim every a in earlier.peal() {
    every b in later.peal() { a + 1000 < b }
  }
}

expect Bell.church.peal() == [0, 1500, 3000]
