// The three bells, and when each one strikes. A bell rings the same peal over and over, so counting
// its strokes says which bell it is.

pub table Bell | strokes: Int | stroke_gap_ms: Int | repeat_ms: Int {
  church       | 3            | 1500               | 9000
  chapel       | 2            | 1100               | 6400
  school       | 5            | 520                | 7700
}

// No two bells have the same count.
claim every a: Bell {
  every b: Bell { a == b or a.strokes != b.strokes }
}

// When each stroke of a peal falls, in milliseconds from its start.
pub fn Bell.peal(self) -> List<Int> {
  claim result.size == @strokes and result[0] == 0

  // Strokes are never too close together to count.
  claim every i in 1..result.size { result[i] - result[i - 1] >= 500 }

  // Two peals never run together, as the rest between them is over three times any gap within one.
  claim every i in 1..result.size {
    @repeat_ms - result[result.size - 1] > 3 * (result[i] - result[i - 1])
  }

  List.filled_by(@strokes, i => i * @stroke_gap_ms)
}

expect Bell.church.peal() == [0, 1500, 3000]
