// What the ending tells her of her marks. Unlike the map, this knows where she really stood.
import ../map/mark { Mark }
import ../vector { Vector }

// The truth is where she stood as she made the mark.
pub data ScoredMark { mark: Mark, truth: Vector }

pub fn ScoredMark.error(self) -> F64 { @mark.place().distance_to(@truth) }

// The list is in the order that she made them, without those that she thought better of.
pub fn add_mark(edit marks: List<ScoredMark>, latest: ScoredMark) {
  spec count = (old marks).size
  spec replaces = count > 0 and latest.mark.walked - (old marks)[count - 1].mark.walked < 5.0
  claim identical(marks, (old marks)[..if replaces { count - 1 } else { count }] + [latest])

  if marks.last() is some(last) and last.mark.is_replaced_by(latest.mark) { _ = marks.pop() }
  marks.push(latest)
}
