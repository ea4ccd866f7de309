// A pencil mark that she makes on the map, where she thinks she is.
import ../sketch { from_map }
import ../vector { Vector }

// Until she has walked this many meters from her last mark, another is a change of mind.
const second_thoughts = 5.0

// The spot is on the map. As she made the mark, she had walked so many meters.
pub data Mark { spot: Vector, walked: F64 }

// The place on the ground that it stands for. She isn't blamed for the map's own errors.
pub fn Mark.place(self) -> Vector { from_map(@spot) }

// This can't go by where she stood, or a mark that vanished would tell her that she had circled.
pub fn Mark.is_replaced_by(self, later: Mark) -> Bool { later.walked - @walked < second_thoughts }
