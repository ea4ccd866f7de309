// Where each emblem goes in the ring of sounds. Her head is at (0, 0), and y runs down the page.
import ../world/captions { Caption }
import ../world/vector { Vector, at, toward }
import ../world/voice { Voice }

// The faintest sound is on the horizon, and none is pushed much beyond it.
const horizon = 170.0
const farthest = 180.0

// What something covers, around its own middle.
data Extent { left: F64, right: F64, top: F64, bottom: F64 }

const head = Extent { left: -20.0, right: 20.0, top: -22.0, bottom: 17.0 }

// Each has its row of strokes, if it's a bell, and a little room around it.
table extent_of(voice: Voice) -> Extent {
  :church_bell => Extent { left: -17.0, right: 18.0, top: -29.0, bottom: 27.0 }
  :chapel_bell => Extent { left: -12.0, right: 12.0, top: -18.0, bottom: 27.0 }
  :school_bell => Extent { left: -23.0, right: 23.0, top: -14.0, bottom: 27.0 }
  :mill        => Extent { left: -14.0, right: 18.0, top: -24.0, bottom: 15.0 }
  :fiddle      => Extent { left: -15.0, right: 24.0, top: -24.0, bottom: 15.0 }
  else         => Extent { left: -16.0, right: 19.0, top: -10.0, bottom: 14.0 }
}

fn Extent.overlaps(self, other: Extent) -> Bool {
  @left < other.right and other.left < @right and @top < other.bottom and other.top < @bottom
}

// Only its distance and its size are chosen, so it's always in the sound's true direction.
pub data Placed { caption: Caption, distance: F64, size: F64 }

pub fn Placed.spot(self) -> Vector {
  way = toward(@caption.angle)
  at(way.x, -way.y) * @distance
}

fn Placed.extent(self) -> Extent {
  (spot, own) = (@spot(), extent_of(@caption.voice))
  Extent {
    left: spot.x + own.left * @size,
    right: spot.x + own.right * @size,
    top: spot.y + own.top * @size,
    bottom: spot.y + own.bottom * @size,
  }
}

// A louder sound is nearer to her head. Emblems that would touch are moved apart, outward if
// there's room and otherwise inward, and they all shrink if that pushes one onto her head.
pub fn arrange(captions: [Caption]) -> List<Placed> {
  var size = 1.0
  loop {
    wanted = captions.map(caption => {
      Placed { caption, distance: 15.0 + (horizon - 15.0) * caption.faintness.sqrt(), size }
    })

    spread = slid_apart(wanted.sorted_by(each => each.distance), 1.0)
    pulled_in = spread
      .sorted_by(each => -each.distance)
      .map(each => Placed { ..each, distance: min(each.distance, farthest) })
    placed = slid_apart(pulled_in, -1.0)
    if placed.all(each => each.distance > 0.0 and not each.extent().overlaps(head)) {
      return placed.sorted_by(each => each.caption.source)
    }

    size *= 0.92
  }
}

// Slides each one along its own direction, a step at a time, until it's clear of those before it.
fn slid_apart(emblems: [Placed], step: F64) -> List<Placed> {
  claim result.size == emblems.size
  claim every i, each in result { identical(each.caption, emblems[i].caption) }
  claim every later in 0..result.size {
    every earlier in 0..later {
      not result[earlier].extent().overlaps(result[later].extent())
    }
  }

  var placed = List<Placed>()
  for emblem in emblems {
    var moved = emblem
    while placed.any(other => other.extent().overlaps(moved.extent())) { moved.distance += step }
    placed.push(moved)
  }

  placed
}
