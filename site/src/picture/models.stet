// The village's buildings and sleighs, measured in meters.
import math { pi, tau }
import ../world/vector { toward }
import ../world/village { Place }
import ./color { Color }
import ./logs { LogWall }
import ./solid { Frame, Solid }

pub fn building(place: Place, frame: Frame) -> List<Solid> {
  match place {
    :church => [
      house(frame.moved(0.0, 3.0), 10.0, 16.0, 6.8, color.plaster),
      steeple(frame.moved(0.0, -8.0), 3.0, 0.0, 19.0),
    ]
    :chapel => [
      house(frame, 7.0, 11.0, 4.5, color.stone)
        .under(steeple(frame.moved(0.0, -3.5), 1.1, 7.6, 11.5)),
    ]
    :school => [
      house(frame, 8.0, 16.0, 4.0, color.blue_paint).under(steeple(frame, 1.0, 7.6, 11.0)),
    ]
    :mill => {
      cap = frame.tower(8, (3.8, 13.0), (0.0, 17.0), color.dark_wood)
      [frame.tower(8, (5.5, 0.0), (3.2, 13.0), color.timber).under(cap)]
    }
    :inn => [house(frame, 12.0, 19.0, 7.5, color.red_paint).under(chimney(frame, 13.5))]
  }
}

pub fn cottage(frame: Frame) -> Solid {
  house(frame, 6.0, 8.5, 3.2, color.timber, has_logs: true).under(chimney(frame, 6.2))
}

// The ridge runs across the frame, so the frame points out of a long wall.
fn house(
  frame: Frame,
  span: F64,
  length: F64,
  eaves: F64,
  paint: Color,
  has_logs: Bool = false,
) -> Solid {
  (half, ridge) = (span / 2.0, eaves + span / 2.0)
  gable = [(-half, 0.0), (half, 0.0), (half, eaves), (0.0, ridge), (-half, eaves)]
  var walls = frame.prism(gable, length, paint)
  for quarter in 0..4 {
    (depth, width, top) = if quarter % 2 == 0 {
      (span, length, eaves)
    } else {
      (length, span, ridge)
    }

    wall = turned(frame, quarter).moved(depth / 2.0, 0.0)
    if has_logs { walls.add_logs(LogWall { frame: wall, width, eaves, top }) }
    add_windows(edit walls, wall, width, eaves)
  }

  (edge, drip) = (half + 0.7, eaves - 0.8)
  outside = [
    (edge, drip),
    (edge, drip + 0.5),
    (0.0, ridge + 0.6),
    (-edge, drip + 0.5),
    (-edge, drip),
  ]
  walls.under(frame.prism(outside + [(0.0, ridge - 0.1)], length + 0.1, color.dark_wood))
}

fn turned(frame: Frame, quarters: Int) -> Frame {
  Frame { ..frame, heading: frame.heading + F64(quarters) * pi / 2.0 }
}

fn add_windows(edit walls: Solid, wall: Frame, width: F64, eaves: F64) {
  columns = (width / 3.6).to_int_clamped(1, 9)
  stories = (eaves / 3.5).to_int_clamped(1, 2)
  ceiling = eaves / F64(stories)
  for story in 0..stories {
    for column in 0..columns {
      across = 3.4 * (F64(column) - F64(columns - 1) / 2.0)
      sill = ceiling * (F64(story) + 0.28)
      add_window(edit walls, wall.moved(0.0, across), sill, sill + 0.45 * ceiling)
    }
  }
}

fn add_window(edit walls: Solid, wall: Frame, sill: F64, lintel: F64) {
  walls.add_panel(wall, 1.5, sill - 0.15, lintel + 0.15, color.dark_wood)
  for across in [-0.32, 0.32] {
    walls.add_panel(wall.moved(0.0, across), 0.56, sill, lintel, color.lamplight)
  }
}

fn steeple(frame: Frame, half_side: F64, foot: F64, top: F64) -> Solid {
  radius = half_side * 2.0.sqrt()
  var belfry = frame.tower(4, (radius, foot), (radius, top), color.plaster)
  for quarter in 0..4 {
    wall = turned(frame, quarter).moved(half_side, 0.0)
    belfry.add_panel(wall, 0.6 * half_side, top - 1.5 * half_side, top - 0.4, color.dark_wood)
  }

  belfry.under(frame.tower(4, (1.2 * radius, top), (0.0, top + 3.0 * radius), color.copper))
}

fn chimney(frame: Frame, ridge: F64) -> Solid {
  profile = [(-0.5, ridge), (0.5, ridge), (0.5, ridge + 2.0), (-0.5, ridge + 2.0)]
  frame.moved(0.0, 2.0).prism(profile, 1.0, color.stone)
}

// One sail passes for each creak of the axle, which comes every four seconds.
pub fn sails(mill: Frame, time: F64) -> List<Solid> {
  List.filled_by(4, i => {
    spar = toward(tau * (time / 16.0 + F64(i) / 4.0))
    cloth = [(0.0, 0.0), (2.5, 0.4), (2.5, 2.2), (11.0, 2.6), (11.0, -0.2)]
    profile = cloth.map(((out, back)) => {
      corner = spar * out + spar.turned_right() * back
      (corner.x, 13.0 + corner.y)
    })

    turned(mill.moved(5.6, 0.0), 1).prism(profile, 0.2, color.plaster)
  })
}

// The corners of two side views.
const sleigh_along = [-2.1, -0.2, 0.2, 0.1, -0.3, -0.9, -1.3, -2.4]
const sleigh_up = [0.2, 0.2, 0.6, 1.2, 0.7, 0.7, 1.05, 1.05]
const horse_along = [1.0, 2.5, 2.8, 3.2, 3.3, 2.7, 2.1, 1.0, 0.8]
const horse_up = [0.85, 0.85, 1.65, 1.5, 1.7, 2.2, 1.5, 1.5, 1.2]

pub fn sleigh(frame: Frame, time: F64) -> List<Solid> {
  body = frame.prism(side_view(sleigh_along, sleigh_up), 1.2, color.red_paint)
  runner = [(-2.6, 0.0), (0.2, 0.0), (0.7, 0.6), (0.15, 0.1), (-2.6, 0.1)]
  var parts: List<Solid> = [
    body.under(driver(frame.moved(-1.7, 0.0))),
    frame.prism(side_view(horse_along, horse_up), 0.5, color.dark_wood),
    frame.moved(0.0, 0.6).prism(runner, 0.06, color.dark_wood),
    frame.moved(0.0, -0.6).prism(runner, 0.06, color.dark_wood),
  ]
  for leg in 0..4 {
    (hip, side) = (if leg < 2 { 1.1 } else { 2.3 }, if leg % 2 == 0 { 0.17 } else { -0.17 })
    hoof = hip + 0.35 * (2.0 * tau * time).sin() * (if leg % 3 == 0 { 1.0 } else { -1.0 })
    profile = [(hoof - 0.06, 0.0), (hoof + 0.06, 0.0), (hip + 0.15, 0.9), (hip - 0.15, 0.9)]
    parts.push(frame.moved(0.0, side).prism(profile, 0.14, color.dark_wood))
  }

  parts
}

fn driver(seat: Frame) -> Solid {
  coat = seat.tower(8, (0.4, 1.05), (0.22, 1.7), color.needles)
  head = seat.tower(8, (0.11, 1.7), (0.14, 1.93), color.plaster)
  coat.under(head).under(seat.tower(8, (0.2, 1.93), (0.0, 2.3), color.red_paint))
}

fn side_view(along: [F64], up: [F64]) -> List<(F64, F64)> {
  List.filled_by(along.size, i => (along[i], up[i]))
}
