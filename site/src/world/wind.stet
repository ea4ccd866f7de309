// The wind, which is the same all over a valley and all through a walk.
import math { pi }
import ./vector { Vector, toward }

// The bearing is where it blows to. The strength is the share that it adds to a sound's reach
// straight downwind, and takes away straight upwind.
pub data Wind { bearing: F64 = 0.0, strength: F64 = 0.0 }

pub fn Wind.upwind(self) -> F64 { @bearing + pi }

// How many times farther than in still air a sound carries from one place toward another.
pub fn Wind.carry(self, from: Vector, to: Vector) -> F64 {
  way = to - from
  1.0 + @strength * way.dot(toward(@bearing)) / max(way.length(), 1.0)
}

// How hard it's gusting, from 0 to 1. Gusts stir the snow and roar in her ears.
pub fn gust(time: F64) -> F64 {
  0.5 + 0.25 * (0.41 * time).sin() + 0.17 * (0.97 * time + 1.0).sin() + 0.08 * (2.3 * time).sin()
}
