// How a sound gets from where it's made to where it's heard. Nothing here or in the mixer pans a
// sound by a delay or bends its pitch. Each ear just hears what left the source one travel time
// ago, and the lag of a far bell, the lag between the ears and the Doppler shift follow from that.
import ./sleigh { Sleigh }
import ./vector { Vector, toward, turn_between }
import ./voice { Voice }
import ./wind { Wind }

// In meters a second, in freezing air.
pub const speed_of_sound = 331.0

// A sound that arrives with at least this gain stands clear of the wind's noise.
pub const audible_gain = 0.04

// This is wider than a head, since a sound has to go round the head to reach the far ear.
const ear_spacing = 0.22

pub type Motion = fixed(Vector) | driven(Sleigh)
pub data Source { voice: Voice, motion: Motion }

pub data Listener { position: Vector = Vector {}, heading: F64 = 0.0 }

pub table Side | sign: F64 {
  left         | -1.0
  right        | 1.0
}

pub fn Listener.ear(self, side: Side) -> Vector {
  @position + toward(@heading).turned_right() * (side.sign * ear_spacing / 2.0)
}

// How far to her right a point is, in radians from straight ahead.
pub fn Listener.angle_to(self, point: Vector) -> F64 {
  turn_between(@heading, @position.bearing_to(point))
}

pub fn Source.position(self, time: F64) -> Vector {
  match @motion {
    :fixed(position) => position
    :driven(sleigh) => sleigh.position(time)
  }
}

// A sound as it arrives: where and when it was made, and how much of it is left.
pub data Arrival { origin: Vector, made_at: F64, gain: F64 }

// What is reaching a point from this source at a time.
pub fn Source.heard_at(self, point: Vector, time: F64, wind: Wind) -> Arrival {
  // A sleigh has moved on since it made the sound. It's about thirty times slower than sound, so
  // each round makes the error that much smaller.
  var origin = Vector {}, made_at = time
  for _ in 0..4 {
    origin = @position(made_at)
    made_at = time - origin.distance_to(point).hypot(@voice.height) / speed_of_sound
  }

  Arrival { origin, made_at, gain: gain(@voice, origin, point, wind) }
}

pub fn gain(voice: Voice, from: Vector, to: Vector, wind: Wind) -> F64 {
  fade(from.distance_to(to).hypot(voice.height) / (voice.reach * wind.carry(from, to)))
}

pub fn is_audible(voice: Voice, from: Vector, to: Vector, wind: Wind) -> Bool {
  gain(voice, from, to, wind) >= audible_gain
}

// A sound's gain after a share of its reach. It halves as the distance doubles, except close by,
// and past its reach the snow soon swallows it.
fn fade(share: F64) -> F64 {
  claim if 0.0 <= share <= 0.999 { result >= audible_gain }
  claim if 1.001 <= share <= 1e6 { result < audible_gain }

  // Nothing is deafening, however near she comes.
  claim if 0.0 <= share <= 1e6 { result <= 0.7 }

  spread = audible_gain * 1.07 / (share + 0.07)
  if share <= 1.0 { spread } else { spread * max(3.0 - 2.0 * share, 0.0) }
}
