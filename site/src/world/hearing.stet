// How a sound gets from where it's made to where it's heard. Nothing here or in the mixer pans a
// sound by a delay or bends its pitch. Each ear just hears what left the source one travel time
// ago, and the lag of a far bell, the lag between the ears and the Doppler shift follow from that.
import ./sleigh { Sleigh }
import ./vector { Vector, toward, turn_between }
import ./voice { Voice }
import ./wind { Wind }

// In meters a second, in freezing air.
pub const speed_of_sound = 331.0

// A sound that arrives with at least this gain stands clear of the wind's noise.
pub const audible_gain = 0.04

// This is wider than a head, since a sound has to go round the head to reach the far ear.
const ear_spacing = 0.22

pub type Motion = fixed(Vector) | driven(Sleigh)
pub data Source { voice: Voice, motion: Motion }

pub data Listener { position: Vector = Vector {}, heading: F64 = 0.0 }

pub table Side | sign: F64 {
  left         | -1.0
  right        | 1.0
}

pub fn Listener.ear(self, side: Side) -> Vector {
  @position + toward(@heading).turned_right() * (side.sign * ear_spacing / 2.0)
}

// How far to her right a point is, in radians from straight ahead.
pub fn Listener.angle_to(self, point: Vector) -> F64 {
  turn_between(@heading, @position.bearing_to(point))
}

pub spec fn Source.stands_at(self, site: Vector, voice: Voice) -> Bool {
  @voice == voice and @motion is :fixed(position) and identical(position, site)
}

pub fn Source.position(self, time: F64) -> Vector {
  match @motion {
    :fixed(position) => position
    :driven(sleigh) => sleigh.position(time)
  }
}

// A sound as it arrives: where and when it was made, and how much of it is left.
pub data Arrival { origin: Vector, made_at: F64, gain: F64 }

// What is reaching a point from this source at a time.
pub fn Source.heard_at(self, point: Vector, time: F64, wind: Wind) -> Arrival {
  // A building's sound comes from the building, and a sleigh's from a point on its road.
  claim match @motion {
    :fixed(site) => identical(result.origin, site)
    :driven(sleigh) => sleigh.road.passes_through(result.origin)
  }

  // It left there one travel time ago, and has faded over that same way.
  claim identical(result.made_at, time - travel_time(result.origin - point, @voice.height))
  claim identical(result.gain, gain(@voice, result.origin, point, wind))

  // A sleigh has moved on since it made the sound. It's about thirty times slower than sound, so
  // each round makes the error that much smaller.
  var origin = Vector {}, made_at = time
  for _ in 0..4 {
    origin = @position(made_at)
    made_at = time - travel_time(origin - point, @voice.height)
  }

  Arrival { origin, made_at, gain: gain(@voice, origin, point, wind) }
}

// The seconds that a sound takes to come from so far along the ground, and so far above it.
fn travel_time(way: Vector, height: F64) -> F64 {
  // In that time, a wave at 331 m/s spreads just as far as the straight line is long.
  claim if way.is_within(2000.0) and height.abs() <= 100.0 {
    radius = 331.0 * result
    result >= 0.0
      and (radius * radius - (way.x * way.x + way.y * way.y + height * height)).abs() <= 1e-6
  }

  (way.dot(way) + height * height).sqrt() / speed_of_sound
}

// Her right ear is this far from the middle of her head, and her left as far the other way. If a
// source is at all to her right, its sound gets to that ear first.
pub proof fn nearer_ear_hears_first(way: Vector, right: Vector, height: F64) {
  require way.is_within(1000.0), right.is_within(1.0), height.abs() <= 100.0
  require way.dot(right) >= 1e-5

  claim travel_time(way - right, height) < travel_time(way + right, height)

  (near, far) = (way - right, way + right)
  prove near.is_within(2000.0) and far.is_within(2000.0)
  prove (far.x * far.x + far.y * far.y + height * height)
      - (near.x * near.x + near.y * near.y + height * height)
    >= 3e-5
  (short, long) = (331.0 * travel_time(near, height), 331.0 * travel_time(far, height))
  prove short * short < long * long
  prove short < long
}

pub fn gain(voice: Voice, from: Vector, to: Vector, wind: Wind) -> F64 {
  fade(from.distance_to(to).hypot(voice.height) / (voice.reach * wind.carry(from, to)))
}

pub fn is_audible(voice: Voice, from: Vector, to: Vector, wind: Wind) -> Bool {
  gain(voice, from, to, wind) >= audible_gain
}

// A sound's gain after a share of its reach. It halves as the distance doubles, except close by,
// and past its reach the snow soon swallows it.
fn fade(share: F64) -> F64 {
  claim if 0.0 <= share <= 0.999 { result >= audible_gain }
  claim if 1.001 <= share <= 1e6 { result < audible_gain }

  // Nothing is deafening, however near she comes.
  claim if 0.0 <= share <= 1e6 { result <= 0.7 }

  spread = audible_gain * 1.07 / (share + 0.07)
  if share <= 1.0 { spread } else { spread * max(3.0 - 2.0 * share, 0.0) }
}
