// A sleigh drives up and down one road. Where it is depends on nothing but the time, so the sound
// and the picture can each ask about any moment, and will agree.
import math { pi, tau }
import ./road { Road }
import ./vector { Vector }

// The nearer this is to 1, the later a sleigh brakes for the end of its road.
const briskness = 0.99
const widest_swing = briskness.asin()

// A round trip is a full turn of the phase.
pub data Sleigh { road: Road, first_phase: F64, phase_per_second: F64 }

// The head start is the share of a round trip that's over when the clock reads zero.
pub fn Sleigh.new(road: Road, top_speed: F64, head_start: F64) -> Sleigh {
  claim identical(result.road, road)

  phase_per_second = 2.0 * top_speed * widest_swing / (briskness * road.length())
  Sleigh { road, first_phase: tau * head_start, phase_per_second }
}

pub fn Sleigh.position(self, time: F64) -> Vector {
  // Sleighs keep to the roads.
  claim @road.passes_through(result)

  @road.point_at(@progress(time))
}

pub fn Sleigh.heading(self, time: F64) -> F64 {
  outward = @road.bearing_at(@progress(time))
  if @phase(time).sin() >= 0.0 { outward } else { outward + pi }
}

fn Sleigh.phase(self, time: F64) -> F64 { @first_phase + @phase_per_second * time }

// This is a triangle wave with rounded corners: a steady trot, and a gentle halt at each end.
fn Sleigh.progress(self, time: F64) -> F64 {
  0.5 - 0.5 * (briskness * @phase(time).cos()).asin() / widest_swing
}
