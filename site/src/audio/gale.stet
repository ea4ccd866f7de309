// The wind's own noise, which it makes at each ear, and more loudly at the windward one.
import math { tau }
import ../world/hearing { Side }
import ../world/wind { gust }
import ./channel { Instant }
import ./noise { Band, Noise }

// Her earmuffs dull the wind above this pitch.
const muffled_hertz = 1136.0

data Rush { roar: Band = Band {}, whistle: Band = Band {}, muffled: F64 = 0.0 }

pub type Gale { noise: Noise = Noise {}, ears: [Rush; 2] = [Rush {}, Rush {}] }

pub fn Gale.new() -> Gale { Gale {} }

// The storm is 1 in a whiteout, and 0 in calm air.
pub fn Gale.mix(edit self, edit block: [F64], storm: F64, now: Instant, rate: F64) {
  force = gust(now.time)
  smoothing = 1.0 - (-tau * muffled_hertz / rate).exp()
  for side in Side.all {
    facing = (now.wind.upwind() - now.listener.heading).sin() * side.sign

    // White noise is spread more thinly at a higher sample rate, and the root makes up for that.
    level = storm * (0.04 + 0.08 * force) * (1.0 + 0.45 * facing) * (rate / 48000.0).sqrt()
    edit ear = @ears[Int(side)]
    ear.roar.tune((90.0 + 170.0 * force) / rate, 0.9)
    ear.whistle.tune((430.0 + 330.0 * force + 15.0 * side.sign) / rate, 11.0)
    for frame in 0..block.size / 2 {
      white = @noise.next()
      rush = ear.roar.pass(white) + 0.6 * force * ear.whistle.pass(white)
      ear.muffled += (rush - ear.muffled) * smoothing
      block[2 * frame + Int(side)] += ear.muffled * level
    }
  }
}
