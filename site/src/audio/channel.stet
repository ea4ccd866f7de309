// One source, as each of the traveler's ears hears it.
import math { tau }
import ../world/hearing { Listener, Side, Source }
import ../world/vector { toward }
import ../world/wind { Wind }
import ./belfry { Belfry }
import ./recording { Recording }

// A head shades the pitches above this much more than those below.
const shadow_hertz = 900.0

// What an ear hears at one instant: which moment of the source, and how much of its lows and highs.
data Reception { made_at: F64 = 0.0, bass: F64 = 0.0, treble: F64 = 0.0 }
Reception is vector

// `lows` is the state of the filter that splits the sound in two.
data Ear { reception: Reception? = none, lows: F64 = 0.0 }

// The recording began at `started_at`, on the valley's clock. A bell's belfry sets that.
pub type Channel {
  pub readonly source: Source,
  started_at: F64,
  belfry: Belfry?,
  ears: [Ear; 2] = [Ear {}, Ear {}],
}

pub fn Channel.new(source: Source, started_at: F64 = 0.0) -> Channel {
  Channel { source, started_at, belfry: source.voice.bell.map(bell => Belfry(bell)) }
}

// How things stand at the end of a block of samples. `skipped_ms` adds up the clock's jumps.
pub data Instant { time: F64, listener: Listener, wind: Wind, skipped_ms: Int = 0 }

// Lets a bell's ringer keep up with what she's hearing. Call it before each block is mixed.
pub fn Channel.toll(edit self, now: Instant, may_strike: Bool) {
  if edit @belfry is some(belfry) {
    made_at = @source.heard_at(now.listener.position, now.time, now.wind).made_at
    @started_at = belfry.advance(made_at, now.skipped_ms, may_strike) else @started_at
  }
}

pub fn Channel.is_just_struck(self) -> Bool { @belfry?.is_just_struck() else false }

// Gets ready to go on from another time and place, after a silence.
pub fn Channel.break_off(edit self) {
  @ears = [Ear {}, Ear {}]
  if edit @belfry is some(belfry) { belfry.damp() }
}

// Adds this source to a block of left and right samples. Each ear glides from what it heard at the
// end of the last block to what it hears now, so a shrinking path plays the recording faster.
pub fn Channel.mix(edit self, edit block: [F64], recording: Recording, now: Instant, rate: F64) {
  frames = block.size / 2
  smoothing = 1.0 - (-tau * shadow_hertz / rate).exp()
  is_sounding = @belfry?.is_ringing() else true
  for side in Side.all {
    arriving = receive(@source, side, now)
    to = if is_sounding { arriving } else { Reception { made_at: arriving.made_at } }
    from = @ears[Int(side)].reception else to
    var lows = @ears[Int(side)].lows
    if from.bass + to.bass > 0.0 {
      for frame in 0..frames {
        heard = from + (to - from) * (F64(frame + 1) / F64(frames))
        sample = recording.at(heard.made_at - @started_at)
        lows += (sample - lows) * smoothing
        block[2 * frame + Int(side)] += lows * heard.bass + (sample - lows) * heard.treble
      }
    }

    @ears[Int(side)] = Ear { reception: to, lows }
  }
}

// The head shades the far ear, and the ears' own flaps dull whatever is behind her.
fn receive(source: Source, side: Side, now: Instant) -> Reception {
  arrival = source.heard_at(now.listener.ear(side), now.time, now.wind)
  way = arrival.origin - now.listener.position
  direction = way / way.length().hypot(source.voice.height)
  ahead = toward(now.listener.heading)
  facing = direction.dot(ahead.turned_right()) * side.sign
  behind = max(-direction.dot(ahead), 0.0)
  Reception {
    made_at: arrival.made_at,
    bass: arrival.gain * (1.0 + 0.4 * facing) * (1.0 - 0.25 * behind),
    treble: arrival.gain * (1.0 + 0.85 * facing) * (1.0 - 0.8 * behind),
  }
}
