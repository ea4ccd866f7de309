// Plays a bell's recording one stroke at a time, as its ringer strikes them.
import ../world/bell { Bell, round_ms }
import ../world/ringer { Ringer, notice_ms }

// A stroke has to ring for this long to be counted.
const shortest_ring_ms = 100

// `now_ms` is the moment that she's hearing, on the ringer's clock.
pub type Belfry { ringer: Ringer, now_ms: Int = 0, is_damped: Bool = true }

pub fn Belfry.new(bell: Bell) -> Belfry { Belfry { ringer: Ringer(bell) } }

// Moves on to a moment on the valley's clock. If the bell is struck, this says when the recording
// must have begun on that clock, for the right one of its strokes to fall then.
pub fn Belfry.advance(edit self, time: F64, skipped_ms: Int, may_strike: Bool) -> F64? {
  @now_ms = whole_ms(time) - skipped_ms
  if not may_strike or not @ringer.strike(@now_ms, skipped_ms) { return none }
  @is_damped = false
  F64(@ringer.last_ms + skipped_ms - @ringer.bell.peal()[@stroke()]) / 1000.0
}

// After a break in the sound, a bell that was still ringing would seem to be struck again.
pub fn Belfry.damp(edit self) { @is_damped = true }

// A stroke rings until the recording's next is about to fall, which only the ringer may sound.
pub fn Belfry.is_ringing(self) -> Bool {
  if @is_damped { return false }
  peal = @ringer.bell.peal()
  next_ms = peal.get(@stroke() + 1) else (peal[0] + round_ms)
  @now_ms + notice_ms < @ringer.last_ms + next_ms - peal[@stroke()]
}

pub fn Belfry.is_just_struck(self) -> Bool {
  not @is_damped and @now_ms < @ringer.last_ms + shortest_ring_ms
}

// Which stroke of its peal the last one was, counting from 0.
fn Belfry.stroke(self) -> Int { (@ringer.struck - 1) % @ringer.bell.strokes }

pub fn whole_ms(seconds: F64) -> Int {
  (1000.0 * seconds).round().to_int() else panic("the clock isn't a number")
}
