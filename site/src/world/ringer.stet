// Whoever rings a bell. A peal starts by the timetable, but the ringer counts its strokes himself,
// so that none is lost or repeated when the valley's clock jumps, as it does after a stall.
import ./bell { Bell, round_ms }

// He decides on a stroke up to this long before it falls.
pub const notice_ms = 20

// This is twice the longest gap between strokes, so two peals can't be taken for one.
const shortest_rest_ms = 3000

// A peal that can't start within this long of its time is left out, as it's another bell's turn.
const latest_start_ms = 1000

// `struck` counts all his strokes so far, and the last of them fell at `last_ms`. His own clock
// runs only while there's sound, and never jumps.
pub type Ringer { pub readonly bell: Bell, pub readonly struck: Int, pub readonly last_ms: Int }
  claim @struck >= 0

pub fn Ringer.new(bell: Bell) -> Ringer {
  claim result.bell == bell and result.struck == 0

  Ringer { bell, struck: 0, last_ms: 0 }
}

// Strikes the next stroke if it's due. The valley's clock is `skipped_ms` ahead of his.
pub fn Ringer.strike(edit self, now_ms: Int, skipped_ms: Int) -> Bool {
  spec is_mid_peal = old @struck % old @bell.strokes != 0
  spec is_rested = old @struck == 0 or now_ms >= old @last_ms + 3000

  claim @bell == old @bell
  claim if result {
    @struck == old @struck + 1 and now_ms <= @last_ms <= now_ms + 20
  }

  claim if not result { identical(self, old self) }

  // A peal that has begun goes on, whatever the valley's clock says. Each stroke falls one gap
  // after the last, or at once if it's overdue.
  claim if is_mid_peal { result == (old @last_ms + @bell.gap_ms <= now_ms + 20) }
  claim if is_mid_peal and result { @last_ms == max(old @last_ms + @bell.gap_ms, now_ms) }

  // A peal is never early or over a second late. If he's rested and asked in time, it's on time.
  claim if not is_mid_peal and result {
    (@last_ms + skipped_ms - @bell.first_ms).floor_mod(round_ms) <= 1000
  }

  claim if not is_mid_peal and is_rested {
    wait_ms = (@bell.first_ms - now_ms - skipped_ms).floor_mod(round_ms)
    if wait_ms <= 20 { result and @last_ms == now_ms + wait_ms }
  }

  // Nobody who counts strokes is misled. Two never run together, and he rests for 3 seconds after
  // each whole count. Nowhere else does he leave over 1.5, unless he's asked later than that.
  claim if result and old @struck > 0 {
    gap_ms = @last_ms - old @last_ms
    gap_ms >= 500
      and (is_mid_peal or gap_ms >= 3000)
      and (not is_mid_peal or gap_ms <= 1500 or now_ms > old @last_ms + 1500)
  }

  due_ms = @next_stroke(now_ms, skipped_ms)
  if due_ms > now_ms + notice_ms { return false }
  @struck += 1
  @last_ms = due_ms
  true
}

fn Ringer.next_stroke(self, now_ms: Int, skipped_ms: Int) -> Int {
  if @struck % @bell.strokes != 0 { return max(@last_ms + @bell.gap_ms, now_ms) }
  ready_ms = if @struck == 0 { now_ms } else { max(@last_ms + shortest_rest_ms, now_ms) }
  late_ms = (ready_ms + skipped_ms - @bell.first_ms).floor_mod(round_ms)
  if late_ms <= latest_start_ms { ready_ms } else { ready_ms + round_ms - late_ms }
}
