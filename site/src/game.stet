// The state of the game, and the only ways to change it.
import ./world/valley { Number, Valley }

pub var number: Number = 1
pub live valley = Valley(@number)

// The valley's clock, in seconds.
pub var time = 0.0

task keep_time {
  var last_frame = await Window.next_frame()
  loop {
    now = await Window.next_frame()
    @time += (now - last_frame) / 1000.0
    last_frame = now
  }
}
