// The state of the game, and the only ways to change it.
import router
import ./controls
import ./world/hearing { Listener }
import ./world/new_start { find_new_start }
import ./world/valley { Number, Valley, last_number }
import ./world/vector { Vector }
import ./world/village { Place }
import ./world/walk { Walk }

// A longer gap between frames means that the device was asleep.
const longest_frame = 2.0

const clearing_seconds = 6.0

pub type Phase = title | walking | paused | ended

pub var phase = Phase.title
pub var number: Number = number_in_address() else 1
pub live next_number: Number = @number % last_number + 1
pub live valley = Valley(@number)
pub var walks_begun = 0
var walk = Walk(@valley.start)

// What she knows of her walk, which is all that the map and its words may show.
pub live chart = @walk.chart
pub live marks = @scored_marks.map(scored => scored.mark)
pub live report = @walk.report
pub live walked = @walk.journey.meters

// The truth. What she hears, sees and feels comes from her journey, and the rest is for the ending.
pub live journey = @walk.journey
pub live scored_marks = @walk.scored_marks
pub live scored_bearings = @walk.scored_bearings
pub live new_start = if @phase == :ended { find_new_start(@valley, @journey) } else { none }

// The seconds spent on the title, or since the walk ended.
pub var lingered = 0.0

var is_in_view = Window.is_visible()

// The valley's clock stands still during a pause, and in a hidden tab, which gets no frames.
pub live is_stopped = @phase == :paused or not @is_in_view

// The valley's clock, which the picture and the sound both go by.
pub live time = @journey.time + @lingered

// How far the snow has cleared, from 0 to 1.
pub live clearness = if @phase == :ended { min(@lingered / clearing_seconds, 1.0) } else { 0.0 }

fn number_in_address() -> Number? { Number.of(try (try router.query("valley")).to_int()) }

pub fn set_out(chosen: Number) {
  router.replace("?valley={chosen}")
  @number = chosen
  begin_at(@valley.start)
}

pub fn try_again() { begin_at(@journey.start) }

pub fn set_out_from_here() {
  if @new_start is some(start) { begin_at(start.stance) }
}

fn begin_at(start: Listener) {
  @walk = Walk(start)
  @walks_begun += 1
  enter(:walking)
}

pub fn pause() {
  if @phase == :walking { enter(:paused) }
}

pub fn resume() {
  if @phase == :paused { enter(:walking) }
}

pub fn give_up() {
  if @phase == :paused { enter(:ended) }
}

pub fn turn(angle: F64) {
  if @phase == :walking { @walk.journey.turn(angle) }
}

pub fn mark_map(spot: Vector) {
  if @phase == :walking { @walk.mark_map(spot) }
}

pub fn take_bearing(landmark: Place) {
  if @phase == :walking { @walk.take_bearing(@valley.village, landmark) }
}

fn enter(next: Phase) {
  @phase = next
  @lingered = 0.0
  controls.release_all()
}

fn pass(seconds: F64) {
  match @phase {
    :walking if seconds > longest_frame => pause()
    :walking => {
      @walk.journey.advance(@valley, controls.intent, seconds)
      if @journey.has_arrived { enter(:ended) }
    }
    :title | :ended => @lingered += seconds
    :paused => {}
  }
}

task keep_time {
  run while @is_in_view

  var last_frame = await Window.next_frame()
  loop {
    now = await Window.next_frame()
    pass((now - last_frame) / 1000.0)
    last_frame = now
  }
}

task pause_when_hidden {
  loop {
    @is_in_view = Window.is_visible()
    if not @is_in_view { pause() }
    await Window.wait_for(["visibilitychange"])
  }
}
