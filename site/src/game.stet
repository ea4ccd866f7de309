// The state of the game, and the only ways to change it.
import router
import ./controls
import ./world/hearing { Listener }
import ./world/journey { Journey }
import ./world/map/chart { Bearing, Chart }
import ./world/map/fix { describe, try_for_fix }
import ./world/map/mark { Mark }
import ./world/outset { next_start, setback_of }
import ./world/scores/scored_bearing { ScoredBearing, add_bearing }
import ./world/scores/scored_mark { ScoredMark, add_mark }
import ./world/sketch { to_map }
import ./world/valley { Number, Valley, last_number }
import ./world/vector { Vector }
import ./world/village { Place }

// A longer gap between frames means that the device was asleep.
const longest_frame = 2.0

const clearing_seconds = 6.0

pub type Phase = title | walking | paused | ended

pub var phase = Phase.title
pub var number: Number = number_in_address() else 1
pub live next_number: Number = @number % last_number + 1
pub live valley = Valley(@number)
pub var journey = Journey(@valley.start)
pub live marks = @scored_marks.map(scored => scored.mark)
pub var chart = Chart()
pub var walks_begun = 0

// What the page has said of each bearing in this walk.
pub var reports: List<Text> = []

// These know where she really stood, so they're only for the ending.
pub var scored_marks: List<ScoredMark> = []
pub var scored_bearings: List<ScoredBearing> = []
pub live setback = if @phase == :ended { setback_of(@valley, @journey) } else { none }

// The seconds spent on the title, or since the walk ended.
pub var lingered = 0.0

var is_in_view = Window.is_visible()

// The valley's clock stands still during a pause, and in a hidden tab, which gets no frames.
pub live is_stopped = @phase == :paused or not @is_in_view

// The valley's clock, which the picture and the sound both go by.
pub live time = @journey.time + @lingered

// How far the snow has cleared, from 0 to 1.
pub live clearness = if @phase == :ended { min(@lingered / clearing_seconds, 1.0) } else { 0.0 }

fn number_in_address() -> Number? { Number.of(try (try router.query("valley")).to_int()) }

pub fn set_out(chosen: Number) {
  router.replace("?valley={chosen}")
  @number = chosen
  begin_at(@valley.start)
}

pub fn try_again() { begin_at(@journey.start) }
pub fn set_out_from_here() { begin_at(next_start(@valley, @journey)) }

fn begin_at(start: Listener) {
  @journey = Journey(start)
  @scored_marks = []
  @chart = Chart()
  @reports = []
  @scored_bearings = []
  @walks_begun += 1
  @lingered = 0.0
  enter(:walking)
}

pub fn pause() {
  if @phase == :walking { enter(:paused) }
}

pub fn resume() {
  if @phase == :paused { enter(:walking) }
}

pub fn give_up() {
  if @phase == :paused { enter(:ended) }
}

pub fn turn(angle: F64) {
  if @phase == :walking { @journey.turn(angle) }
}

pub fn mark_map(spot: Vector) {
  if @phase != :walking { return }
  mark = Mark { spot, walked: @journey.meters }
  add_mark(edit @scored_marks, ScoredMark { mark, truth: @journey.traveler.position })
}

pub fn take_bearing(landmark: Place) {
  if @phase != :walking { return }
  bearing = Bearing { landmark, facing: @journey.traveler.heading, walked: @journey.meters }
  outcome = try_for_fix(@valley.village, @chart, bearing)
  @chart.draw(bearing)
  @reports.push(describe(@valley.village, bearing, outcome))
  if outcome is :fix(point) { mark_map(to_map(point)) }
  add_bearing(edit @scored_bearings, ScoredBearing { bearing, truth: @journey.traveler.position })
}

fn enter(next: Phase) {
  @phase = next
  controls.release_all()
}

fn pass(seconds: F64) {
  match @phase {
    :walking if seconds > longest_frame => pause()
    :walking => {
      @journey.advance(@valley, controls.intent, seconds)
      if @journey.has_arrived { enter(:ended) }
    }
    :title | :ended => @lingered += seconds
    :paused => {}
  }
}

task keep_time {
  run while @is_in_view

  var last_frame = await Window.next_frame()
  loop {
    now = await Window.next_frame()
    pass((now - last_frame) / 1000.0)
    last_frame = now
  }
}

task pause_when_hidden {
  loop {
    @is_in_view = Window.is_visible()
    if not @is_in_view { pause() }
    await Window.wait_for(["visibilitychange"])
  }
}
