// These tests play the page, and read what it tells the mixer.
import test_tabs { BrowserTab, css, wait }
import ./testing/opening { open_title, set_out }
import ./testing/prompt_device { PromptDevice }
import ./testing/steering { give_up, hold }
import ./world/hearing { Listener, Source }
import ./world/valley { Valley }
import ./world/vector { toward }

shared type Notes { orders: List<Order> = [] }

Notes is Wiretap {
  fn overhear(edit self, order: Order) { @orders.push(order) }
}

with test_tabs, Device = PromptDevice {}, Wiretap = Notes {}

fn cue_of(order: Order) -> Cue {
  match order {
    :play(_, cue) | :follow(cue) => cue
  }
}

fn cues() -> List<Cue> { Wiretap.orders.map(cue_of) }
fn last_cue() -> Cue { cues().last() else panic("the mixer has been told nothing") }

// The scene that was last started, and its first cue.
fn last_start() -> (Scene, Cue) {
  for order in reverse Wiretap.orders {
    if order is :play(scene, cue) { return (scene, cue) }
  }

  panic("no scene has been started")
}

// The browser's sines can differ from this machine's in their last bit.
fn is_same_source(heard: Source, real: Source) -> Bool {
  heard.voice == real.voice
    and [0.0, 7.0, 300.0].all(time => heard.position(time).distance_to(real.position(time)) < 1e-6)
}

fn expect_start_of(valley: Valley, start: Listener) {
  (scene, cue) = last_start()
  expect scene.wind == valley.wind
  expect scene.sources.size == 9 and scene.sources.count(source => source.voice == :sleigh) == 4
  for i, source in valley.sources() { expect is_same_source(scene.sources[i], source) }
  expect cue.listener == start and cue.footfall is none
  expect cue.time < 0.15 and cue.storm == 1.0 and cue.volume == 1.0 and not cue.is_paused
}

test "each walk starts the mixer on its own valley's buildings, sleighs, wind and start" {
  set_time_limit(120s)

  tab = set_out(valley: 412)
  wait(200ms)
  expect_start_of(Valley(412), Valley(412).start)
  for (button, number) in [("Try again", 412), ("Next valley", 413)] {
    hold(tab, "up", 1s)
    give_up(tab)
    wait(2s)
    tab.click(button)
    wait(200ms)
    expect_start_of(Valley(number), Valley(number).start)
  }
}

test "setting out from here starts the mixer afresh, just where she stood and as she faced" {
  set_time_limit(120s)

  tab = set_out(valley: 412)
  wait(200ms)
  for key in ["up", "right"] { hold(tab, key, 1s) }
  give_up(tab)
  wait(2s)
  stood = last_cue().listener
  expect stood.position != Valley(412).start.position
  tab.click("Set out from here")
  wait(200ms)
  expect_start_of(Valley(412), stood)
}

test "the mixer is told the time on every frame, and how she turns, walks and steps" {
  set_time_limit(120s)

  start = Valley(1).start
  tab = set_out()
  wait(200ms)
  tab.point_at(css("div.gaze"), 900.0, 300.0)
  tab.pointer_down()
  tab.point_at(css("div.gaze"), 974.0, 300.0)
  tab.pointer_up()
  wait(800ms)
  turned = last_cue()
  expect turned.time.is_near(1.0, 0.11) and turned.listener.position == start.position
  expect (turned.listener.heading - start.heading).to_degrees().is_near(18.5, 1e-6)

  // She now faces west, with the wind behind her, and five seconds in snow are 14 m and 9 steps.
  tab.key_down("up")
  wait(5s)
  walked = last_cue()
  expect (walked.time - turned.time).is_near(5.0, 0.01)
  west = start.position + toward(270.0.to_radians()) * 14.0
  expect walked.listener.position.distance_to(west) < 0.05

  told = cues()
  for i in 1..told.size { expect 0.0 <= told[i].time - told[i - 1].time < 0.11 }
  expect told.all(cue => cue.storm == 1.0 and cue.volume == 1.0 and not cue.is_paused)
  for number in 1..=9 {
    cue = told.first_where(each => each.footfall?.number == number) else panic("a step is missing")
    step = cue.footfall else panic("it has a footfall")
    expect step.ground == :snow and step.stance.position.distance_to(cue.listener.position) < 0.3
  }
}

test "a pause silences the mixer, and it goes on from the same time and place" {
  set_time_limit(120s)

  tab = set_out()
  wait(200ms)
  tab.key_down("up")
  wait(2s)
  for pause in ["button", "hidden tab"] {
    before = last_cue()
    if pause == "button" { tab.click("Pause") } else { tab.hide() }
    wait(3s)
    expect not before.is_paused and last_cue() == Cue { ..before, is_paused: true }
    tab.show()
    told = cues().size
    tab.click("Walk on")
    wait(200ms)
    expect cues()[told] == before
  }

  // If it were started afresh, it would forget how far each bell had got.
  expect Wiretap.orders.count(order => order is :play(_, _)) == 1
}

test "taking bearings tells the mixer nothing, and she walks on as she was" {
  set_time_limit(120s)

  tab = set_out()
  wait(200ms)
  tab.key_down("up")
  wait(1s)
  (told, before) = (Wiretap.orders.size, last_cue())
  for key in ["1", "2", "3", "4"] { tab.press(key) }
  tab.click("Take a bearing on the church")
  expect tab.count(css(".bearing")) == 4 and Wiretap.orders.size == told
  wait(1s)
  ahead = before.listener.position + toward(before.listener.heading) * 2.8
  expect last_cue().listener.position.distance_to(ahead) < 0.01
  expect Wiretap.orders[told..].all(order => order is :follow(cue) and not cue.is_paused)
}

test "after a walk the storm dies in 6 seconds, and the village fades between 20 and 40" {
  set_time_limit(120s)

  tab = set_out()
  wait(200ms)
  tab.set_frame_rate(1)
  wait(2s)
  tab.click("Pause")
  ended_at = cues().map(cue => cue.time).max() else 0.0
  tab.click("Give up and see where I am")
  for (seconds, total, storm, volume) in [
    (3, 3.0, 0.5, 1.0), (17, 20.0, 0.0, 1.0), (10, 30.0, 0.0, 0.5), (10, 40.0, 0.0, 0.0),
  ] {
    wait(1s * seconds)
    cue = last_cue()
    expect cue.time.is_near(ended_at + total, 1e-6) and cue.listener == Valley(1).start
    expect cue.storm.is_near(storm, 1e-6) and cue.volume.is_near(volume, 1e-6)
    expect not cue.is_paused
  }
}

test "hiding the tab just after a walk silences the village" {
  set_time_limit(120s)

  tab = set_out()
  wait(200ms)
  give_up(tab)
  wait(1s)
  tab.hide()
  wait(60s)
  expect last_cue().is_paused or last_cue().volume <= 0.0
}

type Stage = title | lesson | walking | paused | clearing | fading

fn reach(stage: Stage) -> BrowserTab {
  tab = open_title(frame_rate: 1)
  tab.click("Hear the church")
  wait(1s)
  if stage == :title { tab.click("Hear the church") }
  if stage is :title | :lesson { return tab }
  tab.click("Set out")
  if stage == :walking { return tab }
  tab.click("Pause")
  if stage == :paused { return tab }
  tab.click("Give up and see where I am")
  if stage == :fading { wait(25s) }
  tab
}

fn is_silent() -> Bool { last_start().0.sources.is_empty() or last_cue().is_paused }

test "on any screen, a hidden tab falls silent, and its time stands still until it's back" {
  set_time_limit(120s)

  stage = each(Stage.all)
  tab = reach(stage)
  wait(2s)
  expect is_silent() == (stage is :title | :paused)
  left_at = last_cue().time

  // A lesson is let finish, and the longest is under ten seconds.
  tab.hide()
  wait(if stage == :lesson { 10s } else { 100ms })
  expect is_silent()
  wait(5m)
  expect is_silent()

  // A walk waits for her to go on, and what follows one goes on by itself.
  tab.show()
  wait(3s)
  expect is_silent() == (stage is not :clearing | :fading)
  expect left_at <= last_cue().time <= left_at + 3.0
}

test "a lesson plays its own voice alone in calm air, from its first stroke, and then silence" {
  set_time_limit(120s)

  tab = open_title(frame_rate: 1)
  tab.click("Hear the chapel")
  wait(1s)
  (scene, cue) = last_start()
  expect scene.sources.map(source => source.voice) == [Voice.chapel_bell]
  expect cue == Cue { time: 4.8 }
  wait(4s)
  expect last_start() == (Scene {}, Cue {})
}
