// Connects the game to the mixer on the browser's audio thread.
import browser
import sound
import worker { Kept }
import ./audio/lesson { Lesson }
import ./audio/mixer { Cue, Mixer, Order, Scene }
import ./game
import ./world/voice { Voice }

// After a walk the village plays on for this long, and then takes as long again to fade.
const encore_seconds = 20.0

var audio: AudioContext? = none
pub var has_failed = false

// The sound that's being played by itself, on the title.
pub var learning: Voice? = none

// The mixer starts afresh whenever this changes. A pause is part of its walk, so that the mixer
// remembers how far each bell has got.
type Program = silence | lesson(Voice) | walk(Int)

live program: Program = match game.phase {
  :walking | :paused | :ended => :walk(game.walks_begun)
  :title if @learning is some(voice) => :lesson(voice)
  :title => :silence
}

// The program that the mixer was last told to play.
var playing = Program.silence

// A browser allows sound only after a click or a key press, so call this from one.
pub action put_on() {
  restart if running

  if @audio is none and window.supports("AudioContext") { @audio = AudioContext() }
  context = @audio else {
    @has_failed = true
    return
  }

  await context.resume() catch _ { @has_failed = true }
}

// Plays one sound by itself, or stops it if it's playing.
pub action toggle_lesson(voice: Voice) {
  restart if running

  put_on()
  @learning = if @learning == voice { none } else { voice }
  if @learning is none { return }
  await until @playing == :lesson(voice) or @has_failed
  await let_play(Lesson(voice).length)
  @learning = none
}

// Waits for this long, and then for the sound to catch up if it has stalled.
fn let_play(length: Duration) {
  ends_at = (@audio?.current_time else 0.0) + F64(length.ms()) / 1000.0
  await sleep(length)
  context = @audio else return
  while not @has_failed and Device.is_short_of(context, ends_at) { await sleep(100ms) }
}

// A page test's time is simulated and the real device's isn't, so the test brings its own.
pub port Device {
  is_short_of(context: AudioContext, time: F64) -> Bool
}

pub data RealDevice {}

pub RealDevice is Device {
  fn is_short_of(self, context: AudioContext, time: F64) -> Bool { context.current_time < time }
}

fn scene_of(program: Program) -> Scene {
  match program {
    :silence => Scene {}
    :lesson(voice) => Lesson(voice).scene
    :walk(_) => Scene { sources: game.valley.sources(), wind: game.valley.wind }
  }
}

fn current_cue() -> Cue {
  if @program is :silence { return Cue {} }
  if @program is :lesson(voice) { return Cue { time: Lesson(voice).start } }
  Cue {
    time: game.time,
    listener: game.journey.traveler,
    footfall: game.journey.footfalls.last(),
    storm: 1.0 - game.clearness,
    volume: min(2.0 - game.lingered / encore_seconds, 1.0),
    is_paused: game.is_stopped,
  }
}

// A page test has no audio thread, so it listens in here. Outside a test, nobody does.
pub port Wiretap {
  overhear(order: Order)
}

pub data Untapped {}

pub Untapped is Wiretap {
  fn overhear(self, _order: Order) {}
}

fn tell(edit mixer: Kept<Mixer>, order: Order) {
  Wiretap.overhear(order)
  await mixer.run((edit it) => it.obey(order))
}

task play {
  run while @audio is not none

  context = @audio else return
  rate = context.sample_rate
  var (node, kept) = await sound.keep(context, () => Mixer(rate), Mixer.fill, channels: 2) else {
    @has_failed = true
    return
  }

  node.connect(context.destination)

  loop {
    (next, cue) = (@program, current_cue())
    if next != @playing {
      await tell(edit kept, :play(scene_of(next), cue))
      @playing = next
    } else if next is :walk(_) {
      await tell(edit kept, :follow(cue))
    }

    // This doesn't wait for a frame, as a hidden tab gets none and would never fall silent.
    await until @program != next or (next is :walk(_) and current_cue() != cue)
  }
}
