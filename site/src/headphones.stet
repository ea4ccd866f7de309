// Connects the game to the mixer on the browser's audio thread.
import browser
import sound
import worker { Kept }
import ./audio/lesson { Lesson }
import ./audio/mixer { Cue, Mixer, Order, Scene }
import ./game
import ./world/voice { Voice }

// After a walk the village plays on for this long, and then takes as long again to fade.
const encore_seconds = 20.0

var audio: AudioContext? = none
pub var has_failed = false

// The sound that's being played by itself, on the title.
pub var learning: Voice? = none

// The mixer starts afresh whenever this changes. A pause is part of its walk, so that the mixer
// remembers how far each bell has got.
type Program = silence | lesson(Voice) | walk(Int)

live program: Program = match game.phase {
  :walking | :paused | :ended => :walk(game.walks_begun)
  :title if @learning is some(voice) => :lesson(voice)
  :title => :silence
}

// A browser allows sound only after a click or a key press, so call this from one.
pub action put_on() {
  restart if running

  if @audio is none and window.supports("AudioContext") { @audio = AudioContext() }
  context = @audio else {
    @has_failed = true
    return
  }

  await context.resume() catch _ { @has_failed = true }
}

// Plays one sound by itself, or stops it if it's playing.
pub action toggle_lesson(voice: Voice) {
  restart if running

  put_on()
  @learning = if @learning == voice { none } else { voice }
  await sleep(Lesson(voice).length)
  @learning = none
}

fn scene_of(program: Program) -> Scene {
  match program {
    :silence => Scene {}
    :lesson(voice) => Lesson(voice).scene
    :walk(_) => Scene { sources: game.valley.sources(), wind: game.valley.wind }
  }
}

fn current_cue() -> Cue {
  if @program is :silence { return Cue {} }
  if @program is :lesson(voice) { return Cue { time: Lesson(voice).start } }
  Cue {
    time: game.time,
    listener: game.journey.traveler,
    footfall: game.journey.footfalls.last(),
    storm: 1.0 - game.clearness,
    volume: min(2.0 - game.lingered / encore_seconds, 1.0),
    is_paused: game.phase == :paused,
  }
}

// A page test has no audio thread, so it listens in here. Outside a test, nobody does.
pub port Wiretap {
  overhear(order: Order)
}

pub data Untapped {}

pub Untapped is Wiretap {
  fn overhear(self, _order: Order) {}
}

fn tell(edit mixer: Kept<Mixer>, order: Order) {
  Wiretap.overhear(order)
  await mixer.run((edit it) => it.obey(order))
}

task play {
  run while @audio is not none

  context = @audio else return
  rate = context.sample_rate
  var (node, kept) = await sound.keep(context, () => Mixer(rate), Mixer.fill, channels: 2) else {
    @has_failed = true
    return
  }

  node.connect(context.destination)

  var playing = Program.silence
  loop {
    cue = current_cue()
    if playing != @program {
      playing = @program
      scene = scene_of(playing)
      await tell(edit kept, :play(scene, cue))
    } else if playing is :walk(_) {
      await tell(edit kept, :follow(cue))
    }

    // This doesn't wait for a frame, as a hidden tab gets none and would never fall silent.
    await until @program != playing or (playing is :walk(_) and current_cue() != cue)
  }
}
