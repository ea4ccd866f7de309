// The first screen.
import icons { Icon }
import ../audio/lesson
import ../game
import ../headphones
import ../world/voice { Voice }
import ./drawing { Emblem, signature }
import ./sound_ring

fn set_out() {
  headphones.put_on()
  game.set_out(game.number)
}

pub view Title() {
  <section class="layer title">
    <div class="words">
      <h1>"Bells " <small>"in the "</small> "Whiteout"</h1>
      <p class="lead">
        "The snow is closing in, and the inn is across the valley. "
        "Soon you'll see nothing at all. Turn your head, listen, and find your way by ear."
      </p>
      <Lessons/>
      <div class="row">
        <button class="primary" autofocus on.click={set_out()}>"Set out"</button>
        <span class="advice"><Icon name={icons.headphones}/>"Wear headphones"</span>
      </div>
      <div class="row"><span class="advice">"None at hand?"</span><sound_ring.Switch/></div>
    </div>
  </section>
}

view Lessons() {
  <div class="lessons" role="group" aria-label="The valley's sounds">
    for voice in lesson.voices {
      <button
        class="plain"
        aria-label="Hear the {voice.title.lower_ascii()}"
        aria-pressed={headphones.learning == voice}
        on.click={headphones.toggle_lesson(voice)}
      >
        <svg viewBox="-26 -38 52 52" aria-hidden="true"><Emblem voice={voice}/></svg>
        <span>{voice.title} <small>{signature(voice)}</small></span>
      </button>
    }
    <p class="advice" role="status">{advice(headphones.learning)}</p>
  </div>
}

fn advice(playing: Voice?) -> Str {
  match playing {
    none => "Press each one to learn its sound before you go."
    some(:sleigh) => "It passes from left to right. If not, swap your headphones."
    some(:mill) => "Like every sound, it carries farther downwind."
    some(:fiddle) => "You'll hear this only when you're nearly there."
    else => "Count the strokes. A bell's count never changes."
  }
}
