// Draws the sounds around her head, for anyone who can't hear them in both ears.
import storage
import ../game
import ../headphones
import ../picture/ring { Placed, arrange }
import ../world/captions { captions_for }
import ../world/sketch { octant }
import ../world/vector { turn_between }
import ./drawing { Emblem }

const directions: List<Text> = [
  "ahead", "ahead on the right", "on the right", "behind on the right",
  "behind", "behind on the left", "on the left", "ahead on the left",
]

live is_wanted = storage.slot("see-sounds", false)
pub live is_shown = @is_wanted.value or headphones.has_failed

pub view Switch() {
  <label class="switch">
    <input
      type="checkbox"
      role="switch"
      checked={@is_shown}
      disabled={headphones.has_failed}
      on.change={@is_wanted.set(checked)}
    />
    if headphones.has_failed { "No sound here, so it's drawn" } else { "See the sounds" }
  </label>
}

pub view Ring() {
  live windward = turn_between(game.journey.traveler.heading, game.valley.wind.upwind())
  live emblems = arrange(captions_for(game.valley, game.journey.traveler, game.time))

  <svg class="ring" viewBox="-210 -210 420 420" role="group" aria-label="What you hear">
    <circle class="horizon" r="170"/>
    <path class="gaze" d="M0 0-44-164A170 170 0 0 1 44-164Z"/>
    <path class="head" d="M-4-13 0-20 4-13A14 14 0 1 1-4-13Z"/>
    <path class="muffs" d="M-15-3V3M15-3V3"/>
    <path
      class="windward"
      role="img"
      aria-label="Wind, {directions[octant(@windward)]}"
      transform="rotate({@windward.to_degrees().to_fixed(1)})"
      d="M0-206V-178M-6-186 0-178 6-186M-11-202V-190M11-202V-190"
    />
    for placed in @emblems key placed.caption.source {
      <Sound placed={placed}/>
    }
  </svg>
}

view Sound(placed: Placed) {
  (caption, spot) = (placed.caption, placed.spot())
  count = caption.voice.bell?.strokes else 0

  <g
    class="sound sound-{caption.voice.name}"
    role="img"
    aria-label="{caption.voice.title}, {directions[octant(caption.angle)]}"
    transform="translate({spot.x.to_fixed(1)} {spot.y.to_fixed(1)}) scale({placed.size.to_fixed(2)})"
  >
    for _stroke in 0..caption.strokes { <circle class="ripple" r="46"/> }
    <g transform="translate(0 4) scale(0.85)"><Emblem voice={caption.voice}/></g>
    for stroke in 0..count {
      <circle
        class="stroke"
        class.struck={stroke < caption.strokes}
        cx={9 * stroke - 9 * (count - 1) / 2}
        cy="22"
        r="3"
      />
    }
  </g>
}
