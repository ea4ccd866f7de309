// The rough map that she carries. It never shows where she is.
import math { tau }
import widgets/shortcuts { Command }
import ../game
import ../world/fingers { Fingers }
import ../world/map/chart { Bearing }
import ../world/sketch { compass_name, to_map }
import ../world/vector { Vector, at, toward }
import ../world/village { Place, Village, half_height, half_width }
import ../world/wind { Wind }
import ./drawing { Emblem, polyline, signature }

const width = 700.0
const height = 520.0

// The arrow keys are for walking, so these four move the pencil, by about 10 meters at a press.
const nudges: List<Command<Vector>> = [
  Command { id: at(0.0, -10.0), label: "Move the mark north", keys: "i" },
  Command { id: at(-10.0, 0.0), label: "Move the mark west", keys: "j" },
  Command { id: at(0.0, 10.0), label: "Move the mark south", keys: "k" },
  Command { id: at(10.0, 0.0), label: "Move the mark east", keys: "l" },
]

var listener = shortcuts.Listener()

pub fn press_key(event: KeyEvent) {
  nudge = @listener.press(event, nudges) else return
  spot = (game.marks.last()?.spot else Vector {}) + nudge
  corner = at(width, height) / 2.0
  game.mark_map(at(spot.x.clamp(-corner.x, corner.x), spot.y.clamp(-corner.y, corner.y)))
}

// The pixels count from the corner of the paper, which has the sheet and then its caption.
fn mark_at(pixel: Vector, paper_width: F64) {
  spot = pixel * (width / paper_width) - at(width, height) / 2.0
  if spot.y <= height / 2.0 { game.mark_map(spot) }
}

// A finger may be starting a pinch, so it marks only as it lifts. The empty handler makes the paper
// hear that wherever it happens.
pub view VillageMap() {
  var fingers = Fingers()

  fn press(event: PointerEvent) {
    if event.touch {
      @fingers.land(event.id, at(event.x, event.y))
    } else if event.button == 0 {
      mark_at(at(event.x, event.y), event.width)
    }
  }

  fn lift(event: PointerEvent) {
    if @fingers.lift(event.id, at(event.x, event.y)) is some(pixel) { mark_at(pixel, event.width) }
  }

  <figure
    on.pointerdown={press(event)}
    on.pointermove={}
    on.pointerup={lift(event)}
    on.pointercancel={@fingers.forget(event.id)}
  >
    <svg
      class="sheet"
      viewBox="{-width / 2.0} {-height / 2.0} {width} {height}"
      role="group"
      aria-label="Village map"
    >
      <Mountains/>
      <Plan village={game.valley.village}/>
      <Compass wind={game.valley.wind}/>
      for bearing in game.chart.bearings key bearing.landmark { <BearingLine bearing={bearing}/> }
      for i, mark in game.marks key i {
        <path
          class="mark"
          transform="translate({mark.spot.x} {mark.spot.y})"
          d="M-8-9Q1-1 9 8M8-9Q-1 1-9 9"
        />
      }
    </svg>
    <figcaption>
      "With the snow in your face, you're facing {compass_name(game.valley.wind.upwind())}."
      <br/>
      "Tap the map"
      <span class="by-keys">", or hold I, J, K or L,"</span>
      " to mark where you think you are."
    </figcaption>
  </figure>
}

view BearingLine(bearing: Bearing) {
  live points = polyline(bearing.line(game.valley.village))

  <polyline
    class="bearing bearing-{bearing.landmark.name}"
    class.stale={bearing.is_stale(game.walked)}
    points={@points}
  />
}

view Mountains() {
  for i in 0..40 {
    way = toward(tau * F64(i) / 40.0)
    peak = to_map(at(way.x * (half_width + 22.0), way.y * (half_height + 27.0)))
    <path
      class="mountain"
      transform="translate({peak.x} {peak.y}) scale({0.8 + 0.15 * F64(i * 7 % 4)})"
      d="M-14 7-1-10 13 7M-1-10 2-1-1 4"
    />
  }
}

view Plan(village: Village) {
  lines = village.roads.map(road => polyline(road.points.map(to_map)))

  for i, line in lines key i { <polyline class="verge" points={line}/> }
  for i, line in lines key i { <polyline class="road" points={line}/> }
  for i, site in village.cottages key i {
    spot = to_map(site)
    <path class="cottage" transform="translate({spot.x} {spot.y})" d="M-5 5V-1L0-6 5-1V5Z"/>
  }
  for place in Place.all {
    spot = to_map(village.site(place))
    <g class="place place-{place.name}" transform="translate({spot.x} {spot.y})">
      <Emblem voice={place.voice}/>
      <text y={label_height(village, place)}>
        "{place.voice.title} " <tspan x="0" dy="17">{signature(place.voice)}</tspan>
      </text>
    </g>
  }
}

// A name goes below its building, unless it would cover less of the roads above.
fn label_height(village: Village, place: Place) -> F64 {
  (site, offset) = (village.site(place), at(0.0, 35.0))
  if village.distance_to_road(site + offset) > village.distance_to_road(site - offset) {
    -56.0
  } else {
    29.0
  }
}

view Compass(wind: Wind) {
  <g transform="translate(-305 -200)">
    <path class="arrow" d="M0 26V-16M-7-5 0-16 7-5M-9 12H9"/>
    <text y="-23">"N"</text>
  </g>
  <g transform="translate(298 -195)">
    <path
      class="arrow wind"
      transform="rotate({wind.bearing.to_degrees().round()})"
      d="M0 22Q5 11 0 2T0-22M-8-12 0-22 7-11M-11 18Q-7 10-11 0M11 18Q15 10 11 0"
    />
    <text y="-28">"wind"</text>
  </g>
}
