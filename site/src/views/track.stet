// Her actual track and the names of the places, laid over the valley once the snow has cleared.
//
// The overlook in picture/shots.stet leaves a fixed room around each mark and the new start. So if
// their shapes or words grow, here or in track.css, its label sizes have to grow too.
import ../game
import ../picture/shots
import ../world/scores/scored_bearing { ScoredBearing }
import ../world/scores/scored_mark { ScoredMark }
import ../world/vector { Vector, toward }
import ../world/village { Place }
import ./drawing { polyline }
import ./landscape

fn pixel(ground: Vector) -> Vector { shots.pixel_of(landscape.overlook, ground) }

// A name goes just below its building. If she set out from nearby, it leaves room for "Start".
fn name_height(site: Vector, start: Vector) -> Str {
  if site.distance_to(start) > 60.0 { return "1.7em" }
  if start.y < site.y { "-2.2em" } else { "2.7em" }
}

pub view Track() {
  track = game.journey.track().map(point => pixel(point))
  line = polyline(track)
  new_start = game.new_start?.moved_to()

  // A first fix or the new start is often right at the start, and has its own label above it.
  is_start_clear = game.scored_bearings.is_empty() and new_start is none
  start_label = if is_start_clear { "-0.8em" } else { "1.4em" }

  <svg class="layer" role="img" aria-label="Your track across the valley">
    for i, scored in game.scored_bearings key i {
      <ScoredBearingLine scored={scored} number={i + 1}/>
    }
    for place in Place.all {
      site = game.valley.village.site(place)
      <Pin class="name name-{place.name}" spot={pixel(site)}>
        <text y={name_height(site, game.journey.start.position)}>{place.voice.title}</text>
      </Pin>
    }
    <polyline class="track halo" points={line} pathLength="1"/>
    <polyline class="track line" points={line} pathLength="1"/>
    for i, scored in game.scored_marks key i { <ScoredMarkTie scored={scored}/> }
    <Pin class="start" spot={track[0]}><circle r="5"/><text y={start_label}>"Start"</text></Pin>
    <Pin class="finish" spot={track[track.size - 1]}><circle r="5"/></Pin>
    if new_start is some(spot) {
      <Pin class="new-start" spot={pixel(spot)}>
        <path d="M0-8 8 0 0 8-8 0Z"/>
        <text y="-13">"New start"</text>
      </Pin>
    }
    // These come last, since a figure that had a digit covered would read as a smaller one.
    for i, scored in game.scored_marks key i { <ScoredMarkCross scored={scored}/> }
  </svg>
}

// The way that she faced, from where she really stood. It's as long as the way to the landmark that
// she named, so an exact one ends there. Its number is the one that it has in the list.
view ScoredBearingLine(scored: ScoredBearing, number: Int) {
  length = scored.truth.distance_to(game.valley.village.site(scored.bearing.landmark))
  (from, to) = (pixel(scored.truth), pixel(scored.truth + toward(scored.bearing.facing) * length))

  <g class="scored-bearing">
    <polyline points={polyline([from, to])}/>
    <circle cx={from.x} cy={from.y} r="2.5"/>
    <Pin spot={from.part_way(to, 0.7)}><text y="0.35em">"{number}"</text></Pin>
  </g>
}

// A dotted line from where she thought she was to where she really was.
view ScoredMarkTie(scored: ScoredMark) {
  (thought, truth) = (pixel(scored.mark.place()), pixel(scored.truth))

  <g class="tie">
    <polyline points={polyline([thought, truth])}/>
    <circle cx={truth.x} cy={truth.y} r="3"/>
  </g>
}

view ScoredMarkCross(scored: ScoredMark) {
  <Pin class="scored-mark" spot={pixel(scored.mark.place())}>
    <path d="M-5-5 5 5M5-5-5 5"/>
    <text y="-0.8em">"{scored.error().to_fixed(0)} m off"</text>
  </Pin>
}

view Pin(spot: Vector, children: view(), ...g) {
  <g transform="translate({spot.x.to_fixed(1)} {spot.y.to_fixed(1)})" ...>children()</g>
}
