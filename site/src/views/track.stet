// Her actual track and the names of the places, laid over the valley once the snow has cleared.
import ../game
import ../picture/camera { above }
import ../picture/shots
import ../world/vector { Vector, at }
import ../world/village { Place }
import ./drawing { polyline }
import ./landscape

live overlook = shots.overlook(landscape.screen)

fn pixel(ground: Vector) -> Vector {
  spot = @overlook.project(above(ground, 0.0)) else panic("the whole valley is in view")
  at(spot.x, spot.y)
}

pub view Track() {
  track = game.journey.track().map(point => pixel(point))
  line = polyline(track)

  <svg class="layer" role="img" aria-label="Your track across the valley">
    for place in Place.all {
      <Pin class="name name-{place.name}" spot={pixel(game.valley.village.site(place))}>
        <text y="1.7em">{place.voice.title}</text>
      </Pin>
    }
    <polyline class="track halo" points={line} pathLength="1"/>
    <polyline class="track line" points={line} pathLength="1"/>
    <Pin class="start" spot={track[0]}><circle r="5"/><text y="-0.8em">"Start"</text></Pin>
    <Pin class="finish" spot={track[track.size - 1]}><circle r="5"/></Pin>
  </svg>
}

view Pin(spot: Vector, children: view(), ...g) {
  <g transform="translate({spot.x.to_fixed(1)} {spot.y.to_fixed(1)})" ...>children()</g>
}
