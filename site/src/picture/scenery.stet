// Paints a whole valley, from the back to the front.
import browser
import math { pi }
import random
import ../world/journey { Footfall }
import ../world/valley { Valley }
import ../world/vector { Vector, at }
import ../world/village { Place, Village, cottage_radius }
import ./brush { Brush }
import ./camera { Point, above }
import ./color
import ./land { Fir, Land }
import ./models
import ./snow { Snow, paint_footprints }
import ./solid { Frame, Solid }

// Something that stands up from the ground, and so can hide what's behind it.
type Prop = solid(Solid) | fir(Fir)

// The parts of the picture that stand still, which are worked out once for a valley.
pub type Scenery { land: Land, snow: Snow, props: List<Prop> }

pub fn Scenery.new(village: Village, seed: Int) -> Scenery {
  var rng = random.stream(seed, 1)
  land = Land(edit rng, village)
  solids = Place.all.flat_map(place => models.building(place, frame_of(village, place)))
    + village.cottages.map(site => models.cottage(facing_road(village, site)))
  props = solids.map(each => Prop.solid(each)) + land.firs.map(each => Prop.fir(each))
  Scenery { land, snow: Snow(edit rng), props }
}

// The mill faces south, so that its sails show when the snow clears.
fn frame_of(village: Village, place: Place) -> Frame {
  if place == :mill { return Frame { origin: village.mill, heading: 1.1 * pi } }
  facing_road(village, village.site(place))
}

fn facing_road(village: Village, site: Vector) -> Frame {
  gate = village.roads.flat_map(road => road.points).min_by(point => point.distance_to(site))
  Frame { origin: site, heading: site.bearing_to(gate else site) }
}

pub fn Scenery.paint(
  self,
  brush: Brush,
  screen: Vector,
  valley: Valley,
  footfalls: [Footfall],
  time: F64,
) {
  paint_sky(brush, screen)

  // A whiteout hides even the road under her feet.
  if brush.shot.clearness > 0.0 {
    @land.paint(brush, valley.village.roads)
    paint_shadows(brush, valley.village)
  } else {
    @snow.paint_ripples(brush, valley.wind)
    paint_footprints(brush, footfalls, time)
  }

  paint_props(brush, @props, moving_props(valley, time, brush.shot.camera.eye.z))
  paint_lantern(brush, above(valley.village.inn, 3.0))
  @snow.paint_falling(brush, valley.wind, time)
}

fn paint_sky(brush: Brush, screen: Vector) {
  sky = brush.pen.create_linear_gradient(0, 0, 0, 0.62 * brush.shot.camera.stance.center.y)
  for (stop, tint) in [(0.0, color.zenith), (0.55, color.haze), (1.0, color.horizon)] {
    sky.add_color_stop(stop, color.fog.mix(tint, brush.shot.clearness).css())
  }

  brush.pen.fill_style = sky
  brush.pen.fill_rect(0, 0, screen.x, screen.y)
}

fn paint_shadows(brush: Brush, village: Village) {
  brush.pen.fill_style = color.shaded_snow.css(opacity: 0.3 * brush.shot.clearness)
  footprints = Place.all.map(place => (village.site(place), place.radius))
    + village.cottages.map(site => (site, cottage_radius))
  for (site, radius) in footprints {
    brush.patch(site + at(0.9, 0.1) * radius, 1.4, 1.7 * radius, 0.8 * radius)
  }
}

// From high up a sleigh would be a speck, so it's drawn larger as the camera rises.
fn moving_props(valley: Valley, time: F64, camera_height: F64) -> List<Prop> {
  scale = min(1.0 + camera_height / 70.0, 3.2)
  sleighs = valley.sleighs.flat_map(each => {
    models.sleigh(Frame { origin: each.position(time), heading: each.heading(time), scale }, time)
  })

  (sleighs + models.sails(frame_of(valley.village, :mill), time)).map(each => Prop.solid(each))
}

// The two lists aren't joined, as that would copy every prop for each frame.
fn paint_props(brush: Brush, still: [Prop], moving: [Prop]) {
  for i in brush.shot.camera.back_to_front(still.map(Prop.place) + moving.map(Prop.place)) {
    if i < still.size { still[i].paint(brush) } else { moving[i - still.size].paint(brush) }
  }
}

fn Prop.place(self) -> Point {
  match self {
    :solid(each) => each.middle
    :fir(each) => each.foot
  }
}

fn Prop.paint(self, brush: Brush) {
  match self {
    :solid(each) => each.paint(brush)
    :fir(each) => each.paint(brush)
  }
}

// The inn's lamps warm the snow a little before its walls come in sight.
fn paint_lantern(brush: Brush, lamp: Point) {
  spot = brush.shot.camera.project(lamp) else return
  strength = 1.0 - brush.shot.camera.distance_to(lamp) / (2.5 * brush.shot.visibility)
  if strength <= 0.0 { return }
  radius = (14.0 + 20.0 * brush.shot.clearness) * spot.scale
  glow = brush.pen.create_radial_gradient(spot.x, spot.y, 0, spot.x, spot.y, radius)
  for (stop, opacity) in [(0.0, 0.45), (0.5, 0.16), (1.0, 0.0)] {
    glow.add_color_stop(stop, color.lamplight.css(opacity: opacity * strength))
  }

  brush.pen.fill_style = glow
  brush.pen.fill_rect(spot.x - radius, spot.y - radius, 2.0 * radius, 2.0 * radius)
}
