import ./road
import ./vector { toward }
import ./voice { Voice }

// The reach of a landmark, worked out from angles and without the code that fades a sound.
pub fn is_within_reach(valley: Valley, place: Place, point: Vector) -> Bool {
  site = valley.village.site(place)
  off_wind = site.bearing_to(point) - valley.wind.bearing
  site.distance_to(point) <= place.voice.reach * (1.0 + valley.wind.strength * off_wind.cos())
}

test "every valley has a start, within reach of two landmarks but not of the inn" {
  for number in 1..=last_number {
    valley = Valley(number)
    start = valley.start.position
    expect landmarks.count(place => is_within_reach(valley, place, start)) >= 2
    expect not is_within_reach(valley, :inn, start)
    expect valley.village.ground_at(start) == :snow
  }
}

test "in every valley, the buildings are on the floor and clear of the roads and each other" {
  for number in 1..=last_number {
    village = Valley(number).village
    for place in Place.all {
      site = village.site(place)
      expect outwardness(site) + place.radius / half_height < 1.0
      expect village.roads.all(each => each.distance_to(site) > place.radius + road.width / 2.0)
      expect Place.all.all(other => other == place or village.site(other).distance_to(site) > 50.0)
    }

    expect village.roads.all(each => each.points.all(point => outwardness(point) < 1.0))
  }
}

test "a sleigh is always on packed snow" (number: Number, tenths: u32) {
  valley = Valley(number)
  expect valley.sleighs.size == 4
  for sleigh in valley.sleighs {
    expect valley.village.ground_at(sleigh.position(F64(tenths) / 10.0)) == :road
  }
}

test "wherever she strays to at the edge of any valley, she still hears a landmark" {
  for number in 1..=last_number {
    valley = Valley(number)
    for step in 0..72 {
      way = toward(tau * F64(step) / 72.0)
      edge = at(way.x * half_width, way.y * half_height)
      expect landmarks.any(place => is_within_reach(valley, place, edge))
    }
  }
}

test "a number always gives the same valley, and the next gives another" {
  expect Valley(7) == Valley(7)
  expect Valley(7).village != Valley(8).village
}

test "each building's sound comes from its site, and each sleigh's from where it is" (
  seconds: u16,
) {
  (valley, time) = (Valley(1), F64(seconds))
  village = valley.village
  sounds = valley.sources().map(source => (source.voice, source.position(time)))
  expected: List<(Voice, Vector)> = [
    (:church_bell, village.church),
    (:chapel_bell, village.chapel),
    (:school_bell, village.school),
    (:mill, village.mill),
    (:fiddle, village.inn),
  ]
  expect sounds == expected + valley.sleighs.map(each => (Voice.sleigh, each.position(time)))
}
