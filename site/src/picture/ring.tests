import ../world/captions { captions_for }
import ../world/hearing { Listener }
import ../world/map/chart { spot_in }
import ../world/valley { Number, Valley }
import ../world/vector { turn_between }

fn expect_legible(captions: [Caption], least_size: F64) {
  placed = arrange(captions)
  expect placed.map(each => each.caption) == captions
  for i, each in placed {
    angle = Vector {}.bearing_to(at(each.spot().x, -each.spot().y))
    expect turn_between(angle, each.caption.angle).abs() < 1e-9
    expect each.distance <= 180.0 and each.size >= least_size
    expect not each.extent().overlaps(head)
    expect placed[..i].all(other => not other.extent().overlaps(each.extent()))
  }
}

test "an emblem that has room is where its loudness puts it, and a fainter one goes behind it" {
  church = Caption { source: 0, voice: :church_bell, angle: 0.0, faintness: 0.25, strokes: 0 }
  mill = Caption { ..church, source: 3, voice: :mill, faintness: 0.26 }
  expect arrange([church, mill]).map(each => (each.distance.round(), each.size))
    == [(93.0, 1.0), (137.0, 1.0)]
}

test "wherever she stands, the emblems are apart and in their true directions" (
  number: Number,
  east: u16,
  north: u16,
  degrees: u16,
  seconds: u16,
) {
  valley = Valley(number)
  position = spot_in(valley.village, east, north)
  listener = Listener { position, heading: F64(degrees).to_radians() }
  expect_legible(captions_for(valley, listener, F64(seconds)), 0.7)
}

test "even all nine sounds on one bearing are kept apart" (degrees: u16, faintness: [u8; 9]) {
  var captions = List<Caption>()
  for i, source in Valley(1).sources() {
    captions.push(Caption {
      source: i,
      voice: source.voice,
      angle: F64(degrees).to_radians(),
      faintness: 0.06 + 0.94 * F64(faintness[i]) / 255.0,
      strokes: 0,
    })
  }

  expect_legible(captions, 0.3)
}
