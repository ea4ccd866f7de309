// A valley is a village, its wind, its sleighs and a place to start. Its number decides them all.
import math { tau }
import random { Rng }
import ./hearing { Listener, Source, is_audible }
import ./road { Road }
import ./sleigh { Sleigh }
import ./vector { Vector, at }
import ./village { Place, Village, half_height, half_width, landmarks, outwardness }
import ./wind { Wind }

pub const last_number = 999
pub type Number = Int where 1 <= it <= last_number

pub type Valley {
  pub readonly village: Village,
  pub readonly wind: Wind,
  pub readonly sleighs: List<Sleigh>,
  pub readonly start: Listener,
}
  // At least two landmarks can be heard from the start.
  claim landmarks.count(
    place => is_audible(place.voice, @village.site(place), @start.position, @wind)
  ) >= 2
  // The road that a sleigh keeps to is one of the village's.
  claim every sleigh in @sleighs {
    any road in @village.roads { identical(sleigh.road, road) }
  }
  // No road goes without a sleigh to reveal it.
  claim @sleighs.size == @village.roads.size
  claim every i, road in @village.roads { identical(@sleighs[i].road, road) }

pub fn Valley.new(number: Number) -> Valley {
  var rng = random.new(number)
  village = Village.lay_out(edit rng)
  sleighs = harness_sleighs(edit rng, village.roads)

  // The map names the wind by one of eight points, so it blows from exactly that one.
  wind = Wind { bearing: tau * F64(rng.below(8)) / 8.0, strength: 0.25 + 0.15 * rng.float() }
  loop {
    position = at(half_width * (2.0 * rng.float() - 1.0), half_height * (2.0 * rng.float() - 1.0))
    if landmarks_heard(village, wind, position).size >= 2 and is_lost(village, position) {
      return Valley {
        village,
        wind,
        sleighs,
        start: Listener { position, heading: tau * rng.float() },
      }
    }
  }
}

pub fn landmarks_heard(village: Village, wind: Wind, point: Vector) -> List<Place> {
  landmarks.filter(place => is_audible(place.voice, village.site(place), point, wind))
}

// A start is in open snow, and a good walk from the inn.
fn is_lost(village: Village, position: Vector) -> Bool {
  outwardness(position) < 0.85
    and 260.0 < position.distance_to(village.inn) < 380.0
    and village.distance_to_road(position) > 25.0
    and Place.all.all(place => village.site(place).distance_to(position) > 60.0)
    and village.cottages.all(site => site.distance_to(position) > 25.0)
}

// Each road has one sleigh, so that every road can be heard.
fn harness_sleighs(edit rng: Rng, roads: [Road]) -> List<Sleigh> {
  claim result.size == roads.size
  claim every i, road in roads { identical(result[i].road, road) }

  var sleighs = List<Sleigh>()
  for road in roads {
    (top_speed, head_start) = (10.5 + 2.0 * rng.float(), rng.float())
    sleighs.push(Sleigh(road, top_speed, head_start))
  }

  sleighs
}

// Everything in the valley that makes a sound, apart from her own feet.
pub fn Valley.sources(self) -> List<Source> {
  // Whatever is heard to move is on one of the village's roads.
  claim every source in result {
    if source.motion is :driven(sleigh) {
      any road in @village.roads { identical(sleigh.road, road) }
    }
  }

  // Each building makes its own sound at its own site, each sleigh is heard, and that's all.
  claim result.size == 5 + @sleighs.size
  claim result[0].stands_at(@village.church, :church_bell)
    and result[1].stands_at(@village.chapel, :chapel_bell)
    and result[2].stands_at(@village.school, :school_bell)
    and result[3].stands_at(@village.mill, :mill)
    and result[4].stands_at(@village.inn, :fiddle)
  claim every i, sleigh in @sleighs {
    result[5 + i].voice == :sleigh
      and result[5 + i].motion is :driven(heard)
      and identical(heard, sleigh)
  }

  Place.all.map(place => Source { voice: place.voice, motion: :fixed(@village.site(place)) })
    + @sleighs.map(sleigh => Source { voice: :sleigh, motion: :driven(sleigh) })
}
