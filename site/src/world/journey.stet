// How the traveler moves during a walk: where she really is, and where she has been.
import ./hearing { Listener }
import ./obstacles
import ./valley { Valley }
import ./vector { Vector, toward }
import ./village { Ground }

// The speed is in meters a second, and the stride in meters. Both are brisker than life.
table speed_on(ground: Ground) -> F64 {
  :snow => 2.8
  :road => 4.2
}

table stride_on(ground: Ground) -> F64 {
  :snow => 1.6
  :road => 1.8
}

const turn_per_second = 100.0.to_radians()
const backing_share = 0.5

// In deep snow, a crosswind turns her away from it by up to this much for each meter.
const veer_per_meter = 0.2.to_radians()

// Within this distance of the inn's middle, she has reached it.
pub const arrival_radius = 15.0

// A long frame is cut into ticks no longer than this, so that she can't jump over a road.
const longest_tick = 0.05

// What she's trying to do. Each is from -1 to 1, where 1 is forward, or to the right.
pub data Intent { walk: F64 = 0.0, turn: F64 = 0.0 }

// A step, with where she stood as she took it. The first is number 1.
pub data Footfall { number: Int, time: F64, stance: Listener, ground: Ground }

pub fn Footfall.foot(self) -> Vector {
  ahead = toward(@stance.heading)
  @stance.position
    + ahead * 0.6
    + ahead.turned_right() * (if @number % 2 == 0 { 0.2 } else { -0.2 })
}

pub type Journey {
  pub readonly traveler: Listener,
  pub readonly time: F64 = 0.0,
  pub readonly footfalls: List<Footfall> = [],
  pub readonly meters: F64 = 0.0,
  pub readonly meters_on_road: F64 = 0.0,
  pub readonly has_arrived: Bool = false,
  pub readonly start: Listener,
  share_of_stride: F64 = 0.7,
}

pub fn Journey.new(start: Listener) -> Journey {
  // A walk begins at its start, with nothing behind it.
  claim identical(result.traveler, start) and identical(result.start, start)
  claim result.time == 0.0 and result.meters == 0.0 and result.meters_on_road == 0.0
  claim result.footfalls.is_empty() and not result.has_arrived

  Journey { traveler: start, start }
}

pub fn Journey.turn(edit self, angle: F64) { @traveler.heading += angle }

pub fn Journey.advance(edit self, valley: Valley, intent: Intent, seconds: F64) {
  // Once she's at the inn, her time and her track are final.
  claim if old @has_arrived { identical(self, old self) }

  // Otherwise the walk ends exactly when she's at the inn.
  claim if not old @has_arrived {
    @has_arrived == (@traveler.position.distance_to(valley.village.inn) <= 15.0)
  }

  // No step that she has taken is ever lost from her track, or changed.
  claim identical(@start, old @start) and @footfalls.size >= old @footfalls.size
  claim every i, footfall in old @footfalls { identical(@footfalls[i], footfall) }

  if @has_arrived { return }
  ticks = (seconds / longest_tick).ceil().to_int_clamped(1)
  for _ in 0..ticks {
    @tick(valley, intent, seconds / F64(ticks))
    if @has_arrived { return }
  }
}

fn Journey.tick(edit self, valley: Valley, intent: Intent, seconds: F64) {
  @time += seconds
  @turn(intent.turn * turn_per_second * seconds)

  from = @traveler.position
  ground = valley.village.ground_at(from)
  stride = toward(@traveler.heading) * (max(intent.walk, -backing_share) * speed_on(ground))
  to = obstacles.give_way(valley.sleighs, from, from + stride * seconds, @time, seconds)

  // Standing still at a wall, she'd be moved by rounding if she found her footing again.
  if to != from {
    @traveler.position = obstacles.nearest_footing(valley.village, to)
  }

  meters = from.distance_to(@traveler.position)
  if ground == :snow {
    @turn((valley.wind.bearing - @traveler.heading).sin() * veer_per_meter * meters)
  }

  @record(meters, valley.village.ground_at(@traveler.position))
  @has_arrived = @traveler.position.distance_to(valley.village.inn) <= arrival_radius
}

fn Journey.record(edit self, meters: F64, ground: Ground) {
  @meters += meters
  if ground == :road { @meters_on_road += meters }
  @share_of_stride += meters / stride_on(ground)
  if @share_of_stride < 1.0 { return }
  @share_of_stride -= 1.0
  @footfalls.push(Footfall { number: @footfalls.size + 1, time: @time, stance: @traveler, ground })
}

// Her actual track, from the start to where she stands.
pub fn Journey.track(self) -> List<Vector> {
  var track: List<Vector> = [@start.position]
  for footfall in @footfalls { track.push(footfall.stance.position) }
  track.push(@traveler.position)
  track
}
