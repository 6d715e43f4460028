// Places and directions, on the floor as seen from above, and in space.

// Whole centimetres. This range keeps a squared distance in micrometres inside an Int.
pub type Coordinate = Int where -100_000 <= it <= 100_000

// x runs from the left wall, and y from the top wall of the plot.
pub data Point { x: Coordinate, y: Coordinate }

// Whole degrees, clockwise from the top of the plot.
pub type Bearing = Int where 0 <= it < 360

// Whole centimetres above the floor. It reaches past the floor and any ceiling, as a Coordinate
// does past the walls, so that a setup's check can refuse it in the same way.
pub type Height = Int where -1_000 <= it <= 100_000

// Whole degrees above level.
pub type Tilt = Int where -90 <= it <= 90

// A place in space.
pub data Position { at: Point, height: Height }

pub type Micrometres = Int where 0 <= it <= 3_037_000_499

pub type Metres = Decimal(2)

// Writes centimetres as metres, such as "3.20".
pub fn metres(centimetres: Int) -> Text { "{Metres.units(centimetres)}" }

// A positive number of degrees turns clockwise.
pub fn turned(bearing: Bearing, degrees: Int) -> Bearing {
  claim (bearing + degrees - result) % 360 == 0

  (bearing + degrees).floor_mod(360)
}

// Whole numbers give the same distance on any machine, so a recalled setup has the same delays.
pub fn Position.distance_to(self, other: Position) -> Micrometres {
  // This is the straight-line distance, rounded down.
  claim result * result <= squared_micrometres(self, other) < (result + 1) * (result + 1)

  across = other.at.x - @at.x
  down = other.at.y - @at.y
  up = other.height - @height
  ((across * across + down * down + up * up) * 100_000_000).isqrt()
}

spec fn squared_micrometres(a: Position, b: Position) -> Int {
  (x, y, z) = (a.at.x - b.at.x, a.at.y - b.at.y, a.height - b.height)
  (x * x + y * y + z * z) * 10_000 * 10_000
}

// Returns degrees clockwise from the top of the plot, or none if the points are the same.
pub fn Point.direction_to(self, other: Point) -> F64? {
  if self == other { return none }
  F64(other.x - @x).atan2(F64(@y - other.y)).to_degrees().floor_mod(360.0)
}

// Which way something lies in space. `bearing` is as seen from above. `run` and `rise` are the
// cosine and the sine of its angle above level.
pub data Direction { bearing: F64, run: F64, rise: F64 }

// Returns none if the positions are the same.
pub fn Position.direction_to(self, other: Position) -> Direction? {
  if self == other { return none }
  run = F64(other.at.x - @at.x).hypot(F64(other.at.y - @at.y))
  rise = F64(other.height - @height)
  length = run.hypot(rise)

  // Straight up or down there's no run, so any bearing will do.
  Direction { bearing: @at.direction_to(other.at) else 0.0, run: run / length, rise: rise / length }
}

// The cosine and the sine of each tilt from -90, since the search for a turn needs them so often.
const tilted: List<(F64, F64)> = List.filled_by(181, at => {
  radians = F64(at - 90).to_radians()
  (radians.cos(), radians.sin())
})

// Returns the cosine of the angle between this direction and an axis. If both are level, it's
// exactly the cosine that was used before there were heights, so an old setup's figures don't move.
pub fn Direction.cosine_to(self, aim: Bearing, tilt: Tilt) -> F64 {
  apart = (@bearing - F64(aim)).abs()
  (run, rise) = tilted[tilt + 90]
  @run * run * min(apart, 360.0 - apart).to_radians().cos() + @rise * rise
}

pub fn Direction.nearest_tilt(self) -> Tilt { nearest(@rise.atan2(@run).to_degrees()) }

// Rounds a float that can't be infinite or enormous. Half goes to 0, so that a screen one
// centimetre wide fits against a wall.
pub fn nearest(value: F64) -> Int {
  value.round_half_even().to_int() else panic("{value} isn't finite")
}

pub data Segment { from: Point, to: Point }

// Returns the segment of this length that has `middle` at its middle and is square to `facing`.
pub fn Segment.across(middle: Point, facing: Bearing, length: Int) -> Segment {
  radians = F64(facing).to_radians()
  x = nearest(radians.cos() * F64(length) / 2.0)
  y = nearest(radians.sin() * F64(length) / 2.0)
  Segment {
    from: Point { x: middle.x - x, y: middle.y - y },
    to: Point { x: middle.x + x, y: middle.y + y },
  }
}

// This is positive on one side of the segment's line, negative on the other, and 0 on it.
fn Segment.side_of(self, point: Point) -> Int {
  (@to.x - @from.x) * (point.y - @from.y) - (@to.y - @from.y) * (point.x - @from.x)
}

// Returns whether this segment passes from one side of `barrier` to the other, through it.
pub fn Segment.crosses(self, barrier: Segment) -> Bool {
  start = barrier.side_of(@from)
  end = barrier.side_of(@to)
  changes_sides = (start < 0 and end > 0) or (start > 0 and end < 0)

  // An end of the barrier that's exactly on this line is counted as lying on one fixed side of it.
  // So two barriers that are joined end to end have neither a gap nor an overlap at the joint.
  changes_sides and (@side_of(barrier.from) > 0) != (@side_of(barrier.to) > 0)
}

// A straight line through space.
pub data Ray { from: Position, to: Position }

pub fn Ray.from_above(self) -> Segment { Segment { from: @from.at, to: @to.at } }

// Returns the least height in whole centimetres at which a barrier would catch this ray, or none if
// the ray doesn't cross it as seen from above.
pub fn Ray.height_to_catch(self, barrier: Segment) -> Int? {
  if not @from_above().crosses(barrier) { return none }

  // The crossing divides the ray in the ratio of its ends' distances from the barrier's line.
  before = barrier.side_of(@from.at).abs()
  after = barrier.side_of(@to.at).abs()
  (@from.height * after + @to.height * before).ceil_div(before + after)
}

pub fn Ray.goes_through(self, barrier: Segment, top: Height) -> Bool {
  @height_to_catch(barrier) is some(needed) and needed <= top
}

// The point `a_part / whole` of the way along `a` is the point `b_part / whole` of the way along
// `b`.
pub spec fn meet_at(a: Segment, a_part: Int, b: Segment, b_part: Int, whole: Int) -> Bool {
  a.from.x * whole + (a.to.x - a.from.x) * a_part == b.from.x * whole + (b.to.x - b.from.x) * b_part
    and a.from.y * whole + (a.to.y - a.from.y) * a_part
      == b.from.y * whole + (b.to.y - b.from.y) * b_part
}

// This is 0 if the segments are parallel.
pub spec fn skew(a: Segment, b: Segment) -> Int {
  (a.to.x - a.from.x) * (b.to.y - b.from.y) - (a.to.y - a.from.y) * (b.to.x - b.from.x)
}

// A crossing is real: some point between the path's ends is on the barrier.
pub proof fn a_crossing_is_a_shared_point(path: Segment, barrier: Segment) {
  require path.crosses(barrier)

  claim any whole: Int {
    any along_path in 1..whole {
      any along_barrier in 0..=whole { meet_at(path, along_path, barrier, along_barrier, whole) }
    }
  }

  // Each segment is divided in the ratio of its ends' distances from the other's line.
  whole = skew(path, barrier).abs()
  along_path = barrier.side_of(path.from).abs()
  along_barrier = path.side_of(barrier.from).abs()
  prove meet_at(path, along_path, barrier, along_barrier, whole)
}

// No crossing is missed: a path that goes through a point between the barrier's ends crosses it.
pub proof fn a_shared_point_is_a_crossing(
  path: Segment,
  along_path: Int,
  barrier: Segment,
  along_barrier: Int,
  whole: Int,
) {
  require 0 < along_path < whole, 0 < along_barrier < whole, skew(path, barrier) != 0
  require meet_at(path, along_path, barrier, along_barrier, whole)

  claim path.crosses(barrier)

  // The path's ends get opposite signs, so they're on opposite sides of the barrier.
  prove barrier.side_of(path.from) * whole == along_path * skew(path, barrier)

  // The prover can do without the second end, but the reason needs both.
  prove barrier.side_of(path.to) * whole == (along_path - whole) * skew(path, barrier)

  // So do the barrier's ends, as seen from the path.
  prove path.side_of(barrier.from) * whole == -along_barrier * skew(path, barrier)

  // The prover can do without this one, but it's the other half of that reason.
  prove path.side_of(barrier.to) * whole == (whole - along_barrier) * skew(path, barrier)
}

// The ray's height at `part / whole` of the way along it, times `whole`.
pub spec fn height_along(ray: Ray, part: Int, whole: Int) -> Int {
  ray.from.height * whole + (ray.to.height - ray.from.height) * part
}

// Wherever a ray meets a barrier as seen from above, it isn't caught if it's above the top there.
// It always is if it's no higher than the top, and between the barrier's ends.
pub proof fn the_top_decides(
  ray: Ray,
  along_ray: Int,
  barrier: Segment,
  along_barrier: Int,
  whole: Int,
  top: Height,
) {
  require 0 < along_ray < whole
  require meet_at(ray.from_above(), along_ray, barrier, along_barrier, whole)

  claim if height_along(ray, along_ray, whole) > top * whole { not ray.goes_through(barrier, top) }
  claim if height_along(ray, along_ray, whole) <= top * whole
      and 0 < along_barrier < whole
      and skew(ray.from_above(), barrier) != 0 {
    ray.goes_through(barrier, top)
  }

  path = ray.from_above()
  if 0 < along_barrier < whole and skew(path, barrier) != 0 {
    a_shared_point_is_a_crossing(path, along_ray, barrier, along_barrier, whole)
  }

  if not path.crosses(barrier) { return }

  prove barrier.side_of(path.from) * whole == along_ray * skew(path, barrier)
  (before, after) = (barrier.side_of(path.from).abs(), barrier.side_of(path.to).abs())

  // The ends' distances from the barrier's line are in the same ratio as the two parts of the ray.
  prove before * whole == along_ray * (before + after)
  same_ratio_same_height(ray, along_ray, whole, before, after, top)
}

proof fn same_ratio_same_height(
  ray: Ray,
  part: Int,
  whole: Int,
  before: Int,
  after: Int,
  top: Int,
) {
  require whole > 0, before + after > 0, before * whole == part * (before + after)

  claim (ray.from.height * after + ray.to.height * before <= top * (before + after))
    == (height_along(ray, part, whole) <= top * whole)

  prove (ray.from.height * after + ray.to.height * before) * whole
    == height_along(ray, part, whole) * (before + after)
}

// So a screen that reaches the ceiling acts as every screen did before there were heights.
pub proof fn a_tall_barrier_catches_all_that_crosses(ray: Ray, barrier: Segment, top: Height) {
  require ray.from.height <= top, ray.to.height <= top

  claim ray.goes_through(barrier, top) == ray.from_above().crosses(barrier)
}
