// Places and directions on the floor, as seen from above.

// Whole centimetres. This range keeps a squared distance in micrometres inside an Int.
pub type Coordinate = Int where -100_000 <= it <= 100_000

// x runs from the left wall, and y from the top wall of the plot.
pub data Point { x: Coordinate, y: Coordinate }

// Whole degrees, clockwise from the top of the plot.
pub type Bearing = Int where 0 <= it < 360

pub type Micrometres = Int where 0 <= it <= 3_037_000_499

pub type Metres = Decimal(2)

// Writes centimetres as metres, such as "3.20".
pub fn metres(centimetres: Int) -> Text { "{Metres.units(centimetres)}" }

// A positive number of degrees turns clockwise.
pub fn turned(bearing: Bearing, degrees: Int) -> Bearing { (bearing + degrees).floor_mod(360) }

// Whole numbers give the same distance on any machine, so a recalled setup has the same delays.
pub fn Point.distance_to(self, other: Point) -> Micrometres {
  // This is the straight-line distance, rounded down.
  claim result * result <= squared_micrometres(self, other) < (result + 1) * (result + 1)

  across = other.x - @x
  down = other.y - @y
  ((across * across + down * down) * 100_000_000).isqrt()
}

spec fn squared_micrometres(a: Point, b: Point) -> Int {
  ((a.x - b.x) * (a.x - b.x) + (a.y - b.y) * (a.y - b.y)) * 10_000 * 10_000
}

// Returns degrees clockwise from the top of the plot, or none if the points are the same.
pub fn Point.direction_to(self, other: Point) -> F64? {
  if self == other { return none }
  F64(other.x - @x).atan2(F64(@y - other.y)).to_degrees().floor_mod(360.0)
}

// Rounds a float that can't be infinite or enormous.
pub fn nearest(value: F64) -> Int { value.round().to_int() else panic("{value} isn't finite") }
