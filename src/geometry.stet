// Places and directions on the floor, as seen from above.

// Whole centimetres. This range keeps a squared distance in micrometres inside an Int.
pub type Coordinate = Int where -100_000 <= it <= 100_000

// x runs from the left wall, and y from the top wall of the plot.
pub data Point { x: Coordinate, y: Coordinate }

// Writes centimetres as metres, such as "3.20".
pub fn metres(centimetres: Int) -> Text { "{Metres.units(centimetres)}" }

pub type Metres = Decimal(2)

expect metres(320) == "3.20" and metres(5) == "0.05"
