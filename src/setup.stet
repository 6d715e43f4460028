// Everything that the engineer has placed or chosen. Levels and delays are worked out from this.
import ./geometry { Point }

// Centimetres. Half of a Coordinate's range, which leaves room for the ends of a screen.
pub type Length = Int where 1 <= it <= 50_000

// Whole decibels. Air can't carry a sound above 194 dB.
pub type WholeDecibels = Int where 0 <= it <= 194

pub data Room { width: Length = 800, depth: Length = 600 }

pub fn Room.contains(self, point: Point) -> Bool {
  0 <= point.x <= @width and 0 <= point.y <= @depth
}

// `loudness` is the sound pressure level at one metre.
pub data Player { name: Text, at: Point, loudness: WholeDecibels }

pub data Setup { title: Text = "Untitled", room: Room = Room {}, players: List<Player> = [] }

test "the walls are part of the room" {
  room = Room { width: 400, depth: 300 }
  expect room.contains(Point { x: 0, y: 300 })
  expect not room.contains(Point { x: 401, y: 0 }) and not room.contains(Point { x: 0, y: -1 })
}
