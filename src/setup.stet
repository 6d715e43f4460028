// Everything that the engineer has placed or chosen. Levels and delays are worked out from this.
import ./geometry { Bearing, Point, Segment }
import ./pattern { Pattern }

// Centimetres. Half of a Coordinate's range, which leaves room for the ends of a screen.
pub type Length = Int where 1 <= it <= 50_000

// Whole decibels. Air can't carry a sound above 194 dB.
pub type WholeDecibels = Int where 0 <= it <= 194

pub type Celsius = Int where -50 <= it <= 60
pub type SampleRate = Int where 8_000 <= it <= 768_000
pub type Channel = Int where it >= 1

pub data Room { width: Length = 800, depth: Length = 600, temperature: Celsius = 24 }

pub fn Room.contains(self, point: Point) -> Bool {
  0 <= point.x <= @width and 0 <= point.y <= @depth
}

// `loudness` is the sound pressure level at one metre.
pub data Player { name: Text, at: Point, loudness: WholeDecibels }

// `wanted` is the name of the player that this microphone is for. A room microphone has none.
pub data Mic {
  channel: Channel,
  name: Text,
  at: Point,
  aim: Bearing,
  pattern: Pattern,
  wanted: Text? = none,
  notes: Text = "",
}

// `at` is the screen's middle, and `loss` is what it takes off the sound that crosses it.
pub data Screen { at: Point, facing: Bearing, width: Length, loss: WholeDecibels }

pub fn Screen.span(self) -> Segment { Segment.across(@at, @facing, @width) }

pub data Setup {
  title: Text = "Untitled",
  notes: Text = "",
  room: Room = Room {},
  sample_rate: SampleRate = 48_000,
  players: List<Player> = [],
  mics: List<Mic> = [],
  screens: List<Screen> = [],
}

// Returns the position in `players` of the one that this microphone is for.
pub fn Setup.wanted_by(self, mic: Mic) -> Size? {
  name = try mic.wanted
  @players.find_where(player => player.name == name)
}

pub fn Setup.mics_on(self, player: Player) -> List<Mic> {
  @mics.filter(mic => mic.wanted == some(player.name))
}

test "the walls are part of the room" {
  room = Room { width: 400, depth: 300 }
  expect room.contains(Point { x: 0, y: 300 })
  expect not room.contains(Point { x: 401, y: 0 }) and not room.contains(Point { x: 0, y: -1 })
}
