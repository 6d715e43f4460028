// The direct sound from each player to a place in the room: how loud it is, and how long it takes.
import ./geometry { Bearing, Micrometres, Point }
import ./pattern { Decibels, Pattern, decibels }
import ./setup { Celsius, Player, Setup }

// Micrometres per second.
pub type Speed = Int where 290_000_000 <= it <= 370_000_000

pub type Milliseconds = Decimal(2)

// This is 331.3 m/s at freezing, and goes with the square root of the absolute temperature.
pub fn speed_of_sound(temperature: Celsius) -> Speed {
  (331_300 * 331_300 * (27_315 + 100 * temperature) / 27_315).isqrt() * 1000
}

pub fn travel_time(micrometres: Int, speed: Speed) -> Milliseconds {
  Milliseconds.from_ratio(micrometres * 1000, speed, :half_up) else panic("a room is too large")
}

// The way from one player to one place. It doesn't depend on how a microphone there is aimed.
pub data SoundPath {
  distance: Micrometres,
  // Where the player is, as seen from that place. It's none on the player's very spot.
  direction: F64?,
  // The sound pressure level there.
  level: Decibels,
}

// Sound spreads from a point, so it would be infinitely loud on the player's very spot.
const closest_distance = 10_000

fn level_in_the_open(player: Player, place: Point) -> Decibels {
  distance = max(player.at.distance_to(place), closest_distance)
  decibels(F64(player.loudness) - 20.0 * (F64(distance) / 1e6).log10())
}

fn path(player: Player, place: Point) -> SoundPath {
  SoundPath {
    distance: player.at.distance_to(place),
    direction: place.direction_to(player.at),
    level: level_in_the_open(player, place),
  }
}

// Returns a path for each player, in their order.
pub fn paths_to(setup: Setup, place: Point) -> List<SoundPath> {
  setup.players.map(player => path(player, place))
}

// Returns the angle between a microphone's aim and the player, from 0 to 180 degrees.
pub fn SoundPath.off_axis(self, aim: Bearing) -> F64 {
  direction = @direction else return 0.0
  apart = (direction - F64(aim)).abs()
  min(apart, 360.0 - apart)
}

pub fn SoundPath.heard_by(self, pattern: Pattern, aim: Bearing) -> Decibels {
  @level + pattern.gain(@off_axis(aim))
}
