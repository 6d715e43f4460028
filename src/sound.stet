// The direct sound from each player to a place in the room: how loud it is, and how long it takes.
import ./geometry { Bearing, Direction, Height, Micrometres, Position, Ray, Segment, Tilt }
import ./pattern { Decibels, Pattern, decibels }
import ./setup { Celsius, Player, Setup, WholeDecibels }

// Micrometres per second.
pub type Speed = Int where 290_000_000 <= it <= 370_000_000

pub type Milliseconds = Decimal(2)

// This is 331.3 m/s at freezing, and goes with the square root of the absolute temperature.
pub fn speed_of_sound(temperature: Celsius) -> Speed {
  // It's right to two micrometres a second. Freezing is 273.15 kelvin.
  spec exact = 331_300_000 * 331_300_000 * (27_315 + 100 * temperature)
  claim (result - 2) * (result - 2) * 27_315 < exact < (result + 2) * (result + 2) * 27_315

  squared = 331_300_000 * 331_300_000
  (squared + squared / 27_315 * 100 * temperature).isqrt()
}

pub fn travel_time(micrometres: Int, speed: Speed) -> Milliseconds {
  Milliseconds.from_ratio(micrometres * 1000, speed, :half_up) else panic("a room is too large")
}

// The way from one player to one place. It doesn't depend on how a microphone there is aimed.
pub data SoundPath {
  distance: Micrometres,
  // Where the player is, as seen from that place. It's none on the player's very spot.
  direction: Direction?,
  // What the screens on the way take off, in whole decibels.
  screen_loss: Int,
  // The sound pressure level there, after those screens.
  level: Decibels,
}

// Sound spreads from a point, so it would be infinitely loud on the player's very spot.
const closest_distance = 10_000

fn level_in_the_open(player: Player, place: Position) -> Decibels {
  distance = max(player.position().distance_to(place), closest_distance)
  decibels(F64(player.loudness) - 20.0 * (F64(distance) / 1e6).log10())
}

// A screen with its ends worked out, which is done once for all the paths to a place.
data Barrier { span: Segment, top: Height, loss: WholeDecibels }

fn Barrier.loss_on(self, line: Ray) -> WholeDecibels {
  if line.goes_through(@span, @top) { @loss } else { 0 }
}

fn path(player: Player, place: Position, barriers: [Barrier]) -> SoundPath {
  spec line = Ray { from: player.position(), to: place }
  spec open = level_in_the_open(player, place)

  // The level falls by the loss of each screen that the path goes through, and by nothing else.
  claim result.level.units
    == open.units
      - 100 * barriers.sum(barrier => if line.goes_through(barrier.span, barrier.top) {
        barrier.loss
      } else {
        0
      })

  // Screens that are out of the way change nothing, and no screen makes a sound louder.
  claim if barriers.all(barrier => not line.goes_through(barrier.span, barrier.top)) {
    result.level == open
  }

  claim result.level <= open

  screen_loss = barriers.sum(barrier => barrier.loss_on(Ray { from: player.position(), to: place }))
  SoundPath {
    distance: player.position().distance_to(place),
    direction: place.direction_to(player.position()),
    screen_loss,
    level: level_in_the_open(player, place) - Decibels(screen_loss),
  }
}

pub fn paths_to(setup: Setup, place: Position) -> List<SoundPath> {
  // Every player has a path, in their order, and it takes account of every screen.
  claim result.size == setup.players.size
  claim every index, player in setup.players {
    line = Ray { from: player.position(), to: place }
    loss = setup.screens.sum(screen => if line.goes_through(screen.span(), screen.height) {
      screen.loss
    } else {
      0
    })

    result[index].screen_loss == loss
      and result[index].level.units == level_in_the_open(player, place).units - 100 * loss
  }

  // Its length and direction are that player's own.
  claim every index, player in setup.players {
    result[index].distance == player.position().distance_to(place)
      and identical(result[index].direction, place.direction_to(player.position()))
  }

  barriers = setup.screens.map(screen => Barrier {
    span: screen.span(),
    top: screen.height,
    loss: screen.loss,
  })

  setup.players.map(player => path(player, place, barriers))
}

// Returns the cosine of the angle between a microphone's axis and the player, which is 1 on axis.
pub fn SoundPath.cosine_off_axis(self, aim: Bearing, tilt: Tilt) -> F64 {
  direction = @direction else return 1.0
  direction.cosine_to(aim, tilt)
}

pub fn SoundPath.heard_by(self, pattern: Pattern, aim: Bearing, tilt: Tilt) -> Decibels {
  @level + pattern.gain(@cosine_off_axis(aim, tilt))
}
