// Everything that the engineer has placed or chosen. Levels and delays are worked out from this.
import json { Json }
import ./geometry { Bearing, Height, Point, Position, Segment, Tilt }
import ./pattern { Pattern }

// Centimetres. Half of a Coordinate's range, which leaves room for the ends of a screen.
pub type Length = Int where 1 <= it <= 50_000

// Centimetres.
pub type Ceiling = Int where 100 <= it <= 50_000

// Whole decibels. Air can't carry a sound above 194 dB.
pub type WholeDecibels = Int where 0 <= it <= 194

pub type Celsius = Int where -50 <= it <= 60
pub type SampleRate = Int where 8_000 <= it <= 768_000
pub type Channel = Int where it >= 1

// How many samples late a channel reaches the recorder, as through a converter or a radio link.
pub type Latency = Int where 0 <= it <= 9_999

// The defaults in this file are for reading saved setups. New things don't use them, and get their
// figures from placing.stet. Changing a default would change old setups, so stet refuses that.
// - A file from before heights gets the ceiling, each height and the tilt, and one from before
//   latencies gets the latency.
// - Any file may leave out the title, the notes and a microphone's `wanted`.
// - No file gets the rest, since setup_file refuses one that lacks them. They're here only because
//   a saved type can't lose a default.
const assumed_ceiling = 300
const assumed_height = 100

pub data Room {
  width: Length = 800,
  depth: Length = 600,
  ceiling: Ceiling = assumed_ceiling,
  temperature: Celsius = 24,
}

pub fn Room.contains(self, point: Point) -> Bool {
  0 <= point.x <= @width and 0 <= point.y <= @depth
}

// `loudness` is the sound pressure level at one metre.
pub data Player { name: Text, at: Point, height: Height = assumed_height, loudness: WholeDecibels }

pub fn Player.position(self) -> Position { Position { at: @at, height: @height } }

// `wanted` is the name of the player that this microphone is for. A room microphone has none.
pub data Mic {
  channel: Channel,
  name: Text,
  at: Point,
  height: Height = assumed_height,
  aim: Bearing,
  tilt: Tilt = 0,
  pattern: Pattern,
  latency: Latency = 0,
  wanted: Text? = none,
  notes: Text = "",
}

pub fn Mic.position(self) -> Position { Position { at: @at, height: @height } }

// `at` is the screen's middle, and `loss` is what it takes off the sound that crosses it. It stands
// on the floor, and `height` is its top.
pub data Screen {
  at: Point,
  facing: Bearing,
  width: Length,
  height: Height = assumed_ceiling,
  loss: WholeDecibels,
}

pub fn Screen.span(self) -> Segment { Segment.across(@at, @facing, @width) }

pub data Setup {
  title: Text = "Untitled",
  notes: Text = "",
  room: Room = Room {},
  sample_rate: SampleRate = 48_000,
  players: List<Player> = [],
  mics: List<Mic> = [],
  screens: List<Screen> = [],
}

pub Setup is Json { is_saved = true }

// Returns the position in `players` of the one that this microphone is for.
pub fn Setup.wanted_by(self, mic: Mic) -> Size? {
  claim (result is none) == @players.all(player => mic.wanted != some(player.name))
  claim if result is some(index) {
    index < @players.size and mic.wanted == some(@players[index].name)
  }

  name = try mic.wanted
  @players.find_where(player => player.name == name)
}

pub fn Setup.mics_on(self, player: Player) -> List<Mic> {
  @mics.filter(mic => mic.wanted == some(player.name))
}

// Returns whether a player and a microphone are both at this place, as seen from above.
pub fn Setup.has_mic_over_player(self, place: Point) -> Bool {
  @players.any(player => player.at == place) and @mics.any(mic => mic.at == place)
}

pub fn Setup.mics_by_channel(self) -> List<Mic> { @mics.sorted_by(mic => mic.channel) }

// One thing on the floor, by its position in the setup's list of that kind.
pub type Item = player(Size) | mic(Size) | screen(Size)

// Returns the players, the microphones by channel, and then the screens.
pub fn Setup.items(self) -> List<Item> {
  mics = List.filled_by(@mics.size, index => Size(index)).sorted_by(index => @mics[index].channel)
  List.filled_by(@players.size, index => Item.player(index))
    + mics.map(index => Item.mic(index))
    + List.filled_by(@screens.size, index => Item.screen(index))
}

pub fn Setup.place_of(self, item: Item) -> Point {
  match item {
    :player(index) => @players[index].at
    :mic(index) => @mics[index].at
    :screen(index) => @screens[index].at
  }
}

// Why a change or a file was refused, in words for the engineer.
pub data Refusal { message: Text }

pub fn refused(take message: Text) -> Refusal { Refusal { message } }

// Nothing is outside the room, no channel or player's name is shared, and no microphone is on a
// player who isn't there.
pub spec fn makes_sense(setup: Setup) -> Bool {
  every player in setup.players { is_inside(setup.room, player.at, player.height) }
    and every mic in setup.mics { is_inside(setup.room, mic.at, mic.height) }
    and every screen in setup.screens { stands_inside(setup.room, screen) }
    and every i, mic in setup.mics {
      every j in 0..i { setup.mics[j].channel != mic.channel }
    }
    and every i, player in setup.players {
      every j in 0..i { setup.players[j].name != player.name }
    }
    and every mic in setup.mics {
      mic.wanted is none or any player in setup.players { mic.wanted == some(player.name) }
    }
}

spec fn is_inside(room: Room, point: Point, height: Height) -> Bool {
  0 <= point.x <= room.width and 0 <= point.y <= room.depth and 0 <= height <= room.ceiling
}

spec fn stands_inside(room: Room, screen: Screen) -> Bool {
  screen.height >= 1
    and is_inside(room, screen.at, screen.height)
    and screen.span() returns _
    and is_inside(room, screen.span().from, screen.height)
    and is_inside(room, screen.span().to, screen.height)
}

// Every change, and every file that's read, goes through this. It also refuses text that's blank or
// can't be printed.
pub fn Setup.check(self) {
  claim if succeeds { makes_sense(self) }

  check_name(@title, "The title")
  check_printable(@notes, "The notes")

  var names = Set<Text>()
  for done, player in @players {
    invariant every other in @players[..done] {
      is_inside(@room, other.at, other.height) and names.has(other.name)
    }

    invariant every name in names {
      any other in @players { other.name == name }
    }

    invariant every i in 0..done {
      every j in 0..i { @players[j].name != @players[i].name }
    }

    check_name(player.name, "A player's name")
    if names.has(player.name) {
      fail refused("Two players can't both be called {player.name}.")
    }

    names.add(player.name)
    @room.check_contains(player.at, player.height, player.name)
  }

  var channels = Set<Channel>()
  for done, mic in @mics {
    invariant every other in @mics[..done] {
      is_inside(@room, other.at, other.height) and channels.has(other.channel)
    }

    invariant every other in @mics[..done] {
      if other.wanted is some(name) { names.has(name) }
    }

    invariant every i in 0..done {
      every j in 0..i { @mics[j].channel != @mics[i].channel }
    }

    check_name(mic.name, "A microphone's name")
    check_printable(mic.notes, "The notes")
    if channels.has(mic.channel) {
      fail refused("Two microphones can't share channel {mic.channel}.")
    }

    channels.add(mic.channel)
    if mic.wanted is some(name) and not names.has(name) {
      fail refused("No player is called {name}.")
    }

    @room.check_contains(mic.at, mic.height, "Channel {mic.channel}")
  }

  for index, screen in @screens {
    invariant every other in @screens[..index] { stands_inside(@room, other) }

    name = "Screen {index + 1}"
    if screen.height < 1 { fail refused("{name} can't be less than 1 cm tall.") }

    // The middle comes first, since the ends of a screen that's far outside may not be Points.
    @room.check_contains(screen.at, screen.height, name)
    @room.check_contains(screen.span().from, screen.height, name)
    @room.check_contains(screen.span().to, screen.height, name)
  }
}

fn Room.check_contains(self, point: Point, height: Height, name: Str) {
  if not (@contains(point) and 0 <= height <= @ceiling) {
    fail refused("{name} can't be outside the room.")
  }
}

fn check_name(name: Str, what: Str) {
  if name.is_blank() { fail refused("{what} can't be blank.") }
  check_printable(name, what)
}

// The last two aren't allowed in an SVG file.
fn check_printable(text: Str, what: Str) {
  if text.chars.any(char => char.is_unsafe_to_print() or char is '\u{fffe}' | '\u{ffff}') {
    fail refused("{what} can't hold control characters.")
  }
}
