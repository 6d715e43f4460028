// Begins a new room, and adds players, microphones and screens, each at a sensible first place.
// Every figure is given here, since the defaults in setup.stet are for reading old files.
import ./geometry { Bearing, Point, Position, nearest }
import ./leaks { hear }
import ./setup { Channel, Item, Length, Mic, Player, Room, Screen, Setup, WholeDecibels }

// Typical levels at one metre, to start from.
pub table Instrument | key: Char | label: Str   | loudness: WholeDecibels {
  drums              | 'd'       | "Drums"      | 105
  percussion         | 'c'       | "Percussion" | 92
  bass_amp           | 'b'       | "Bass"       | 100
  guitar_amp         | 'g'       | "Guitar"     | 98
  acoustic_guitar    | 'a'       | "Acoustic"   | 78
  organ              | 'o'       | "Organ"      | 95
  piano              | 'p'       | "Piano"      | 88
  horn               | 'h'       | "Horn"       | 97
  melodica           | 'm'       | "Melodica"   | 84
  voice              | 'v'       | "Voice"      | 82
}

const first_height = 100  // for a player or a room microphone
const mic_spacing = 30
const screen_width = 120
const screen_height = 200
const screen_loss = 10

pub fn new_setup() -> Setup {
  room = Room { width: 800, depth: 600, ceiling: 300, temperature: 24 }
  Setup { title: "Untitled", room, sample_rate: 48_000 }
}

pub fn add_player(edit setup: Setup, instrument: Instrument) -> Item {
  name = unused_name(instrument.label, setup.players.map(player => copy player.name))
  at = open_floor(setup)
  setup.players.push(Player { name, at, height: first_height, loudness: instrument.loudness })
  :player(setup.players.size - 1)
}

// Puts a microphone on the selected player, or on the selected microphone's. With neither, it's a
// room microphone.
pub fn add_mic(edit setup: Setup, selected: Item?) -> Item {
  wanted: Size? = match selected {
    some(:player(index)) => index
    some(:mic(index)) => setup.wanted_by(setup.mics[index])
    some(:screen(_)) | none => none
  }

  channel = unused_channel(setup)
  names = setup.mics.map(mic => copy mic.name)
  mic = if wanted is some(index) {
    player = setup.players[index]
    at = in_front_of(setup.room, player.at, mic_spacing * (setup.mics_on(player).size + 1))
    name = unused_name(player.name, names)
    (height, aim) = (player.height, facing(at, player.at))
    Mic {
      channel,
      name,
      at,
      height,
      aim,
      tilt: 0,
      pattern: :cardioid,
      latency: 0,
      wanted: player.name,
    }
  } else {
    (name, at) = (unused_name("Room", names), open_floor(setup))
    Mic { channel, name, at, height: first_height, aim: 0, tilt: 0, pattern: :omni, latency: 0 }
  }

  setup.mics.push(mic)
  :mic(setup.mics.size - 1)
}

// Puts a screen across the selected microphone's worst leak, or else on open floor.
pub fn add_screen(edit setup: Setup, selected: Item?) -> Item {
  in_the_way = if selected is some(:mic(index)) {
    across_worst_leak(setup, setup.mics[index])
  } else {
    none
  }

  at = open_floor(setup)
  width = min(screen_width, max(1, 2 * min(at.x, setup.room.width - at.x)))
  setup.screens.push(in_the_way else new_screen(setup.room, at, 0, width))
  :screen(setup.screens.size - 1)
}

fn new_screen(room: Room, at: Point, direction: Bearing, width: Length) -> Screen {
  height = min(screen_height, room.ceiling)
  Screen { at, facing: direction, width, height, loss: screen_loss }
}

// Returns none if there's no leak, or if the screen wouldn't fit.
fn across_worst_leak(setup: Setup, mic: Mic) -> Screen? {
  source = setup.players[(try hear(setup, mic).leaks.first()).player].at
  at = Point { x: (source.x + mic.at.x) / 2, y: (source.y + mic.at.y) / 2 }
  screen = new_screen(setup.room, at, facing(at, source), screen_width)
  span = screen.span()
  if setup.room.contains(span.from) and setup.room.contains(span.to) { screen } else { none }
}

pub fn facing(from: Point, to: Point) -> Bearing {
  direction = from.direction_to(to) else return 0
  nearest(direction) % 360
}

// Goes this far down the plot, or up it from the lower half, and stops at the wall.
fn in_front_of(room: Room, place: Point, distance: Int) -> Point {
  y = if place.y <= room.depth / 2 { place.y + distance } else { place.y - distance }
  Point { x: place.x, y: y.clamp(0, room.depth) }
}

// Returns the spot on a coarse grid that's farthest from everything as seen from above, or the
// middle of an empty room.
fn open_floor(setup: Setup) -> Point {
  taken = setup.items().map(item => Position { at: setup.place_of(item), height: 0 })
  var spots = List<Point>()
  for row in [4, 2, 6] {
    for column in [4, 2, 6, 3, 5] {
      spots.push(Point { x: setup.room.width * column / 8, y: setup.room.depth * row / 8 })
    }
  }

  clearest = spots.max_by(at => {
    taken.map(place => place.distance_to(Position { at, height: 0 })).min() else 0
  })

  clearest else panic("the grid has spots")
}

fn unused_name(base: Str, names: [Text]) -> Text {
  var name: Text = base, number = 1
  while names.has(name) {
    number += 1
    name = "{base} {number}"
  }

  name
}

fn unused_channel(setup: Setup) -> Channel {
  var channel = 1
  while setup.mics.any(mic => mic.channel == channel) { channel += 1 }
  channel
}
