// Setups that several modules' tests share.
import random
import ./geometry { Bearing, Point, Tilt }
import ./pattern { Pattern }
import ./setup { Celsius, Latency, Mic, Player, Room, SampleRate, Screen, Setup, WholeDecibels }

pub fn mic(channel: Int, x: Int, y: Int, aim: Bearing, wanted: Text?) -> Mic {
  Mic { channel, name: "Mic {channel}", at: Point { x, y }, aim, pattern: :cardioid, wanted }
}

// Channels 1 and 2 are on the drums, and 3 is on the singer, with the drums square to its side.
// Channel 4 is a room microphone. The screen stands between the bass and the singer.
pub fn trio() -> Setup {
  Setup {
    title: "Trio",
    room: Room { width: 800, depth: 600, temperature: 20 },
    players: [
      Player { name: "Drums", at: Point { x: 200, y: 300 }, loudness: 110 },
      Player { name: "Bass", at: Point { x: 600, y: 100 }, loudness: 100 },
      Player { name: "Voice", at: Point { x: 600, y: 320 }, loudness: 85 },
    ],
    mics: [
      mic(1, 200, 330, 0, "Drums"),
      mic(2, 200, 450, 0, "Drums"),
      mic(3, 600, 300, 180, "Voice"),
      Mic { ..mic(4, 400, 550, 0, none), pattern: :omni },
    ],
    screens: [Screen { at: Point { x: 600, y: 200 }, facing: 0, width: 120, loss: 10 }],
  }
}

// Nothing here is square, symmetrical, in order or a default, so a mix-up can't cancel out.
// Channel 2 hears the drums through its rear lobe, and screen 2 hides them from channel 12.
// The figures that tests expect of it were worked out apart from the program. It adds levels in
// hundredths of a decibel, which decides the last digit of one that's near a tie.
pub fn quartet() -> Setup {
  Setup {
    title: "Quartet",
    room: Room { width: 790, depth: 700, temperature: 31 },
    sample_rate: 44_100,
    players: [
      Player { name: "Drums", at: Point { x: 150, y: 200 }, loudness: 105 },
      Player { name: "Bass", at: Point { x: 700, y: 150 }, loudness: 100 },
      Player { name: "Horn", at: Point { x: 720, y: 560 }, loudness: 97 },
      Player { name: "Voice", at: Point { x: 430, y: 400 }, loudness: 82 },
    ],
    mics: [
      Mic { ..mic(7, 450, 385, 200, "Voice"), name: "Vocal" },
      Mic { ..mic(12, 260, 120, 234, "Drums"), name: "Kit far", pattern: :supercardioid },
      Mic { ..mic(2, 170, 240, 150, "Drums"), name: "Kit near", pattern: :figure_8, notes: "Pad" },
      Mic { ..mic(5, 690, 520, 143, "Horn"), name: "Bell", pattern: :hypercardioid },
      Mic { ..mic(9, 80, 640, 45, none), name: "Room", pattern: :omni },
    ],
    screens: [
      Screen { at: Point { x: 300, y: 310 }, facing: 125, width: 150, loss: 12 },
      Screen { at: Point { x: 205, y: 160 }, facing: 54, width: 40, loss: 3 },
    ],
  }
}

// The quartet on stands and risers, with no two heights or tilts alike.
pub fn raised_quartet() -> Setup {
  var band = quartet()
  band.room.ceiling = 345
  for at, height in [80, 45, 130, 162] { band.players[at].height = height }
  for at, (height, tilt) in [(168, -12), (215, -40), (60, -25), (122, 7), (290, -90)] {
    (band.mics[at].height, band.mics[at].tilt) = (height, tilt)
  }

  (band.screens[0].height, band.screens[1].height) = (120, 185)
  band
}

// Gives the microphones these latencies, in the list's order.
pub fn with_latencies(take band: Setup, latencies: [Latency]) -> Setup {
  for at, latency in latencies { band.mics[at].latency = latency }
  band
}

pub fn without_latencies(band: Setup) -> Setup {
  Setup { ..band, mics: band.mics.map(one => Mic { ..one, latency: 0 }) }
}

pub fn player(name: Str, loudness: WholeDecibels, x: Int, y: Int, height: Int) -> Player {
  Player { name, at: Point { x, y }, height, loudness }
}

// Drums with a close microphone, and one on a tall stand.
pub fn overhead() -> Setup {
  Setup {
    players: [player("Drums", 105, 400, 300, 80)],
    mics: [
      Mic { ..mic(1, 400, 305, 0, "Drums"), height: 80 },
      Mic { ..mic(2, 400, 320, 0, "Drums"), height: 180 },
    ],
  }
}

// Drums at this spot, with microphones straight above them that have these aims. Their channels are
// 21, 32, 43 and so on.
pub fn stack(x: Int, y: Int, aims: [Bearing]) -> Setup {
  mics = List.filled_by(aims.size, at => {
    Mic { ..mic(21 + 11 * at, x, y, aims[at], "Drums"), height: 150 + at, tilt: -90 }
  })

  Setup { players: [player("Drums", 105, x, y, 80)], mics }
}

// A singer, and a guitar amplifier that's low and behind the microphone to one side.
pub fn singer_and_amplifier() -> Setup {
  Setup {
    players: [player("Voice", 82, 400, 300, 160), player("Guitar", 98, 500, 430, 40)],
    mics: [Mic { ..mic(1, 400, 330, 0, "Voice"), height: 160 }],
  }
}

// This many things in a new room, on one spot, in a huddle or all over the floor, and often against
// a wall. Names have up to 24 columns. Some start or end with a digit, and no two labels are alike.
pub fn crowd(seed: u32, players: Size, mics: Size, screens: Size) -> Setup {
  var dice = random.new(seed), band = Setup {}
  middle = Point { x: 200 * dice.below(5), y: 150 * dice.below(5) }
  reach = [0, 2, 6, 20, 80][dice.below(5)]
  places = List.filled_by(players + mics + screens, _ => Point {
    x: (middle.x + 10 * (dice.below(2 * reach + 1) - reach)).clamp(0, 800),
    y: (middle.y + 10 * (dice.below(2 * reach + 1) - reach)).clamp(0, 600),
  })

  for index, at in places[..players] {
    letters = "w".repeat(1 + dice.below([3, 21][dice.below(2)]))
    name = ["{letters} {index}", "{index}{letters}", "w{index}{letters}"][dice.below(3)]
    band.players.push(Player { name, at, loudness: 90 })
  }

  for index, at in places[players..players + mics] {
    wanted = band.players.get(dice.below(players + 1)).map(one => copy one.name)
    channel = (index + 1) * [1, 1, 1, 1009][dice.below(4)]
    band.mics.push(mic(channel, at.x, at.y, 15 * dice.below(24), wanted))
  }

  for place in places[players + mics..] {
    at = Point { x: place.x.clamp(60, 740), y: place.y.clamp(60, 540) }
    band.screens.push(Screen { at, facing: dice.below(360), width: 120, loss: 10 })
  }

  band
}

// Places are on a coarse grid, so that things often line up or share a spot.
pub type GridLine = Int where 0 <= it <= 12
pub type ScreenWidth = Int where 1 <= it <= 200
pub type Level = Int where 0 <= it <= 6
pub data Spot { column: GridLine, row: GridLine, level: Level }

fn Spot.point(self) -> Point { Point { x: 100 + 37 * @column, y: 100 + 31 * @row } }

fn Spot.height(self) -> Int { 50 * @level }

// A valid setup, in a form that can be generated.
pub data Sketch {
  temperature: Celsius,
  sample_rate: SampleRate,
  players: List<(Spot, WholeDecibels)>,
  mics: List<(Spot, Bearing, Tilt, Pattern, Latency, u8)>,
  screens: List<(Spot, Bearing, ScreenWidth, WholeDecibels)>,
}

pub fn Sketch.setup(self) -> Setup {
  var setup = Setup { room: Room { temperature: @temperature }, sample_rate: @sample_rate }
  for at, (spot, loudness) in @players {
    setup.players.push(Player {
      name: "Player {at}",
      at: spot.point(),
      height: spot.height(),
      loudness,
    })
  }

  for at, (spot, aim, tilt, pattern, latency, choice) in @mics {
    wanted = setup.players.get(choice % (@players.size + 1)).map(player => copy player.name)

    // The channels have gaps, and aren't in the list's order.
    channel = if at % 2 == 0 { 2 * @mics.size - at } else { at }
    setup.mics.push(Mic {
      channel,
      name: "Mic",
      at: spot.point(),
      height: spot.height(),
      aim,
      tilt,
      pattern,
      latency,
      wanted,
    })
  }

  for (spot, facing, width, loss) in @screens {
    setup.screens.push(Screen {
      at: spot.point(),
      facing,
      width,
      height: max(spot.height(), 1),
      loss,
    })
  }

  setup
}
