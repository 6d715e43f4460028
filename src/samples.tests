// Setups that several modules' tests share.
import ./geometry { Bearing, Point }
import ./pattern { Pattern }
import ./setup { Celsius, Mic, Player, Room, Screen, Setup, WholeDecibels }

pub fn mic(channel: Int, x: Int, y: Int, aim: Bearing, wanted: Text?) -> Mic {
  Mic { channel, name: "Mic {channel}", at: Point { x, y }, aim, pattern: :cardioid, wanted }
}

// Channels 1 and 2 are on the drums, and 3 is on the singer, with the drums square to its side.
// Channel 4 is a room microphone. The screen stands between the bass and the singer.
pub fn trio() -> Setup {
  Setup {
    title: "Trio",
    room: Room { width: 800, depth: 600, temperature: 20 },
    players: [
      Player { name: "Drums", at: Point { x: 200, y: 300 }, loudness: 110 },
      Player { name: "Bass", at: Point { x: 600, y: 100 }, loudness: 100 },
      Player { name: "Voice", at: Point { x: 600, y: 320 }, loudness: 85 },
    ],
    mics: [
      mic(1, 200, 330, 0, "Drums"),
      mic(2, 200, 450, 0, "Drums"),
      mic(3, 600, 300, 180, "Voice"),
      Mic { ..mic(4, 400, 550, 0, none), pattern: :omni },
    ],
    screens: [Screen { at: Point { x: 600, y: 200 }, facing: 0, width: 120, loss: 10 }],
  }
}

// Places are on a coarse grid, so that things often line up or share a spot.
pub type GridLine = Int where 0 <= it <= 12
pub type ScreenWidth = Int where 1 <= it <= 200
pub data Spot { column: GridLine, row: GridLine }

fn Spot.point(self) -> Point { Point { x: 100 + 37 * @column, y: 100 + 31 * @row } }

// A valid setup, in a form that can be generated.
pub data Sketch {
  temperature: Celsius,
  players: List<(Spot, WholeDecibels)>,
  mics: List<(Spot, Bearing, Pattern, u8)>,
  screens: List<(Spot, Bearing, ScreenWidth, WholeDecibels)>,
}

pub fn Sketch.setup(self) -> Setup {
  var setup = Setup { room: Room { temperature: @temperature } }
  for at, (spot, loudness) in @players {
    setup.players.push(Player { name: "Player {at}", at: spot.point(), loudness })
  }

  for at, (spot, aim, pattern, choice) in @mics {
    wanted = setup.players.get(choice % (@players.size + 1)).map(player => copy player.name)
    setup.mics.push(Mic { channel: at + 1, name: "Mic", at: spot.point(), aim, pattern, wanted })
  }

  for (spot, facing, width, loss) in @screens {
    setup.screens.push(Screen { at: spot.point(), facing, width, loss })
  }

  setup
}
