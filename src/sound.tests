import ./setup { Screen }

const drums = Player { name: "Drums", at: Point { x: 100, y: 100 }, loudness: 110 }

test "sound is faster in a warm room" {
  expect speed_of_sound(0) == 331_300_000
  expect speed_of_sound(20) == 343214622
  expect travel_time(3_432_140, speed_of_sound(20)) == 10
}

test "the level falls by 6 dB each time that the distance doubles" {
  expect path(drums, Point { x: 150, y: 100 }, []).level == 116.02
  expect path(drums, Point { x: 200, y: 100 }, []).level == 110
  expect path(drums, Point { x: 100, y: 300 }, []).level == 103.98
}

test "a microphone hears a player by the angle between its aim and that player" {
  from_below = path(drums, Point { x: 100, y: 200 }, [])
  expect from_below.heard_by(:cardioid, 0) == 110
  expect from_below.heard_by(:cardioid, each(90, 270)) == 103.98
  expect from_below.heard_by(:cardioid, 180) == 85
  expect from_below.off_axis(350) == 10.0
}

test "on the player's very spot, it's heard on axis as from one centimetre" {
  expect path(drums, drums.at, []).heard_by(:figure_8, each(0, 90, 200)) == 150
}

test "screens reduce the player behind them, and leave the other alone" {
  bass = Player { name: "Bass", at: Point { x: 500, y: 100 }, loudness: 100 }
  place = Point { x: 300, y: 100 }
  near = Screen { at: Point { x: 200, y: 100 }, facing: 90, width: 120, loss: 10 }
  far = Screen { ..near, at: Point { x: 150, y: 120 }, loss: 6 }
  edge_on = Screen { ..near, at: Point { x: 400, y: 100 }, facing: 0 }

  open = paths_to(Setup { players: [drums, bass] }, place)
  screened = paths_to(Setup { players: [drums, bass], screens: [near, far, edge_on] }, place)
  expect screened[0] == SoundPath { ..open[0], screen_loss: 16, level: open[0].level - 16 }
  expect screened[1] == open[1]
}
