import ./geometry { Point }
import ./setup { Length, Screen }

const drums = Player { name: "Drums", at: Point { x: 100, y: 100 }, loudness: 110 }

fn place(x: Int, y: Int, height: Int = 100) -> Position { Position { at: Point { x, y }, height } }

test "sound is faster in a warm room" {
  expect speed_of_sound(0) == 331_300_000
  expect speed_of_sound(20) == 343214622
  expect travel_time(3_432_140, speed_of_sound(20)) == 10
}

test "the level falls by 6 dB each time that the distance doubles" {
  expect path(drums, place(150, 100), []).level == 116.02
  expect path(drums, place(200, 100), []).level == 110
  expect path(drums, place(100, 300), []).level == 103.98
}

test "a microphone hears a player by the angle between its aim and that player" {
  from_below = path(drums, place(100, 200), [])
  expect from_below.heard_by(:cardioid, 0, 0) == 110
  expect from_below.heard_by(:cardioid, each(90, 270), 0) == 103.98
  expect from_below.heard_by(:cardioid, 180, 0) == 85
  expect from_below.cosine_off_axis(350, 0) == F64(10).to_radians().cos()
}

test "on the player's very spot, it's heard on axis as from one centimetre" {
  expect path(drums, drums.position(), []).heard_by(:figure_8, each(0, 90, 200), each(0, -90))
    == 150
}

test "a microphone above a player hears it by its tilt, whatever its direction" {
  overhead = path(drums, place(100, 100, 200), [])
  (tilt, level) = each((-90, "110.00"), (0, "103.98"), (90, "85.00"))
  expect "{overhead.heard_by(:cardioid, each(0, 70, 200), tilt)}" == level
}

// These are the formulas from before there were heights.
test "at one height, a level microphone hears exactly what it always did" (
  x: Length,
  y: Length,
  aim: Bearing,
) {
  (across, down) = (100 - x, 100 - y)
  apart = (F64(across).atan2(F64(-down)).to_degrees().floor_mod(360.0) - F64(aim)).abs()
  off_axis = if across == 0 and down == 0 { 0.0 } else { min(apart, 360.0 - apart) }

  found = path(drums, place(x, y), [])
  expect found.distance == ((across * across + down * down) * 100_000_000).isqrt()
  expect found.cosine_off_axis(aim, 0) == off_axis.to_radians().cos()
}

test "screens reduce the player behind them, and leave the other alone" {
  bass = Player { name: "Bass", at: Point { x: 500, y: 100 }, loudness: 100 }
  between = place(300, 100)
  near = Screen { at: Point { x: 200, y: 100 }, facing: 90, width: 120, loss: 10 }
  far = Screen { ..near, at: Point { x: 150, y: 120 }, loss: 6 }
  edge_on = Screen { ..near, at: Point { x: 400, y: 100 }, facing: 0 }

  open = paths_to(Setup { players: [drums, bass] }, between)
  screened = paths_to(Setup { players: [drums, bass], screens: [near, far, edge_on] }, between)
  expect screened[0] == SoundPath { ..open[0], screen_loss: 16, level: open[0].level - 16 }
  expect screened[1] == open[1]
}
