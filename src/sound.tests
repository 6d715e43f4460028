const drums = Player { name: "Drums", at: Point { x: 100, y: 100 }, loudness: 110 }

test "sound is faster in a warm room" {
  expect speed_of_sound(0) == 331_300_000
  expect speed_of_sound(20) == 343_214_000
  expect travel_time(3_432_140, speed_of_sound(20)) == 10
}

test "the level falls by 6 dB each time that the distance doubles" {
  expect path(drums, Point { x: 150, y: 100 }).level == 116.02
  expect path(drums, Point { x: 200, y: 100 }).level == 110
  expect path(drums, Point { x: 100, y: 300 }).level == 103.98
}

test "a microphone hears a player by the angle between its aim and that player" {
  from_below = path(drums, Point { x: 100, y: 200 })
  expect from_below.heard_by(:cardioid, 0) == 110
  expect from_below.heard_by(:cardioid, each(90, 270)) == 103.98
  expect from_below.heard_by(:cardioid, 180) == 85
  expect from_below.off_axis(350) == 10.0
}

test "on the player's very spot, it's heard on axis as from one centimetre" {
  expect path(drums, drums.at).heard_by(:figure_8, each(0, 90, 200)) == 150
}
