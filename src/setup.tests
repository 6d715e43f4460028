import ./samples { Sketch, trio }

fn problem(setup: Setup) -> Text {
  setup.check() catch refusal { return refusal.message }
  ""
}

test "the walls are part of the room" {
  room = Room { width: 400, depth: 300 }
  expect room.contains(Point { x: 0, y: 300 })
  expect not room.contains(Point { x: 401, y: 0 }) and not room.contains(Point { x: 0, y: -1 })
}

test "a sensible setup is accepted" (sketch: Sketch) { expect problem(sketch.setup()) == "" }

test "nothing stands outside the room" {
  expect problem(Setup { ..trio(), room: Room { width: 599 } }) == "Bass can't be outside the room."
  expect problem(Setup { ..trio(), room: Room { depth: 549 } })
    == "Channel 4 can't be outside the room."

  var band = trio()
  band.screens[0].at.x = each(59, 741, 100_000)
  expect problem(band) == "Screen 1 can't be outside the room."
}

test "channels and players' names are unique, and a microphone's player exists" {
  var same_channel = trio(), same_name = trio(), no_player = trio()
  same_channel.mics[3].channel = 1
  same_name.players[1].name = "Drums"
  no_player.mics[0].wanted = "Tuba"
  expect problem(same_channel) == "Two microphones can't share channel 1."
  expect problem(same_name) == "Two players can't both be called Drums."
  expect problem(no_player) == "No player is called Tuba."
}

test "a name has to be printable" {
  expect problem(Setup { title: " " }) == "The title can't be blank."
  expect problem(Setup { title: "a\x1b[2J" }) == "The title can't hold control characters."
  expect problem(Setup { title: "Café ☀" }) == ""
}

test "no name or note can hold what would garble the terminal or the plot" {
  text = each("a\x1b[2J", "two\nlines", "\u{ffff}")
  var band = trio()
  match each(0..4) {
    0 => band.notes = text
    1 => band.players[1].name = text
    2 => band.mics[1].name = text
    else => band.mics[1].notes = text
  }

  expect problem(band).ends_with("can't hold control characters.")
}

test "the floor and the ceiling are part of the room, and nothing goes beyond them" {
  (height, is_inside) = each((-1, false), (0, true), (300, true), (301, false))
  var player = trio(), mic = trio()
  (player.players[1].height, mic.mics[3].height) = (height, height)
  expect problem(player) == if is_inside { "" } else { "Bass can't be outside the room." }
  expect problem(mic) == if is_inside { "" } else { "Channel 4 can't be outside the room." }
}

test "a screen is from 1 cm tall up to the ceiling" {
  (height, message) = each(
    (0, "Screen 1 can't be less than 1 cm tall."),
    (1, ""),
    (300, ""),
    (301, "Screen 1 can't be outside the room."),
  )
  var band = trio()
  band.screens[0].height = height
  expect problem(band) == message
}
