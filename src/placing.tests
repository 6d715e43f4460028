import ./samples { quartet, raised_quartet, trio }

test "a new room is 8 by 6 m and 3 m high, at 24 °C and 48 kHz, with nothing in it" {
  new = new_setup()
  expect new.room == Room { width: 800, depth: 600, ceiling: 300, temperature: 24 }
  expect new.sample_rate == 48_000 and new.title == "Untitled" and new.notes == ""
  expect new.items().is_empty()
}

test "players get their own names and their own floor" {
  var band = Setup {}
  expect add_player(edit band, :horn) == :player(0)
  expect add_player(edit band, :horn) == :player(1)
  expect band.players == [
    Player { name: "Horn", at: Point { x: 400, y: 300 }, loudness: 97 },
    Player { name: "Horn 2", at: Point { x: 200, y: 150 }, loudness: 97 },
  ]
}

test "a new microphone faces the selected player, on the lowest free channel" {
  var band = trio()
  band.mics.remove(1)
  expect add_mic(edit band, :player(1)) == :mic(3)
  at = Point { x: 600, y: 130 }
  expect band.mics[3]
    == Mic { channel: 2, name: "Bass", at, aim: 0, pattern: :cardioid, wanted: "Bass" }

  _ = add_mic(edit band, :mic(3))
  expect band.mics[4]
    == Mic { ..band.mics[3], channel: 5, name: "Bass 2", at: Point { x: 600, y: 160 } }
}

test "with no player selected, it's a room microphone" {
  var band = trio()
  _ = add_mic(edit band, none)
  expect band.mics[4].wanted is none and band.mics[4].name == "Room"
}

test "a new screen stands across the selected microphone's worst leak" {
  var band = trio()
  _ = add_screen(edit band, :mic(2))
  expect hear(band, band.mics[2]).leaks[0].level == hear(trio(), band.mics[2]).leaks[0].level - 10
}

test "whatever is added fits in the room, however small that is" (
  room: Room,
  instrument: Instrument,
) {
  var band = Setup { room }
  for _ in 0..3 {
    player = add_player(edit band, instrument)
    mic = add_mic(edit band, player)
    _ = add_screen(edit band, mic)
    _ = add_screen(edit band, none)
  }

  band.check()
}

test "a screen fits in the smallest room" {
  var band = Setup { room: Room { width: 1, depth: 1 } }
  _ = add_screen(edit band, none)
  band.check()
}

test "a new screen is square to a leak that comes at a slant" {
  var band = quartet()
  _ = add_screen(edit band, :mic(0))
  expect band.screens[2]
    == Screen { at: Point { x: 585, y: 472 }, facing: 123, width: 120, height: 200, loss: 10 }
}

test "a new microphone is level at its player's height, and anything else new is at 1 m" {
  var band = raised_quartet()
  for selected in [some(Item.player(2)), some(:mic(1)), none] { _ = add_mic(edit band, selected) }
  expect band.mics[5..].map(mic => (mic.height, mic.tilt)) == [(130, 0), (80, 0), (100, 0)]
  _ = add_player(edit band, :organ)
  expect band.players[4].height == 100
}

test "a new screen is 2 m tall, or reaches a lower ceiling" {
  (ceiling, height) = each((300, 200), (200, 200), (150, 150))
  var band = Setup { ..trio(), room: Room { ceiling }, screens: [] }
  _ = add_screen(edit band, each(some(Item.mic(2)), none))
  expect band.screens[0].height == height
}
