import ./samples { Sketch, trio }

// Returns the trio after these fields are typed over.
fn filled(item: Item?, typed: [(Field, Str)]) -> Setup {
  var band = trio(), form = Form.new(trio(), item)
  for (field, text) in typed {
    edit entry = form.entries.first_where(one => one.field == field) else panic("no such field")
    entry.text = text
  }

  form.fill_in(edit band)
  band
}

test "a form that's left alone changes nothing" (sketch: Sketch) {
  band = sketch.setup()
  var draft = copy band
  Form.new(band, none).fill_in(edit draft)
  for item in band.items() { Form.new(band, item).fill_in(edit draft) }
  expect draft == band
}

test "a renamed player keeps its microphones" {
  band = filled(:player(0), [(:name, " Kit "), (:x, "2.5"), (:y, "3"), (:loudness, "99")])
  expect band.players[0] == Player { name: "Kit", at: Point { x: 250, y: 300 }, loudness: 99 }
  expect band.mics.map(mic => copy mic.wanted) == ["Kit", "Kit", "Voice", none]
}

test "the room's form sets what the delays depend on" {
  band = filled(none, [(:width, "9.75"), (:temperature, "31"), (:sample_rate, "44100")])
  expect band == Setup { ..trio(), room: Room { width: 975, temperature: 31 }, sample_rate: 44_100 }
}

test "a number that's malformed or out of range is refused, by its field" {
  expect filled(:screen(0), [(:width, each("", "wide", "0", "1.234", "500.01"))]) fails Refusal {
    message: "Width: give metres from 0.01 to 500.",
  }

  expect filled(:mic(0), [(:aim, each("360", "-1", "4.5"))]) fails Refusal { .. }
  expect filled(:mic(0), [(:channel, each("0", "99999999999999999999"))]) fails Refusal { .. }
  expect filled(:mic(0), [(:x, "1e9")]) fails Refusal { .. }
}

test "every field that's typed over reaches the setup, and nothing else changes" {
  var expected = trio()
  (expected.title, expected.notes, expected.room.depth) = ("Tuesday", "Fans off", 650)
  expect filled(none, [(:name, "Tuesday"), (:notes, "Fans off"), (:depth, "6.5")]) == expected

  expected = trio()
  (expected.mics[1].name, expected.mics[1].notes, expected.mics[1].channel) = ("Tom", "Pad", 17)
  (expected.mics[1].aim, expected.mics[1].at) = (275, Point { x: 123, y: 456 })
  expect expected == filled(:mic(1), [
    (:name, "Tom"),
    (:notes, "Pad"),
    (:channel, "17"),
    (:aim, "275"),
    (:x, "1.23"),
    (:y, "4.56"),
  ])

  expected = trio()
  expected.screens[0] = Screen { at: Point { x: 123, y: 456 }, facing: 275, width: 85, loss: 7 }
  expect expected == filled(:screen(0), [
    (:width, "0.85"),
    (:loss, "7"),
    (:aim, "275"),
    (:x, "1.23"),
    (:y, "4.56"),
  ])
}

test "a value just outside its range is refused, and its field is named" {
  cases: List<(Item?, Field, Str)> = [
    (none, :sample_rate, "7999"),
    (none, :sample_rate, "768001"),
    (none, :temperature, "-51"),
    (none, :temperature, "61"),
    (:player(0), :loudness, "195"),
    (:screen(0), :loss, "-1"),
    (:mic(0), :y, "1000.01"),
    (none, :ceiling, "0.99"),
    (none, :ceiling, "500.01"),
    (:mic(0), :tilt, "91"),
    (:mic(0), :tilt, "-91"),
    (:mic(0), :tilt, "4.5"),
    (:player(0), :height, "1000.01"),
    (:screen(0), :height, "1.234"),
  ]
  for (item, field, text) in cases {
    _ = filled(item, [(field, text)]) catch refusal {
      expect refusal.message.starts_with("{field.label}: give")
      continue
    }

    panic("{text} was accepted")
  }
}

test "the forms take the ceiling, each height and the tilt" {
  var room = trio(), player = trio(), mic = trio(), screen = trio()
  room.room.ceiling = 425
  player.players[1].height = 40
  (mic.mics[1].height, mic.mics[1].tilt) = (180, -90)
  screen.screens[0].height = 69
  expect filled(none, [(:ceiling, "4.25")]) == room
  expect filled(:player(1), [(:height, "0.4")]) == player
  expect filled(:mic(1), [(:height, "1.80"), (:tilt, "-90")]) == mic
  expect filled(:screen(0), [(:height, "0.69")]) == screen
}
