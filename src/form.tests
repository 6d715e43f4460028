import ./samples { Sketch, trio }

// Returns the trio after these fields are typed over.
fn filled(item: Item?, typed: [(Field, Str)]) -> Setup {
  var band = trio(), form = Form.new(trio(), item)
  for (field, text) in typed {
    edit entry = form.entries.first_where(one => one.field == field) else panic("no such field")
    entry.text = text
  }

  form.fill_in(edit band)
  band
}

test "a form that's left alone changes nothing" (sketch: Sketch) {
  band = sketch.setup()
  var draft = copy band
  Form.new(band, none).fill_in(edit draft)
  for item in band.items() { Form.new(band, item).fill_in(edit draft) }
  expect draft == band
}

test "a renamed player keeps its microphones" {
  band = filled(:player(0), [(:name, " Kit "), (:x, "2.5"), (:y, "3"), (:loudness, "99")])
  expect band.players[0] == Player { name: "Kit", at: Point { x: 250, y: 300 }, loudness: 99 }
  expect band.mics.map(mic => copy mic.wanted) == ["Kit", "Kit", "Voice", none]
}

test "the room's form sets what the delays depend on" {
  band = filled(none, [(:width, "9.75"), (:temperature, "31"), (:sample_rate, "44100")])
  expect band == Setup { ..trio(), room: Room { width: 975, temperature: 31 }, sample_rate: 44_100 }
}

test "a number that's malformed or out of range is refused, by its field" {
  expect filled(:screen(0), [(:width, each("", "wide", "0", "1.234", "500.01"))]) fails Refusal {
    message: "Width: give metres from 0.01 to 500.",
  }

  expect filled(:mic(0), [(:aim, each("360", "-1", "4.5"))]) fails Refusal { .. }
  expect filled(:mic(0), [(:channel, each("0", "99999999999999999999"))]) fails Refusal { .. }
  expect filled(:mic(0), [(:x, "1e9")]) fails Refusal { .. }
}
