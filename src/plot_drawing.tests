import ./geometry { Bearing, Tilt }
import ./model
import ./pattern { Pattern }
import ./plot_reader { attribute, elements, figure, labels, position }
import ./plot_sheet { encode }
import ./samples { Sketch, mic, quartet, trio }

// What a protractor would show, in degrees clockwise from the top of the page.
fn protractor(from: (F64, F64), to: (F64, F64)) -> F64 {
  (to.0 - from.0).atan2(from.1 - to.1).to_degrees()
}

// Returns the corners of the pattern of a microphone that's alone in a new room.
fn outline_of(drawn: Mic) -> List<(F64, F64)> {
  [outline] = elements(encode(Setup { mics: [drawn] }), "<polygon") else panic("there's one")
  attribute(outline, "points").words().map(corner => {
    [x, y] = corner.split(',').map(part => figure(part)) else panic("{corner} isn't a place")
    (x, y)
  })
}

// How far a corner is from a microphone at 500 across and 450 down, as a share of its full reach.
fn reach_of(corner: (F64, F64)) -> F64 { (corner.0 - 500.0).hypot(corner.1 - 450.0) / 26.0 }

test "things are drawn to scale" {
  // The room's 8 m take up 880 units, from 60 across and 120 down.
  page = encode(trio())
  expect page.contains(`<circle cx="280.0" cy="450.0" r="8"`)          // the drums
  expect page.contains(`x1="720.0" y1="450.0" x2="720.0" y2="466.0"`)  // channel 3, facing down
  expect page.contains(`x1="654.0" y1="340.0" x2="786.0" y2="340.0"`)  // the screen
}

test "every player and microphone is on the page" (sketch: Sketch) {
  band = sketch.setup()
  expect encode(band).count("<circle") == band.players.size + band.mics.size
}

test "each thing is drawn in its place, with its own label beside it" {
  // This room is drawn at 760 units to its 7 m.
  page = encode(quartet())
  expect elements(page, `r="8"`).map(disc => position(disc, "cx", "cy"))
    == [(222.9, 337.1), (820.0, 282.9), (841.7, 728.0), (526.9, 554.3)]
  expect labels(page, "player")[..4] == [
    ("Drums", (222.9, 320.1)),
    ("Bass", (820.0, 265.9)),
    ("Horn", (841.7, 755.0)),
    ("Voice", (526.9, 581.3)),
  ]

  expect elements(page, `r="4"`).map(disc => position(disc, "cx", "cy"))
    == [(548.6, 538.0), (342.3, 250.3), (244.6, 380.6), (809.1, 684.6), (146.9, 814.9)]
  expect labels(page, "mic")[..5] == [
    ("7", (553.7, 528.9)),
    ("12", (354.4, 246.5)),
    ("2", (237.1, 372.6)),
    ("5", (800.1, 677.6)),
    ("9", (136.3, 830.5)),
  ]

  screens = elements(page, `stroke="#a855f7"`)
  expect screens.map(line => (position(line, "x1", "y1"), position(line, "x2", "y2")))
    == [((432.4, 390.3), (339.0, 522.8)), ((269.5, 276.3), (295.6, 311.1))]
  expect labels(page, "screen")[..2] == [("S1", (400.5, 471.9)), ("S2", (297.1, 288.1))]
}

test "the marks along the walls measure a room of any shape" (room: Room) {
  // In the far corner, a player shows where the walls are.
  corner = Player { name: "Corner", at: Point { x: room.width, y: room.depth }, loudness: 90 }
  page = encode(Setup { room, players: [corner] })
  (right, bottom) = position(elements(page, "<circle")[0], "cx", "cy")
  expect right <= 940.0 and bottom <= 880.0 and (right == 940.0 or bottom == 880.0)

  scale = max(right - 60.0, bottom - 120.0) / F64(max(room.width, room.depth))
  expect (60.0 + scale * F64(room.width) - right).abs() < 0.11
  expect (120.0 + scale * F64(room.depth) - bottom).abs() < 0.11
  marks = labels(page, "scale")
  expect marks.count(((text, _)) => text == "0 m") == 2
  for (text, (x, y)) in marks {
    from_wall = if y < 120.0 { x - 60.0 } else { y - 124.0 }
    expect (from_wall - scale * 100.0 * figure(text.trim_suffix(" m"))).abs() < 0.11
  }
}

test "a microphone that's aimed at 90° points at the right wall" {
  // The microphone is at 500 across and 450 down.
  (aim, tip) =
    each((0, (500.0, 434.0)), (30, (508.0, 436.1)), (90, (516.0, 450.0)), (240, (486.1, 458.0)))
  page = encode(Setup { mics: [mic(1, 400, 300, aim, none)] })
  expect elements(page, `stroke="#075985"`).map(line => position(line, "x2", "y2")) == [tip]
}

test "a protractor gives back every aim" {
  for aim in 0..360 {
    page = encode(Setup { mics: [mic(1, 400, 300, aim, none)] })
    [pointer] = elements(page, `stroke="#075985"`) else panic("there's one microphone")
    measured = protractor(position(pointer, "x1", "y1"), position(pointer, "x2", "y2"))
    expect measured.round().floor_mod(360.0) == F64(aim)
  }
}

test "a pattern reaches as far in each direction as the microphone hears" (aim: Bearing) {
  drawn = Mic { ..mic(1, 400, 300, aim, none), pattern: each(Pattern.all) }
  var is_ahead_drawn = false
  for corner in outline_of(drawn) {
    reach = reach_of(corner)
    if reach < 0.1 { continue }  // Rounding hides its direction.
    cosine = (protractor((500.0, 450.0), corner) - F64(aim)).to_radians().cos()
    expect (reach - model.response(drawn, cosine).abs()).abs() < 0.03
    if cosine > 0.999 { is_ahead_drawn = true }
  }

  expect is_ahead_drawn
}

test "a cardioid that points straight down or up is a circle" {
  drawn = Mic { ..mic(1, 400, 300, 70, none), tilt: each(-90, 90) }
  expect outline_of(drawn).all(corner => (reach_of(corner) - 0.5).abs() < 0.01)
}

test "a tilted pattern is drawn as it hears players at its own height" (tilt: Tilt) {
  drawn = Mic { ..mic(1, 400, 300, 0, none), tilt, pattern: each(Pattern.all) }
  outline = outline_of(drawn)

  // The corners go clockwise from the aim.
  for quarter, (x, y) in [(400, 200), (500, 300), (400, 400), (300, 300)] {
    heard = model.response(drawn, model.cosine_off_axis(samples.player("A", 90, x, y, 100), drawn))
    expect (reach_of(outline[quarter * outline.size / 4]) - heard.abs()).abs() < 0.01
  }
}
