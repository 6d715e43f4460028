import extra/tui { display_width }
import ./geometry { Bearing, Point, Tilt }
import ./model
import ./pattern { Pattern }
import ./samples {
  Sketch, crowd, mic, overhead, quartet, raised_quartet, stack, trio, with_latencies,
}
import ./setup { Mic, Player, Room }

test "things are drawn to scale" {
  // The room's 8 m take up 880 units, from 60 across and 120 down.
  page = encode(trio())
  expect page.contains(`<circle cx="280.0" cy="450.0" r="8"`)          // the drums
  expect page.contains(`x1="720.0" y1="450.0" x2="720.0" y2="466.0"`)  // channel 3, facing down
  expect page.contains(`x1="654.0" y1="340.0" x2="786.0" y2="340.0"`)  // the screen
}

test "the page gives the measurements for setting up again" {
  page = encode(trio())
  expect page.contains("at 2.00, 3.00 m · 1.00 m high · 110 dB at 1 m")
  expect entries(page).has(
    "1 Mic 1: at 2.00, 3.30 m · 1.00 m high · cardioid, aimed at 0°, tilt 0° · 0.30 m from Drums"
      + " · delay 168 samples"
  )
  expect page.contains(
    "from 5.40, 2.00 m to 6.60, 2.00 m · 1.20 m wide · 3.00 m tall · takes off 10 dB"
  )
}

test "a name is text, and never markup" {
  page = encode(Setup { title: "<script>Sly & co" })
  expect page.contains("&lt;script&gt;Sly &amp; co") and not page.contains("<script")
}

test "every player and microphone is on the page" (sketch: Sketch) {
  band = sketch.setup()
  expect encode(band).count("<circle") == band.players.size + band.mics.size
}

test "notes and a long title are written out in full" {
  var band = Setup { ..trio(), title: "Sunday ".repeat(8) + "night", notes: "Fans off" }
  band.mics[0].notes = "Pad in"
  for text in [band.title, "Fans off", "Pad in"] { expect encode(band).contains(text) }
}

// Returns the lines of the page that have this text. Each element has a line to itself.
fn elements(page: Str, mark: Str) -> List<Str> { page.lines().filter(line => line.contains(mark)) }

fn attribute(element: Str, name: Str) -> Str {
  (element.cut_text(" {name}=\"").1 else panic("{element} has no {name}")).cut('"').0
}

fn figure(text: Str) -> F64 { text.to_float() else panic("{text} isn't a number") }

fn position(element: Str, x: Str, y: Str) -> (F64, F64) {
  (figure(attribute(element, x)), figure(attribute(element, y)))
}

fn content(element: Str) -> Str {
  (element.cut('>').1 else panic("the tag isn't closed")).cut('<').0
}

// Returns each text of this class, and where it is.
fn labels(page: Str, class: Str) -> List<(Text, (F64, F64))> {
  elements(page, "class=\"{class}\"")
    .map(element => (Text(content(element)), position(element, "x", "y")))
}

// What a protractor would show, in degrees clockwise from the top of the page.
fn protractor(from: (F64, F64), to: (F64, F64)) -> F64 {
  (to.0 - from.0).atan2(from.1 - to.1).to_degrees()
}

test "a microphone that's aimed at 90° points at the right wall" {
  // The microphone is at 500 across and 450 down.
  (aim, tip) =
    each((0, (500.0, 434.0)), (30, (508.0, 436.1)), (90, (516.0, 450.0)), (240, (486.1, 458.0)))
  page = encode(Setup { mics: [mic(1, 400, 300, aim, none)] })
  expect elements(page, `stroke="#075985"`).map(line => position(line, "x2", "y2")) == [tip]
}

test "a protractor gives back every aim" {
  for aim in 0..360 {
    page = encode(Setup { mics: [mic(1, 400, 300, aim, none)] })
    [pointer] = elements(page, `stroke="#075985"`) else panic("there's one microphone")
    measured = protractor(position(pointer, "x1", "y1"), position(pointer, "x2", "y2"))
    expect measured.round().floor_mod(360.0) == F64(aim)
  }
}

test "a pattern reaches as far in each direction as the microphone hears" (aim: Bearing) {
  drawn = Mic { ..mic(1, 400, 300, aim, none), pattern: each(Pattern.all) }
  page = encode(Setup { mics: [drawn] })
  [outline] = elements(page, "<polygon") else panic("there's one microphone")
  var is_ahead_drawn = false
  for corner in attribute(outline, "points").words() {
    [x, y] = corner.split(',').map(part => figure(part)) else panic("{corner} isn't a place")
    reach = (x - 500.0).hypot(y - 450.0) / 26.0
    if reach < 0.1 { continue }  // Rounding hides its direction.
    cosine = (protractor((500.0, 450.0), (x, y)) - F64(aim)).to_radians().cos()
    expect (reach - model.response(drawn, cosine).abs()).abs() < 0.03
    if cosine > 0.999 { is_ahead_drawn = true }
  }

  expect is_ahead_drawn
}

// Returns how far each corner of the pattern is from a microphone at 500 across and 450 down.
fn reaches(drawn: Mic) -> List<F64> {
  [outline] = elements(encode(Setup { mics: [drawn] }), "<polygon") else panic("there's one")
  attribute(outline, "points").words().map(corner => {
    [x, y] = corner.split(',').map(part => figure(part)) else panic("{corner} isn't a place")
    (x - 500.0).hypot(y - 450.0) / 26.0
  })
}

test "a cardioid that points straight down or up is a circle" {
  drawn = Mic { ..mic(1, 400, 300, 70, none), tilt: each(-90, 90) }
  expect reaches(drawn).all(reach => (reach - 0.5).abs() < 0.01)
}

test "a tilted pattern is drawn as it hears players at its own height" (tilt: Tilt) {
  drawn = Mic { ..mic(1, 400, 300, 0, none), tilt, pattern: each(Pattern.all) }
  outline = reaches(drawn)

  // The corners go clockwise from the aim.
  for quarter, (x, y) in [(400, 200), (500, 300), (400, 400), (300, 300)] {
    heard = model.response(drawn, model.cosine_off_axis(samples.player("A", 90, x, y, 100), drawn))
    expect (outline[quarter * outline.size / 4] - heard.abs()).abs() < 0.01
  }
}

test "each thing is drawn in its place, with its own label beside it" {
  // This room is drawn at 760 units to its 7 m.
  page = encode(quartet())
  expect elements(page, `r="8"`).map(disc => position(disc, "cx", "cy"))
    == [(222.9, 337.1), (820.0, 282.9), (841.7, 728.0), (526.9, 554.3)]
  expect labels(page, "player")[..4] == [
    ("Drums", (222.9, 320.1)),
    ("Bass", (820.0, 265.9)),
    ("Horn", (841.7, 755.0)),
    ("Voice", (526.9, 581.3)),
  ]

  expect elements(page, `r="4"`).map(disc => position(disc, "cx", "cy"))
    == [(548.6, 538.0), (342.3, 250.3), (244.6, 380.6), (809.1, 684.6), (146.9, 814.9)]
  expect labels(page, "mic")[..5] == [
    ("7", (553.7, 528.9)),
    ("12", (354.4, 246.5)),
    ("2", (237.1, 372.6)),
    ("5", (800.1, 677.6)),
    ("9", (136.3, 830.5)),
  ]

  screens = elements(page, `stroke="#a855f7"`)
  expect screens.map(line => (position(line, "x1", "y1"), position(line, "x2", "y2")))
    == [((432.4, 390.3), (339.0, 522.8)), ((269.5, 276.3), (295.6, 311.1))]
  expect labels(page, "screen")[..2] == [("S1", (400.5, 471.9)), ("S2", (297.1, 288.1))]
}

test "the marks along the walls measure a room of any shape" (room: Room) {
  // In the far corner, a player shows where the walls are.
  corner = Player { name: "Corner", at: Point { x: room.width, y: room.depth }, loudness: 90 }
  page = encode(Setup { room, players: [corner] })
  (right, bottom) = position(elements(page, "<circle")[0], "cx", "cy")
  expect right <= 940.0 and bottom <= 880.0 and (right == 940.0 or bottom == 880.0)

  scale = max(right - 60.0, bottom - 120.0) / F64(max(room.width, room.depth))
  expect (60.0 + scale * F64(room.width) - right).abs() < 0.11
  expect (120.0 + scale * F64(room.depth) - bottom).abs() < 0.11
  marks = labels(page, "scale")
  expect marks.count(((text, _)) => text == "0 m") == 2
  for (text, (x, y)) in marks {
    from_wall = if y < 120.0 { x - 60.0 } else { y - 124.0 }
    expect (from_wall - scale * 100.0 * figure(text.trim_suffix(" m"))).abs() < 0.11
  }
}

// Returns the list below the plot. A name's entry is what's beside it, down to the next name.
fn entries(page: Str) -> List<Text> {
  texts = labels(page, "").filter(((_, (x, y))) => x > 60.0 and y > 800.0)
  names = ["player", "mic", "screen"]
    .flat_map(class => labels(page, class))
    .filter(((_, (x, y))) => x == 60.0 and y > 800.0)
  var rows = List<Text>()
  for index, (name, (_, top)) in names {
    bottom = names.get(index + 1).map(((_, (_, y))) => y) else F64.infinity()
    beside = texts.filter(((_, (_, y))) => top <= y < bottom).map(((text, _)) => Text(text.trim()))
    rows.push("{name}: {beside.join(" ")}")
  }

  rows
}

test "the page lists every measurement, delay and inversion under its own name" {
  page = encode(raised_quartet())
  expect page.contains(
    "The room is 7.90 × 7.00 m, with a 3.45 m ceiling. Delays are for 44100 Hz and 31 °C."
  )

  expect entries(page) == [
    "Drums: at 1.50, 2.00 m · 0.80 m high · 105 dB at 1 m",
    "Bass: at 7.00, 1.50 m · 0.45 m high · 100 dB at 1 m",
    "Horn: at 7.20, 5.60 m · 1.30 m high · 97 dB at 1 m",
    "Voice: at 4.30, 4.00 m · 1.62 m high · 82 dB at 1 m",
    "2 Kit near: at 1.70, 2.40 m · 0.60 m high · figure-8, aimed at 150°, tilt -25°"
      + " · 0.49 m from Drums · delay 180 samples · invert polarity Pad",
    "5 Bell: at 6.90, 5.20 m · 1.22 m high · hypercardioid, aimed at 143°, tilt 7°"
      + " · 0.51 m from Horn",
    "7 Vocal: at 4.50, 3.85 m · 1.68 m high · cardioid, aimed at 200°, tilt -12°"
      + " · 0.26 m from Voice",
    "9 Room: at 0.80, 6.40 m · 2.90 m high · omni, aimed at 45°, tilt -90°",
    "12 Kit far: at 2.60, 1.20 m · 2.15 m high · supercardioid, aimed at 234°, tilt -40°"
      + " · 1.92 m from Drums",
    "S1: from 3.43, 2.49 m to 2.57, 3.71 m · 1.50 m wide · 1.20 m tall · takes off 12 dB",
    "S2: from 1.93, 1.44 m to 2.17, 1.76 m · 0.40 m wide · 1.85 m tall · takes off 3 dB",
  ]

  // None of it falls off the bottom of the page.
  height = figure(attribute(page, "viewBox").trim_prefix("0 0 1000 "))
  expect labels(page, "").all(((_, (_, y))) => y < height)
}

test "the page gives each latency that isn't 0, and the delay that allows for it" {
  listed = entries(encode(with_latencies(trio(), [200, 0, 1, 9999])))[3..7]
  expect listed.map(entry => Text(entry.cut_text("tilt 0° · ").1 else entry)) == [
    "0.30 m from Drums · latency 200 samples",
    "1.50 m from Drums · delay 32 samples",
    "0.20 m from Voice · latency 1 sample",
    "latency 9999 samples",
  ]
}

// The width of an average capital, as a share of the font's size. A monospace font is narrower.
const character_width = 0.62

test "a note in capitals isn't cut off at the edge of the page" {
  var band = trio()
  band.mics[0].notes = "RIBBON MICROPHONE ON THE LOW STAND, KEEP THE WINDOW AND THE DOOR SHUT, "
    + "AND NEVER SWITCH ON PHANTOM POWER"
  for (text, (x, _)) in labels(encode(band), "") {
    expect x + 14.0 * character_width * F64(text.trim().char_count()) <= 1000.0
  }
}

type Letters = Int where 1 <= it <= 300

test "whatever is written, and wherever things stand, all text is on the page" (letters: Letters) {
  text = each("W", "WORD ", "音").repeat(letters)
  var band = Setup { ..quartet(), title: text, notes: text }
  x = each(0, band.room.width)
  band.players[0] = Player { ..band.players[0], name: text, at: Point { x, y: 0 } }
  band.mics[0] = Mic {
    ..mic(Int.max_value(), x, 0, 90, text),
    name: text,
    notes: text,
    pattern: :supercardioid,
  }

  page = encode(band)

  for element in elements(page, "<text") {
    expect printed(element).left >= 0.0 and printed(element).right <= 1000.0
  }

  // In any other kind of font, the width of a text would depend on its letters.
  expect page.count("font-family") == 1 and page.contains("font-family: monospace")
}

// Returns whether no label on the plot is printed over another, or over the first player's disc.
fn are_labels_clear(band: Setup) -> Bool {
  page = encode(band)
  (x, y) = position(elements(page, `r="8"`)[0], "cx", "cy")

  // Each has its left, right, top and bottom.
  var boxes: List<(F64, F64, F64, F64)> = [(x - 8.0, x + 8.0, y - 8.0, y + 8.0)]
  drawn = labels(page, "player")[..band.players.size] + labels(page, "mic")[..band.mics.size]
  for (text, (middle, baseline)) in drawn {
    half = 7.0 * character_width * F64(text.size)
    box = (middle - half, middle + half, baseline - 11.0, baseline + 1.0)
    if boxes.any(
      other => box.0 < other.1 and other.0 < box.1 and box.2 < other.3 and other.2 < box.3
    ) {
      return false
    }

    boxes.push(box)
  }

  true
}

test "a microphone straight above a player leaves its number and the name clear, at any aim" {
  for aim in 0..360 {
    var band = overhead()
    (band.mics[1].at, band.mics[1].aim) = (band.players[0].at, aim)
    expect are_labels_clear(band) and are_labels_clear(stack(400, 300, [aim]))
  }
}

type Aims = List<Bearing> where it.size <= 6

test "so do several, wherever the player stands and whatever it's called" (aims: Aims) {
  var band = stack(each(0, 400, 800), each(0, 600), aims)
  band.players[0].name = each("D", "The second drum kit by the window")
  for edit one in band.mics { one.wanted = none }
  expect are_labels_clear(band)
}

test "an overhead doesn't send its player's name to where the other microphone is" {
  var band = stack(400, 300, [0])
  band.mics.push(mic(1, 400, 290, 180, "Drums"))
  expect are_labels_clear(band)
}

test "one overhead's number stays by its player, but a second spreads all the labels out" {
  // These are the keys pdmKKKKKkkk, and then mKKKkkkkkk.
  var band = Setup {
    players: [samples.player("Drums", 105, 400, 300, 100)],
    mics: [Mic { ..mic(1, 400, 300, 0, "Drums"), height: 150 }],
  }

  one = encode(band)
  expect labels(one, "player")[0] == ("Drums", (500.0, 433.0))
  expect labels(one, "mic")[0] == ("1", (500.0, 477.0))
  expect elements(one, `stroke="#777"`).is_empty()

  band.mics.push(Mic { ..mic(2, 400, 300, 0, "Drums"), height: 130 })
  two = encode(band)
  expect labels(two, "player")[0] == ("Drums", (468.3, 455.0))
  expect labels(two, "mic")[..2] == [("1", (500.0, 477.0)), ("2", (514.4, 455.0))]
  expect elements(two, `stroke="#777"`).size == 3
}

// The space that a text's letters cover.
data Print { text: Text, left: F64, right: F64, top: F64, bottom: F64 }

fn printed(element: Str) -> Print {
  size = match attribute(element, "class") {
    "title" => 26.0
    "scale" => 11.0
    else => 14.0
  }

  share_on_left = match attribute(element, "text-anchor") {
    "start" => 0.0
    "middle" => 0.5
    else => 1.0
  }

  (text, (x, baseline)) = (content(element).trim(), position(element, "x", "y"))
  width = size * character_width * F64(display_width(text))
  left = x - share_on_left * width
  Print {
    text,
    left,
    right: left + width,
    top: baseline - 0.8 * size,
    bottom: baseline + 0.2 * size,
  }
}

// With less than a space between them, two texts on one line read as one.
fn Print.runs_into(self, other: Print) -> Bool {
  @left < other.right + 8.4
    and other.left < @right + 8.4
    and @top < other.bottom
    and other.top < @bottom
}

fn Print.distance_to(self, place: (F64, F64)) -> F64 {
  (place.0.clamp(@left, @right) - place.0).hypot(place.1.clamp(@top, @bottom) - place.1)
}

// Returns the labels on the plot, as opposed to those in the list below it.
fn on_the_plot(page: Str) -> List<Print> {
  elements(page, `text-anchor="middle"`)
    .filter(element => attribute(element, "class") != "scale")
    .map(element => printed(element))
}

test "a snare's two numbers are clear, and so is a number where the name would go" {
  // These are the keys pdmmkkkKKKKK, and pdmmkkkkkkka.
  (second, drawn_at) = each(
    (Mic { ..mic(2, 400, 330, 0, "Drums"), height: 150 }, (500.0, 483.0)),
    (mic(2, 400, 290, 180, "Drums"), (500.0, 439.0)),
  )
  drums = samples.player("Drums", 105, 400, 300, 100)
  page = encode(Setup { players: [drums], mics: [mic(1, 400, 330, 0, "Drums"), second] })
  expect elements(page, `r="4"`).map(disc => position(disc, "cx", "cy"))
    == [(500.0, 483.0), drawn_at]

  [one, two, name] = on_the_plot(page) else panic("there are three labels")
  expect [one.text, two.text, name.text] == ["1", "2", "Drums"]
  expect not one.runs_into(two) and not one.runs_into(name) and not two.runs_into(name)
  expect one.distance_to((500.0, 483.0)) < 15.0 and two.distance_to(drawn_at) < 15.0
  expect name.distance_to((500.0, 450.0)) < 20.0
}

// Returns each label that the plot should have, and where its owner is drawn.
fn owners(band: Setup, page: Str) -> List<(Text, (F64, F64))> {
  discs = elements(page, "<circle").map(disc => position(disc, "cx", "cy"))
  bars = elements(page, `stroke="#a855f7"`).map(bar => {
    (from, to) = (position(bar, "x1", "y1"), position(bar, "x2", "y2"))
    ((from.0 + to.0) / 2.0, (from.1 + to.1) / 2.0)
  })

  names = band.mics.map(one => "{one.channel}")
    + band.players.map(one => copy one.name)
    + List.filled_by(bars.size, at => "S{at + 1}")
  places = discs[band.players.size..] + discs[..band.players.size] + bars
  List.filled_by(names.size, at => (copy names[at], places[at]))
}

// Every label is on the page once, clear of all other text, and it's plain whose it is.
fn expect_readable(band: Setup) {
  page = encode(band)
  (texts, drawn) = (elements(page, "<text").map(element => printed(element)), on_the_plot(page))
  height = figure(attribute(page, "viewBox").trim_prefix("0 0 1000 "))
  leaders = elements(page, `stroke="#777"`)
    .map(line => (position(line, "x1", "y1"), position(line, "x2", "y2")))
  expect drawn.size == band.items().size
  for (name, owner) in owners(band, page) {
    [label] = drawn.filter(one => one.text == name) else panic("{name} isn't there once")
    expect texts.filter(other => label.runs_into(other)) == [label]
    expect label.left >= 0.0
      and label.right <= 1000.0
      and label.top >= 0.0
      and label.bottom <= height

    // It's either joined to its owner by a line, or else beside it.
    is_joined = leaders.any(((from, to)) => {
      (from.0 - owner.0).hypot(from.1 - owner.1) < 2.0 and label.distance_to(to) < 3.0
    })

    expect is_joined or (leaders.is_empty() and label.distance_to(owner) <= 70.0)
  }
}

type Players = Int where 0 <= it <= 20
type Mics = Int where 0 <= it <= 48

test "wherever things stand, every label can be read" (
  seed: u32,
  players: Players,
  mics: Mics,
  screens: samples.Level,
) {
  expect_readable(crowd(seed, players, mics, screens))
}

test "so can those of a full band with the longest names, all on one spot" {
  var band = crowd(1, 20, 48, 4)
  spot = Point { x: each(0, 400, 800), y: each(0, 300, 600) }
  for at in 0..20 {
    band.players[at] = Player { name: "{at}".pad_start(24, 'W'), at: spot, loudness: 90 }
  }

  for edit one in band.mics { (one.at, one.wanted) = (spot, none) }
  expect_readable(band)
}

test "so can those of more than the plot has room for" {
  var band = Setup { ..crowd(2, 60, 100, 10), room: Room { width: 8000, depth: 600 } }
  columns = each(24, 101)
  for at in 0..60 { band.players[at].name = "{at}".pad_start(columns, 'W') }
  for edit one in band.mics { one.wanted = none }
  expect_readable(band)
}

test "a number doesn't run into a mark on the wall, or the text above or below the plot" {
  (x, y, aim) = each((400, 0, 180), (385, 0, 180), (0, 300, 90), (400, 600, 0))
  expect_readable(Setup { mics: [mic(1, x, y, aim, none)] })
  expect_readable(stack(x, y, [aim, aim, aim, aim, aim, aim]))
}

test "labels that are clear of each other stay where they are, even over a disc" (aim: Bearing) {
  band = Setup { mics: [mic(1, 400, 300, aim, none), mic(2, 400, 314, 0, none)] }
  alone = band.mics.map(one => copy on_the_plot(encode(Setup { mics: [one] }))[0])
  if (alone[0].top - alone[1].top).abs() > 15.2 {
    expect on_the_plot(encode(band)) == alone and not encode(band).contains(`stroke="#777"`)
  }
}
