import extra/term_ui { highlighted_text }
import ./model
import ./pattern { Pattern }
import ./samples { Sketch, crowd, mic, overhead, quartet, stack, trio }

fn plot(band: Setup, selected: Item?, zoom: Zoom = 0, size: (Int, Int) = (54, 20)) -> Frame {
  var frame = Frame.new(size)
  draw(edit frame, band, selected, zoom)
  frame
}

test "everything is named on the plot, and the selection stands out" {
  frame = plot(trio(), :mic(2))
  for name in ["Drums", "Bass", "Voice", "↑1", "↑2", "↑4", "■S1"] {
    expect frame.text().contains(name)
  }

  expect highlighted_text(frame).contains("↓") and highlighted_text(frame).contains("3")
}

test "zooming in follows the selection" {
  text = plot(trio(), :player(0), 2).text()
  expect text.contains("Drums") and not text.contains("Voice")
}

test "a microphone on a player's very spot hides neither" {
  var band = trio()
  band.mics[2].at = band.players[2].at
  text = plot(band, :mic(2)).text()
  expect text.count("●") == 3 and text.contains("↓")
}

// Returns the numbers that can be read in the text, from the lowest.
fn numbers_in(text: Str) -> List<Int> {
  var digits = ""
  for char in text.chars {
    digits.push_char(if char is '0'..='9' { char } else { ' ' })
  }

  digits.words().filter_map(word => word.to_int()).sorted()
}

test "microphones straight above a player leave their numbers and its name, even by a wall" {
  aims: List<Bearing> = [0, 70, 180, 70, 300, 0]
  band = stack(each(0, 15, 30, 400, 770, 785, 800), each(0, 30, 300, 600), aims[..each(1..=6)])

  // This is the plot's size on a screen of 80 by 24.
  text = plot(band, each(band.items()), 0, (49, 22)).text()
  expect text.contains("Drums") and numbers_in(text) == band.mics.map(one => one.channel)
}

test "an overhead and a close microphone both leave their numbers and the player's name" {
  var band = overhead()
  (band.mics[1].at, band.mics[1].aim) = (band.players[0].at, 70)
  text = plot(band, each(band.items()), 0, (49, 22)).text()
  expect text.contains("Drums") and numbers_in(text) == [1, 2]
}

test "a player in the same cell as its microphone is drawn on the side where it stands" {
  var band = trio()
  band.players[2].at.y = 301
  lines = plot(band, :mic(2)).text().lines().map(line => line.char_list())
  row = lines.find_where(line => line.has('↓')) else panic("the microphone is drawn")
  expect lines[row + 1][lines[row].find('↓') else panic("it's there")] == '●'
}

test "the selection is in view at any size and zoom" (
  sketch: Sketch,
  zoom: Zoom,
  columns: u8,
  rows: u8,
) {
  band = sketch.setup()
  selected = band.items().last()
  frame = plot(band, selected, zoom, (columns, rows / 4))
  if selected is not none and columns > 0 and rows >= 4 { expect highlighted_text(frame) != "" }
}

// Draws in a room that has a dot for every 5 cm, and so a cell for every 10 by 20 cm.
fn to_scale(band: Setup, selected: Item?) -> Frame {
  plot(Setup { ..band, room: Room { width: 795, depth: 695 } }, selected, 0, (80, 35))
}

// Returns each character that's drawn, with its column, row and style.
fn cells(frame: Frame) -> List<(Char, Int, Int, Style)> {
  var found = List<(Char, Int, Int, Style)>()
  for row, runs in frame.runs() {
    var column = 0
    for run in runs {
      for char in run.text.chars {
        found.push((char, column, row, run.style))
        column += 1
      }
    }
  }

  found
}

type Things = Int where 0 <= it <= 12

test "however crowded the plot, each number in a channel's colour is one channel's" (
  seed: u32,
  players: Things,
  mics: Things,
  screens: samples.Level,
  zoom: Zoom,
) {
  // No channel is a part of another, or two others joined.
  var band = crowd(seed, players, 4 * mics, screens)
  for at, edit one in band.mics {
    one.channel = at + if mics <= 2 { 1 } else { 10 }
  }

  selected = band.items().get(seed % max(band.items().size, 1)).map(item => copy item)
  drawn = cells(plot(band, selected, zoom / 2, (49, 22)))

  var shown = List<Int>()
  for run in drawn.chunks_by(((char, _, row, _)) => (char.is_digit(), row)) {
    is_channel = run.map(((_, _, _, style)) => style.color == mic_style.color)
    if not run[0].0.is_digit() or not is_channel.has(true) { continue }
    expect not is_channel.has(false)
    shown += numbers_in(run.map(cell => "{cell.0}").join(""))
  }

  expect shown.all(number => band.mics.any(one => one.channel == number))
  expect Set.of(shown).size == shown.size
}

test "a stack keeps both its labels, whatever stands beside it" {
  var band = stack(400, 300, [0])
  (x, y) = (each(340, 360, 380, 420, 440, 460), each(270, 300, 330))
  band.mics.push(mic(1, x, y, 0, none))
  band.screens.push(setup.Screen { at: Point { x: 800 - x, y }, facing: 0, width: 20, loss: 10 })
  text = plot(band, each(band.items()), 0, (49, 22)).text()
  expect text.contains("Drums") and numbers_in(text).has(21)
}

// Unicode's order of the dots in a braille character.
const braille = [(0, 0), (0, 1), (0, 2), (1, 0), (1, 1), (1, 2), (0, 3), (1, 3)]

// Returns where the dots of this style are, in centimetres.
fn dots_in(frame: Frame, wanted: Style) -> List<(F64, F64)> {
  var found = List<(F64, F64)>()
  for (char, column, row, style) in cells(frame) {
    if style != wanted or char is not '\u{2800}'..='\u{28ff}' { continue }
    for bit, (x, y) in braille {
      if ((Int(char) >> bit) & 1) == 1 {
        found.push((F64(10 * column + 5 * x), F64(20 * row + 5 * y)))
      }
    }
  }

  found
}

// A cell has one style, so a metre's mark can take the style of what's drawn beside it.
fn is_metre_mark(dot: (F64, F64)) -> Bool { dot.0 % 100.0 == 0.0 and dot.1 % 100.0 == 0.0 }

fn is_near(place: (F64, F64), others: [(F64, F64)], within: F64) -> Bool {
  others.any(((x, y)) => (x - place.0).hypot(y - place.1) <= within)
}

test "the pattern has the microphone's shape, and faces where it's aimed" {
  aim = each(0, 35, 90, 160, 235, 300)
  tilt = each(0, 40, -90)
  drawn = Mic { ..mic(1, 450, 350, aim, none), tilt, pattern: each(Pattern.all) }
  dots = dots_in(to_scale(Setup { mics: [drawn] }, :mic(0)), Style { color: :cyan })

  // The outline reaches 55 cm straight ahead, and 90° is toward the right wall.
  outline = List.filled_by(360, bearing => {
    cosine = F64(bearing - aim).to_radians().cos() * F64(tilt).to_radians().cos()
    reach = 55.0 * model.response(drawn, cosine).abs()
    angle = F64(bearing).to_radians()
    (450.0 + reach * angle.sin(), 350.0 - reach * angle.cos())
  })

  expect dots.all(dot => is_metre_mark(dot) or is_near(dot, outline, 4.0))

  // The arrow and the channel number cover the middle.
  expect outline.all(place => is_near(place, dots, 6.0) or is_near(place, [(450.0, 350.0)], 25.0))
}

test "the arrow is the nearest of eight to the aim" {
  (symbol, middle) =
    each(("↑", 0), ("↗", 45), ("→", 90), ("↘", 135), ("↓", 180), ("↙", 225), ("←", 270), ("↖", 315))
  aim = (middle + each(-22, 0, 22)).floor_mod(360)
  expect plot(Setup { mics: [mic(7, 450, 350, aim, none)] }, none).text().contains("{symbol}7")
}

test "each thing is drawn in its place, with its label to the right" {
  (column, row, drawn) = each(
    (15, 10, "●Drums"),
    (70, 7, "●Bass"),
    (72, 28, "●Horn"),
    (43, 20, "●Voice"),
    (45, 19, "↓7"),
    (26, 6, "↙12"),
    (17, 12, "↘2"),
    (69, 26, "↘5"),
    (8, 32, "↗9"),
    (30, 15, "■S1"),
    (20, 8, "■S2"),
  )
  line = to_scale(quartet(), none).text().lines()[row].char_list()
  expect line[column..].first_items(drawn.char_count()) == drawn.char_list()
}

// Returns whether the dots run from one place to the other, apart from what symbols cover.
fn runs_between(dots: [(F64, F64)], from: (F64, F64), to: (F64, F64), within: F64) -> Bool {
  line = List.filled_by(201, step => {
    part = F64(step) / 200.0
    (from.0 + part * (to.0 - from.0), from.1 + part * (to.1 - from.1))
  })

  dots.all(dot => is_metre_mark(dot) or is_near(dot, line, within))
    and is_near(line[40], dots, within)
    and is_near(line[160], dots, within)
}

test "a green line goes to the wanted player, and a red one to the worst leak" {
  // The horn is the third player. It's louder here than the drums, which are in the null.
  band = Setup { ..quartet(), mics: [mic(1, 450, 100, 120, "Bass")], screens: [] }
  frame = to_scale(Setup { ..band, players: band.players[..3] }, :mic(0))
  expect runs_between(dots_in(frame, wanted_style), (450.0, 100.0), (700.0, 150.0), 20.0)
  expect runs_between(dots_in(frame, worst_style), (450.0, 100.0), (720.0, 560.0), 20.0)
}

test "a screen is drawn from end to end" {
  frame = to_scale(Setup { screens: [quartet().screens[0]] }, none)
  expect runs_between(dots_in(frame, screen_style), (343.0, 249.0), (257.0, 371.0), 9.0)
}
