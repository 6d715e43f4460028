import ./geometry { Bearing, Point }
import ./plot_reader { Print, elements, labels, on_the_plot, page_height, position, printed }
import ./plot_sheet { encode }
import ./samples { crowd, mic, overhead, stack }
import ./setup { Mic, Player, Room }

// Returns each label that the plot should have, and where its owner is drawn.
fn owners(band: Setup, page: Str) -> List<(Text, (F64, F64))> {
  discs = elements(page, "<circle").map(disc => position(disc, "cx", "cy"))
  bars = elements(page, `stroke="#a855f7"`).map(bar => {
    (from, to) = (position(bar, "x1", "y1"), position(bar, "x2", "y2"))
    ((from.0 + to.0) / 2.0, (from.1 + to.1) / 2.0)
  })

  names = band.mics.map(one => "{one.channel}")
    + band.players.map(one => copy one.name)
    + List.filled_by(bars.size, at => "S{at + 1}")
  places = discs[band.players.size..] + discs[..band.players.size] + bars
  List.filled_by(names.size, at => (copy names[at], places[at]))
}

// Every label is on the page once, clear of all other text, and it's plain whose it is.
fn expect_readable(band: Setup) {
  page = encode(band)
  (texts, drawn) = (elements(page, "<text").map(element => printed(element)), on_the_plot(page))
  height = page_height(page)
  leaders = elements(page, `stroke="#777"`)
    .map(line => (position(line, "x1", "y1"), position(line, "x2", "y2")))
  expect drawn.size == band.items().size
  for (name, owner) in owners(band, page) {
    [label] = drawn.filter(one => one.text == name) else panic("{name} isn't there once")
    expect texts.filter(other => label.runs_into(other)) == [label]
    expect label.top >= 0.0 and label.bottom <= height

    // A place is written to a tenth, which can move a label at the page's side by half of one.
    expect label.left >= -0.05 and label.right <= 1000.05

    // It's either joined to its owner by a line, or else beside it.
    is_joined = leaders.any(((from, to)) => {
      (from.0 - owner.0).hypot(from.1 - owner.1) < 2.0 and label.distance_to(to) < 3.0
    })

    expect is_joined or (leaders.is_empty() and label.distance_to(owner) <= 70.0)
  }
}

// Returns whether no label on the plot runs into another, or covers the first player's disc.
fn are_labels_clear(band: Setup) -> Bool {
  page = encode(band)
  (drawn, disc) = (on_the_plot(page), position(elements(page, `r="8"`)[0], "cx", "cy"))
  drawn.size == band.items().size and drawn.all(label => {
    drawn.count(other => label.runs_into(other)) == 1 and not label.covers_disc(disc)
  })
}

type Aims = List<Bearing> where it.size <= 6
type Players = Int where 0 <= it <= 20
type Mics = Int where 0 <= it <= 48

test "a microphone straight above a player leaves its number and the name clear, at any aim" {
  for aim in 0..360 {
    var band = overhead()
    (band.mics[1].at, band.mics[1].aim) = (band.players[0].at, aim)
    expect are_labels_clear(band) and are_labels_clear(stack(400, 300, [aim]))
  }
}

test "several overheads' numbers are clear, for any place and name of their player" (aims: Aims) {
  var band = stack(each(0, 400, 800), each(0, 600), aims)
  band.players[0].name = each("D", "The second drum kit by the window")
  for edit one in band.mics { one.wanted = none }
  expect are_labels_clear(band)
}

test "an overhead doesn't send its player's name to where the other microphone is" {
  var band = stack(400, 300, [0])
  band.mics.push(mic(1, 400, 290, 180, "Drums"))
  expect are_labels_clear(band)
}

test "one overhead's number stays by its player, but a second spreads all the labels out" {
  // These are the keys pdmKKKKKkkk, and then mKKKkkkkkk.
  var band = Setup {
    players: [samples.player("Drums", 105, 400, 300, 100)],
    mics: [Mic { ..mic(1, 400, 300, 0, "Drums"), height: 150 }],
  }

  one = encode(band)
  expect labels(one, "player")[0] == ("Drums", (500.0, 433.0))
  expect labels(one, "mic")[0] == ("1", (500.0, 477.0))
  expect elements(one, `stroke="#777"`).is_empty()

  band.mics.push(Mic { ..mic(2, 400, 300, 0, "Drums"), height: 130 })
  two = encode(band)
  expect labels(two, "player")[0] == ("Drums", (468.3, 455.0))
  expect labels(two, "mic")[..2] == [("1", (500.0, 477.0)), ("2", (514.4, 455.0))]
  expect elements(two, `stroke="#777"`).size == 3
}

test "a snare's two numbers are clear, and so is a number where the name would go" {
  // These are the keys pdmmkkkKKKKK, and pdmmkkkkkkka.
  (second, drawn_at) = each(
    (Mic { ..mic(2, 400, 330, 0, "Drums"), height: 150 }, (500.0, 483.0)),
    (mic(2, 400, 290, 180, "Drums"), (500.0, 439.0)),
  )
  drums = samples.player("Drums", 105, 400, 300, 100)
  page = encode(Setup { players: [drums], mics: [mic(1, 400, 330, 0, "Drums"), second] })
  expect elements(page, `r="4"`).map(disc => position(disc, "cx", "cy"))
    == [(500.0, 483.0), drawn_at]

  [one, two, name] = on_the_plot(page) else panic("there are three labels")
  expect [one.text, two.text, name.text] == ["1", "2", "Drums"]
  expect not one.runs_into(two) and not one.runs_into(name) and not two.runs_into(name)
  expect one.distance_to((500.0, 483.0)) < 15.0 and two.distance_to(drawn_at) < 15.0
  expect name.distance_to((500.0, 450.0)) < 20.0
}

test "wherever things stand, every label can be read" (
  seed: u32,
  players: Players,
  mics: Mics,
  screens: samples.Level,
) {
  expect_readable(crowd(seed, players, mics, screens))
}

test "a one-digit number can be read at the very side of the page" {
  band = crowd(3_106_252_930, 20, 48, 6)
  expect labels(encode(band), "mic").has(("9", (4.3, 820.0)))
  expect_readable(band)
}

test "every label can be read with a full band on one spot, and the longest names" {
  var band = crowd(1, 20, 48, 4)
  spot = Point { x: each(0, 400, 800), y: each(0, 300, 600) }
  for at in 0..20 {
    band.players[at] = Player { name: "{at}".pad_start(24, 'W'), at: spot, loudness: 90 }
  }

  for edit one in band.mics { (one.at, one.wanted) = (spot, none) }
  expect_readable(band)
}

test "every label can be read even with more than the plot has room for" {
  var band = Setup { ..crowd(2, 60, 100, 10), room: Room { width: 8000, depth: 600 } }
  columns = each(24, 101)
  for at in 0..60 { band.players[at].name = "{at}".pad_start(columns, 'W') }
  for edit one in band.mics { one.wanted = none }
  expect_readable(band)
}

test "a number doesn't run into a mark on the wall, or the text above or below the plot" {
  (x, y, aim) = each((400, 0, 180), (385, 0, 180), (0, 300, 90), (400, 600, 0))
  expect_readable(Setup { mics: [mic(1, x, y, aim, none)] })
  expect_readable(stack(x, y, [aim, aim, aim, aim, aim, aim]))
}

test "labels that are clear of each other stay where they are, even over a disc" (aim: Bearing) {
  band = Setup { mics: [mic(1, 400, 300, aim, none), mic(2, 400, 314, 0, none)] }
  alone = band.mics.map(one => copy on_the_plot(encode(Setup { mics: [one] }))[0])
  if (alone[0].top - alone[1].top).abs() > 15.2 {
    expect on_the_plot(encode(band)) == alone and not encode(band).contains(`stroke="#777"`)
  }
}
