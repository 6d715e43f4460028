// The heading, the status line and the dialogs. The rest of the interface is tested in interface/.
import io
import system { FakeDisk }
import ./archive
import ./geometry { Point }
import ./keystrokes { latency, typing }
import ./samples { mic, overhead, player, singer_and_amplifier, trio }
import ./setup { Mic, Player, Screen, Setup }
import ./interface/desk { Desk, panel_of, rows_of, shows }

with Fs, Disk, FileInfo, FileControl = FakeDisk.new()

test "an empty room says how to begin" {
  var desk = Desk.new(Setup {})
  screen = desk.press("")
  expect screen.contains("8.00 × 6.00 m") and screen.contains("p add a player")
  expect desk.press("m").contains("↑1")
}

test "a refusal is shown until the next key" {
  var desk = Desk.new(trio())
  expect desk.press("ffhhhhh").contains("Drums can't be outside the room.")
  expect desk.app.editor.setup.players[0].at.x == 0
  expect not desk.press("l").contains("outside")
}

test "keys don't reach the floor while a dialog is open" {
  var desk = Desk.new(trio())
  expect desk.press("?xl").contains("take the suggested turn")
  expect not desk.press("\x1b").contains("take the suggested turn")
  expect desk.app.editor.setup == trio()
}

test "the heading says when there's something to save" {
  var desk = Desk.new(trio())
  expect not desk.press("s").contains("unsaved")
  expect desk.press("l").contains("unsaved")
  expect not desk.press("u").contains("unsaved")
}

test "kept sheets' names are whole on any page, however long the folder's name or the lists" {
  folder: Path = "./{"x".repeat(each(1, 40, 60, 200))}"
  var band = trio()
  for x in 0..40 {
    band.players.push(Player { name: "Horn {x}", at: Point { x, y: 30 }, loudness: 90 })
  }

  var desk = Desk { app: App.new(archive.recall(folder).0, band) }
  _ = desk.press("\x1b[Z\x1b[Zs" + each("1", "2", "3"))
  for name in ["channels.csv", "floor-plot.svg"] { io.save("{folder}/{name}", "Mine") }
  screen = desk.press("s")
  expect shows(screen, "channels-kept-1.csv") and shows(screen, "floor-plot-kept-1.svg")
}

test "Esc goes back to work from the question about saving" {
  var desk = Desk.new(trio())
  expect desk.press("q").contains("Save before quitting?")
  expect not desk.press("\x1b").contains("Save before quitting?") and not desk.session.has_quit()
}

test "a stray key doesn't answer the question about saving" {
  var desk = Desk.new(trio())
  screen = desk.press("q" + each("\r", " ", "\t", "q", "x", "y", "n"))
  expect screen.contains("Save before quitting?") and not desk.session.has_quit()
}

test "at 80 columns, headings line up and no help is cut off" {
  var desk = Desk.new(trio())
  lines = desk.press("3").lines().map(line => Text(line))
  expect lines[1].find_bytes("Pattern") == lines[2].find_bytes("cardioid")
  for typed in ["1", "\t\t\t", "\x1b[Z\x1b[Z\x1b[Z\x1b[Z", "?"] {
    expect not desk.press(typed).contains("…")
  }
}

test "K and J raise and lower anything as far as f says, and can be undone" {
  (stride, centimetres) = each(("", 10), ("f", 1), ("ff", 50))
  (selection, item) = each(("\t", Item.player(1)), ("\t\t\t\t", :mic(1)), ("\x1b[Z", :screen(0)))
  var band = trio()
  band.screens[0].height = 100
  var desk = Desk.new(band)
  _ = desk.press(selection + stride + "KKJ")
  heights = band.items().map(one => desk.app.editor.setup.height_of(one))
  expect heights == band.items().map(one => if one == item { 100 + centimetres } else { 100 })
  _ = desk.press("uuu")
  expect desk.app.editor.setup == band
}

test "the braces tilt a microphone as far as f says, and can be undone" {
  (stride, degrees) = each(("", 5), ("f", 1), ("ff", 15))
  var desk = Desk.new(trio()), expected = trio()
  expect desk.press(each("}", "\x1b[Z\{\t") + "}").contains("Select a microphone first.")
  _ = desk.press("\t\t\t\t" + stride + "}}\{")
  expected.mics[1].tilt = degrees
  expect desk.app.editor.setup == expected
  _ = desk.press("uuu")
  expect desk.app.editor.setup == trio()
}

test "the floor and the ceiling refuse a change, and a tilt stops at straight up or down" {
  var desk = Desk.new(Setup {})
  outside = "Channel 1 can't be outside the room."
  expect shows(desk.press("m" + typing("\r", 6, "2.95")), "2.95 m high")
  expect shows(desk.press("K"), outside) and shows(desk.press(typing("r", 6, "2.90")), outside)
  expect desk.app.editor.setup.mics[0].height == 295 and desk.app.editor.setup.room.ceiling == 300
  _ = desk.press("\x1b")
  expect shows(desk.press(typing("\r", 6, "0.05") + "J"), outside)

  expect shows(desk.press(typing("\r", 7, "-88") + "\{"), "0.05 m high, tilt -90°")
  expect shows(desk.press(typing("\r", 7, "88") + "}}"), "0.05 m high, tilt 90°")
  expect shows(desk.press(typing("\r", 7, "91")), "Tilt: give whole degrees from -90")
}

test "a new screen reaches a low ceiling, and can't be lowered to nothing" {
  var desk = Desk.new(Setup {})
  expect shows(desk.press(typing("r", 6, "1.50") + "g"), "1.50 m tall")
  expect shows(desk.press("K"), "Screen 1 can't be outside the room.")
  screen = desk.press("ffJJJ")
  expect shows(screen, "Screen 1 can't be less than 1 cm tall.") and shows(screen, "0.50 m tall")
}

test "the help has the keys for heights and tilts" {
  var desk = Desk.new(Setup {})
  screen = desk.press("?")
  expect shows(screen, "K J raise or lower") and shows(screen, "} \{ tilt a microphone up or down")
  expect shows(screen, "Esc close")
}

test "raising a microphone changes its distance, its level and its group's delay" {
  var desk = Desk.new(Setup {})
  singer = desk.press("pdmmpvm")
  band = copy desk.app.editor.setup
  expect band.items().all(item => band.height_of(item) == 100)
  expect shows(singer, "Drums -7.1") and shows(singer, "worst leak -7.1 → -19.1 dB")
  expect shows(singer, "t: Turn 32° anticlockwise") and not singer.contains("and tilt")
  expect shows(desk.press("3"), "1 Drums Drums cardioid 0.30 42")

  raised = desk.press("1\x1b[ZKKKKKKKK")
  expect shows(raised, "1.80 m high, tilt 0°") and shows(raised, "Drums 103.1")
  list = desk.press("3")
  expect shows(list, "1 Drums Drums cardioid 0.30 97") and shows(list, "Drums cardioid 1.00 0")

  aimed = desk.press("1a")
  expect shows(aimed, "tilt -53°") and shows(aimed, "Drums 105.0")
}

test "an overhead is heard and lined up from where it really is" {
  var desk = Desk.new(overhead())
  drums = desk.press("")
  expect shows(drums, "1 Mic 1 0.05 135") and shows(drums, "2 Mic 2 1.02 0")
  expect shows(desk.press("\t\t"), "Drums 100.4")
  aimed = desk.press("a")
  expect shows(aimed, "tilt -79°") and shows(aimed, "Drums 104.8")

  above = desk.press(typing("\r", 5, "3.00") + typing("\r", 3, "70") + "a")
  expect shows(above, "aimed at 70°") and shows(above, "tilt -90°")
  expect shows(above, "Drums 105.0 2.89")
  list = desk.press("3")
  expect shows(list, "1 Mic 1 Drums cardioid 0.05 132") and not list.contains("invert")
  expect shows(desk.press("1ccc" + typing("\r", 7, "90") + "3"), "figure-8 1.00 0 0.00 invert")
}

test "a singer's figure-8 is tilted to put the guitar below in its null" {
  var desk = Desk.new(Setup {
    players: [player("Voice", 82, 400, 300, 125), player("Acoustic", 78, 400, 300, 75)],
    mics: [Mic { ..mic(1, 400, 320, 0, "Voice"), height: 125, pattern: :figure_8 }],
  })

  advice = desk.press("\t\t")
  expect shows(advice, "t: Tilt up 19°") and not advice.contains("Turn")
  expect shows(advice, "worst leak -21.2 → -37.1 dB")
  expect shows(desk.press("2"), "Tilt up 19°, to 19°: worst leak -21.2 → -37.1 dB")

  turned = desk.press("1t")
  expect shows(turned, "aimed at 0°") and shows(turned, "tilt 19°")
  expect shows(turned, "Acoustic -37.1") and shows(turned, "No turn would help.")
}

test "advice to turn and tilt gives both changes, and they're taken and undone as one" {
  var desk = Desk.new(singer_and_amplifier())
  (panel_rows, page) = (panel_of(desk.press("\t\t")), rows_of(desk.press("2")))
  expect shows(desk.press("1t"), "Guitar -24.2")
  turned = copy desk.app.editor.setup.mics[0]
  expect (turned.aim - 339).abs() <= 3 and (turned.tilt - 22).abs() <= 3

  (turn, tilt) = ("Turn {360 - turned.aim}° anticlockwise", "and tilt up {turned.tilt}°")
  change = "worst leak -12.6 → -24.2 dB"
  expect panel_rows[6..9] == ["t: {turn}", tilt, change]
  expect page[3..] == ["{turn}, to {turned.aim}°,", "{tilt}, to {turned.tilt}°: {change}"]

  _ = desk.press("u")
  expect desk.app.editor.setup == singer_and_amplifier()
}

fn Desk.latencies(self) -> List<Int> { @app.editor.setup.mics.map(one => Int(one.latency)) }

test "a latency is the form's last entry, and is shown unless it's 0, and can be undone" {
  var desk = Desk.new(Setup {})
  expect not desk.press("pdm").contains("Latency") and desk.latencies() == [0]
  expect shows(desk.press("\r"), "Latency samples 0")
  expect desk.app.dialog is some(:form(form)) and form.entries.last()?.field is some(:latency)
  _ = desk.press("\x1b")

  expect panel_of(desk.press(latency("1")))[4] == "Latency 1 sample"
  expect shows(desk.press(latency("30")), "Latency 30 samples")
  expect not desk.press("uu").contains("Latency") and desk.latencies() == [0]
  expect shows(desk.press("UU"), "Latency 30 samples")
}

test "the form stays open until a latency is a whole number from 0 to 9999" {
  var desk = Desk.new(Setup {})
  screen = desk.press("m" + latency(each("-1", "2.5", "10000", "", "thirty")))
  expect shows(screen, "Latency: give a whole number of samples from 0 to 9999.")
  expect desk.app.dialog is some(:form(_)) and desk.latencies() == [0]

  accepted = desk.press("\x159999\r")
  expect shows(accepted, "Latency 9999 samples") and not accepted.contains("Delay")
  expect desk.app.dialog is none and desk.latencies() == [9999]
}

test "a latency stays with its microphone, whatever else changes" {
  var desk = Desk.new(Setup {})
  _ = desk.press("pvpdm" + latency("30"))
  before = copy desk.app.editor.setup
  _ = desk.press(each("jlK", "w", "wwa", "ct", "\x1b[Zx", typing("r", 5, "96000")))
  expect desk.app.editor.setup != before and desk.latencies() == [30]

  // The next microphone doesn't inherit it.
  _ = desk.press("m")
  expect desk.latencies() == [30, 0]
}

// Returns each row of the channel page from its delay on, and goes back to the floor.
fn Desk.delays(edit self) -> List<Text> {
  rows = rows_of(@press("3"))
  _ = @press("1")
  rows[1..rows.size - 1].map(row => {
    after_pattern = row.cut_text("cardioid ").1 else panic("{row} has no delay")
    Text(after_pattern.cut(' ').1 else panic("{row} has only a distance"))
  })
}

test "a channel's latency comes off its delay everywhere, and leaves the leaks alone" {
  var desk = Desk.new(Setup {})
  leak_page = desk.press("pdmmpvm2")
  own = desk.press("1\x1b[Z\x1b[Z" + latency("30"))
  expect shows(own, "Latency 30 samples") and shows(own, "Delay 12 samples for ch 2")
  expect desk.delays() == ["12 0.25 2", "0 0.00", "0 0.00"]
  expect shows(desk.press("\x1b[Z\x1b[Z"), "1 Drums 0.30 12")

  singer = desk.press("\x1b[Z")
  expect shows(singer, "Drums -7.1 6.75") and shows(singer, "t: Turn 32° anticlockwise")
  expect desk.press("2") == leak_page

  expect shows(desk.press("1u"), "Delay 42 samples for ch 2") and desk.latencies() == [0, 0, 0]
}

test "the latency of the channel that's waited for lengthens a delay" {
  var desk = Desk.new(Setup {})
  _ = desk.press("pdmmpvm\x1b[Z" + latency("30"))
  expect desk.delays() == ["72 1.50 2", "0 0.00", "0 0.00"]
  _ = desk.press("\x1b[Z" + latency("30"))
  expect desk.delays() == ["42 0.88 2", "0 0.00", "0 0.00"]
}

test "latencies are the same number of samples at another sample rate" {
  var desk = Desk.new(Setup {})
  _ = desk.press("pdmmm")
  expect desk.delays() == ["83 1.73 3", "42 0.88 3", "0 0.00"]
  _ = desk.press(latency("5") + "\x1b[Z" + latency("10") + "\x1b[Z" + latency("20"))
  expect desk.delays() == ["68 1.42 3", "37 0.77 3", "0 0.00"]
  _ = desk.press(typing("r", 5, "96000"))
  expect desk.latencies() == [20, 10, 5]
  expect desk.delays() == ["152 1.58 3", "78 0.81 3", "0 0.00"]
}

test "the farthest microphone's panel says when it waits for a nearer one" {
  var desk = Desk.new(Setup {})
  expect not desk.press("pdmm\x1b[Z" + latency("50")).contains("Delay")
  expect shows(desk.press("\t"), "Delay 8 samples for ch 1")
  expect desk.delays() == ["0 0.00", "8 0.17 1"]
}

const strokes: List<Text> =
  "p d m g x h j k l J K [ ] \{ } + - c w a t f z Z u U r 1 2 3 ? 0 9 . \x15".split(' ')
      .map(stroke => Text(stroke))
    + ["\r", "\t", "\x1b", "\x1b[Z", "\x1b[B", "\x7f", "pv", "s"]

// Each key draws a frame, so a run is kept short. test/session.py tries a large room.
type Choices = List<u8> where it.size <= 150

test "any keys at any size leave a setup that can be saved and recalled" (
  choices: Choices,
  columns: u8,
  rows: u8,
) {
  var desk = Desk.new(trio())
  desk.session.resize((columns, rows / 4))
  for choice in choices { _ = desk.press(strokes[choice % strokes.size]) }

  desk.app.run(:save)
  expect archive.recall("band").1 == desk.app.editor.setup
}
