// The heading, the status line and the dialogs. The rest of the interface is tested in interface/.
import io
import system { FakeDisk }
import ./archive
import ./geometry { Point }
import ./placing { new_setup }
import ./samples { trio }
import ./setup { Player }
import ./interface/desk { Desk, shows }

with Fs, Disk, FileInfo, FileControl = FakeDisk.new()

const strokes: List<Text> =
  "p d m g x h j k l J K [ ] \{ } + - c w a t f z Z u U r 1 2 3 ? 0 9 . \x15".split(' ')
      .map(stroke => Text(stroke))
    + ["\r", "\t", "\x1b", "\x1b[Z", "\x1b[B", "\x7f", "pv", "s"]

// Each key draws a frame, so a run is kept short. test/session.py tries a large room.
type Choices = List<u8> where it.size <= 150

test "an empty room says how to begin" {
  var desk = Desk.new(new_setup())
  screen = desk.press("")
  expect screen.contains("8.00 × 6.00 m") and screen.contains("p add a player")
  expect desk.press("m").contains("↑1")
}

test "a refusal is shown until the next key" {
  var desk = Desk.new(trio())
  expect desk.press("ffhhhhh").contains("Drums can't be outside the room.")
  expect desk.app.editor.setup.players[0].at.x == 0
  expect not desk.press("l").contains("outside")
}

test "keys don't reach the floor while a dialog is open" {
  var desk = Desk.new(trio())
  expect desk.press("?xl").contains("take the suggested turn")
  expect not desk.press("\x1b").contains("take the suggested turn")
  expect desk.app.editor.setup == trio()
}

test "the heading says when there's something to save" {
  var desk = Desk.new(trio())
  expect not desk.press("s").contains("unsaved")
  expect desk.press("l").contains("unsaved")
  expect not desk.press("u").contains("unsaved")
}

test "kept sheets' names are whole on any page, however long the folder's name or the lists" {
  folder: Path = "./{"x".repeat(each(1, 40, 60, 200))}"
  var band = trio()
  for x in 0..40 {
    band.players.push(Player { name: "Horn {x}", at: Point { x, y: 30 }, loudness: 90 })
  }

  var desk = Desk { app: App.new(archive.recall(folder).0, band) }
  _ = desk.press("\x1b[Z\x1b[Zs" + each("1", "2", "3"))
  for name in ["channels.csv", "floor-plot.svg"] { io.save("{folder}/{name}", "Mine") }
  screen = desk.press("s")
  expect shows(screen, "channels-kept-1.csv") and shows(screen, "floor-plot-kept-1.svg")
}

test "Esc goes back to work from the question about saving" {
  var desk = Desk.new(trio())
  expect desk.press("q").contains("Save before quitting?")
  expect not desk.press("\x1b").contains("Save before quitting?") and not desk.session.has_quit()
}

test "a stray key doesn't answer the question about saving" {
  var desk = Desk.new(trio())
  screen = desk.press("q" + each("\r", " ", "\t", "q", "x", "y", "n"))
  expect screen.contains("Save before quitting?") and not desk.session.has_quit()
}

test "at 80 columns, headings line up and no help is cut off" {
  var desk = Desk.new(trio())
  lines = desk.press("3").lines().map(line => Text(line))
  expect lines[1].find_bytes("Pattern") == lines[2].find_bytes("cardioid")
  for typed in ["1", "\t\t\t", "\x1b[Z\x1b[Z\x1b[Z\x1b[Z", "?"] {
    expect not desk.press(typed).contains("…")
  }
}

test "the help has the keys for heights and tilts" {
  var desk = Desk.new(new_setup())
  screen = desk.press("?")
  expect shows(screen, "K J raise or lower") and shows(screen, "} \{ tilt a microphone up or down")
  expect shows(screen, "Esc close")
}

test "any keys at any size leave a setup that can be saved and recalled" (
  choices: Choices,
  columns: u8,
  rows: u8,
) {
  var desk = Desk.new(trio())
  desk.session.resize((columns, rows / 4))
  for choice in choices { _ = desk.press(strokes[choice % strokes.size]) }

  desk.app.run(:save)
  expect archive.recall("band").1 == desk.app.editor.setup
}
