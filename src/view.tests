// The heading, the status line and the dialogs. The rest of the interface is tested in interface/.
import io
import system { FakeDisk }
import ./archive
import ./geometry { Point }
import ./keystrokes { latency, typing }
import ./samples { mic, overhead, player, quartet, raised_quartet, singer_and_amplifier, trio }
import ./setup { Mic, Player, Room, Screen, Setup }
import ./interface/desk { Desk, panel_of, rows_of, shows }

with Fs, Disk, FileInfo, FileControl = FakeDisk.new()

test "an empty room says how to begin" {
  var desk = Desk.new(Setup {})
  screen = desk.press("")
  expect screen.contains("8.00 × 6.00 m") and screen.contains("p add a player")
  expect desk.press("m").contains("↑1")
}

test "a refusal is shown until the next key" {
  var desk = Desk.new(trio())
  expect desk.press("ffhhhhh").contains("Drums can't be outside the room.")
  expect desk.app.editor.setup.players[0].at.x == 0
  expect not desk.press("l").contains("outside")
}

test "keys don't reach the floor while a dialog is open" {
  var desk = Desk.new(trio())
  expect desk.press("?xl").contains("take the suggested turn")
  expect not desk.press("\x1b").contains("take the suggested turn")
  expect desk.app.editor.setup == trio()
}

test "a microphone's panel ranks its leaks, and t takes the turn that it suggests" {
  var desk = Desk.new(trio())
  screen = desk.press("\t\t\t\t\t")
  expect shows(screen, "Voice 99.0 0.58")
  expect shows(screen, "Drums -7.0 11.65") and shows(screen, "■ Bass -40.0 5.83")
  expect shows(screen, "Turn 45° anticlockwise") and shows(screen, "worst leak -7.0 → -16.3 dB")

  turned = desk.press("t")
  expect shows(turned, "Drums -16.3 11.65") and shows(turned, "No turn would help.")
}

test "a player's panel lists its microphones' delays, and where it leaks" {
  var desk = Desk.new(trio())
  screen = desk.press("")
  expect shows(screen, "1 Mic 1 0.30 168") and shows(screen, "2 Mic 2 1.50 0")
  expect shows(screen, "3 Mic 3 -7.0 11.65")
}

test "a screen's panel lists the paths that cross it" {
  var desk = Desk.new(trio())
  expect shows(desk.press("\x1b[Z"), "Bass in 3 Mic 3")
  expect shows(desk.press("fflll"), "no path crosses it")
}

// Returns the panel for the quartet's thing that's this many places from its first.
fn quartet_panel(places: Size) -> List<Text> {
  var desk = Desk.new(quartet())
  panel_of(desk.press("\t".repeat(places)))
}

test "a microphone's panel gives its delay, and the channel that it waits for" {
  expect quartet_panel(4) == [
    "2 Kit near",
    "figure-8, aimed at 150°",
    "at 1.70, 2.40 m",
    "1.00 m high, tilt 0°",
    "Pad",
    "Delay 115 samples for ch 12",
    "Wanted dB ms",
    "Drums 112.0 1.28",
    "t: Turn 155° anticlockwise",
    "worst leak -35.8 → -47.2 dB",
    "all leaks -35.1 → -44.2 dB",
    "Leaks, vs wanted dB ms",
    "Bass -35.8 15.38",
    "■ Horn -44.3 18.20",
    "■ Voice -52.8 8.73",
  ]
}

test "a microphone's panel tells the worst leak from all of them" {
  expect quartet_panel(6) == [
    "7 Vocal",
    "cardioid, aimed at 200°",
    "at 4.50, 3.85 m",
    "1.00 m high, tilt 0°",
    "Wanted dB ms",
    "Voice 93.3 0.72",
    "t: Turn 28° clockwise",
    "worst leak -10.7 → -15.8 dB",
    "all leaks -10.1 → -12.7 dB",
    "Leaks, vs wanted dB ms",
    "Horn -10.7 9.20",
    "■ Drums -19.2 10.08",
    "Bass -29.0 9.81",
  ]
}

test "a room microphone's panel has everyone's level, and no delay or turn" {
  expect quartet_panel(7) == [
    "9 Room",
    "omni, aimed at 45°",
    "at 0.80, 6.40 m",
    "1.00 m high, tilt 0°",
    "Room mic hears dB ms",
    "Drums 92.0 12.74",
    "Bass 82.0 22.60",
    "Horn 80.8 18.45",
    "Voice 69.4 12.14",
  ]
}

test "a player's panel has its microphones by channel, and its worst leak first" {
  expect quartet_panel(0) == [
    "Drums",
    "105 dB at 1 m",
    "at 1.50, 2.00 m",
    "1.00 m high",
    "Microphones m delay",
    "2 Kit near 0.45 115",
    "12 Kit far 1.36 0",
    "Leaks into dB ms",
    "7 Vocal -19.2 10.08",
    "5 Bell -33.0 17.95",
  ]
}

test "a screen's panel has each path that it reduces, and warns of a player's own" {
  expect quartet_panel(9) == [
    "Screen 1",
    "1.50 m wide, facing 125°",
    "at 3.00, 3.10 m",
    "3.00 m tall",
    "Takes 12 dB off",
    "Drums in 5 Bell",
    "Drums in 7 Vocal",
    "Horn in 2 Kit near",
    "Voice in 2 Kit near",
    "Voice in 12 Kit far",
  ]
  expect quartet_panel(10)[4..] == ["Takes 3 dB off", "Drums in its own ch 12!"]
}

test "a screen's panel agrees with the leaks about a path that touches its end" {
  // The screen runs from 5.40 to 6.60 m, and the path runs down the plot.
  (x, is_reduced) = each((540, false), (660, true))
  var band = trio()
  (band.players[1].at.x, band.mics[2].at.x) = (x, x)
  var desk = Desk.new(band)
  expect shows(desk.press("\t\t\t\t\t"), "■ Bass") == is_reduced
  expect shows(desk.press("\t\t"), "Bass in 3 Mic 3") == is_reduced
}

test "a screen on a microphone's own line doesn't screen it, but one a centimetre in front does" {
  (y, row, heard) = each(
    ("3.30", "nothing: no path crosses it", "Drums 115.5"),
    ("3.29", "Drums in its own ch 1!", "Drums 105.5"),
  )
  var desk = Desk.new(Setup {})
  placed = desk.press("pdmg" + typing("\r", 3, "4.00") + typing("\r", 4, y))
  expect panel_of(placed)[5..] == [row]
  expect shows(desk.press("\x1b[Z"), heard)
}

test "the heading says when there's something to save" {
  var desk = Desk.new(trio())
  expect not desk.press("s").contains("unsaved")
  expect desk.press("l").contains("unsaved")
  expect not desk.press("u").contains("unsaved")
}

test "kept sheets' names are whole on any page, however long the folder's name or the lists" {
  folder: Path = "./{"x".repeat(each(1, 40, 60, 200))}"
  var band = trio()
  for x in 0..40 {
    band.players.push(Player { name: "Horn {x}", at: Point { x, y: 30 }, loudness: 90 })
  }

  var desk = Desk { app: App.new(archive.recall(folder).0, band) }
  _ = desk.press("\x1b[Z\x1b[Zs" + each("1", "2", "3"))
  for name in ["channels.csv", "floor-plot.svg"] { io.save("{folder}/{name}", "Mine") }
  screen = desk.press("s")
  expect shows(screen, "channels-kept-1.csv") and shows(screen, "floor-plot-kept-1.svg")
}

test "Esc goes back to work from the question about saving" {
  var desk = Desk.new(trio())
  expect desk.press("q").contains("Save before quitting?")
  expect not desk.press("\x1b").contains("Save before quitting?") and not desk.session.has_quit()
}

test "a stray key doesn't answer the question about saving" {
  var desk = Desk.new(trio())
  screen = desk.press("q" + each("\r", " ", "\t", "q", "x", "y", "n"))
  expect screen.contains("Save before quitting?") and not desk.session.has_quit()
}

test "at 80 columns, headings line up and no help is cut off" {
  var desk = Desk.new(trio())
  lines = desk.press("3").lines().map(line => Text(line))
  expect lines[1].find_bytes("Pattern") == lines[2].find_bytes("cardioid")
  for typed in ["1", "\t\t\t", "\x1b[Z\x1b[Z\x1b[Z\x1b[Z", "?"] {
    expect not desk.press(typed).contains("…")
  }
}

test "K and J raise and lower anything as far as f says, and can be undone" {
  (stride, centimetres) = each(("", 10), ("f", 1), ("ff", 50))
  (selection, item) = each(("\t", Item.player(1)), ("\t\t\t\t", :mic(1)), ("\x1b[Z", :screen(0)))
  var band = trio()
  band.screens[0].height = 100
  var desk = Desk.new(band)
  _ = desk.press(selection + stride + "KKJ")
  heights = band.items().map(one => desk.app.editor.setup.height_of(one))
  expect heights == band.items().map(one => if one == item { 100 + centimetres } else { 100 })
  _ = desk.press("uuu")
  expect desk.app.editor.setup == band
}

test "the braces tilt a microphone as far as f says, and can be undone" {
  (stride, degrees) = each(("", 5), ("f", 1), ("ff", 15))
  var desk = Desk.new(trio()), expected = trio()
  expect desk.press(each("}", "\x1b[Z\{\t") + "}").contains("Select a microphone first.")
  _ = desk.press("\t\t\t\t" + stride + "}}\{")
  expected.mics[1].tilt = degrees
  expect desk.app.editor.setup == expected
  _ = desk.press("uuu")
  expect desk.app.editor.setup == trio()
}

test "the floor and the ceiling refuse a change, and a tilt stops at straight up or down" {
  var desk = Desk.new(Setup {})
  outside = "Channel 1 can't be outside the room."
  expect shows(desk.press("m" + typing("\r", 6, "2.95")), "2.95 m high")
  expect shows(desk.press("K"), outside) and shows(desk.press(typing("r", 6, "2.90")), outside)
  expect desk.app.editor.setup.mics[0].height == 295 and desk.app.editor.setup.room.ceiling == 300
  _ = desk.press("\x1b")
  expect shows(desk.press(typing("\r", 6, "0.05") + "J"), outside)

  expect shows(desk.press(typing("\r", 7, "-88") + "\{"), "0.05 m high, tilt -90°")
  expect shows(desk.press(typing("\r", 7, "88") + "}}"), "0.05 m high, tilt 90°")
  expect shows(desk.press(typing("\r", 7, "91")), "Tilt: give whole degrees from -90")
}

test "a new screen reaches a low ceiling, and can't be lowered to nothing" {
  var desk = Desk.new(Setup {})
  expect shows(desk.press(typing("r", 6, "1.50") + "g"), "1.50 m tall")
  expect shows(desk.press("K"), "Screen 1 can't be outside the room.")
  screen = desk.press("ffJJJ")
  expect shows(screen, "Screen 1 can't be less than 1 cm tall.") and shows(screen, "0.50 m tall")
}

test "the panels give heights and tilts whole, even in the largest room" {
  var band = raised_quartet()
  (band.room.ceiling, band.mics[4].height) = (50_000, 49_999)
  (places, text) = each(
    (0, "0.80 m high"),
    (5, "1.22 m high, tilt 7°"),
    (7, "499.99 m high, tilt -90°"),
    (10, "1.85 m tall"),
  )
  var desk = Desk.new(band)
  expect panel_of(desk.press("\t".repeat(places)))[3] == text
}

test "the help has the keys for heights and tilts" {
  var desk = Desk.new(Setup {})
  screen = desk.press("?")
  expect shows(screen, "K J raise or lower") and shows(screen, "} \{ tilt a microphone up or down")
  expect shows(screen, "Esc close")
}

test "raising a microphone changes its distance, its level and its group's delay" {
  var desk = Desk.new(Setup {})
  singer = desk.press("pdmmpvm")
  band = copy desk.app.editor.setup
  expect band.items().all(item => band.height_of(item) == 100)
  expect shows(singer, "Drums -7.1") and shows(singer, "worst leak -7.1 → -19.1 dB")
  expect shows(singer, "t: Turn 32° anticlockwise") and not singer.contains("and tilt")
  expect shows(desk.press("3"), "1 Drums Drums cardioid 0.30 42")

  raised = desk.press("1\x1b[ZKKKKKKKK")
  expect shows(raised, "1.80 m high, tilt 0°") and shows(raised, "Drums 103.1")
  list = desk.press("3")
  expect shows(list, "1 Drums Drums cardioid 0.30 97") and shows(list, "Drums cardioid 1.00 0")

  aimed = desk.press("1a")
  expect shows(aimed, "tilt -53°") and shows(aimed, "Drums 105.0")
}

test "an overhead is heard and lined up from where it really is" {
  var desk = Desk.new(overhead())
  drums = desk.press("")
  expect shows(drums, "1 Mic 1 0.05 135") and shows(drums, "2 Mic 2 1.02 0")
  expect shows(desk.press("\t\t"), "Drums 100.4")
  aimed = desk.press("a")
  expect shows(aimed, "tilt -79°") and shows(aimed, "Drums 104.8")

  above = desk.press(typing("\r", 5, "3.00") + typing("\r", 3, "70") + "a")
  expect shows(above, "aimed at 70°") and shows(above, "tilt -90°")
  expect shows(above, "Drums 105.0 2.89")
  list = desk.press("3")
  expect shows(list, "1 Mic 1 Drums cardioid 0.05 132") and not list.contains("invert")
  expect shows(desk.press("1ccc" + typing("\r", 7, "90") + "3"), "figure-8 1.00 0 0.00 invert")
}

// A low screen between a guitar amplifier on the floor and a singer's omni.
fn behind_a_low_screen() -> Setup {
  Setup {
    players: [player("Guitar", 98, 100, 300, 40), player("Voice", 82, 530, 300, 160)],
    mics: [Mic { ..mic(1, 500, 300, 0, "Voice"), height: 160, pattern: :omni }],
    screens: [
      Screen { at: Point { x: 200, y: 300 }, facing: 90, width: 120, height: 70, loss: 10 },
    ],
  }
}

test "a screen catches a leak at its very top, and says how tall it must be for one above" {
  var desk = Desk.new(behind_a_low_screen())
  expect shows(desk.press("\t\t"), "■ Guitar -16.9 12.09")
  expect panel_of(desk.press("\t"))[3..] == ["0.70 m tall", "Takes 10 dB off", "Guitar in 1 Mic 1"]

  expect panel_of(desk.press("fJ"))[3..] == [
    "0.69 m tall",
    "Takes 10 dB off",
    "nothing: it's too low",
    "Passing over it needs",
    "Guitar in 1 Mic 1 0.70 m",
  ]
  expect panel_of(desk.press("\x1b[Z")).last() == "Guitar -6.9 12.09"
  expect shows(desk.press("\tlllll"), "Guitar in 1 Mic 1 0.72 m")
}

test "a player's own path isn't among the leaks over a screen, but one to a room microphone is" {
  (wanted, is_listed) = each<(Text?, Bool)>(("Guitar", false), (none, true))
  var band = behind_a_low_screen()
  band.mics[0].wanted = wanted
  var desk = Desk.new(band)
  expect shows(desk.press("\x1b[ZJ"), "Guitar in 1 Mic 1") == is_listed
}

test "a screen's panel scrolls to every path, however many it reduces or misses" {
  var band = behind_a_low_screen()
  band.mics =
    List.filled_by(48, at => Mic { ..mic(at + 1, 500, 300, 0, none), height: 64 + 4 * at })
  var desk = Desk.new(band)
  seen =
    desk.press("\x1b[Z") + desk.press("\x1b[6~") + desk.press("\x1b[6~") + desk.press("\x1b[6~")
  for one in band.mics {
    // The screen is a quarter of the way along.
    needed = 40 + (one.height - 40) / 4
    figure = if needed > 70 { " 0.{needed} m" } else { "" }
    expect shows(seen, "Guitar in {one.channel} {one.name}{figure}")
  }

  // The arrows still move it.
  _ = desk.press("\x1b[B")
  expect desk.app.editor.setup.screens[0].at.y == 310
}

// Returns the rows of a screen's panel that follow its loss, once these keys have been pressed in a
// new room whose drums have this name.
fn paths_with_drums_called(name: Str, typed: Str) -> List<Text> {
  var desk = Desk.new(Setup {})
  panel_of(desk.press("pd" + typing("\r", 0, name) + typed))[5..]
}

test "a long name leaves the channel and the height of a leak that passes over a screen" {
  lowered = "pvmmg" + "J".repeat(12)
  expect paths_with_drums_called("Drums", lowered)[2..]
    == ["Drums in 1 Voice 1.00 m", "Drums in 2 Voice 2 1.00 m"]
  expect paths_with_drums_called("Family Man Barrett", lowered)[2..]
    == ["Family Man Bar… in 1 … 1.00 m", "Family Man Bar… in 2 … 1.00 m"]
}

test "a long name leaves a caught leak's channel, and the warning of a player's own path" {
  name = "Carlton Barrett drum kit"
  expect paths_with_drums_called(name, "pvmmg")
    == ["Carlton Barrett drum … in 1 …", "Carlton Barrett drum … in 2 …"]
  placed = "mg" + typing("\r", 3, "4.00") + typing("\r", 4, "3.15")
  expect paths_with_drums_called(name, placed) == ["Carlton Bar… in its own ch 1!"]
}

type Letters = Int where 1 <= it <= 30
type Digits = Int where 1 <= it <= 19
type Crossing = caught | own | over | far_over

test "whatever the names, a screen's row has its whole channel, its height and its warning" (
  player_letters: Letters,
  mic_letters: Letters,
  digits: Digits,
  crossing: Crossing,
) {
  letter = each("W", "音")
  (name, channel) = (letter.repeat(player_letters), Int(10).pow(digits - 1) + 6)
  height = if crossing == :far_over { 49_999 } else if crossing == :over { 100 } else { 40 }
  var band = Setup { screens: behind_a_low_screen().screens, room: Room { ceiling: 50_000 } }
  band.players = [player(name, 98, 100, 300, height)]
  band.mics = [Mic { ..mic(channel, 500, 300, 0, none), name: letter.repeat(mic_letters), height }]
  if crossing == :own { band.mics[0].wanted = name }

  var desk = Desk.new(band)
  rows = panel_of(desk.press("\x1b[Z"))[if height == 40 { 5 } else { 7 }..]
  (kept, whole) = match crossing {
    :own => ("in its own ch {channel}!", "{name} in its own ch {channel}!")
    else => ("in {channel} ", "{name} in {channel} {band.mics[0].name}")
  }

  figure = if height == 40 { "" } else { " {metres(height)} m" }
  expect rows[0].ends_with(figure)
    and rows.join(" ").replace(" {metres(height)} m", "").contains(kept)
  if tui.display_width(whole + figure) <= 29 { expect rows == [whole + figure] }
  if digits <= 4 { expect rows.size == 1 and rows[0].starts_with(letter) }
}

test "a microphone's panel has the whole channel that it waits for" (digits: Digits) {
  var band = trio()
  band.mics[1].channel = Int(10).pow(digits - 1) + 6
  var desk = Desk.new(band)
  rows = panel_of(desk.press("\t\t\t"))
  expect rows.join(" ").contains("Delay 168 samples for ch {band.mics[1].channel} Wanted")
}

test "a singer's figure-8 is tilted to put the guitar below in its null" {
  var desk = Desk.new(Setup {
    players: [player("Voice", 82, 400, 300, 125), player("Acoustic", 78, 400, 300, 75)],
    mics: [Mic { ..mic(1, 400, 320, 0, "Voice"), height: 125, pattern: :figure_8 }],
  })

  advice = desk.press("\t\t")
  expect shows(advice, "t: Tilt up 19°") and not advice.contains("Turn")
  expect shows(advice, "worst leak -21.2 → -37.1 dB")
  expect shows(desk.press("2"), "Tilt up 19°, to 19°: worst leak -21.2 → -37.1 dB")

  turned = desk.press("1t")
  expect shows(turned, "aimed at 0°") and shows(turned, "tilt 19°")
  expect shows(turned, "Acoustic -37.1") and shows(turned, "No turn would help.")
}

test "advice to turn and tilt gives both changes, and they're taken and undone as one" {
  var desk = Desk.new(singer_and_amplifier())
  (panel_rows, page) = (panel_of(desk.press("\t\t")), rows_of(desk.press("2")))
  expect shows(desk.press("1t"), "Guitar -24.2")
  turned = copy desk.app.editor.setup.mics[0]
  expect (turned.aim - 339).abs() <= 3 and (turned.tilt - 22).abs() <= 3

  (turn, tilt) = ("Turn {360 - turned.aim}° anticlockwise", "and tilt up {turned.tilt}°")
  change = "worst leak -12.6 → -24.2 dB"
  expect panel_rows[6..9] == ["t: {turn}", tilt, change]
  expect page[3..] == ["{turn}, to {turned.aim}°,", "{tilt}, to {turned.tilt}°: {change}"]

  _ = desk.press("u")
  expect desk.app.editor.setup == singer_and_amplifier()
}

fn Desk.latencies(self) -> List<Int> { @app.editor.setup.mics.map(one => Int(one.latency)) }

test "a latency is the form's last entry, and is shown unless it's 0, and can be undone" {
  var desk = Desk.new(Setup {})
  expect not desk.press("pdm").contains("Latency") and desk.latencies() == [0]
  expect shows(desk.press("\r"), "Latency samples 0")
  expect desk.app.dialog is some(:form(form)) and form.entries.last()?.field is some(:latency)
  _ = desk.press("\x1b")

  expect panel_of(desk.press(latency("1")))[4] == "Latency 1 sample"
  expect shows(desk.press(latency("30")), "Latency 30 samples")
  expect not desk.press("uu").contains("Latency") and desk.latencies() == [0]
  expect shows(desk.press("UU"), "Latency 30 samples")
}

test "the form stays open until a latency is a whole number from 0 to 9999" {
  var desk = Desk.new(Setup {})
  screen = desk.press("m" + latency(each("-1", "2.5", "10000", "", "thirty")))
  expect shows(screen, "Latency: give a whole number of samples from 0 to 9999.")
  expect desk.app.dialog is some(:form(_)) and desk.latencies() == [0]

  accepted = desk.press("\x159999\r")
  expect shows(accepted, "Latency 9999 samples") and not accepted.contains("Delay")
  expect desk.app.dialog is none and desk.latencies() == [9999]
}

test "a latency stays with its microphone, whatever else changes" {
  var desk = Desk.new(Setup {})
  _ = desk.press("pvpdm" + latency("30"))
  before = copy desk.app.editor.setup
  _ = desk.press(each("jlK", "w", "wwa", "ct", "\x1b[Zx", typing("r", 5, "96000")))
  expect desk.app.editor.setup != before and desk.latencies() == [30]

  // The next microphone doesn't inherit it.
  _ = desk.press("m")
  expect desk.latencies() == [30, 0]
}

// Returns each row of the channel page from its delay on, and goes back to the floor.
fn Desk.delays(edit self) -> List<Text> {
  rows = rows_of(@press("3"))
  _ = @press("1")
  rows[1..rows.size - 1].map(row => {
    after_pattern = row.cut_text("cardioid ").1 else panic("{row} has no delay")
    Text(after_pattern.cut(' ').1 else panic("{row} has only a distance"))
  })
}

test "a channel's latency comes off its delay everywhere, and leaves the leaks alone" {
  var desk = Desk.new(Setup {})
  leak_page = desk.press("pdmmpvm2")
  own = desk.press("1\x1b[Z\x1b[Z" + latency("30"))
  expect shows(own, "Latency 30 samples") and shows(own, "Delay 12 samples for ch 2")
  expect desk.delays() == ["12 0.25 2", "0 0.00", "0 0.00"]
  expect shows(desk.press("\x1b[Z\x1b[Z"), "1 Drums 0.30 12")

  singer = desk.press("\x1b[Z")
  expect shows(singer, "Drums -7.1 6.75") and shows(singer, "t: Turn 32° anticlockwise")
  expect desk.press("2") == leak_page

  expect shows(desk.press("1u"), "Delay 42 samples for ch 2") and desk.latencies() == [0, 0, 0]
}

test "the latency of the channel that's waited for lengthens a delay" {
  var desk = Desk.new(Setup {})
  _ = desk.press("pdmmpvm\x1b[Z" + latency("30"))
  expect desk.delays() == ["72 1.50 2", "0 0.00", "0 0.00"]
  _ = desk.press("\x1b[Z" + latency("30"))
  expect desk.delays() == ["42 0.88 2", "0 0.00", "0 0.00"]
}

test "latencies are the same number of samples at another sample rate" {
  var desk = Desk.new(Setup {})
  _ = desk.press("pdmmm")
  expect desk.delays() == ["83 1.73 3", "42 0.88 3", "0 0.00"]
  _ = desk.press(latency("5") + "\x1b[Z" + latency("10") + "\x1b[Z" + latency("20"))
  expect desk.delays() == ["68 1.42 3", "37 0.77 3", "0 0.00"]
  _ = desk.press(typing("r", 5, "96000"))
  expect desk.latencies() == [20, 10, 5]
  expect desk.delays() == ["152 1.58 3", "78 0.81 3", "0 0.00"]
}

test "the farthest microphone's panel says when it waits for a nearer one" {
  var desk = Desk.new(Setup {})
  expect not desk.press("pdmm\x1b[Z" + latency("50")).contains("Delay")
  expect shows(desk.press("\t"), "Delay 8 samples for ch 1")
  expect desk.delays() == ["0 0.00", "8 0.17 1"]
}

const strokes: List<Text> =
  "p d m g x h j k l J K [ ] \{ } + - c w a t f z Z u U r 1 2 3 ? 0 9 . \x15".split(' ')
      .map(stroke => Text(stroke))
    + ["\r", "\t", "\x1b", "\x1b[Z", "\x1b[B", "\x7f", "pv", "s"]

// Each key draws a frame, so a run is kept short. test/session.py tries a large room.
type Choices = List<u8> where it.size <= 150

test "any keys at any size leave a setup that can be saved and recalled" (
  choices: Choices,
  columns: u8,
  rows: u8,
) {
  var desk = Desk.new(trio())
  desk.session.resize((columns, rows / 4))
  for choice in choices { _ = desk.press(strokes[choice % strokes.size]) }

  desk.app.run(:save)
  expect archive.recall("band").1 == desk.app.editor.setup
}
