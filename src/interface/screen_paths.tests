// The paths that a screen's panel lists.
import system { FakeDisk }
import extra/tui
import /src/geometry { Point, metres }
import /src/keystrokes { typing }
import /src/placing { new_setup }
import /src/samples { mic, player, trio }
import /src/setup { Mic, Room, Screen, Setup }
import ./desk { Desk, panel_of, shows }
import ./panels { Digits }

with Fs, Disk, FileInfo, FileControl = FakeDisk.new()

type Letters = Int where 1 <= it <= 30
type Crossing = caught | own | over | far_over

// A low screen between a guitar amplifier on the floor and a singer's omni.
fn behind_a_low_screen() -> Setup {
  Setup {
    players: [player("Guitar", 98, 100, 300, 40), player("Voice", 82, 530, 300, 160)],
    mics: [Mic { ..mic(1, 500, 300, 0, "Voice"), height: 160, pattern: :omni }],
    screens: [
      Screen { at: Point { x: 200, y: 300 }, facing: 90, width: 120, height: 70, loss: 10 },
    ],
  }
}

// Returns the rows of a screen's panel that follow its loss, once these keys have been pressed in a
// new room whose drums have this name.
fn paths_with_drums_called(name: Str, typed: Str) -> List<Text> {
  var desk = Desk.new(new_setup())
  panel_of(desk.press("pd" + typing("\r", 0, name) + typed))[5..]
}

test "a screen's panel lists the paths that cross it" {
  var desk = Desk.new(trio())
  expect shows(desk.press("\x1b[Z"), "Bass in 3 Mic 3")
  expect shows(desk.press("fflll"), "no path crosses it")
}

test "a screen's panel agrees with the leaks about a path that touches its end" {
  // The screen runs from 5.40 to 6.60 m, and the path runs down the plot.
  (x, is_reduced) = each((540, false), (660, true))
  var band = trio()
  (band.players[1].at.x, band.mics[2].at.x) = (x, x)
  var desk = Desk.new(band)
  expect shows(desk.press("\t\t\t\t\t"), "■ Bass") == is_reduced
  expect shows(desk.press("\t\t"), "Bass in 3 Mic 3") == is_reduced
}

test "a screen on a microphone's own line doesn't screen it, but one a centimetre in front does" {
  (y, row, heard) = each(
    ("3.30", "nothing: no path crosses it", "Drums 115.5"),
    ("3.29", "Drums in its own ch 1!", "Drums 105.5"),
  )
  var desk = Desk.new(new_setup())
  placed = desk.press("pdmg" + typing("\r", 3, "4.00") + typing("\r", 4, y))
  expect panel_of(placed)[5..] == [row]
  expect shows(desk.press("\x1b[Z"), heard)
}

test "a screen catches a leak at its very top, and says how tall it must be for one above" {
  var desk = Desk.new(behind_a_low_screen())
  expect shows(desk.press("\t\t"), "■ Guitar -16.9 12.09")
  expect panel_of(desk.press("\t"))[3..] == ["0.70 m tall", "Takes 10 dB off", "Guitar in 1 Mic 1"]

  expect panel_of(desk.press("fJ"))[3..] == [
    "0.69 m tall",
    "Takes 10 dB off",
    "nothing: it's too low",
    "Passing over it needs",
    "Guitar in 1 Mic 1 0.70 m",
  ]
  expect panel_of(desk.press("\x1b[Z")).last() == "Guitar -6.9 12.09"
  expect shows(desk.press("\tlllll"), "Guitar in 1 Mic 1 0.72 m")
}

test "a player's own path isn't among the leaks over a screen, but one to a room microphone is" {
  (wanted, is_listed) = each<(Text?, Bool)>(("Guitar", false), (none, true))
  var band = behind_a_low_screen()
  band.mics[0].wanted = wanted
  var desk = Desk.new(band)
  expect shows(desk.press("\x1b[ZJ"), "Guitar in 1 Mic 1") == is_listed
}

test "a screen's panel scrolls to every path, however many it reduces or misses" {
  var band = behind_a_low_screen()
  band.mics =
    List.filled_by(48, at => Mic { ..mic(at + 1, 500, 300, 0, none), height: 64 + 4 * at })
  var desk = Desk.new(band)
  seen =
    desk.press("\x1b[Z") + desk.press("\x1b[6~") + desk.press("\x1b[6~") + desk.press("\x1b[6~")
  for one in band.mics {
    // The screen is a quarter of the way along.
    needed = 40 + (one.height - 40) / 4
    figure = if needed > 70 { " 0.{needed} m" } else { "" }
    expect shows(seen, "Guitar in {one.channel} {one.name}{figure}")
  }

  // The arrows still move it.
  _ = desk.press("\x1b[B")
  expect desk.app.editor.setup.screens[0].at.y == 310
}

test "a long name leaves the channel and the height of a leak that passes over a screen" {
  lowered = "pvmmg" + "J".repeat(12)
  expect paths_with_drums_called("Drums", lowered)[2..]
    == ["Drums in 1 Voice 1.00 m", "Drums in 2 Voice 2 1.00 m"]
  expect paths_with_drums_called("Family Man Barrett", lowered)[2..]
    == ["Family Man Bar… in 1 … 1.00 m", "Family Man Bar… in 2 … 1.00 m"]
}

test "a long name leaves a caught leak's channel, and the warning of a player's own path" {
  name = "Carlton Barrett drum kit"
  expect paths_with_drums_called(name, "pvmmg")
    == ["Carlton Barrett drum … in 1 …", "Carlton Barrett drum … in 2 …"]
  placed = "mg" + typing("\r", 3, "4.00") + typing("\r", 4, "3.15")
  expect paths_with_drums_called(name, placed) == ["Carlton Bar… in its own ch 1!"]
}

test "whatever the names, a screen's row has its whole channel, its height and its warning" (
  player_letters: Letters,
  mic_letters: Letters,
  digits: Digits,
  crossing: Crossing,
) {
  letter = each("W", "音")
  (name, channel) = (letter.repeat(player_letters), Int(10).pow(digits - 1) + 6)
  height = if crossing == :far_over { 49_999 } else if crossing == :over { 100 } else { 40 }
  var band = Setup { screens: behind_a_low_screen().screens, room: Room { ceiling: 50_000 } }
  band.players = [player(name, 98, 100, 300, height)]
  band.mics = [Mic { ..mic(channel, 500, 300, 0, none), name: letter.repeat(mic_letters), height }]
  if crossing == :own { band.mics[0].wanted = name }

  var desk = Desk.new(band)
  rows = panel_of(desk.press("\x1b[Z"))[if height == 40 { 5 } else { 7 }..]
  (kept, whole) = match crossing {
    :own => ("in its own ch {channel}!", "{name} in its own ch {channel}!")
    else => ("in {channel} ", "{name} in {channel} {band.mics[0].name}")
  }

  figure = if height == 40 { "" } else { " {metres(height)} m" }
  expect rows[0].ends_with(figure)
    and rows.join(" ").replace(" {metres(height)} m", "").contains(kept)
  if tui.display_width(whole + figure) <= 29 { expect rows == [whole + figure] }
  if digits <= 4 { expect rows.size == 1 and rows[0].starts_with(letter) }
}
