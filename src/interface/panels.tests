// The panel that describes the selected player, microphone or screen.
import system { FakeDisk }
import /src/samples { quartet, raised_quartet, trio }
import /src/setup { Mic, Room, Screen }
import ./desk { Desk, panel_of, shows }

with Fs, Disk, FileInfo, FileControl = FakeDisk.new()

pub type Digits = Int where 1 <= it <= 19

// Returns the panel for the quartet's thing that's this many places from its first.
fn quartet_panel(places: Size) -> List<Text> {
  var desk = Desk.new(quartet())
  panel_of(desk.press("\t".repeat(places)))
}

test "a microphone's panel ranks its leaks, and t takes the turn that it suggests" {
  var desk = Desk.new(trio())
  screen = desk.press("\t\t\t\t\t")
  expect shows(screen, "Voice 99.0 0.58")
  expect shows(screen, "Drums -7.0 11.65") and shows(screen, "■ Bass -40.0 5.83")
  expect shows(screen, "Turn 45° anticlockwise") and shows(screen, "worst leak -7.0 → -16.3 dB")

  turned = desk.press("t")
  expect shows(turned, "Drums -16.3 11.65") and shows(turned, "No turn would help.")
}

test "a microphone's panel gives its delay, and the channel that it waits for" {
  expect quartet_panel(4) == [
    "2 Kit near",
    "figure-8, aimed at 150°",
    "at 1.70, 2.40 m",
    "1.00 m high, tilt 0°",
    "Pad",
    "Delay 115 samples for ch 12",
    "Wanted dB ms",
    "Drums 112.0 1.28",
    "t: Turn 155° anticlockwise",
    "worst leak -35.8 → -47.2 dB",
    "all leaks -35.1 → -44.2 dB",
    "Leaks, vs wanted dB ms",
    "Bass -35.8 15.38",
    "■ Horn -44.3 18.20",
    "■ Voice -52.8 8.73",
  ]
}

test "a microphone's panel tells the worst leak from all of them" {
  expect quartet_panel(6) == [
    "7 Vocal",
    "cardioid, aimed at 200°",
    "at 4.50, 3.85 m",
    "1.00 m high, tilt 0°",
    "Wanted dB ms",
    "Voice 93.3 0.72",
    "t: Turn 28° clockwise",
    "worst leak -10.7 → -15.8 dB",
    "all leaks -10.1 → -12.7 dB",
    "Leaks, vs wanted dB ms",
    "Horn -10.7 9.20",
    "■ Drums -19.2 10.08",
    "Bass -29.0 9.81",
  ]
}

test "a microphone's panel has the whole channel that it waits for" (digits: Digits) {
  var band = trio()
  band.mics[1].channel = Int(10).pow(digits - 1) + 6
  var desk = Desk.new(band)
  rows = panel_of(desk.press("\t\t\t"))
  expect rows.join(" ").contains("Delay 168 samples for ch {band.mics[1].channel} Wanted")
}

test "a room microphone's panel has everyone's level, and no delay or turn" {
  expect quartet_panel(7) == [
    "9 Room",
    "omni, aimed at 45°",
    "at 0.80, 6.40 m",
    "1.00 m high, tilt 0°",
    "Room mic hears dB ms",
    "Drums 92.0 12.74",
    "Bass 82.0 22.60",
    "Horn 80.8 18.45",
    "Voice 69.4 12.14",
  ]
}

test "a player's panel lists its microphones' delays, and where it leaks" {
  var desk = Desk.new(trio())
  screen = desk.press("")
  expect shows(screen, "1 Mic 1 0.30 168") and shows(screen, "2 Mic 2 1.50 0")
  expect shows(screen, "3 Mic 3 -7.0 11.65")
}

test "a player's panel has its microphones by channel, and its worst leak first" {
  expect quartet_panel(0) == [
    "Drums",
    "105 dB at 1 m",
    "at 1.50, 2.00 m",
    "1.00 m high",
    "Microphones m delay",
    "2 Kit near 0.45 115",
    "12 Kit far 1.36 0",
    "Leaks into dB ms",
    "7 Vocal -19.2 10.08",
    "5 Bell -33.0 17.95",
  ]
}

test "a screen's panel has each path that it reduces, and warns of a player's own" {
  expect quartet_panel(9) == [
    "Screen 1",
    "1.50 m wide, facing 125°",
    "at 3.00, 3.10 m",
    "3.00 m tall",
    "Takes 12 dB off",
    "Drums in 5 Bell",
    "Drums in 7 Vocal",
    "Horn in 2 Kit near",
    "Voice in 2 Kit near",
    "Voice in 12 Kit far",
  ]
  expect quartet_panel(10)[4..] == ["Takes 3 dB off", "Drums in its own ch 12!"]
}

test "the panels give heights and tilts whole, even in the largest room" {
  var band = raised_quartet()
  (band.room.ceiling, band.mics[4].height) = (50_000, 49_999)
  (places, text) = each(
    (0, "0.80 m high"),
    (5, "1.22 m high, tilt 7°"),
    (7, "499.99 m high, tilt -90°"),
    (10, "1.85 m tall"),
  )
  var desk = Desk.new(band)
  expect panel_of(desk.press("\t".repeat(places)))[3] == text
}
