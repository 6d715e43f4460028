// The page of all the leaks, and the channel list.
import system { FakeDisk }
import /src/geometry { Point }
import /src/keystrokes { typing }
import /src/placing { new_setup }
import /src/samples { quartet, trio }
import /src/setup { Mic, Player, Room, Setup }
import /src/styles { worst_style }
import ./desk { Desk, rows_of, shows }

with Fs, Disk, FileInfo, FileControl = FakeDisk.new()

test "the leak page starts with the worst microphone" {
  var desk = Desk.new(trio())
  lines = desk.press("2").lines().map(line => line.words().list().join(" "))
  expect lines[2].starts_with("3 Mic 3, on Voice")
  expect lines[3].starts_with("Drums -7.0 11.65 10.78")
  expect lines[4].starts_with("Bass -40.0 -10 5.83")
  expect lines[5].starts_with("Turn 45° anticlockwise, to 135°: worst leak -7.0 → -16.3 dB")
}

test "the leak page has every leak into every microphone" {
  var desk = Desk.new(quartet())
  desk.session.resize((80, 40))
  expect rows_of(desk.press("2")) == [
    "Leak dB vs wanted Screens dB Arrives ms After own mic",
    "7 Vocal, on Voice",
    "Horn -10.7 9.20 7.77",
    "Drums -19.2 -12 10.08 8.80",
    "Bass -29.0 9.81",
    "Turn 28° clockwise, to 228°: worst leak -10.7 → -15.8 dB",
    "5 Bell, on Horn",
    "Bass -23.9 10.59",
    "Drums -33.0 -12 17.95 16.68",
    "Voice -37.9 8.19 7.48",
    "Turn 16° anticlockwise, to 127°,",
    "and tilt down 42°, to -42°: worst leak -23.9 → -34.2 dB",
    "12 Kit far, on Drums",
    "Horn -30.4 18.21 16.78",
    "Bass -30.6 12.62",
    "Voice -47.2 -12 9.37 8.65",
    "Turn 17° clockwise, to 251°,",
    "and tilt down 42°, to -42°: worst leak -30.4 → -33.1 dB",
    "2 Kit near, on Drums",
    "Bass -35.8 15.38",
    "Horn -44.3 -12 18.20 16.77",
    "Voice -52.8 -12 8.73 8.02",
    "Turn 155° anticlockwise, to 355°: worst leak -35.8 → -47.2 dB",
    "9 Room, on no player, so levels are in dB SPL",
    "Drums 92.0 12.74 11.47",
    "Bass 82.0 22.60",
    "Horn 80.8 18.45 17.02",
    "Voice 69.4 12.14 11.42",
  ]
}

test "with more leaks than rows, the leak page scrolls to each" {
  var band = Setup { ..trio(), mics: [trio().mics[2]] }
  for x in 0..40 {
    band.players.push(Player { name: "Horn {x}.", at: Point { x: 20 * x, y: 30 }, loudness: 90 })
  }

  var desk = Desk.new(band)
  seen = desk.press("2") + desk.press("\x1b[6~") + desk.press("\x1b[6~")
  expect band.players.all(player => seen.contains(player.name))
}

test "the worst leak is the one in red" {
  var desk = Desk.new(quartet())
  _ = desk.press(each("\t\t\t\t\t\t", "2"))
  red = desk.render()
    .runs()
    .flat_map(runs => runs.filter(run => run.style == worst_style))
    .map(run => copy run.text)
    .join("")
  expect red.contains("-10.7") and not red.contains("-19.2") and not red.contains("-29.0")
}

test "the channel page lists the delays" {
  var desk = Desk.new(trio())
  screen = desk.press("3")
  expect shows(screen, "1 Mic 1 Drums cardioid 0.30 168 3.50 2")
  expect shows(screen, "Delays are for 48000 Hz and 20 °C.")
}

test "the channel page has all that's to be set on the desk" {
  var desk = Desk.new(quartet())
  expect rows_of(desk.press("3")) == [
    "Ch Microphone Player Pattern Dist m Samples ms To ch Phase",
    "2 Kit near Drums figure-8 0.45 115 2.61 12 invert",
    "5 Bell Horn hypercardioid 0.50 0 0.00",
    "7 Vocal Voice cardioid 0.25 0 0.00",
    "9 Room omni",
    "12 Kit far Drums supercardioid 1.36 0 0.00",
    "Delays are for 44100 Hz and 31 °C.",
  ]
}

test "the channel page doesn't cut a long channel number short" {
  var band = trio()
  band.mics[1].channel = each(1001, 100_001)
  var desk = Desk.new(band)
  rows = rows_of(desk.press("3"))
  expect rows[1] == "1 Mic 1 Drums cardioid 0.30 168 3.50 {band.mics[1].channel}"
  expect rows[4] == "{band.mics[1].channel} Mic 2 Drums cardioid 1.50 0 0.00"
}

test "on the other pages, the arrows scroll and move nothing" {
  var desk = Desk.new(trio())
  desk.session.resize((80, 10))
  expect not desk.press("2\x1b[B\x1b[Bx").contains("on Voice")
  expect desk.app.editor.setup == trio()
}

test "a change that's made on the channel page is undone only from the floor" {
  var desk = Desk.new(new_setup())
  doubled = desk.press("pdmm3" + typing("r", 5, "96000"))
  expect shows(doubled, "1 Drums Drums cardioid 0.30 83 0.86 2")
  expect desk.press("u") == doubled
  expect shows(desk.press("1u3"), "1 Drums Drums cardioid 0.30 42 0.88 2")
}
