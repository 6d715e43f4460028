// Raising and tilting things, and what follows from it.
import system { FakeDisk }
import /src/keystrokes { typing }
import /src/placing { new_setup }
import /src/samples { mic, overhead, player, singer_and_amplifier, trio }
import /src/setup { Item, Mic, Screen, Setup }
import ./desk { Desk, panel_of, rows_of, shows }

with Fs, Disk, FileInfo, FileControl = FakeDisk.new()

fn Setup.height_of(self, item: Item) -> Int {
  match item {
    :player(index) => @players[index].height
    :mic(index) => @mics[index].height
    :screen(index) => @screens[index].height
  }
}

test "K and J raise and lower anything as far as f says, and can be undone" {
  (stride, centimetres) = each(("", 10), ("f", 1), ("ff", 50))
  (selection, item) = each(("\t", Item.player(1)), ("\t\t\t\t", :mic(1)), ("\x1b[Z", :screen(0)))
  var band = trio()
  band.screens[0].height = 100
  var desk = Desk.new(band)
  _ = desk.press(selection + stride + "KKJ")
  heights = band.items().map(one => desk.app.editor.setup.height_of(one))
  expect heights == band.items().map(one => if one == item { 100 + centimetres } else { 100 })
  _ = desk.press("uuu")
  expect desk.app.editor.setup == band
}

test "the braces tilt a microphone as far as f says, and can be undone" {
  (stride, degrees) = each(("", 5), ("f", 1), ("ff", 15))
  var desk = Desk.new(trio()), expected = trio()
  expect desk.press(each("}", "\x1b[Z\{\t") + "}").contains("Select a microphone first.")
  _ = desk.press("\t\t\t\t" + stride + "}}\{")
  expected.mics[1].tilt = degrees
  expect desk.app.editor.setup == expected
  _ = desk.press("uuu")
  expect desk.app.editor.setup == trio()
}

test "the floor and the ceiling refuse a change, and a tilt stops at straight up or down" {
  var desk = Desk.new(new_setup())
  outside = "Channel 1 can't be outside the room."
  expect shows(desk.press("m" + typing("\r", 6, "2.95")), "2.95 m high")
  expect shows(desk.press("K"), outside) and shows(desk.press(typing("r", 6, "2.90")), outside)
  expect desk.app.editor.setup.mics[0].height == 295 and desk.app.editor.setup.room.ceiling == 300
  _ = desk.press("\x1b")
  expect shows(desk.press(typing("\r", 6, "0.05") + "J"), outside)

  expect shows(desk.press(typing("\r", 7, "-88") + "\{"), "0.05 m high, tilt -90°")
  expect shows(desk.press(typing("\r", 7, "88") + "}}"), "0.05 m high, tilt 90°")
  expect shows(desk.press(typing("\r", 7, "91")), "Tilt: give whole degrees from -90")
}

test "a new screen reaches a low ceiling, and can't be lowered to nothing" {
  var desk = Desk.new(new_setup())
  expect shows(desk.press(typing("r", 6, "1.50") + "g"), "1.50 m tall")
  expect shows(desk.press("K"), "Screen 1 can't be outside the room.")
  screen = desk.press("ffJJJ")
  expect shows(screen, "Screen 1 can't be less than 1 cm tall.") and shows(screen, "0.50 m tall")
}

test "raising a microphone changes its distance, its level and its group's delay" {
  var desk = Desk.new(new_setup())
  singer = desk.press("pdmmpvm")
  band = copy desk.app.editor.setup
  expect band.items().all(item => band.height_of(item) == 100)
  expect shows(singer, "Drums -7.1") and shows(singer, "worst leak -7.1 → -19.1 dB")
  expect shows(singer, "t: Turn 32° anticlockwise") and not singer.contains("and tilt")
  expect shows(desk.press("3"), "1 Drums Drums cardioid 0.30 42")

  raised = desk.press("1\x1b[ZKKKKKKKK")
  expect shows(raised, "1.80 m high, tilt 0°") and shows(raised, "Drums 103.1")
  list = desk.press("3")
  expect shows(list, "1 Drums Drums cardioid 0.30 97") and shows(list, "Drums cardioid 1.00 0")

  aimed = desk.press("1a")
  expect shows(aimed, "tilt -53°") and shows(aimed, "Drums 105.0")
}

test "an overhead is heard and lined up from where it really is" {
  var desk = Desk.new(overhead())
  drums = desk.press("")
  expect shows(drums, "1 Mic 1 0.05 135") and shows(drums, "2 Mic 2 1.02 0")
  expect shows(desk.press("\t\t"), "Drums 100.4")
  aimed = desk.press("a")
  expect shows(aimed, "tilt -79°") and shows(aimed, "Drums 104.8")

  above = desk.press(typing("\r", 5, "3.00") + typing("\r", 3, "70") + "a")
  expect shows(above, "aimed at 70°") and shows(above, "tilt -90°")
  expect shows(above, "Drums 105.0 2.89")
  list = desk.press("3")
  expect shows(list, "1 Mic 1 Drums cardioid 0.05 132") and not list.contains("invert")
  expect shows(desk.press("1ccc" + typing("\r", 7, "90") + "3"), "figure-8 1.00 0 0.00 invert")
}

test "a singer's figure-8 is tilted to put the guitar below in its null" {
  var desk = Desk.new(Setup {
    players: [player("Voice", 82, 400, 300, 125), player("Acoustic", 78, 400, 300, 75)],
    mics: [Mic { ..mic(1, 400, 320, 0, "Voice"), height: 125, pattern: :figure_8 }],
  })

  advice = desk.press("\t\t")
  expect shows(advice, "t: Tilt up 19°") and not advice.contains("Turn")
  expect shows(advice, "worst leak -21.2 → -37.1 dB")
  expect shows(desk.press("2"), "Tilt up 19°, to 19°: worst leak -21.2 → -37.1 dB")

  turned = desk.press("1t")
  expect shows(turned, "aimed at 0°") and shows(turned, "tilt 19°")
  expect shows(turned, "Acoustic -37.1") and shows(turned, "No turn would help.")
}

test "advice to turn and tilt gives both changes, and they're taken and undone as one" {
  var desk = Desk.new(singer_and_amplifier())
  (panel_rows, page) = (panel_of(desk.press("\t\t")), rows_of(desk.press("2")))
  expect shows(desk.press("1t"), "Guitar -24.2")
  turned = copy desk.app.editor.setup.mics[0]
  expect (turned.aim - 339).abs() <= 3 and (turned.tilt - 22).abs() <= 3

  (turn, tilt) = ("Turn {360 - turned.aim}° anticlockwise", "and tilt up {turned.tilt}°")
  change = "worst leak -12.6 → -24.2 dB"
  expect panel_rows[6..9] == ["t: {turn}", tilt, change]
  expect page[3..] == ["{turn}, to {turned.aim}°,", "{tilt}, to {turned.tilt}°: {change}"]

  _ = desk.press("u")
  expect desk.app.editor.setup == singer_and_amplifier()
}
