// The keys that add, select, change and remove things on the floor.
import system { FakeDisk }
import /src/geometry { Point }
import /src/placing { new_setup }
import /src/samples { trio }
import /src/setup { Mic, Player, Screen }
import ./desk { Desk, panel_of, shows }

with Fs, Disk, FileInfo, FileControl = FakeDisk.new()

test "a player, its microphone and a screen are placed by single keys" {
  var desk = Desk.new(new_setup())
  expect desk.press("p").contains("Melodica")
  _ = desk.press("m++\x1b[Dk" + "m]]cfl" + "gf[-")
  band = desk.app.editor.setup
  expect band.players == [Player { name: "Melodica", at: Point { x: 390, y: 290 }, loudness: 86 }]
  expect band.mics[0].at == Point { x: 391, y: 320 } and band.mics[0].aim == 10
  expect band.mics[0].pattern == :supercardioid and band.mics[0].wanted == "Melodica"
  expect band.screens[0].facing == 345 and band.screens[0].loss == 9
}

test "Tab and Shift-Tab select, and a removal can be undone" {
  var desk = Desk.new(trio())
  expect not desk.press("\t\t\x1b[Zx").contains("●Bass")
  expect desk.press("u").contains("●Bass")
  expect not desk.press("U").contains("●Bass")
}

test "Delete removes a microphone and selects its player, and u brings it back" {
  var desk = Desk.new(new_setup())
  expect shows(desk.press("pd="), "106 dB at 1 m")
  removed = desk.press("m\x1b[3~")
  expect desk.app.editor.setup.mics.is_empty() and desk.app.editor.selected == some(:player(0))
  expect removed.lines().last()?.trim() == "Removed. Press u to bring it back."

  expect panel_of(desk.press("u"))[0] == "1 Drums"
  expect shows(desk.press(""), "Drums 116.5")
}

test "removing a screen renumbers the one after it, and changes nothing else about it" {
  var desk = Desk.new(new_setup())
  rows = panel_of(desk.press("gg+++\tx"))
  expect desk.app.editor.setup.screens.size == 1
  expect [rows[0], rows[2], rows[4]] == ["Screen 1", "at 2.00, 1.50 m", "Takes 13 dB off"]
}

test "w and a put a microphone on another player, and aim it there" {
  var desk = Desk.new(trio()), expected = trio()
  _ = desk.press("\t\t\tjwa")
  expected.mics[0] = Mic {
    ..expected.mics[0],
    at: Point { x: 200, y: 340 },
    wanted: "Bass",
    aim: 59,
  }

  expect desk.app.editor.setup == expected
}

test "z zooms in, and Z out again" {
  var desk = Desk.new(trio())
  expect not desk.press("zz").contains("●Voice")
  expect desk.press("ZZ").contains("●Voice")
}

test "zooming stops at five steps, and five steps out bring the screen back" {
  var desk = Desk.new(new_setup())
  (whole, closest) = (desk.press("pdmpv"), desk.press("zzzzz"))
  expect desk.app.zoom == 5 and closest != whole and desk.press("zz") == closest
  expect desk.press("ZZZZZ") == whole
}

test "two close microphones each have their own number, whatever is selected" {
  var desk = Desk.new(new_setup())
  screen = desk.press("pdmkkkhhhhhhmkkkkkkh" + each("", "\t", "\t\t"))
  expect desk.app.editor.setup.mics.map(one => one.at)
    == [Point { x: 340, y: 300 }, Point { x: 390, y: 300 }]

  var arrows = List<(Int, Int)>(), digits = List<(Char, Int, Int)>()
  for row, line in screen.lines()[1..23] {
    for column, char in line.char_list().first_items(49) {
      if char == '↑' { arrows.push((column, row)) }
      if char.is_digit() { digits.push((char, column, row)) }
    }
  }

  expect digits.sorted().map(digit => digit.0) == ['1', '2'] and screen.contains("●Drums")
  expect (digits[0].1 - digits[1].1).abs() > 1 or digits[0].2 != digits[1].2
  for index, (_, column, row) in digits.sorted() {
    (x, y) = arrows.sorted()[index]
    expect (x - column).abs() + (y - row).abs() == 1
  }
}
