// Typing exact details.
import system { FakeDisk }
import /src/samples { trio }
import ./desk { Desk, shows }

with Fs, Disk, FileInfo, FileControl = FakeDisk.new()

test "a form says which wall each measurement is from" {
  var desk = Desk.new(trio())
  screen = desk.press("\r")
  expect shows(screen, "From left wall m 2.00") and shows(screen, "From top wall m 3.00")
}

test "a form takes letters as text, and stays open until it's right" {
  var desk = Desk.new(trio())
  expect desk.press("\r\x15Bass\r").contains("Two players can't both be called Bass.")
  expect desk.app.editor.setup == trio()

  screen = desk.press("\x15xq kit\x1b[B\x15101\r")
  expect shows(screen, "xq kit") and shows(screen, "101 dB at 1 m") and not desk.session.has_quit()
  _ = desk.press("u")
  expect desk.app.editor.setup == trio()
}

test "the room can't shrink past what's in it, and Esc drops the form" {
  var desk = Desk.new(trio())
  expect desk.press("r\t\t\x155\r").contains("Bass can't be outside the room.")
  expect not desk.press("\x1b").contains("Temperature")
  expect desk.app.editor.setup == trio()
}
