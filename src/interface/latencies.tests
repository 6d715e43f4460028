// Giving a channel a latency, and what follows from it.
import system { FakeDisk }
import /src/app
import /src/keystrokes { latency, typing }
import /src/placing { new_setup }
import ./desk { Desk, panel_of, rows_of, shows }

with Fs, Disk, FileInfo, FileControl = FakeDisk.new()

fn Desk.latencies(self) -> List<Int> { @app.editor.setup.mics.map(one => Int(one.latency)) }

// Returns each row of the channel page from its delay on, and goes back to the floor.
fn Desk.delays(edit self) -> List<Text> {
  rows = rows_of(@press("3"))
  _ = @press("1")
  rows[1..rows.size - 1].map(row => {
    after_pattern = row.cut_text("cardioid ").1 else panic("{row} has no delay")
    Text(after_pattern.cut(' ').1 else panic("{row} has only a distance"))
  })
}

test "a latency is the form's last entry, and is shown unless it's 0, and can be undone" {
  var desk = Desk.new(new_setup())
  expect not desk.press("pdm").contains("Latency") and desk.latencies() == [0]
  expect shows(desk.press("\r"), "Latency samples 0")
  expect desk.app.dialog is some(:form(form)) and form.entries.last()?.field is some(:latency)
  _ = desk.press("\x1b")

  expect panel_of(desk.press(latency("1")))[4] == "Latency 1 sample"
  expect shows(desk.press(latency("30")), "Latency 30 samples")
  expect not desk.press("uu").contains("Latency") and desk.latencies() == [0]
  expect shows(desk.press("UU"), "Latency 30 samples")
}

test "the form stays open until a latency is a whole number from 0 to 9999" {
  var desk = Desk.new(new_setup())
  screen = desk.press("m" + latency(each("-1", "2.5", "10000", "", "thirty")))
  expect shows(screen, "Latency: give a whole number of samples from 0 to 9999.")
  expect desk.app.dialog is some(:form(_)) and desk.latencies() == [0]

  accepted = desk.press("\x159999\r")
  expect shows(accepted, "Latency 9999 samples") and not accepted.contains("Delay")
  expect desk.app.dialog is none and desk.latencies() == [9999]
}

test "a latency stays with its microphone, whatever else changes" {
  var desk = Desk.new(new_setup())
  _ = desk.press("pvpdm" + latency("30"))
  before = copy desk.app.editor.setup
  _ = desk.press(each("jlK", "w", "wwa", "ct", "\x1b[Zx", typing("r", 5, "96000")))
  expect desk.app.editor.setup != before and desk.latencies() == [30]

  // The next microphone doesn't inherit it.
  _ = desk.press("m")
  expect desk.latencies() == [30, 0]
}

test "a channel's latency comes off its delay everywhere, and leaves the leaks alone" {
  var desk = Desk.new(new_setup())
  leak_page = desk.press("pdmmpvm2")
  own = desk.press("1\x1b[Z\x1b[Z" + latency("30"))
  expect shows(own, "Latency 30 samples") and shows(own, "Delay 12 samples for ch 2")
  expect desk.delays() == ["12 0.25 2", "0 0.00", "0 0.00"]
  expect shows(desk.press("\x1b[Z\x1b[Z"), "1 Drums 0.30 12")

  singer = desk.press("\x1b[Z")
  expect shows(singer, "Drums -7.1 6.75") and shows(singer, "t: Turn 32° anticlockwise")
  expect desk.press("2") == leak_page

  expect shows(desk.press("1u"), "Delay 42 samples for ch 2") and desk.latencies() == [0, 0, 0]
}

test "the latency of the channel that's waited for lengthens a delay" {
  var desk = Desk.new(new_setup())
  _ = desk.press("pdmmpvm\x1b[Z" + latency("30"))
  expect desk.delays() == ["72 1.50 2", "0 0.00", "0 0.00"]
  _ = desk.press("\x1b[Z" + latency("30"))
  expect desk.delays() == ["42 0.88 2", "0 0.00", "0 0.00"]
}

test "latencies are the same number of samples at another sample rate" {
  var desk = Desk.new(new_setup())
  _ = desk.press("pdmmm")
  expect desk.delays() == ["83 1.73 3", "42 0.88 3", "0 0.00"]
  _ = desk.press(latency("5") + "\x1b[Z" + latency("10") + "\x1b[Z" + latency("20"))
  expect desk.delays() == ["68 1.42 3", "37 0.77 3", "0 0.00"]
  _ = desk.press(typing("r", 5, "96000"))
  expect desk.latencies() == [20, 10, 5]
  expect desk.delays() == ["152 1.58 3", "78 0.81 3", "0 0.00"]
}

test "the farthest microphone's panel says when it waits for a nearer one" {
  var desk = Desk.new(new_setup())
  expect not desk.press("pdmm\x1b[Z" + latency("50")).contains("Delay")
  expect shows(desk.press("\t"), "Delay 8 samples for ch 1")
  expect desk.delays() == ["0 0.00", "8 0.17 1"]
}
