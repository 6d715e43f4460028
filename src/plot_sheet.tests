import ./samples { Sketch, trio }

test "things are drawn to scale" {
  // The room's 8 m take up 880 units, from 60 across and 120 down.
  page = encode(trio())
  expect page.contains(`<circle cx="280.0" cy="450.0" r="8"`)          // the drums
  expect page.contains(`x1="720.0" y1="450.0" x2="720.0" y2="466.0"`)  // channel 3, facing down
  expect page.contains(`x1="654.0" y1="340.0" x2="786.0" y2="340.0"`)  // the screen
}

test "the page gives the measurements for setting up again" {
  page = encode(trio())
  expect page.contains("at 2.00, 3.00 m · 110 dB at 1 m")
  expect page.contains(
    "at 2.00, 3.30 m · cardioid, aimed at 0° · 0.30 m from Drums · delay 168 samples"
  )
  expect page.contains("from 5.40, 2.00 m to 6.60, 2.00 m · 1.20 m wide · takes off 10 dB")
}

test "a name is text, and never markup" {
  page = encode(Setup { title: "<script>Sly & co" })
  expect page.contains("&lt;script&gt;Sly &amp; co") and not page.contains("<script")
}

test "every player and microphone is on the page" (sketch: Sketch) {
  band = sketch.setup()
  expect encode(band).count("<circle") == band.players.size + band.mics.size
}

test "notes and a long title are written out in full" {
  var band = Setup { ..trio(), title: "Sunday ".repeat(8) + "night", notes: "Fans off" }
  band.mics[0].notes = "Pad in"
  for text in [band.title, "Fans off", "Pad in"] { expect encode(band).contains(text) }
}
