import ./geometry { Point }
import ./plot_reader { elements, printed }
import ./samples { mic, quartet }
import ./setup { Mic, Player }

test "a name is text, and never markup" {
  page = encode(Setup { title: "<script>Sly & co" })
  expect page.contains("&lt;script&gt;Sly &amp; co") and not page.contains("<script")
}

type Letters = Int where 1 <= it <= 300

test "whatever is written, and wherever things stand, all text is on the page" (letters: Letters) {
  text = each("W", "WORD ", "音").repeat(letters)
  var band = Setup { ..quartet(), title: text, notes: text }
  x = each(0, band.room.width)
  band.players[0] = Player { ..band.players[0], name: text, at: Point { x, y: 0 } }
  band.mics[0] = Mic {
    ..mic(Int.max_value(), x, 0, 90, text),
    name: text,
    notes: text,
    pattern: :supercardioid,
  }

  page = encode(band)

  for element in elements(page, "<text") {
    expect printed(element).left >= 0.0 and printed(element).right <= 1000.0
  }

  // In any other kind of font, the width of a text would depend on its letters.
  expect page.count("font-family") == 1 and page.contains("font-family: monospace")
}
