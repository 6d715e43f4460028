import extra/term_ui { highlighted_text }
import ./samples { Sketch, trio }

fn plot(band: Setup, selected: Item?, zoom: Zoom = 0, size: (Int, Int) = (54, 20)) -> Frame {
  var frame = Frame.new(size)
  draw(edit frame, band, selected, zoom)
  frame
}

test "everything is named on the plot, and the selection stands out" {
  frame = plot(trio(), :mic(2))
  for name in ["Drums", "Bass", "Voice", "↑1", "↑2", "↑4", "■S1"] {
    expect frame.text().contains(name)
  }

  expect highlighted_text(frame).contains("↓") and highlighted_text(frame).contains("3")
}

test "zooming in follows the selection" {
  text = plot(trio(), :player(0), 2).text()
  expect text.contains("Drums") and not text.contains("Voice")
}

test "a microphone on a player's very spot hides neither" {
  var band = trio()
  band.mics[2].at = band.players[2].at
  text = plot(band, :mic(2)).text()
  expect text.count("●") == 3 and text.contains("↓")
}

test "a player in the same cell as its microphone is drawn on the side where it stands" {
  var band = trio()
  band.players[2].at.y = 301
  lines = plot(band, :mic(2)).text().lines().map(line => line.char_list())
  row = lines.find_where(line => line.has('↓')) else panic("the microphone is drawn")
  expect lines[row + 1][lines[row].find('↓') else panic("it's there")] == '●'
}

test "the selection is in view at any size and zoom" (
  sketch: Sketch,
  zoom: Zoom,
  columns: u8,
  rows: u8,
) {
  band = sketch.setup()
  selected = band.items().last()
  frame = plot(band, selected, zoom, (columns, rows / 4))
  if selected is not none and columns > 0 and rows >= 4 { expect highlighted_text(frame) != "" }
}
