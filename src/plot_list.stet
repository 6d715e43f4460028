// The list below the printed plot, with every measurement and note.
import markup
import extra/tui { Run, display_width, wrap }
import ./channels
import ./geometry { metres }
import ./plot_page { columns_in, full_width, line_height, margin, text_element, title_columns }
import ./setup { Setup }
import ./words

const name_width = 170.0

// `bottom` is how far down the page its last line is.
pub data Listing { elements: List<Html> = [], bottom: F64 }

// The first line is one below `top`.
pub fn write(setup: Setup, top: F64) -> Listing {
  var listing = Listing { bottom: top }
  listing.add_everything(setup)
  listing
}

fn Listing.add_everything(edit self, setup: Setup) {
  if display_width(setup.title) > title_columns { @paragraph("heading", setup.title) }
  @paragraph("", setup.notes)
  @paragraph(
    "",
    "Places are measured from the left wall, and then from the top wall. Angles run clockwise from the top.",
  )
  @paragraph("", "Heights are from the floor. A tilt is up from level, so -90° is straight down.")
  if not setup.players.is_empty() { @heading("Players") }
  for player in setup.players {
    place = "at {words.place(player.at)} · {words.height(player.height)}"
    @entry("player", player.name, "{place} · {player.loudness} dB at 1 m")
  }

  if not setup.mics.is_empty() { @heading("Microphones") }
  for line in channels.lines(setup) {
    @entry("mic", "{line.mic.channel} {line.mic.name}", describe(line))
    @paragraph("", line.mic.notes, indent: name_width)
  }

  if not setup.screens.is_empty() { @heading("Screens") }
  for index, screen in setup.screens {
    ends = "from {words.place(screen.span().from)} to {words.place(screen.span().to)}"
    size = "{metres(screen.width)} m wide · {metres(screen.height)} m tall"
    @entry("screen", "S{index + 1}", "{ends} · {size} · takes off {screen.loss} dB")
  }
}

fn describe(line: channels.Line) -> Text {
  var facts: List<Text> = [
    "at {words.place(line.mic.at)}",
    words.height(line.mic.height),
    "{line.mic.pattern.label}, aimed at {line.mic.aim}°, tilt {line.mic.tilt}°",
  ]
  if line.player != "" { facts.push("{line.distance} m from {line.player}") }
  if line.mic.latency > 0 { facts.push("latency {words.latency(line.mic.latency)}") }
  if line.waits_for != "" { facts.push("delay {line.delay_samples} samples") }
  if line.polarity != "" { facts.push("{line.polarity} polarity") }
  facts.join(" · ")
}

fn Listing.heading(edit self, title: Str) {
  @bottom += line_height / 2.0
  @paragraph("heading", title)
}

// A long name gets a line to itself.
fn Listing.entry(edit self, class: Str, name: Str, facts: Str) {
  @paragraph(class, name)
  if display_width(name) <= 16 { @bottom -= line_height }
  @paragraph("", facts, indent: name_width)
}

fn Listing.paragraph(edit self, class: Str, content: Str, indent: F64 = 0.0) {
  if content.is_empty() { return }
  for row in wrap([Run { text: content }], columns_in(full_width - indent)) {
    @bottom += line_height
    text = row.map(run => copy run.text).join("")
    @elements.push(text_element((margin + indent, @bottom), class, text))
  }
}
