// The floor plot as an SVG page, with all that's needed to set the room up again by tape measure.
import markup
import extra/tui { truncate }
import ./channels
import ./geometry { metres }
import ./plot_drawing { Drawing }
import ./plot_labels { Labels }
import ./plot_list
import ./plot_page { margin, number, page_width, text_element, title_columns }
import ./setup { Setup }

const style: Html = """
  <style>
    text \{ font-family: monospace; font-size: 14px; fill: #222 }
    .title \{ font-size: 26px; font-weight: bold }
    .heading, .player, .mic \{ font-weight: bold }
    .scale \{ font-size: 11px; fill: #777 }
    .player \{ fill: #8a4b00 }
    .mic \{ fill: #075985 }
    .screen \{ fill: #6b21a8 }
  </style>
  """

pub fn encode(setup: Setup) -> Text {
  drawing = plot_drawing.draw(setup)
  labels = plot_labels.place(setup, drawing)
  listing = plot_list.write(setup, labels.top_of_list(drawing.plan))

  height = number(listing.bottom + margin)
  whole: Html = """
    <svg xmlns="http://www.w3.org/2000/svg" viewBox="0 0 {page_width} {height}">
    {style}
    <rect width="{page_width}" height="{height}" fill="white"/>
    {heading(setup)}{layers(drawing, labels)}{listing.elements}</svg>

    """
  whole.xml()
}

fn heading(setup: Setup) -> List<Html> {
  room = setup.room
  size = "The room is {metres(room.width)} × {metres(room.depth)} m, with a {metres(room.ceiling)} m ceiling."
  [
    text_element((margin, 52.0), "title", truncate(setup.title, title_columns)),
    text_element((margin, 78.0), "", "{size} {channels.conditions(setup)}"),
  ]
}

// Returns the drawing and its labels, from the bottom layer to the top. Saved plots are compared
// byte for byte, so a change to this order would have them reported as not matching.
fn layers(drawing: Drawing, labels: Labels) -> List<Html> {
  var elements = drawing.floor.elements + labels.lines_to_owners()
  for index, screen in drawing.screens {
    elements.extend(screen.elements)
    elements.push(labels.element_for(:screen(index)))
  }

  elements.extend(drawing.patterns)
  for player in drawing.players { elements.extend(player.elements) }
  for index, mic in drawing.mics {
    elements.extend(mic.elements)
    if not labels.overheads.has(index) { elements.push(labels.element_for(:mic(index))) }
  }

  for index in 0..drawing.players.size { elements.push(labels.element_for(:player(index))) }
  for index in labels.overheads { elements.push(labels.element_for(:mic(index))) }
  elements
}
