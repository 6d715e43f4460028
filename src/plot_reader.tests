// Reads the printed plot back, as someone with a ruler would.
import extra/tui { display_width }

// Returns the lines of the page that have this text. Each element has a line to itself.
pub fn elements(page: Str, mark: Str) -> List<Str> {
  page.lines().filter(line => line.contains(mark))
}

pub fn attribute(element: Str, name: Str) -> Str {
  (element.cut_text(" {name}=\"").1 else panic("{element} has no {name}")).cut('"').0
}

pub fn figure(text: Str) -> F64 { text.to_float() else panic("{text} isn't a number") }

pub fn position(element: Str, x: Str, y: Str) -> (F64, F64) {
  (figure(attribute(element, x)), figure(attribute(element, y)))
}

fn content(element: Str) -> Str {
  (element.cut('>').1 else panic("the tag isn't closed")).cut('<').0
}

pub fn page_height(page: Str) -> F64 { figure(attribute(page, "viewBox").trim_prefix("0 0 1000 ")) }

// Returns each text of this class, and where it is.
pub fn labels(page: Str, class: Str) -> List<(Text, (F64, F64))> {
  elements(page, "class=\"{class}\"")
    .map(element => (Text(content(element)), position(element, "x", "y")))
}

// The width of an average capital, as a share of the font's size. A monospace font is narrower.
pub const character_width = 0.62

// The space that a text's letters cover.
pub data Print { text: Text, left: F64, right: F64, top: F64, bottom: F64 }

pub fn printed(element: Str) -> Print {
  size = match attribute(element, "class") {
    "title" => 26.0
    "scale" => 11.0
    else => 14.0
  }

  share_on_left = match attribute(element, "text-anchor") {
    "start" => 0.0
    "middle" => 0.5
    else => 1.0
  }

  (text, (x, baseline)) = (content(element).trim(), position(element, "x", "y"))
  width = size * character_width * F64(display_width(text))
  left = x - share_on_left * width
  Print {
    text,
    left,
    right: left + width,
    top: baseline - 0.8 * size,
    bottom: baseline + 0.2 * size,
  }
}

// With less than a space between them, two texts on one line read as one.
pub fn Print.runs_into(self, other: Print) -> Bool {
  @left < other.right + 8.4
    and other.left < @right + 8.4
    and @top < other.bottom
    and other.top < @bottom
}

// A player's disc counts as the square around it.
pub fn Print.covers_disc(self, centre: (F64, F64)) -> Bool {
  (x, y) = centre
  @left < x + 8.0 and x - 8.0 < @right and @top < y + 8.0 and y - 8.0 < @bottom
}

pub fn Print.distance_to(self, place: (F64, F64)) -> F64 {
  (place.0.clamp(@left, @right) - place.0).hypot(place.1.clamp(@top, @bottom) - place.1)
}

// Returns the labels on the plot, as opposed to those in the list below it.
pub fn on_the_plot(page: Str) -> List<Print> {
  elements(page, `text-anchor="middle"`)
    .filter(element => attribute(element, "class") != "scale")
    .map(element => printed(element))
}
