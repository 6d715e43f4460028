// Finds cells for the symbols and labels on the terminal's plot. A close microphone often shares a
// cell with its player. So a symbol moves to a free neighbour, and the labels take what's left.
import unicode
import extra/tui { Frame, Style, display_width }
import ./geometry { Point }

// A column and a row.
pub type Cell = (Int, Int)

// A stack is a player and the microphones that are straight above or below it. No zoom can spread
// it out, so its labels go first, and it looks further for room. That may take its labels away from
// their symbols, so each keeps a margin, which is the columns on either side that no label may use.
pub table Standing | label_order: Int | looks_further: Bool | margin: Int {
  stacked          | 1                | true                | 1
  alone            | 2                | false               | 0
}

// `symbol` fills one cell, at or near `cell`, and `label` goes beside it. `place` is where the
// thing is in the room.
pub data Marker {
  symbol: Text,
  label: Text,
  style: Style,
  place: Point,
  cell: Cell,
  standing: Standing,
}

// Markers that come first have the first right to their cells. What has no room is left off.
pub fn draw(edit frame: Frame, take markers: List<Marker>) {
  var taken = Set<Cell>()
  drawn = draw_symbols(edit frame, edit taken, markers)
  draw_labels(edit frame, edit taken, drawn)
}

// Returns the markers whose symbols were drawn, each with the cell that it got.
fn draw_symbols(
  edit frame: Frame,
  edit taken: Set<Cell>,
  take markers: List<Marker>,
) -> List<Marker> {
  var drawn = List<Marker>(), first_in_cell = Map<Cell, Point>()
  for marker in take markers {
    if not is_inside(frame, marker.cell, 1) { continue }
    (column, row) = marker.cell
    offsets = offsets_from(first_in_cell.get_or_insert(marker.cell, marker.place), marker.place)
    places = offsets.map(((x, y)) => (column + x, row + y)) + marker.further_places(1)
    cell = places.first_where(start => is_free(frame, taken, start, 1)) else continue
    put(edit frame, edit taken, cell, marker.symbol, marker.style)
    drawn.push(Marker { ..marker, cell })
  }

  drawn
}

fn draw_labels(edit frame: Frame, edit taken: Set<Cell>, take markers: List<Marker>) {
  // Short labels go first, since a channel number means nothing away from its arrow.
  markers.sort_by(marker => (marker.standing.label_order, marker.label.size))

  var spans_by_row = List.filled(frame.rows, List<Span>())
  for marker in markers {
    span = Span.new(marker)
    places = places_beside(marker.cell, span.width) + marker.further_places(span.width)
    (left, row) = places.first_where(((x, y)) => {
      is_free(frame, taken, (x, y), span.width)
        and not spans_by_row[y].any(earlier => Span { ..span, left: x }.crowds(earlier))
    }) else continue

    put(edit frame, edit taken, (left, row), marker.label, marker.style)
    spans_by_row[row].push(Span { ..span, left })
  }
}

// The columns that a label takes up in its row. An end is numeric if it could be a part of a
// number.
data Span { left: Int, width: Int, margin: Int, starts_numeric: Bool, ends_numeric: Bool }

// The span starts at column 0. Only a letter isn't numeric, since a name may end in a point or
// another script's digit.
fn Span.new(marker: Marker) -> Span {
  chars = marker.label.char_list()
  Span {
    left: 0,
    width: display_width(marker.label),
    margin: marker.standing.margin,
    starts_numeric: chars.first() is some(first) and not unicode.is_letter(first),
    ends_numeric: chars.last() is some(last) and not unicode.is_letter(last),
  }
}

// This is the first column beyond the label.
fn Span.right(self) -> Int { @left + @width }

// This is the one rule that keeps labels apart. A label stays out of an earlier one's margin, and
// two numeric ends never touch, since they'd read as one number.
fn Span.crowds(self, earlier: Span) -> Bool {
  max(@left, earlier.left - earlier.margin) < min(@right(), earlier.right() + earlier.margin)
    or (@starts_numeric and earlier.has_numeric_end_at(@left - 1))
    or (@ends_numeric and earlier.has_numeric_end_at(@right()))
}

fn Span.has_numeric_end_at(self, column: Int) -> Bool {
  (@starts_numeric and column == @left) or (@ends_numeric and column == @right() - 1)
}

// Returns a cell and its neighbours, starting with the side of `occupant` that `place` is really
// on.
fn offsets_from(occupant: Point, place: Point) -> List<(Int, Int)> {
  sides = [(1, 0), (-1, 0), (0, 1), (0, -1)].sorted_by(
    ((x, y)) => x * (occupant.x - place.x) + y * (occupant.y - place.y)
  )
  [(0, 0)] + sides
}

// Returns where a label can start, to be right of its symbol, left of it, above it or below it.
fn places_beside(symbol: Cell, width: Int) -> List<Cell> {
  (column, row) = symbol
  centred = column - width / 2
  [(column + 1, row), (column - width, row), (centred, row - 1), (centred, row + 1)]
}

// Returns where else text of this width may start, with the nearest to the marker's cell first.
fn Marker.further_places(self, width: Int) -> List<Cell> {
  if not @standing.looks_further { return [] }
  (column, row) = @cell
  var places = List<Cell>()
  for y in row - 3..=row + 3 {
    for x in column - width - 5..=column + 6 { places.push((x, y)) }
  }

  // A row is twice as tall as a column is wide.
  places.sorted_by(
    ((x, y)) => (column.clamp(x, x + width - 1) - column).abs() + 2 * (y - row).abs()
  )
}

fn is_inside(frame: Frame, start: Cell, width: Int) -> Bool {
  0 <= start.0 <= frame.columns - width and 0 <= start.1 < frame.rows
}

fn is_free(frame: Frame, taken: Set<Cell>, start: Cell, width: Int) -> Bool {
  if not is_inside(frame, start, width) { return false }
  for offset in 0..width {
    if taken.has((start.0 + offset, start.1)) { return false }
  }

  true
}

fn put(edit frame: Frame, edit taken: Set<Cell>, start: Cell, text: Str, style: Style) {
  frame.put(start.0, start.1, text, style)
  for offset in 0..display_width(text) { taken.add((start.0 + offset, start.1)) }
}
