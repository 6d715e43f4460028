// The floor plot on the terminal: the room from above, with the selected microphone's sound paths.
import unicode
import extra/tui { Frame, Style, display_width }
import ./dots { Dots, dots_per_column, dots_per_row }
import ./geometry { Bearing, Point, nearest }
import ./leaks { hear }
import ./setup { Item, Mic, Room, Setup }
import ./styles { faint, mic_style, player_style, screen_style, wanted_style, worst_style }

// Each step doubles the scale, and 0 shows the whole room.
pub type Zoom = Int where 0 <= it <= 5

// Maps centimetres to dots, which are about as wide as they're tall.
data Viewport { scale: F64, left: F64, top: F64 }

fn Viewport.new(frame: Frame, room: Room, focus: Point, zoom: Zoom) -> Viewport {
  width = F64(frame.columns * dots_per_column - 1)
  height = F64(frame.rows * dots_per_row - 1)
  scale = min(width / F64(room.width), height / F64(room.depth)) * F64(1 << zoom)
  Viewport {
    scale,
    left: wall_position(width, F64(room.width) * scale, F64(focus.x) * scale),
    top: wall_position(height, F64(room.depth) * scale, F64(focus.y) * scale),
  }
}

// Centres a room that fits. Otherwise it centres the focus, as far as the walls allow.
fn wall_position(window: F64, room: F64, focus: F64) -> F64 {
  if room <= window { return ((window - room) / 2.0).floor() }
  (window / 2.0 - focus).clamp(window - room, 0.0)
}

fn Viewport.dot_at(self, point: Point) -> (F64, F64) {
  (@left + F64(point.x) * @scale, @top + F64(point.y) * @scale)
}

fn Viewport.cell_at(self, point: Point) -> (Int, Int) {
  (x, y) = @dot_at(point)
  (nearest(x).floor_div(dots_per_column), nearest(y).floor_div(dots_per_row))
}

pub fn draw(edit frame: Frame, setup: Setup, selected: Item?, zoom: Zoom) {
  if frame.columns == 0 or frame.rows == 0 { return }
  middle = Point { x: setup.room.width / 2, y: setup.room.depth / 2 }
  focus = selected.map(item => setup.place_of(item)) else middle
  viewport = Viewport.new(frame, setup.room, focus, zoom)

  var dots = Dots.new(frame.columns, frame.rows)
  draw_walls(edit dots, viewport, setup.room)
  if selected is some(:mic(index)) {
    draw_paths(edit dots, viewport, setup, setup.mics[index])
    draw_pattern(edit dots, viewport, setup.mics[index])
  }

  for screen in setup.screens {
    (from, to) = (viewport.dot_at(screen.span().from), viewport.dot_at(screen.span().to))
    for (x, y) in [(0.0, 0.0), (1.0, 0.0), (0.0, 1.0)] {
      dots.line((from.0 + x, from.1 + y), (to.0 + x, to.1 + y), screen_style)
    }
  }

  dots.paint(edit frame)
  draw_items(edit frame, viewport, setup, selected)
}

fn draw_walls(edit dots: Dots, viewport: Viewport, room: Room) {
  (left, top) = viewport.dot_at(Point { x: 0, y: 0 })
  (right, bottom) = viewport.dot_at(Point { x: room.width, y: room.depth })
  for y in [top, bottom] { dots.line((left, y), (right, y), Style {}) }
  for x in [left, right] { dots.line((x, top), (x, bottom), Style {}) }

  // A dot marks each metre, unless they'd be too close together to count.
  if 100.0 * viewport.scale < 6.0 { return }
  for x in 100..room.width by 100 {
    for y in 100..room.depth by 100 { dots.dot(viewport.dot_at(Point { x, y }), faint) }
  }
}

fn draw_paths(edit dots: Dots, viewport: Viewport, setup: Setup, mic: Mic) {
  hearing = hear(setup, mic)
  from = viewport.dot_at(mic.at)
  for rank, leak in reverse hearing.leaks {
    to = viewport.dot_at(setup.players[leak.player].at)
    is_worst = rank == 0 and hearing.wanted is not none
    if is_worst { dots.line(from, to, worst_style) } else { dots.line(from, to, faint, 2.5) }
  }

  if hearing.wanted is some(wanted) {
    dots.line(from, viewport.dot_at(setup.players[wanted.player].at), wanted_style)
  }
}

// In dots, whatever the zoom.
const pattern_radius = 11.0

fn draw_pattern(edit dots: Dots, viewport: Viewport, mic: Mic) {
  (x, y) = viewport.dot_at(mic.at)
  for degrees in 0..360 by 4 {
    reach = pattern_radius * mic.pattern.reach(degrees, mic.tilt)
    radians = F64(mic.aim + degrees).to_radians()
    dots.dot((x + reach * radians.sin(), y - reach * radians.cos()), Style { color: :cyan })
  }
}

pub fn arrow(aim: Bearing) -> Str {
  ["↑", "↗", "→", "↘", "↓", "↙", "←", "↖"][(aim + 22) / 45 % 8]
}

// `symbol` fills the one cell where the thing stands, and `label` goes beside it. A stack is a
// player and the microphones that are straight above or below it.
data Marker { symbol: Text, label: Text, style: Style, is_stacked: Bool = false }

fn marker(setup: Setup, item: Item) -> Marker {
  match item {
    :player(index) => Marker { symbol: "●", label: setup.players[index].name, style: player_style }
    :screen(index) => Marker { symbol: "■", label: "S{index + 1}", style: screen_style }
    :mic(index) => {
      mic = setup.mics[index]
      Marker { symbol: arrow(mic.aim), label: "{mic.channel}", style: mic_style }
    }
  }
}

// A close microphone often shares a cell with its player. So a symbol moves to a free neighbour,
// and the labels take the space that's left. The selected thing goes first.
fn draw_items(edit frame: Frame, viewport: Viewport, setup: Setup, selected: Item?) {
  var taken = Set<(Int, Int)>(), placed = List<(Marker, (Int, Int))>()
  var first_in_cell = Map<(Int, Int), Point>(), numeric_ends = Set<(Int, Int)>()
  for item in setup.items().sorted_by(item => selected != some(item)) {
    var mark = marker(setup, item)
    mark.style.reverse = selected == some(item)
    place = setup.place_of(item)
    mark.is_stacked = item is not :screen(_) and setup.has_mic_over_player(place)
    (column, row) = viewport.cell_at(place)
    if not (0 <= column < frame.columns and 0 <= row < frame.rows) { continue }
    var nearby = offsets_from(first_in_cell.get_or_insert((column, row), place), place)
      .map(((x, y)) => (column + x, row + y))
    if mark.is_stacked { nearby += places_around(column, row, 1) }
    if put_where_free(edit frame, edit taken, nearby, mark.symbol, mark.style) is some(cell) {
      placed.push((mark, cell))
    }
  }

  // A stack's labels go first. Then short ones do, since a channel number means nothing away from
  // its arrow.
  for (mark, (column, row)) in placed.sorted_by(
    ((mark, _)) => (not mark.is_stacked, mark.label.size)
  ) {
    width = display_width(mark.label)
    centred = column - width / 2
    var beside: List<(Int, Int)> = [
      (column + 1, row),
      (column - width, row),
      (centred, row - 1),
      (centred, row + 1),
    ]
    if mark.is_stacked { beside += places_around(column, row, width) }

    // Two labels' digits would read as one number if they touched.
    ends = numeric_ends_of(mark.label)
    beside.retain(((x, y)) => not ends.any(((_, next)) => numeric_ends.has((x + next, y))))
    (x, y) = put_where_free(edit frame, edit taken, beside, mark.label, mark.style) else continue
    numeric_ends.extend(ends.map(((end, _)) => (x + end, y)))

    // A stack's labels may be away from their symbols, so nothing else touches them.
    if mark.is_stacked { taken.extend([(x - 1, y), (x + width, y)]) }
  }
}

// Returns each end of a label that could be a part of a number, as its column in the label and the
// one just beyond. Only a letter is safe, since a name may end in a point or another script's
// digit.
fn numeric_ends_of(label: Str) -> List<(Int, Int)> {
  (chars, width) = (label.char_list(), display_width(label))
  var ends = List<(Int, Int)>()
  if chars.first() is some(char) and not unicode.is_letter(char) { ends.push((0, -1)) }
  if chars.last() is some(char) and not unicode.is_letter(char) { ends.push((width - 1, width)) }
  ends
}

// No zoom can spread a stack out, so it may look further for room.
// Returns where text of this width can start, with the nearest to this cell first.
fn places_around(column: Int, row: Int, width: Int) -> List<(Int, Int)> {
  var places = List<(Int, Int)>()
  for y in row - 3..=row + 3 {
    for x in column - width - 5..=column + 6 { places.push((x, y)) }
  }

  // A row is twice as tall as a column is wide.
  places.sorted_by(
    ((x, y)) => (column.clamp(x, x + width - 1) - column).abs() + 2 * (y - row).abs()
  )
}

// Returns a cell and its neighbours, starting with the side of `occupant` that `place` is really
// on.
fn offsets_from(occupant: Point, place: Point) -> List<(Int, Int)> {
  sides = [(1, 0), (-1, 0), (0, 1), (0, -1)].sorted_by(
    ((x, y)) => x * (occupant.x - place.x) + y * (occupant.y - place.y)
  )
  [(0, 0)] + sides
}

// Writes the text at the first of these places where it fits, and returns that place.
fn put_where_free(
  edit frame: Frame,
  edit taken: Set<(Int, Int)>,
  places: [(Int, Int)],
  text: Str,
  style: Style,
) -> (Int, Int)? {
  width = display_width(text)
  for (column, row) in places {
    cells = List.filled_by(width, offset => (column + offset, row))
    is_inside = 0 <= column <= frame.columns - width and 0 <= row < frame.rows
    if is_inside and not cells.any(cell => taken.has(cell)) {
      taken.extend(cells)
      frame.put(column, row, text, style)
      return (column, row)
    }
  }

  none
}
