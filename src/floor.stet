// The floor plot on the terminal: the room from above, with the selected microphone's sound paths.
import extra/tui { Frame, Style }
import ./dots { Dots, dots_per_column, dots_per_row }
import ./geometry { Bearing, Point, nearest }
import ./leaks { hear }
import ./markers { Marker }
import ./setup { Item, Mic, Room, Setup }
import ./styles { faint, mic_style, player_style, screen_style, wanted_style, worst_style }

// Each step doubles the scale, and 0 shows the whole room.
pub type Zoom = Int where 0 <= it <= 5

// Maps centimetres to dots, which are about as wide as they're tall.
data Viewport { scale: F64, left: F64, top: F64 }

fn Viewport.new(frame: Frame, room: Room, focus: Point, zoom: Zoom) -> Viewport {
  width = F64(frame.columns * dots_per_column - 1)
  height = F64(frame.rows * dots_per_row - 1)
  scale = min(width / F64(room.width), height / F64(room.depth)) * F64(1 << zoom)
  Viewport {
    scale,
    left: wall_position(width, F64(room.width) * scale, F64(focus.x) * scale),
    top: wall_position(height, F64(room.depth) * scale, F64(focus.y) * scale),
  }
}

// Centres a room that fits. Otherwise it centres the focus, as far as the walls allow.
fn wall_position(window: F64, room: F64, focus: F64) -> F64 {
  if room <= window { return ((window - room) / 2.0).floor() }
  (window / 2.0 - focus).clamp(window - room, 0.0)
}

fn Viewport.dot_at(self, point: Point) -> (F64, F64) {
  (@left + F64(point.x) * @scale, @top + F64(point.y) * @scale)
}

fn Viewport.cell_at(self, point: Point) -> (Int, Int) {
  (x, y) = @dot_at(point)
  (nearest(x).floor_div(dots_per_column), nearest(y).floor_div(dots_per_row))
}

pub fn draw(edit frame: Frame, setup: Setup, selected: Item?, zoom: Zoom) {
  if frame.columns == 0 or frame.rows == 0 { return }
  middle = Point { x: setup.room.width / 2, y: setup.room.depth / 2 }
  focus = selected.map(item => setup.place_of(item)) else middle
  viewport = Viewport.new(frame, setup.room, focus, zoom)

  var dots = Dots.new(frame.columns, frame.rows)
  draw_walls(edit dots, viewport, setup.room)
  if selected is some(:mic(index)) {
    draw_paths(edit dots, viewport, setup, setup.mics[index])
    draw_pattern(edit dots, viewport, setup.mics[index])
  }

  for screen in setup.screens {
    (from, to) = (viewport.dot_at(screen.span().from), viewport.dot_at(screen.span().to))
    for (x, y) in [(0.0, 0.0), (1.0, 0.0), (0.0, 1.0)] {
      dots.line((from.0 + x, from.1 + y), (to.0 + x, to.1 + y), screen_style)
    }
  }

  dots.paint(edit frame)
  markers.draw(edit frame, markers_of(setup, selected, viewport))
}

fn draw_walls(edit dots: Dots, viewport: Viewport, room: Room) {
  (left, top) = viewport.dot_at(Point { x: 0, y: 0 })
  (right, bottom) = viewport.dot_at(Point { x: room.width, y: room.depth })
  for y in [top, bottom] { dots.line((left, y), (right, y), Style {}) }
  for x in [left, right] { dots.line((x, top), (x, bottom), Style {}) }

  // A dot marks each metre, unless they'd be too close together to count.
  if 100.0 * viewport.scale < 6.0 { return }
  for x in 100..room.width by 100 {
    for y in 100..room.depth by 100 { dots.dot(viewport.dot_at(Point { x, y }), faint) }
  }
}

fn draw_paths(edit dots: Dots, viewport: Viewport, setup: Setup, mic: Mic) {
  hearing = hear(setup, mic)
  from = viewport.dot_at(mic.at)
  for rank, leak in reverse hearing.leaks {
    to = viewport.dot_at(setup.players[leak.player].at)
    is_worst = rank == 0 and hearing.wanted is not none
    if is_worst { dots.line(from, to, worst_style) } else { dots.line(from, to, faint, 2.5) }
  }

  if hearing.wanted is some(wanted) {
    dots.line(from, viewport.dot_at(setup.players[wanted.player].at), wanted_style)
  }
}

// In dots, whatever the zoom.
const pattern_radius = 11.0

fn draw_pattern(edit dots: Dots, viewport: Viewport, mic: Mic) {
  (x, y) = viewport.dot_at(mic.at)
  for degrees in 0..360 by 4 {
    reach = pattern_radius * mic.pattern.reach(degrees, mic.tilt)
    radians = F64(mic.aim + degrees).to_radians()
    dots.dot((x + reach * radians.sin(), y - reach * radians.cos()), Style { color: :cyan })
  }
}

// Returns a marker for each thing, with the selected one first, so that it gets its own cell.
fn markers_of(setup: Setup, selected: Item?, viewport: Viewport) -> List<Marker> {
  setup.items().sorted_by(item => selected != some(item)).map(item => {
    (symbol, label, style) = appearance(setup, item)
    place = setup.place_of(item)
    is_stacked = item is not :screen(_) and setup.has_mic_over_player(place)
    Marker {
      symbol,
      label,
      style: Style { ..style, reverse: selected == some(item) },
      place,
      cell: viewport.cell_at(place),
      standing: if is_stacked { :stacked } else { :alone },
    }
  })
}

// Returns a thing's symbol, its label and their style.
fn appearance(setup: Setup, item: Item) -> (Text, Text, Style) {
  match item {
    :player(index) => ("●", setup.players[index].name, player_style)
    :mic(index) => (arrow(setup.mics[index].aim), "{setup.mics[index].channel}", mic_style)
    :screen(index) => ("■", "S{index + 1}", screen_style)
  }
}

fn arrow(aim: Bearing) -> Str {
  ["↑", "↗", "→", "↘", "↓", "↙", "←", "↖"][(aim + 22) / 45 % 8]
}
