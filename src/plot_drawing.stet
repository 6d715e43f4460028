// Draws the room and everything in it to scale, for the printed plot. The labels come afterward.
import markup
import ./geometry { Point, nearest }
import ./plot_page {
  Patch, column_width, full_width, line_element, line_height, margin, number, text_element, toward,
}
import ./setup { Mic, Player, Room, Screen, Setup }

const plot_top = 120.0
const deepest_plot = 760.0
const pattern_radius = 26.0
pub const player_radius = 8.0

// Where the room lies on the page. `scale` is in page units to the centimetre.
pub type Plan { room: Room, scale: F64 }

fn Plan.new(room: Room) -> Plan {
  Plan { room, scale: min(full_width / F64(room.width), deepest_plot / F64(room.depth)) }
}

pub fn Plan.locate(self, point: Point) -> (F64, F64) {
  (margin + F64(point.x) * @scale, plot_top + F64(point.y) * @scale)
}

// This is a line below the bottom wall.
pub fn Plan.foot(self) -> F64 { plot_top + F64(@room.depth) * @scale + line_height }

// Something that's drawn, and the parts of it that labels should keep off.
pub data Shape { elements: List<Html> = [], covers: List<Patch> = [] }

// Each list is in the setup's order.
pub data Drawing {
  plan: Plan,
  floor: Shape,
  screens: List<Shape>,
  players: List<Shape>,
  mics: List<Shape>,
  patterns: List<Html>,
}

pub fn draw(setup: Setup) -> Drawing {
  plan = Plan.new(setup.room)
  Drawing {
    plan,
    floor: draw_floor(plan),
    screens: setup.screens.map(screen => draw_screen(plan, screen)),
    players: setup.players.map(player => draw_player(plan, player)),
    mics: setup.mics.map(mic => draw_mic(plan, mic)),
    patterns: setup.mics.map(mic => draw_pattern(plan, mic)),
  }
}

// Returns what the screens, the players and the microphones cover.
pub fn Drawing.symbols(self) -> List<Patch> {
  var patches = List<Patch>()
  for shapes in [@screens[..], @players[..], @mics[..]] {
    for shape in shapes { patches.extend(shape.covers) }
  }

  patches
}

// Of the grid, the walls and the marks along them, labels keep off only the marks.
fn draw_floor(plan: Plan) -> Shape {
  room = plan.room
  (left, top) = plan.locate(Point { x: 0, y: 0 })
  (right, bottom) = plan.locate(Point { x: room.width, y: room.depth })
  spacing = [100, 500, 1000].first_where(step => F64(step) * plan.scale >= 30.0) else 5000
  var floor = Shape {}
  for x in 0..=room.width by spacing {
    across = left + F64(x) * plan.scale
    floor.line((across, top), (across, bottom), "#ddd", 1.0)
    floor.elements.push(text_element((across, top - 8.0), "scale", "{x / 100} m", "middle"))
    floor.covers.push(Patch { middle: (across, top - 12.0), width: mark_width(x) })
  }

  for y in 0..=room.depth by spacing {
    (down, width) = (top + F64(y) * plan.scale, mark_width(y))
    floor.line((left, down), (right, down), "#ddd", 1.0)
    floor.elements.push(text_element((left - 8.0, down + 4.0), "scale", "{y / 100} m", "end"))
    floor.covers.push(Patch { middle: (left - 8.0 - width / 2.0, down), width })
  }

  for y in [top, bottom] { floor.line((left - 1.5, y), (right + 1.5, y), "#222", 3.0) }
  for x in [left, right] { floor.line((x, top), (x, bottom), "#222", 3.0) }
  floor
}

// The marks along the walls are in a smaller font.
fn mark_width(centimetres: Int) -> F64 { 6.9 * F64("{centimetres / 100} m".size) }

fn draw_screen(plan: Plan, screen: Screen) -> Shape {
  var shape = Shape {}
  shape.bar(plan.locate(screen.span().from), plan.locate(screen.span().to), "#a855f7", 7.0)
  shape
}

fn draw_player(plan: Plan, player: Player) -> Shape {
  var shape = Shape {}
  shape.disc(plan.locate(player.at), player_radius, "#d97706")
  shape
}

fn draw_mic(plan: Plan, mic: Mic) -> Shape {
  at = plan.locate(mic.at)
  var shape = Shape {}
  shape.bar(at, toward(at, mic.aim, 16.0), "#075985", 2.5)
  shape.disc(at, 4.0, "#075985")
  shape
}

fn draw_pattern(plan: Plan, mic: Mic) -> Html {
  outline = List.filled_by(72, step => {
    reach = pattern_radius * mic.pattern.reach(5 * step, mic.tilt)
    (x, y) = toward(plan.locate(mic.at), mic.aim + 5 * step, reach)
    "{number(x)},{number(y)}"
  })

  """
    <polygon points="{outline.join(" ")}" fill="#0ea5e9" fill-opacity="0.15" stroke="#38bdf8"/>

    """
}

fn Shape.line(edit self, from: (F64, F64), to: (F64, F64), color: Str, width: F64) {
  @elements.push(line_element(from, to, color, width))
}

// Draws a line that labels should keep off. It counts as a row of dots that no label fits between.
fn Shape.bar(edit self, from: (F64, F64), to: (F64, F64), color: Str, width: F64) {
  @line(from, to, color, width)
  (across, down) = (to.0 - from.0, to.1 - from.1)
  steps = max(nearest((across.hypot(down) / column_width).ceil()), 1)
  for step in 0..=steps {
    part = F64(step) / F64(steps)
    middle = (from.0 + across * part, from.1 + down * part)
    @covers.push(Patch { middle, width, height: width })
  }
}

fn Shape.disc(edit self, at: (F64, F64), radius: F64, color: Str) {
  @elements.push(
    "<circle cx=\"{number(at.0)}\" cy=\"{number(at.1)}\" r=\"{radius}\" fill=\"{color}\"/>\n"
  )
  @covers.push(Patch { middle: at, width: 2.0 * radius, height: 2.0 * radius })
}
