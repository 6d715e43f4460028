// The floor plot as an SVG page, with all that's needed to set the room up again by tape measure.
import markup
import extra/tui { display_width, truncate }
import ./channels
import ./geometry { Point, metres, nearest }
import ./labels { Label, Layout, Patch }
import ./plot_list
import ./plot_page {
  column_width, columns_in, full_width, line_element, line_height, margin, number, page_width,
  text_element, title_columns,
}
import ./setup { Mic, Player, Room, Screen, Setup }

const plot_top = 120.0
const largest_plot = (full_width, 760.0)
const pattern_radius = 26.0
const player_radius = 8.0
const label_gap = 4.0

const style: Html = """
  <style>
    text \{ font-family: monospace; font-size: 14px; fill: #222 }
    .title \{ font-size: 26px; font-weight: bold }
    .heading, .player, .mic \{ font-weight: bold }
    .scale \{ font-size: 11px; fill: #777 }
    .player \{ fill: #8a4b00 }
    .mic \{ fill: #075985 }
    .screen \{ fill: #6b21a8 }
  </style>
  """

// The page as it's drawn from top to bottom. `scale` is in page units to the centimetre.
type Page {
  scale: F64,
  bottom: F64,
  parts: List<Html> = [],
  captions: List<Caption> = [],
  layout: Layout,
}

// A label that has been drawn in its usual place, as this one of the page's parts.
data Caption { part: Size, class: Text, shown: Text, label: Label }

fn Page.locate(self, point: Point) -> (F64, F64) {
  (margin + F64(point.x) * @scale, plot_top + F64(point.y) * @scale)
}

fn label_element(patch: Patch, class: Str, shown: Str) -> Html {
  text_element((patch.middle.0, patch.middle.1 + 5.0), class, shown, "middle")
}

fn Page.line(edit self, from: (F64, F64), to: (F64, F64), color: Str, width: F64) {
  @parts.push(line_element(from, to, color, width))
}

fn Page.text(edit self, at: (F64, F64), class: Str, content: Str, anchor: Str = "start") {
  @parts.push(text_element(at, class, content, anchor))
}

// Draws a line that labels should keep off. It counts as a row of dots that no label fits between.
fn Page.bar(edit self, from: (F64, F64), to: (F64, F64), color: Str, width: F64) {
  @line(from, to, color, width)
  (across, down) = (to.0 - from.0, to.1 - from.1)
  steps = max(nearest((across.hypot(down) / column_width).ceil()), 1)
  for step in 0..=steps {
    part = F64(step) / F64(steps)
    middle = (from.0 + across * part, from.1 + down * part)
    @layout.symbols.push(Patch { middle, width, height: width })
  }
}

fn Page.disc(edit self, at: (F64, F64), radius: F64, color: Str) {
  @parts.push(
    "<circle cx=\"{number(at.0)}\" cy=\"{number(at.1)}\" r=\"{radius}\" fill=\"{color}\"/>\n"
  )
  @layout.symbols.push(Patch { middle: at, width: 2.0 * radius, height: 2.0 * radius })
}

pub fn encode(setup: Setup) -> Text {
  room = setup.room
  scale = min(largest_plot.0 / F64(room.width), largest_plot.1 / F64(room.depth))
  bottom = plot_top + F64(room.depth) * scale + line_height

  // Any higher or lower, and a label would run into the heading or the list.
  layout = Layout { width: page_width, top: 88.0, bottom: bottom + 2.0 }
  var page = Page { scale, bottom, layout }
  page.text((margin, 52.0), "title", truncate(setup.title, title_columns))
  size = "The room is {metres(room.width)} × {metres(room.depth)} m, with a {metres(room.ceiling)} m ceiling."
  page.text((margin, 78.0), "", "{size} {channels.conditions(setup)}")

  page.draw_room(room)
  floor_parts = page.parts.size
  for index, screen in setup.screens { page.draw_screen(index + 1, screen) }
  for mic in setup.mics { page.draw_pattern(mic) }
  for player in setup.players { page.disc(page.locate(player.at), player_radius, "#d97706") }
  for mic in setup.mics { page.draw_mic(setup, mic) }
  for player in setup.players { page.name_player(setup, player) }
  for mic in setup.mics {
    if setup.has_mic_over_player(mic.at) { page.number_where_clear(mic) }
  }

  page.spread_labels(floor_parts)
  listing = plot_list.write(setup, page.bottom)

  height = number(listing.bottom + margin)
  whole: Html = """
    <svg xmlns="http://www.w3.org/2000/svg" viewBox="0 0 {page_width} {height}">
    {style}
    <rect width="{page_width}" height="{height}" fill="white"/>
    {page.parts}{listing.elements}</svg>

    """
  whole.xml()
}

fn Page.draw_room(edit self, room: Room) {
  (left, top) = @locate(Point { x: 0, y: 0 })
  (right, bottom) = @locate(Point { x: room.width, y: room.depth })
  spacing = [100, 500, 1000].first_where(step => F64(step) * @scale >= 30.0) else 5000
  for x in 0..=room.width by spacing {
    across = left + F64(x) * @scale
    @line((across, top), (across, bottom), "#ddd", 1.0)
    @text((across, top - 8.0), "scale", "{x / 100} m", "middle")
    @layout.texts.push(Patch { middle: (across, top - 12.0), width: mark_width(x) })
  }

  for y in 0..=room.depth by spacing {
    down = top + F64(y) * @scale
    @line((left, down), (right, down), "#ddd", 1.0)
    @text((left - 8.0, down + 4.0), "scale", "{y / 100} m", "end")
    @layout.texts.push(Patch {
      middle: (left - 8.0 - mark_width(y) / 2.0, down),
      width: mark_width(y),
    })
  }

  for y in [top, bottom] { @line((left - 1.5, y), (right + 1.5, y), "#222", 3.0) }
  for x in [left, right] { @line((x, top), (x, bottom), "#222", 3.0) }
}

// The marks along the walls are in a smaller font.
fn mark_width(centimetres: Int) -> F64 { 6.9 * F64("{centimetres / 100} m".size) }

// Returns the place that's this far from `from`, in degrees clockwise from the top.
fn toward(from: (F64, F64), degrees: Int, distance: F64) -> (F64, F64) {
  radians = F64(degrees).to_radians()
  (from.0 + distance * radians.sin(), from.1 - distance * radians.cos())
}

// Centres a label on this place, or as near as the page's edges allow. The list below the plot has
// a long one in full.
fn Page.label(edit self, owner: (F64, F64), at: (F64, F64), class: Str, content: Str) {
  shown = truncate(content, columns_in(largest_plot.0))
  patch = patch_for(at, shown)
  @captions.push(Caption { part: @parts.size, class, shown, label: Label { owner, patch } })
  @parts.push(label_element(patch, class, shown))
}

// If any label can't be read in its usual place, they're spread out, and each gets a line to its
// owner. The first `floor_parts` of the page draw the floor, and the lines go just above those.
fn Page.spread_labels(edit self, floor_parts: Size) {
  // A channel number has the first right to its place.
  captions = @captions.sorted_by(caption => caption.class != "mic")
  patches = labels.spread(@layout, captions.map(caption => caption.label)) else return

  var leaders = List<Html>(), backings = List<Html>()
  for index, caption in captions {
    (patch, owner) = (patches[index], caption.label.owner)
    @parts[caption.part] = label_element(patch, caption.class, caption.shown)
    leaders.push(line_element(owner, patch.point_nearest(owner), "#777", 0.7))
    backings.push(backing_element(patch))

    // The list begins below the lowest label.
    @bottom = max(@bottom, patch.middle.1)
  }

  @parts = @parts[..floor_parts] + leaders + backings + @parts[floor_parts..]
}

// This hides the lines that pass under a label, since one beside a number could be read as a 1.
fn backing_element(patch: Patch) -> Html {
  (left, top) = (patch.middle.0 - patch.width / 2.0, patch.middle.1 - patch.height / 2.0)
  """
    <rect x="{number(left)}" y="{number(top)}" width="{number(patch.width)}" height="{number(patch.height)}" fill="white"/>

    """
}

fn patch_for(at: (F64, F64), shown: Str) -> Patch {
  width = column_width * F64(display_width(shown))
  Patch { middle: (at.0.clamp(width / 2.0, page_width - width / 2.0), at.1), width }
}

fn Page.draw_screen(edit self, ordinal: Int, screen: Screen) {
  at = @locate(screen.at)
  @bar(@locate(screen.span().from), @locate(screen.span().to), "#a855f7", 7.0)
  @label(at, toward(at, screen.facing, 18.0), "screen", "S{ordinal}")
}

fn Page.draw_pattern(edit self, mic: Mic) {
  outline = List.filled_by(72, step => {
    reach = pattern_radius * mic.pattern.reach(5 * step, mic.tilt)
    (x, y) = toward(@locate(mic.at), mic.aim + 5 * step, reach)
    "{number(x)},{number(y)}"
  })

  @parts.push("""
    <polygon points="{outline.join(" ")}" fill="#0ea5e9" fill-opacity="0.15" stroke="#38bdf8"/>

    """)
}

// The channel number goes behind the microphone, away from its player. One that's over a player
// is numbered after the names are in place.
fn Page.draw_mic(edit self, setup: Setup, mic: Mic) {
  at = @locate(mic.at)
  @bar(at, toward(at, mic.aim, 16.0), "#075985", 2.5)
  @disc(at, 4.0, "#075985")
  if setup.has_mic_over_player(mic.at) { return }
  @label(at, toward(at, mic.aim + 180, 15.0), "mic", "{mic.channel}")
}

// The number goes as near as it can to behind the microphone, without covering its player's disc or
// any label. Failing that, it goes straight behind.
fn Page.number_where_clear(edit self, mic: Mic) {
  (at, channel) = (@locate(mic.at), "{mic.channel}")
  disc = Patch { middle: at, width: 2.0 * player_radius }
  places = [22.0, 38.0, 54.0, 70.0].flat_map(distance => {
    [180, 135, 225, 90, 270, 45, 315].map(degrees => toward(at, mic.aim + degrees, distance))
  })

  clear = places.first_where(place => {
    patch = patch_for(place, channel)
    not patch.overlaps(disc, label_gap)
      and not @captions.any(other => patch.overlaps(other.label.patch, label_gap))
  })

  @label(at, clear else places[0], "mic", channel)
}

// The name goes above the player, unless most of its microphones are there.
fn Page.name_player(edit self, setup: Setup, player: Player) {
  own = setup.mics_on(player).filter(mic => mic.at != player.at)
  is_crowded_above = 2 * own.count(mic => mic.at.y < player.at.y) > own.size
  at = @locate(player.at)
  @label(at, toward(at, if is_crowded_above { 180 } else { 0 }, 22.0), "player", player.name)
}
