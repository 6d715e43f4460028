// Places the printed plot's labels, in three steps:
//
// 1. Each label gets its usual place, at a fixed distance from its owner.
// 2. An overhead, which is a microphone straight above or below a player, has no such place for its
//    number. So that takes the first of a few places around the player that's free.
// 3. If any label can't be read where it now is, they're spread out over the page, and each gets a
//    line to its owner.
//
// Steps 2 and 3 both look for room, but neither can stand in for the other. Step 2 stays so near
// that an ordinary overhead needs no lines, and it may find nothing. Step 3 always finds room, but
// it changes the whole plot, and one whose labels are clear has to stay as it was saved.
import markup
import extra/tui { display_width, truncate }
import ./plot_drawing { Drawing, Plan, player_radius }
import ./plot_page {
  Patch, column_width, columns_in, full_width, line_element, number, page_width, text_element,
  toward,
}
import ./setup { Item, Setup }

// A label whose middle is any higher would run into the heading.
const highest = 88.0

// The least space between an overhead's number and what's beside it.
const overhead_gap = 4.0

// How far a label that has moved stays from everything else.
const breathing_space = 2.0

// A label that has to move is tried at heights that are this far apart.
const step = 4.0

// `owner` is where the item that it names is drawn.
data Label { item: Item, text: Text, owner: (F64, F64), patch: Patch }

// Every item's label, in its final place.
pub type Labels {
  by_item: Map<Item, Label>,
  // The positions in the setup's list of the microphones that took step 2.
  pub readonly overheads: List<Size>,
  is_spread: Bool,
}

pub fn place(setup: Setup, drawing: Drawing) -> Labels {
  plan = drawing.plan
  var labels = List<Label>(), overheads = List<Size>()

  // Step 1.
  for index in 0..setup.screens.size { labels.push(usual_screen_label(plan, setup, index)) }
  for index in 0..setup.players.size { labels.push(usual_name(plan, setup, index)) }
  for index, mic in setup.mics {
    if setup.has_mic_over_player(mic.at) {
      overheads.push(index)
    } else {
      labels.push(usual_number(plan, setup, index))
    }
  }

  // Step 2.
  for index in overheads { labels.push(overhead_number(plan, setup, index, labels)) }

  // Step 3. Numbers have the first right to their places, then screens' labels, and then names.
  labels.sort_by(label => label.item is not :mic(_))
  layout = Layout.new(drawing)
  is_spread = not all_fit(layout, labels)
  if is_spread { spread(layout, edit labels) }

  Labels { by_item: Map.of(labels, label => (label.item, copy label)), overheads, is_spread }
}

// The list below the plot has a long name in full.
fn Label.new(item: Item, content: Str, owner: (F64, F64), middle: (F64, F64)) -> Label {
  text = truncate(content, columns_in(full_width))
  Label { item, text, owner, patch: patch_for(text, middle) }
}

// Centres the text on this place, or as near as the page's edges allow.
fn patch_for(text: Str, middle: (F64, F64)) -> Patch {
  width = column_width * F64(display_width(text))
  Patch { middle: (middle.0.clamp(width / 2.0, page_width - width / 2.0), middle.1), width }
}

fn usual_screen_label(plan: Plan, setup: Setup, index: Size) -> Label {
  screen = setup.screens[index]
  at = plan.locate(screen.at)
  Label.new(:screen(index), "S{index + 1}", at, toward(at, screen.facing, 18.0))
}

// The name goes above the player, unless most of its microphones are there.
fn usual_name(plan: Plan, setup: Setup, index: Size) -> Label {
  player = setup.players[index]
  own = setup.mics_on(player).filter(mic => mic.at != player.at)
  is_crowded_above = 2 * own.count(mic => mic.at.y < player.at.y) > own.size
  at = plan.locate(player.at)
  Label.new(
    :player(index),
    player.name,
    at,
    toward(at, if is_crowded_above { 180 } else { 0 }, 22.0),
  )
}

// The channel number goes behind the microphone, away from its player.
fn usual_number(plan: Plan, setup: Setup, index: Size) -> Label {
  mic = setup.mics[index]
  at = plan.locate(mic.at)
  Label.new(:mic(index), "{mic.channel}", at, toward(at, mic.aim + 180, 15.0))
}

// The number goes as near as it can to behind the microphone, without covering its player's disc or
// any label so far. Failing that, it goes straight behind.
fn overhead_number(plan: Plan, setup: Setup, index: Size, placed: [Label]) -> Label {
  mic = setup.mics[index]
  (at, channel) = (plan.locate(mic.at), "{mic.channel}")
  disc = Patch { middle: at, width: 2.0 * player_radius }
  places = [22.0, 38.0, 54.0, 70.0].flat_map(distance => {
    [180, 135, 225, 90, 270, 45, 315].map(degrees => toward(at, mic.aim + degrees, distance))
  })

  free = places.first_where(middle => {
    patch = patch_for(channel, middle)
    not patch.overlaps(disc, overhead_gap)
      and not placed.any(other => patch.overlaps(other.patch, overhead_gap))
  })

  Label.new(:mic(index), channel, at, free else places[0])
}

// What the labels have to keep clear of. If one's middle is lower than `bottom`, the list has to
// move down, and so there's always room.
data Layout { bottom: F64, texts: List<Patch>, symbols: List<Patch> }

fn Layout.new(drawing: Drawing) -> Layout {
  Layout {
    bottom: drawing.plan.foot() + 2.0,
    texts: drawing.floor.covers,
    symbols: drawing.symbols(),
  }
}

// With less than a space between them, two texts would read as one.
fn Layout.is_readable(self, patch: Patch) -> Bool {
  patch.middle.1 >= highest and not @texts.any(text => patch.overlaps(text, column_width))
}

// Lying on a symbol is no reason to spread the labels out, though it is to move once they are.
fn all_fit(take layout: Layout, labels: [Label]) -> Bool {
  for label in labels {
    if label.patch.middle.1 > layout.bottom or not layout.is_readable(label.patch) { return false }
    layout.texts.push(label.patch)
  }

  true
}

// Those that come first have the first right to stay. The rest move to the nearest room.
fn spread(take layout: Layout, edit labels: [Label]) {
  var moving = List<Size>()
  for index, label in labels {
    patch = label.patch
    if layout.is_readable(patch) and not layout.symbols.any(symbol => patch.overlaps(symbol)) {
      layout.texts.push(patch)
    } else {
      moving.push(index)
    }
  }

  for index in moving {
    labels[index].patch = layout.nearest_room(labels[index])
    layout.texts.push(labels[index].patch)
  }
}

// Looks farther and farther above and below the owner, until no place there could be nearer.
fn Layout.nearest_room(self, label: Label) -> Patch {
  spaced = @texts.map(text => Patch { ..text, width: text.width + 2.0 * column_width })
  obstacles = (@symbols + spaced).sorted_by(obstacle => obstacle.middle.0 - obstacle.width / 2.0)
  var best = label.patch, shortest = F64.infinity(), offset = 0.0
  while offset - label.patch.height / 2.0 < shortest {
    for y in [label.owner.1 - offset, label.owner.1 + offset] {
      if y < highest { continue }
      for patch in room_beside(Patch { ..label.patch, middle: (label.owner.0, y) }, obstacles) {
        distance = patch.distance_to(label.owner)
        if distance < shortest { (best, shortest) = (patch, distance) }
      }
    }

    offset += step
  }

  best
}

// Slides the patch right, and left, until it's clear. Returns those that are still on the page.
// The obstacles are in the order of their left edges.
fn room_beside(patch: Patch, obstacles: [Patch]) -> List<Patch> {
  (half, y) = (patch.width / 2.0, patch.middle.1)
  padded = Patch { ..patch, height: patch.height + 2.0 * breathing_space }
  start = patch.middle.0.clamp(half, page_width - half)

  // Obstacles with no room between them make one stretch, where the patch's middle can't be.
  var left = -F64.infinity(), right = -F64.infinity()
  for other in obstacles {
    if not padded.is_level_with(other) { continue }
    reach = half + other.width / 2.0 + breathing_space
    if other.middle.0 - reach >= max(right, start) { break }
    if other.middle.0 - reach >= right { left = other.middle.0 - reach }
    right = max(right, other.middle.0 + reach)
  }

  if right <= start { (left, right) = (start, start) }
  [right, left]
    .filter(x => half <= x <= page_width - half)
    .map(x => Patch { ..patch, middle: (x, y) })
}

table class_of(item: Item) -> Str {
  :player(_) => "player"
  :mic(_)    => "mic"
  :screen(_) => "screen"
}

pub fn Labels.element_for(self, item: Item) -> Html {
  label = @by_item.get(item) else panic("every item has a label")
  (x, y) = label.patch.middle
  text_element((x, y + 5.0), class_of(item), label.text, "middle")
}

// Returns the lines from labels to their owners, and then a backing for each label. That hides the
// lines that pass under it, since one beside a number could be read as a 1.
pub fn Labels.lines_to_owners(self) -> List<Html> {
  if not @is_spread { return [] }
  lines = @by_item.map((_, label) => {
    line_element(label.owner, label.patch.point_nearest(label.owner), "#777", 0.7)
  })

  lines + @by_item.map((_, label) => backing_element(label.patch))
}

fn backing_element(patch: Patch) -> Html {
  (left, top) = (patch.middle.0 - patch.width / 2.0, patch.middle.1 - patch.height / 2.0)
  """
    <rect x="{number(left)}" y="{number(top)}" width="{number(patch.width)}" height="{number(patch.height)}" fill="white"/>

    """
}

// The list begins at the plan's foot, or below the lowest of the labels that were spread out.
pub fn Labels.top_of_list(self, plan: Plan) -> F64 {
  var top = plan.foot()
  if @is_spread {
    for _, label in @by_item { top = max(top, label.patch.middle.1) }
  }

  top
}
