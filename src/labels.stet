// Finds room for the printed plot's labels. Lengths are in the page's units.
import ./plot_page { column_width }

const label_height = 15.0

// How far a label that has moved stays from everything else.
const breathing_space = 2.0

// A label that has to move is tried at heights that are this far apart.
const step = 4.0

// The space that a text or a symbol takes up.
pub data Patch { middle: (F64, F64), width: F64, height: F64 = label_height }

// `gap` is the least space that there should be between the two, if they're side by side.
pub fn Patch.overlaps(self, other: Patch, gap: F64 = 0.0) -> Bool {
  (@middle.0 - other.middle.0).abs() < (@width + other.width) / 2.0 + gap and @is_level_with(other)
}

fn Patch.is_level_with(self, other: Patch) -> Bool {
  (@middle.1 - other.middle.1).abs() < (@height + other.height) / 2.0
}

pub fn Patch.point_nearest(self, place: (F64, F64)) -> (F64, F64) {
  (
    place.0.clamp(@middle.0 - @width / 2.0, @middle.0 + @width / 2.0),
    place.1.clamp(@middle.1 - @height / 2.0, @middle.1 + @height / 2.0),
  )
}

fn Patch.distance_to(self, place: (F64, F64)) -> F64 {
  (x, y) = @point_nearest(place)
  (x - place.0).hypot(y - place.1)
}

// `owner` is where the thing that it names is drawn.
pub data Label { owner: (F64, F64), patch: Patch }

// What the labels have to keep clear of. A label's middle can be no higher than `top`. If it's
// lower than `bottom`, the page has to grow, and so there's always room.
pub data Layout {
  width: F64,
  top: F64,
  bottom: F64,
  texts: List<Patch> = [],
  symbols: List<Patch> = [],
}

// With less than a space between them, two texts would read as one.
fn Layout.is_readable(self, patch: Patch) -> Bool {
  patch.middle.1 >= @top and not @texts.any(text => patch.overlaps(text, column_width))
}

// Returns a readable place for each label, or none if the page is fine as it is. Those that come
// first have the first right to stay.
pub fn spread(take layout: Layout, labels: [Label]) -> List<Patch>? {
  if all_fit(layout, labels) { return none }

  var patches = labels.map(label => label.patch), moving = List<Size>()
  for index, patch in patches {
    if layout.is_readable(patch) and not layout.symbols.any(symbol => patch.overlaps(symbol)) {
      layout.texts.push(patch)
    } else {
      moving.push(index)
    }
  }

  for index in moving {
    patches[index] = layout.nearest_room(labels[index])
    layout.texts.push(patches[index])
  }

  patches
}

fn all_fit(take layout: Layout, labels: [Label]) -> Bool {
  for label in labels {
    if label.patch.middle.1 > layout.bottom or not layout.is_readable(label.patch) { return false }
    layout.texts.push(label.patch)
  }

  true
}

// Looks farther and farther above and below the owner, until no place there could be nearer.
fn Layout.nearest_room(self, label: Label) -> Patch {
  spaced = @texts.map(text => Patch { ..text, width: text.width + 2.0 * column_width })
  obstacles = (@symbols + spaced).sorted_by(obstacle => obstacle.middle.0 - obstacle.width / 2.0)
  var best = label.patch, shortest = F64.infinity(), offset = 0.0
  while offset - label.patch.height / 2.0 < shortest {
    for y in [label.owner.1 - offset, label.owner.1 + offset] {
      if y < @top { continue }
      for patch in @room_beside(Patch { ..label.patch, middle: (label.owner.0, y) }, obstacles) {
        distance = patch.distance_to(label.owner)
        if distance < shortest { (best, shortest) = (patch, distance) }
      }
    }

    offset += step
  }

  best
}

// Slides the patch right, and left, until it's clear. Returns those that are still on the page.
// The obstacles are in the order of their left edges.
fn Layout.room_beside(self, patch: Patch, obstacles: [Patch]) -> List<Patch> {
  (half, y) = (patch.width / 2.0, patch.middle.1)
  padded = Patch { ..patch, height: patch.height + 2.0 * breathing_space }
  start = patch.middle.0.clamp(half, @width - half)

  // Obstacles with no room between them make one stretch, where the patch's middle can't be.
  var left = -F64.infinity(), right = -F64.infinity()
  for other in obstacles {
    if not padded.is_level_with(other) { continue }
    reach = half + other.width / 2.0 + breathing_space
    if other.middle.0 - reach >= max(right, start) { break }
    if other.middle.0 - reach >= right { left = other.middle.0 - reach }
    right = max(right, other.middle.0 + reach)
  }

  if right <= start { (left, right) = (start, start) }
  [right, left].filter(x => half <= x <= @width - half).map(x => Patch { ..patch, middle: (x, y) })
}
