// The printed plot's page: its measures, and the SVG elements that go on it. Lengths are in the
// page's units, and a place is how far across and down it is.
import markup

pub const page_width = 1000.0
pub const margin = 60.0
pub const full_width = page_width - 2.0 * margin
pub const line_height = 22.0

// The heading cuts a longer title short, and the list then has it whole.
pub const title_columns = 52

// SVG can't wrap or fit text, so the font is monospace, and none of its characters is wider than
// this.
pub const column_width = 8.7

const text_height = 15.0

pub fn columns_in(width: F64) -> Size { (width / column_width).floor().to_int_clamped(1, 1000) }

// Returns the place that's this far from `from`, in degrees clockwise from the top.
pub fn toward(from: (F64, F64), degrees: Int, distance: F64) -> (F64, F64) {
  radians = F64(degrees).to_radians()
  (from.0 + distance * radians.sin(), from.1 - distance * radians.cos())
}

// The space that a text or a symbol takes up.
pub data Patch { middle: (F64, F64), width: F64, height: F64 = text_height }

// `gap` is the least space that there should be between the two, if they're side by side.
pub fn Patch.overlaps(self, other: Patch, gap: F64 = 0.0) -> Bool {
  (@middle.0 - other.middle.0).abs() < (@width + other.width) / 2.0 + gap and @is_level_with(other)
}

pub fn Patch.is_level_with(self, other: Patch) -> Bool {
  (@middle.1 - other.middle.1).abs() < (@height + other.height) / 2.0
}

pub fn Patch.point_nearest(self, place: (F64, F64)) -> (F64, F64) {
  (
    place.0.clamp(@middle.0 - @width / 2.0, @middle.0 + @width / 2.0),
    place.1.clamp(@middle.1 - @height / 2.0, @middle.1 + @height / 2.0),
  )
}

pub fn Patch.distance_to(self, place: (F64, F64)) -> F64 {
  (x, y) = @point_nearest(place)
  (x - place.0).hypot(y - place.1)
}

pub fn number(value: F64) -> Text { value.to_fixed(1) }

pub fn line_element(from: (F64, F64), to: (F64, F64), color: Str, width: F64) -> Html {
  """
    <line x1="{number(from.0)}" y1="{number(from.1)}" x2="{number(to.0)}" y2="{number(to.1)}" stroke="{color}" stroke-width="{width}"/>

    """
}

pub fn text_element(at: (F64, F64), class: Str, content: Str, anchor: Str = "start") -> Html {
  """
    <text x="{number(at.0)}" y="{number(at.1)}" class="{class}" text-anchor="{anchor}">{content}</text>

    """
}
