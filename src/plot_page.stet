// The printed plot's page: its measures, and the SVG elements that go on it. Lengths are in the
// page's units, and a place is how far across and down it is.
import markup

pub const page_width = 1000.0
pub const margin = 60.0
pub const full_width = page_width - 2.0 * margin
pub const line_height = 22.0

// The heading cuts a longer title short, and the list then has it whole.
pub const title_columns = 52

// SVG can't wrap or fit text, so the font is monospace, and none of its characters is wider than
// this.
pub const column_width = 8.7

pub fn columns_in(width: F64) -> Size { (width / column_width).floor().to_int_clamped(1, 1000) }

pub fn number(value: F64) -> Text { value.to_fixed(1) }

pub fn line_element(from: (F64, F64), to: (F64, F64), color: Str, width: F64) -> Html {
  """
    <line x1="{number(from.0)}" y1="{number(from.1)}" x2="{number(to.0)}" y2="{number(to.1)}" stroke="{color}" stroke-width="{width}"/>

    """
}

pub fn text_element(at: (F64, F64), class: Str, content: Str, anchor: Str = "start") -> Html {
  """
    <text x="{number(at.0)}" y="{number(at.1)}" class="{class}" text-anchor="{anchor}">{content}</text>

    """
}
