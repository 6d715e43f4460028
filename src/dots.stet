// Draws lines on the terminal in braille characters, each of which holds two by four dots.
import extra/tui { Frame, Style }
import ./geometry { nearest }

pub const dots_per_column = 2
pub const dots_per_row = 4

// The bit of a braille character for each dot, by row and then column.
const bits: [[u8; 2]; 4] = [[0x01, 0x08], [0x02, 0x10], [0x04, 0x20], [0x40, 0x80]]

data Cell { dots: u8 = 0, style: Style = Style {} }

pub type Dots { columns: Size, rows: Size, cells: List<Cell> }

pub fn Dots.new(columns: Size, rows: Size) -> Dots {
  Dots { columns, rows, cells: List.filled(columns * rows, Cell {}) }
}

// A cell has only one style, so the last dot drawn in it decides. Dots off the edge are dropped.
pub fn Dots.dot(edit self, at: (F64, F64), style: Style) {
  (x, y) = (nearest(at.0), nearest(at.1))
  if not (0 <= x < @columns * dots_per_column and 0 <= y < @rows * dots_per_row) { return }
  edit cell = @cells[y / dots_per_row * @columns + x / dots_per_column]
  cell.dots |= bits[y % dots_per_row][x % dots_per_column]
  cell.style = style
}

// A `spacing` above 1 makes the line dotted.
pub fn Dots.line(edit self, from: (F64, F64), to: (F64, F64), style: Style, spacing: F64 = 1.0) {
  (across, down) = (to.0 - from.0, to.1 - from.1)
  steps = max(nearest((max(across.abs(), down.abs()) / spacing).ceil()), 1)
  for step in 0..=steps {
    part = F64(step) / F64(steps)
    @dot((from.0 + across * part, from.1 + down * part), style)
  }
}

pub fn Dots.paint(self, edit frame: Frame) {
  for index, cell in @cells {
    if cell.dots == 0 { continue }
    braille = Char.of(0x2800 + u32(cell.dots)) else panic("all 256 patterns are characters")
    frame.put(index % @columns, index / @columns, "{braille}", cell.style)
  }
}

test "a line is drawn as far as the edge" {
  var dots = Dots.new(2, 1), frame = Frame.new((2, 1))
  dots.line((-3.0, -3.0), (9.0, 9.0), Style {})
  dots.paint(edit frame)
  expect frame.text().trim() == "⠑⢄"
}
