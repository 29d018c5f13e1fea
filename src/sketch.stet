// Draws lines and labels on a terminal's cells. Lines are made of braille dots, two across and four
// down in a cell, which makes the dots about square.
import vectors { vec2 }
import extra/tui { Color, Frame, Style }
import ./geometry { Point, Ring, Segment, polygon }

pub const paper: Color = :numbered(233)
const ink: Color = :numbered(252)
const blank_braille = 0x2800

// The bit for each of a braille character's dots, by row and column.
const dot_bits: [[u32; 2]; 4] = [[0x01, 0x08], [0x02, 0x10], [0x04, 0x20], [0x40, 0x80]]

// The room that's left around the drawing for labels, in dots.
const margin = 12.0

data Cell { dots: u32 = 0, pattern: Char = ' ', color: Color = ink, background: Color = paper }
data Label { column: Int, row: Int, text: Text, style: Style }

pub type Sketch {
  columns: Size,
  rows: Size,
  center: Point,
  feet_per_dot: F64,
  cells: List<Cell>,
  labels: List<Label> = [],
}

// A blank sketch, at a scale that fits in all of `extent`.
pub fn Sketch.new(columns: Size, rows: Size, extent: Ring) -> Sketch {
  (low, high) = geometry.bounds(extent)
  size = high - low
  room = vec2(max(F64(columns * 2) - margin, 1), max(F64(rows * 4) - margin, 1))
  Sketch {
    columns,
    rows,
    center: low + size.scale(0.5),
    feet_per_dot: max(max(size.x, 1) / room.x, max(size.y, 1) / room.y),
    cells: List.filled(columns * rows, Cell {}),
  }
}

// The length on the ground of some dots.
pub fn Sketch.feet(self, dots: F64) -> F64 { dots * @feet_per_dot }

// Where a point is, in dots from the top left corner.
fn Sketch.place(self, point: Point) -> Point {
  offset = (point - @center).scale(1 / @feet_per_dot)
  vec2(F64(@columns) + offset.x, F64(@rows * 2) - offset.y)
}

// Rounds down, with a nudge so that a line on the border between two dots doesn't waver. Anything
// that's off the sketch becomes -1 or `limit`.
fn whole(position: F64, limit: Size) -> Int { (position + 0.001).floor().to_int_clamped(-1, limit) }

// Straight lines that look like a segment at this scale.
pub fn Sketch.strokes(self, segment: Segment) -> List<Segment> {
  if not segment.is_curved() { return [segment] }
  count = (segment.length() / @feet(2)).ceil().to_int() else panic("a curve's length is finite")
  List.filled_by(count, index => Segment {
    start: segment.at(F64(index) / F64(count)),
    end: segment.at(F64(index + 1) / F64(count)),
  })
}

pub fn Sketch.line(edit self, segment: Segment, color: Color, is_dashed: Bool = false) {
  for stroke in @strokes(segment) { @straight_line(stroke, color, is_dashed) }
}

fn Sketch.straight_line(edit self, segment: Segment, color: Color, is_dashed: Bool) {
  dots = Segment { start: @place(segment.start), end: @place(segment.end) }

  // Only the stretch that's near the middle can show, however long the line is.
  reach = F64(@columns + @rows * 2)
  length = max(max(dots.span().x.abs(), dots.span().y.abs()), 1)
  middle = dots.nearest_fraction(@place(@center)) * length
  first = max(middle - reach, 0).to_int_clamped()
  last = min(middle + reach, length).ceil().to_int_clamped()
  for step in first..=last {
    if is_dashed and step % 4 >= 2 { continue }
    dot = dots.at(min(F64(step) / length, 1))
    (x, y) = (whole(dot.x, @columns * 2), whole(dot.y, @rows * 4))
    if not (0 <= x < @columns * 2 and 0 <= y < @rows * 4) { continue }
    edit cell = @cells[y / 4 * @columns + x / 2]
    cell.dots |= dot_bits[y % 4][x % 2]
    cell.color = color
  }
}

// Colors the cells whose middles are inside a ring.
pub fn Sketch.fill(edit self, ring: Ring, background: Color) {
  for index in @cells_inside(ring) { @cells[index].background = background }
}

// Puts a pattern in the cells inside a ring. Lines are drawn over it.
pub fn Sketch.hatch(edit self, ring: Ring, pattern: Char, color: Color) {
  for index in @cells_inside(ring) {
    edit cell = @cells[index]
    if cell.dots == 0 { (cell.pattern, cell.color) = (pattern, color) }
  }
}

fn Sketch.cells_inside(self, ring: Ring) -> List<Size> {
  strokes = geometry.sides(ring).flat_map(side => @strokes(side))
  dots = polygon(strokes.map(stroke => @place(stroke.start)))
  var inside = List<Size>()
  for row in 0..@rows {
    for run in geometry.crossings_at(dots, F64(row * 4 + 2)).chunks(2) {
      for column in whole((run[0] + 1) / 2, @columns)..whole((run[1] + 1) / 2, @columns) {
        if column >= 0 { inside.push(row * @columns + column) }
      }
    }
  }

  inside
}

// Centers a label on a point. It's left out if it would run into an earlier one.
pub fn Sketch.label(edit self, point: Point, text: Str, style: Style) {
  place = @place(point)
  width = tui.display_width(text)
  row = whole(place.y / 4, @rows)
  centered = whole((place.x - F64(width) + 1) / 2, @columns)
  column = centered.clamp(0, max(@columns - width, 0))
  is_crowded = @labels.any(
    other => other.row == row
      and column <= other.column + tui.display_width(other.text)
      and other.column <= column + width
  )
  if not is_crowded { @labels.push(Label { column, row, text, style }) }
}

pub fn Sketch.paint(self, edit frame: Frame) {
  for index, cell in @cells {
    braille = Char.of(blank_braille + cell.dots) else panic("all braille patterns are characters")
    glyph = "{if cell.dots == 0 { cell.pattern } else { braille }}"
    frame.put(index % @columns, index / @columns, glyph, Style {
      color: cell.color,
      background: cell.background,
    })
  }

  for label in @labels {
    if not (0 <= label.row < @rows and label.column < @columns) { continue }
    background = @cells[label.row * @columns + label.column].background
    frame.put(label.column, label.row, label.text, Style { ..label.style, background })
  }
}
