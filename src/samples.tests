// What several files' tests start from.
import ./course { Course }
import ./division { Division, Line }
import ./geometry { Point, origin }
import ./outline { Outline }

pub const rectangle = "N 300; E 400; S 300; W 400"

// A 300-foot square, with a notch 100 feet wide and 200 deep in its north side.
pub const horseshoe = "N 300; E 100; S 200; E 100; N 200; E 100; S 300; W 300"

pub fn courses(text: Str) -> List<Course> {
  course.read_courses(text) catch _ { panic("a sample has a bad course") }
}

pub fn outline_of(text: Str, tolerance: outline.Tolerance = 10_000) -> Outline {
  Outline.new(origin, courses(text), tolerance)
}

pub fn line_at(x: F64, y: F64, degrees: F64) -> Line {
  Line { through: Point { x, y }, radians: degrees.to_radians() }
}

pub fn divided(text: Str, lines: [Line]) -> Division { Division.new(outline_of(text), lines) }

// A line on a coarse grid, so that it often meets corners and runs along sides.
pub data RoughLine { lot: u8, x: u8, y: u8, turn: u8 }

// Draws the first ten of the lines, apart from any that miss their lots.
pub fn roughly_divided(text: Str, lines: [RoughLine]) -> Division {
  var result = divided(text, [])
  for rough in lines.first_items(10) {
    line = line_at(F64(rough.x % 13) * 25, F64(rough.y % 13) * 25, F64(rough.turn % 24) * 15)
    result.cut(rough.lot % result.lots.size, line) catch _ {}
  }

  result
}
