// What several files' tests start from.
import ./course { Course }
import ./division { Division }
import ./geometry { Point, Ring, origin }
import ./line { Line }
import ./outline { Outline }

// Each of these rectangles is named for its first two courses.
pub const box_300_by_400 = "N 300; E 400; S 300; W 400"
pub const box_400_by_600 = "N 400; E 600; S 400; W 600"

// The larger one, with its sides leaning ten degrees to the east.
pub const leaning = "N 10 E 400; E 600; S 10 W 400; W 600"

// A 300-foot square, with a notch 100 feet wide and 200 deep in its north side.
pub const horseshoe = "N 300; E 100; S 200; E 100; N 200; E 100; S 300; W 300"

// Its west arm is 300 feet long, and its east arm 500.
pub const uneven_horseshoe = "N 300; E 100; S 200; E 100; N 400; E 100; S 500; W 300"

// Three 660-foot squares in a row, and a fourth on the north side of the middle one.
pub const tee = "N 660; E 660; N 660; E 660; S 660; E 660; S 660; W 1980"

// A strip 50 feet wide that winds inward, so that a line may pass through it three times.
pub const spiral =
  "N 300; E 300; S 300; W 225; N 200; E 50; S 150; E 125; N 200; W 200; S 250; W 50"

// A 300-foot square, with a notch of two degrees that comes to a point at (150, 150).
pub const cleft = "N 300; E 150; S 150; N 2 E 150.09; E 144.76; S 300; W 300"

// It misses closing by a few thousandths of a foot, and corner 6 points inward.
pub const lopsided =
  "N 10 E 400; S 75 30 E 600; S 5 W 250; S 70 W 300; N 70 W 300; N 85 16 23 W 64.96"

// Its north side is a curve around (300, 0), which rises 100 feet.
pub const bow = "N 400; curve right radius 500 chord E 600; S 400; W 600"

// Its north side is a curve around (300, 800), which dips 100 feet.
pub const saddle = "N 400; curve left radius 500 chord E 600; S 400; W 600"

// Most of a circle around (300, 360) is cut out of its north side.
pub const cul_de_sac =
  "N 400; E 270; curve left radius 50 arc 249.81 chord E 60; E 270; S 400; W 600"

pub const rounded_corner = "N 300; curve right radius 100 arc 157.08; E 500; S 400; W 600"

// Half circles on the sides of a square that goes from (0, 0) to (200, 200).
pub const clover = "curve right radius 100 chord N 200; curve right radius 100 chord E 200; curve right radius 100 chord S 200; curve right radius 100 chord W 200"

// A 300-foot square that's followed to the left, less most of a circle around (150, 200).
pub const keyhole = "E 300; N 300; W 75; curve right radius 125 arc 624.52 chord W 150; W 75; S 300"

// An error in a length, in hundredths of a foot.
pub type Slip = Int where -9 <= it <= 9

pub fn courses(text: Str) -> List<Course> {
  course.read_courses(text) catch _ { panic("a sample has a bad course") }
}

pub fn outline_of(text: Str, tolerance: outline.Tolerance = 10_000) -> Outline {
  Outline.new(origin, courses(text), tolerance)
}

pub fn line_at(x: F64, y: F64, degrees: F64) -> Line {
  Line { through: Point { x, y }, radians: degrees.to_radians() }
}

pub fn divided(text: Str, lines: [Line]) -> Division { Division.new(outline_of(text), lines) }

// A line on a coarse grid, so that it often meets corners and runs along sides.
pub data RoughLine { lot: u8, x: u8, y: u8, turn: u8 }

// Draws the first ten of the lines, apart from any that miss their lots.
pub fn roughly_divided(text: Str, lines: [RoughLine]) -> Division {
  var result = divided(text, [])
  for rough in lines.first_items(10) {
    line = line_at(F64(rough.x % 13) * 25, F64(rough.y % 13) * 25, F64(rough.turn % 24) * 15)
    result.cut(rough.lot % result.lots.size, line) catch _ {}
  }

  result
}

pub fn ring(corners: [(Int, Int)]) -> List<Point> {
  corners.map(((x, y)) => Point { x: F64(x), y: F64(y) })
}

// A ring with some of its sides curved, each by this many degrees to the left.
pub fn curved_ring(corners: [(Int, Int)], turns: [(Int, Int)]) -> Ring {
  var found = geometry.polygon(ring(corners))
  for (index, degrees) in turns {
    curve = geometry.side(found, index).curved(F64(degrees).to_radians())
    found.arcs[index] = curve.arc else panic("a sample's side has no length")
  }

  found
}

// Turns some points clockwise about the origin.
pub fn turned(points: [Point], degrees: Int) -> List<Point> {
  (sin, cos) = (F64(degrees).to_radians().sin(), F64(degrees).to_radians().cos())
  points.map(point => Point { x: point.x * cos + point.y * sin, y: point.y * cos - point.x * sin })
}

type BlockStart = Int where -2 <= it <= 9
type BlockSize = Int where 1 <= it <= 8

// A rectangle of whole squares.
pub data Block { west: BlockStart, south: BlockStart, width: BlockSize, height: BlockSize }

pub fn Block.has(self, x: Int, y: Int) -> Bool {
  @west <= x < @west + @width and @south <= y < @south + @height
}

pub fn Block.corners(self) -> List<Point> {
  (east, north) = (@west + @width, @south + @height)
  ring([(@west, @south), (@west, north), (east, north), (east, @south)])
}
