// Generated parcels that are columns of squares on one base. Each side of a square is a course, so
// a line that's level with one corner is level with others too.
import ./course { Bearing, Course, Feet }
import ./feature { Feature }
import ./geometry { heading }
import ./line { Line }
import ./plan { Plan }
import ./road { Stretch }
import ./samples { Slip }

pub type Height = Int where 2 <= it <= 5

pub data Skyline {
  heights: [Height; 4],
  size: u8,
  up: Bearing,
  is_clockwise: Bool,
  column: u8,
  level: u8,
}

fn Skyline.feet(self) -> Int { [10, 200, 660, 5280][@size % 4] }

// The base is one quarter turn from `up`.
fn Skyline.bearing(self, quarters: Int) -> Bearing {
  degrees = quarters * if @is_clockwise { 90 } else { -90 }
  Bearing { seconds: (@up.seconds + degrees * 3600).floor_mod(360 * 3600) }
}

fn Skyline.run(self, quarters: Int, squares: Size) -> List<Course> {
  List.filled(squares, Course { bearing: @bearing(quarters), distance: Feet(@feet()) })
}

// A line between two squares of one column, which is then raised by some feet and turned by some
// seconds.
pub fn Skyline.line(self, raised: F64 = 0, seconds: F64 = 0) -> Line {
  column = @column % 4
  (across, feet) = (@bearing(1).radians(), F64(@feet()))
  height = F64(1 + @level % (@heights[column] - 1)) * feet + raised
  Line {
    through: heading(across).scale((F64(column) + 0.5) * feet)
      + heading(@up.radians()).scale(height),
    radians: across + (seconds / 3600).to_radians(),
  }
}

// A road goes all around it. `slip` is an error in the first course.
pub fn Skyline.plan(self, line: Line, slip: Slip = 0) -> Plan {
  var courses = List<Course>(), reached = 0
  for height in @heights {
    courses.append(@run(if height > reached { 0 } else { 2 }, (height - reached).abs()))
    courses.append(@run(1, 1))
    reached = height
  }

  courses.append(@run(2, reached) + @run(3, 4))
  courses[0].distance += Feet.units(slip)
  around = Stretch { first: 0, last: courses.size - 1 }
  Plan {
    courses,
    tolerance: 1000,
    features: [Feature { name: "Ring Road", shape: :boundary_road(around) }],
    lines: [line],
  }
}
