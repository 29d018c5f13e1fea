// Convex parcels, and roads that are meant to meet them, typed as a deed would give them.
import math { tau }
import ./course { Bearing, Course, Feet }
import ./feature { Feature, Traverse }
import ./geometry { Point, Segment, azimuth, heading, origin, polygon }
import ./model
import ./plan { Plan }
import ./samples { Slip }

type CornerCount = Int where 4 <= it <= 7
type Detour = Int where -2 <= it <= 2
type Miss = Int where 0 <= it <= 30

// The corners are unevenly spaced around a circle. The road is near one of them, the landmark.
pub data Survey {
  corner_count: CornerCount,
  spacing: [u8; 7],
  size: u8,
  turn: Bearing,
  is_clockwise: Bool,
  // An error in the second course, for the compass rule to share out.
  slip: Slip,
  tied_corner: u8,
  // How many corners the landmark is after the one that the road is tied to.
  detour: Detour,
  // An error in the tie, in thousandths of a foot, besides its rounding.
  miss: Miss,
  miss_toward: Bearing,
}

fn rounded(from: Point, to: Point) -> Course {
  feet = Feet.from_float((to - from).length(), :half_up) else panic("a course is finite")
  Course { bearing: Bearing.nearest(azimuth(to - from)), distance: feet }
}

fn Survey.courses(self) -> List<Course> {
  step = (if @is_clockwise { tau } else { -tau }) / F64(@corner_count)
  corners = List.filled_by(@corner_count, index => {
    radians = @turn.radians() + step * (F64(index) + F64(@spacing[index]) / 512)
    heading(radians).scale(300 + 2 * F64(@size))
  })

  var found = geometry.sides(polygon(corners)).map(side => rounded(side.start, side.end))
  found[1].distance += Feet.units(@slip)
  found
}

// The position of the landmark, and so of the course that starts there.
pub fn Survey.landmark(self) -> Size { (@tied_corner + @detour).floor_mod(@corner_count) }

// Where the courses put a corner that's this many after the tied one, measured from that.
fn Survey.stake(self, steps: Int) -> Point {
  written = @courses()
  first = Int(@tied_corner) + min(steps, 0)
  passed = List.filled_by(steps.abs(), step => written[(first + step).floor_mod(@corner_count)])
  model.stakes(passed)[passed.size].scale(F64(steps.sign()))
}

// The courses that end and start at the landmark.
pub fn Survey.sides(self) -> (Segment, Segment) {
  corner = @stake(@detour)
  (
    Segment { start: @stake(@detour - 1), end: corner },
    Segment { start: corner, end: @stake(@detour + 1) },
  )
}

// The unit vector that points out of the parcel from one of its sides.
pub fn Survey.outward(self, side: Segment) -> Point {
  side.left().scale(if @is_clockwise { 1.0 } else { -1.0 })
}

// The centerline is measured from the tied corner, as the sides are.
pub fn Survey.plan(self, centerline: [Point], width: Feet = 50) -> Plan {
  start = centerline[0] + heading(@miss_toward.radians()).scale(F64(@miss) / 1000)
  path = Traverse {
    corner: @tied_corner % @corner_count,
    tie: if start.length() < 0.005 { [] } else { [rounded(origin, start)] },
    courses: List.filled_by(
      centerline.size - 1,
      leg => rounded(centerline[leg], centerline[leg + 1]),
    ),
  }

  Plan {
    courses: @courses(),
    tolerance: 1000,
    features: [Feature { name: "Mill Road", shape: :crossing_road(path, width) }],
  }
}
