import ./course { Bearing }
import ./estates { Estate }
import ./feature { Feature, Traverse }
import ./plan { Plan }
import ./plans { boundary_road, frontage_on, laid_out }
import ./samples { Slip }
import ./schedule { Row }

// Its run is three courses, and it starts and ends near the two corners of the middle one.
fn near_corners(parcel: Outline, first: Size, start: Slip, end: Slip) -> Stretch {
  count = parcel.courses.size
  (before, middle) = (parcel.courses[first % count], parcel.courses[(first + 1) % count])
  Stretch {
    first: first % count,
    last: (first + 2) % count,
    from: before.distance + Feet.units(start),
    to: before.distance + middle.distance + Feet.units(end),
  }
}

test "a boundary road is on no course that it isn't written to be on" (
  estate: Estate,
  first: u8,
  start: Slip,
  end: Slip,
) {
  parcel = laid_out(estate.plan()).parcel
  stretch = near_corners(parcel, first, start, end)
  for segment in along(parcel, stretch) {
    middle = segment.at(0.5)
    expect start < 0 or not geometry.side(parcel.ring, stretch.first).is_touching(middle)
    expect end > 0 or not geometry.side(parcel.ring, stretch.last).is_touching(middle)
  }
}

test "each edge of any road runs unbroken from its start to its end" (estate: Estate) {
  for edge in laid_out(estate.plan()).features.flat_map(each => each.edges) {
    for index in 1..edge.size {
      expect (edge[index].start - edge[index - 1].end).length() <= slack
    }
  }
}

type Quarter = Int where 0 <= it <= 3
type Skew = Int where 1 <= it <= 89
type Detour = Int where -2 <= it <= 2

// A 400-foot square, with an error in each of its courses.
data Square { turn: Bearing, slips: [Slip; 4] }

fn Square.course(self, degrees: Int, feet: Feet) -> Course {
  seconds = (@turn.seconds + degrees * 3600).floor_mod(360 * 3600)
  Course { bearing: Bearing { seconds }, distance: feet }
}

fn Square.side(self, position: Int) -> Course {
  @course(90 * position, 400 + Feet.units(@slips[position.floor_mod(4)]))
}

// Its figures as one lot, with these roads.
fn Square.lot(self, features: [Feature]) -> Row {
  courses = List.filled_by(4, position => @side(position))
  laid_out(Plan { courses, tolerance: 1000, features }).schedule.rows[0]
}

// Its frontage on a straight road, whose near edge passes through a corner. That starts 50 ft
// before the corner, and heads `skew` degrees outside the next course. The road's tie retraces the
// courses from a corner that's `detour` earlier.
fn Square.frontage(self, corner: Quarter, detour: Detour, skew: Int, length: Feet) -> Feet {
  retraced = List.filled_by(detour.abs(), step => if detour > 0 {
    @side(corner - detour + step)
  } else {
    back = @side(corner - detour - 1 - step)
    Course { ..back, bearing: back.bearing.reversed() }
  })

  degrees = 90 * corner - skew
  centerline = Traverse {
    corner: (corner - detour).floor_mod(4),
    tie: retraced + [@course(degrees - 90, 25), @course(degrees + 180, 50)],
    courses: [@course(degrees, length)],
  }

  @lot([Feature { name: "Lane", shape: :crossing_road(centerline, 50) }]).frontage()
}

test "the compass rule doesn't change how a crossing road meets the parcel" (
  square: Square,
  corner: Quarter,
  detour: Detour,
  skew: Skew,
) {
  for length in [Feet(50), 250, 450, 600] {
    expect square.frontage(corner, detour, skew, length) == 0

    // No course is adjusted to as much as 0.2 ft from its true length.
    expect (square.frontage(corner, detour, 0, length) - min(length - 50, 400)).abs() < 0.2
  }
}

// In hundredths of a foot. Two roads overlap if it's negative.
type Clearance = Int where -20 <= it <= 5

// A straight road, 50 ft wide. Its tie retraces the courses from a corner to the first one, and
// then goes `up` the first course and `over` to its right.
fn Square.road(
  self,
  corner: Quarter,
  is_onward: Bool,
  up: Feet,
  over: Feet,
  centerline: Course,
) -> Feature {
  retraced = if is_onward {
    List.filled_by((4 - corner) % 4, step => @side(corner + step))
  } else {
    List.filled_by(corner, step => Course {
      ..@side(step),
      bearing: @side(step).bearing.reversed(),
    })
  }

  tie = retraced + [@course(0, up), @course(90, over)]
  Feature {
    name: "Lane",
    shape: :crossing_road(Traverse { corner, tie, courses: [centerline] }, 50),
  }
}

// Main covers the last course. Each road ends near a course, so it may be laid to meet that.
test "crossing roads that meet as they're entered still meet, however each is tied and laid" (
  square: Square,
  corners: (Quarter, Quarter),
  is_onward: Bool,
  clearance: Clearance,
  nudges: [Slip; 2],
) {
  (start, nudge, back) =
    (400 + Feet.units(nudges[0]), Feet.units(nudges[1]), square.course(270, 450))
  main = Feature { ..square.road(corners.0, is_onward, 20, start, back), name: "Main" }
  edge = 45 + Feet.units(clearance)

  // It stops at Main, or runs along part of it.
  for (side, feet) in [
    (square.road(corners.1, is_onward, edge, 200, square.course(0, 400 - edge + nudge)), Feet(350)),
    (square.road(corners.1, is_onward, edge + 25, 100, square.course(90, 300 + nudge)), Feet(100)),
  ] {
    for features in [[main, side], [side, main]] {
      expect (frontage_on("Main", square.lot(features)) - feet).abs() < 0.3
    }
  }
}

test "a road that's entered to reach a boundary road still does" (
  square: Square,
  clearance: Clearance,
  nudge: Slip,
) {
  mill = boundary_road("Mill Road", 2)
  up = 0.1 + Feet.units(nudge)
  side = square.road(
    0,
    true,
    up,
    300,
    square.course(0, 400 + Feet.units(square.slips[0] - clearance) - up),
  )
  mouth = frontage_on("Mill Road", square.lot([mill]))
    - frontage_on("Mill Road", square.lot([mill, side]))
  expect (mouth - 50).abs() <= 0.01
}
