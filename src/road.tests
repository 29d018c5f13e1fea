import ./course { Bearing }
import ./estates { Estate, laid_out }
import ./feature { Feature, Traverse }
import ./plan { Plan }

type Hundredths = Int where -9 <= it <= 9

// Its run is three courses, and it starts and ends near the two corners of the middle one.
fn near_corners(parcel: Outline, first: Size, start: Hundredths, end: Hundredths) -> Stretch {
  count = parcel.courses.size
  (before, middle) = (parcel.courses[first % count], parcel.courses[(first + 1) % count])
  Stretch {
    first: first % count,
    last: (first + 2) % count,
    from: before.distance + Feet.units(start),
    to: before.distance + middle.distance + Feet.units(end),
  }
}

test "a boundary road is on no course that it isn't written to be on" (
  estate: Estate,
  first: u8,
  start: Hundredths,
  end: Hundredths,
) {
  parcel = laid_out(estate.plan()).parcel
  stretch = near_corners(parcel, first, start, end)
  for segment in along(parcel, stretch) {
    middle = segment.at(0.5)
    expect start < 0 or not geometry.side(parcel.ring, stretch.first).is_touching(middle)
    expect end > 0 or not geometry.side(parcel.ring, stretch.last).is_touching(middle)
  }
}

test "each edge of any road runs unbroken from its start to its end" (estate: Estate) {
  for edge in laid_out(estate.plan()).features.flat_map(each => each.edges) {
    for index in 1..edge.size {
      expect (edge[index].start - edge[index - 1].end).length() <= slack
    }
  }
}

type Quarter = Int where 0 <= it <= 3
type Skew = Int where 1 <= it <= 89
type Detour = Int where -2 <= it <= 2

// A 400-foot square, with an error in each of its courses.
data Square { turn: Bearing, slips: [Hundredths; 4] }

fn Square.course(self, degrees: Int, feet: Feet) -> Course {
  seconds = (@turn.seconds + degrees * 3600).floor_mod(360 * 3600)
  Course { bearing: Bearing { seconds }, distance: feet }
}

fn Square.side(self, position: Int) -> Course {
  @course(90 * position, 400 + Feet.units(@slips[position.floor_mod(4)]))
}

// Its frontage on a straight road, whose near edge passes through a corner. That starts 50 ft
// before the corner, and heads `skew` degrees outside the next course. The road's tie retraces the
// courses from a corner that's `detour` earlier.
fn Square.frontage(self, corner: Quarter, detour: Detour, skew: Int, length: Feet) -> Feet {
  retraced = List.filled_by(detour.abs(), step => if detour > 0 {
    @side(corner - detour + step)
  } else {
    back = @side(corner - detour - 1 - step)
    Course { ..back, bearing: back.bearing.reversed() }
  })

  degrees = 90 * corner - skew
  centerline = Traverse {
    corner: (corner - detour).floor_mod(4),
    tie: retraced + [@course(degrees - 90, 25), @course(degrees + 180, 50)],
    courses: [@course(degrees, length)],
  }

  layout = laid_out(Plan {
    courses: List.filled_by(4, position => @side(position)),
    tolerance: 1000,
    features: [Feature { name: "Lane", shape: :crossing_road(centerline, 50) }],
  })

  layout.schedule.rows[0].frontage()
}

test "the compass rule doesn't change how a crossing road meets the parcel" (
  square: Square,
  corner: Quarter,
  detour: Detour,
  skew: Skew,
) {
  for length in [Feet(50), 250, 450, 600] {
    expect square.frontage(corner, detour, skew, length) == 0

    // No course is adjusted to as much as 0.2 ft from its true length.
    expect (square.frontage(corner, detour, 0, length) - min(length - 50, 400)).abs() < 0.2
  }
}
