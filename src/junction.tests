import ./course { Course, Feet }
import ./desks { desk_after, features, lots }
import ./feature { Feature, Traverse }
import ./plans { boundary_road, crossing_road, frontage_on, laid_out, plan_of, with_road }
import ./plat { Layout }
import ./samples { Slip, box_400_by_600 }
import ./schedule { Row }
import ./squares { Quarter, Square }

// Mill Road's north edge is 25 ft inside the parcel's south side.
fn with_side(parcel: Str, corner: Int, tie: Str, centerline: Str) -> Layout {
  var entered = with_road(parcel, 1, "W 50", "E 700")
  entered.features.push(crossing_road("Side", corner, tie, centerline))
  laid_out(entered)
}

fn Layout.lot(self) -> Row { @schedule.rows[0] }

fn Layout.near_misses(self) -> Int {
  List.filled_by(@features.size, road => @nearly_met(road).size).sum()
}

test "a corner that touches a road takes no frontage, even at a slight angle" {
  (aside, onward) = each(("0 30", "89 30"), ("10", "80"), ("45", "45"), ("89 30", "0 30"))
  tie = "N {each("25", "25.02")}; E 100; N {aside} W 25"
  layout = with_side(box_400_by_600, 1, tie, "N {onward} E 200")
  expect frontage_on("Mill Road", layout.lot()) == 600 and layout.near_misses() == 0
}

test "roads that slowly part are taken to meet as far as they're within the margin" {
  layout = with_side(box_400_by_600, 1, "N 50; W 50", "N 89 59 E 700")
  expect frontage_on("Mill Road", layout.lot()) == 478.11 and layout.near_misses() == 1
}

// Its far end is laid on course 2, which draws it 0.04 ft north.
test "an end that's askew, and just inside a road, isn't drawn out of it" {
  layout = with_side(box_400_by_600, 1, "N 25; E 100; S 89 E 25", "N 1 E 100; N 275.41")
  expect layout.features[1].nearly_meets_parcel()
  expect frontage_on("Mill Road", layout.lot()) == 549.99 and layout.near_misses() == 0
}

test "a mouth keeps its width when the gap shifts it along the road" {
  layout = with_side("N 400; E 600.15; S 400; W 600", 3, "W 300; N 50", "S 425")
  expect frontage_on("Mill Road", layout.lot()) == 550.05
}

test "roads that overlap did meet, and the nearer way around says whether they do" {
  (course_3, centerline, count) =
    each(("S 400", "S 425.03", 0), ("S 399.97", "S 424.97", 0), ("S 399.85", "S 424.97", 1))
  layout = with_side("N 400; E 600; {course_3}; W 600", 2, "E 300; N 50", centerline)
  expect frontage_on("Mill Road", layout.lot()) == 550 and layout.near_misses() == count
}

test "a road's end isn't frontage where another goes on from it" {
  var entered = with_road(box_400_by_600, 1, "S 50; E 300", "N 60")
  entered.features.push(crossing_road("Side", 1, "N 10.04; E 300", "N 500"))
  expect frontage_on("Mill Road", laid_out(entered).lot()) == 10
}

test "a street that crosses a road takes frontage from its far edge only by going past it" {
  (centerline, usable, on_main, on_side): (Str, Int, Feet, Feet) = each(
    ("N 250", 201_250, 600, 175),
    ("N 275", 201_250, 600, 175),
    ("N 275.10", 201_245, 550, 175.10),
  )
  roads = [
    crossing_road("Main", 1, "N 200; W 50", "E 700"),
    crossing_road("Side", 1, "S 50; E 300", centerline),
  ]
  lot = laid_out(plan_of(box_400_by_600, features: roads)).lot()
  expect lot.usable == usable
  expect frontage_on("Main", lot) == on_main and frontage_on("Side", lot) == on_side
}

test "a narrow road that's just outside a boundary road takes none of it" {
  roads = [crossing_road("Side", 2, "N 0.08; E 100", "E 100", 0.02), boundary_road("Mill Road", 2)]
  entered = plan_of("N 400; E 600; S 400.19; W 600", features: roads)
  expect frontage_on("Mill Road", laid_out(entered).lot()) == 600
}

// The descriptions of a parcel that has Main along its south side, and this road too.
fn described_with_side(
  course_3: Str,
  corner: Int,
  tie: Str,
  centerline: Str,
  width: Int = 50,
) -> Text {
  roads = "cMain\r1\rW 50\rE 700\r50\rcSide\r{corner}\r{tie}\r{centerline}\r{width}\r"
  desk_after("aN 400; E 600; {course_3}; W 600\r{features}{roads}{lots}m0\r575\r").descriptions()
}

test "a street's mouth isn't frontage, whatever the parcel's gap" {
  (corner, tie, centerline) = each((1, "N 25; E 300", "N 375"), (2, "E 300; N 50", "S 425"))
  text = described_with_side(each("S 400.01", "S 399.99", "S 400.15"), corner, tie, centerline)
  expect text.contains("550.00 feet on Main") and text.contains("FAILS: It lacks 25.00 ft")
  expect not text.contains("Side and Main")
}

test "a road's side isn't frontage where another road lies along it" {
  text = described_with_side("S 400.01", 2, "S 360; W 50", "E 700", 30)
  expect text.contains("600.00 feet on Side") and not text.contains("on Main")
}

test "two roads meet if they're within 0.05 ft at more than a corner, and a near miss is stated" {
  (tie, centerline, feet, notes) = each(
    ("N 25; E 300", "N 374.99", "550.00", 0),
    ("N 25.05; E 300", "N 400", "550.00", 1),
    ("N 25.06; E 300", "N 400", "600.00", 0),
    ("S 100; E 100", "N 45 E 800", "529.29", 0),
    ("N 42.70; E 100", "N 45 E 600", "600.00", 0),
  )
  text = described_with_side("S 400", 1, tie, centerline)
  expect text.contains("Frontage: {feet} feet on Main")
  expect text.count("Side and Main were taken to meet") == notes
}

// In hundredths of a foot. Two roads overlap if it's negative.
type Clearance = Int where -20 <= it <= 5

// A straight road, 50 ft wide. Its tie retraces the courses from a corner to the first one, and
// then goes `up` the first course and `over` to its right.
fn Square.road(
  self,
  corner: Quarter,
  is_onward: Bool,
  up: Feet,
  over: Feet,
  centerline: Course,
) -> Feature {
  retraced = if is_onward {
    List.filled_by((4 - corner) % 4, step => @side(corner + step))
  } else {
    List.filled_by(corner, step => Course {
      ..@side(step),
      bearing: @side(step).bearing.reversed(),
    })
  }

  tie = retraced + [@course(0, up), @course(90, over)]
  Feature {
    name: "Lane",
    shape: :crossing_road(Traverse { corner, tie, courses: [centerline] }, 50),
  }
}

// Main covers the last course. Each road ends near a course, so it may be laid to meet that.
test "crossing roads that meet as they're entered still meet, however each is tied and laid" (
  square: Square,
  corners: (Quarter, Quarter),
  is_onward: Bool,
  clearance: Clearance,
  nudges: [Slip; 2],
) {
  (start, nudge, back) =
    (400 + Feet.units(nudges[0]), Feet.units(nudges[1]), square.course(270, 450))
  main = Feature { ..square.road(corners.0, is_onward, 20, start, back), name: "Main" }
  edge = 45 + Feet.units(clearance)

  // It stops at Main, or runs along part of it.
  for (side, feet) in [
    (square.road(corners.1, is_onward, edge, 200, square.course(0, 400 - edge + nudge)), Feet(350)),
    (square.road(corners.1, is_onward, edge + 25, 100, square.course(90, 300 + nudge)), Feet(100)),
  ] {
    for roads in [[main, side], [side, main]] {
      expect (frontage_on("Main", square.lot(roads)) - feet).abs() < 0.3
    }
  }
}

test "a road that's entered to reach a boundary road still does" (
  square: Square,
  clearance: Clearance,
  nudge: Slip,
) {
  mill = boundary_road("Mill Road", 2)
  up = 0.1 + Feet.units(nudge)
  side = square.road(
    0,
    true,
    up,
    300,
    square.course(0, 400 + Feet.units(square.slips[0] - clearance) - up),
  )
  mouth = frontage_on("Mill Road", square.lot([mill]))
    - frontage_on("Mill Road", square.lot([mill, side]))
  expect (mouth - 50).abs() <= 0.01
}
