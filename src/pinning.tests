import ./course { Bearing, Course, Feet }
import ./estates { line_between }
import ./feature { Feature, Traverse }
import ./minimums { Minimums }
import ./plan { Plan }
import ./plans { laid_out, with_road }
import ./plat { Plat }
import ./road { Stretch }
import ./samples { Slip, bow, box_400_by_600, courses, leaning, line_at, saddle }
import ./schedule { Row }
import ./squares { Quarter, Square }
import ./surveys { Survey }

fn Plan.lot(self) -> Row { laid_out(self).schedule.rows[0] }

test "a road along a course gives all of it, whichever way its tie is rounded" {
  lot = with_road(leaning, 2, "N 10 E {each("25.39", "25.38")}; W 100", "E 800").lot()
  expect lot.frontage() == 600 and lot.usable == 236_354
}

test "a road with a rounded tie gives all of a course that's then adjusted" {
  adjusted = "N 10 E 400.1; E 600; S 10 W 400; W 600.1"
  lot = with_road(adjusted, 2, "N 10 E 25.39; W 100", "E 800").lot()
  expect lot.frontage() == 600.02 and lot.area == 236_403 and lot.usable == 236_403
}

test "a road just inside two courses leaves no strip of land to front on it" {
  lot = with_road(leaning, 1, "E 25.39", "N 10 E 374.61; E 200").lot()
  expect (lot.frontage() - 528.25).abs() <= 0.05
  expect not Minimums { usable: 0, frontage: 550 }.are_met_by(lot)
}

test "a lane that passes a corner gives no frontage, whichever way its tie is rounded" {
  tie = "N 1 E {each("24.99", "25", "25.01")}; N 89 W 200"
  expect with_road(box_400_by_600, 3, tie, "S 89 E 400").lot().frontage() == 0
}

test "a dead end that stops just short of a course is frontage" {
  lot = with_road(box_400_by_600, 2, "E 200; N 0.03", "N 300").lot()
  expect lot.frontage() == 50 and lot.usable == 240_000
}

test "the margin is 0.05 ft, clear or overlapping" {
  lot = with_road(box_400_by_600, 2, "N {each("25.05", "24.95", "25")}; W 100", "E 800").lot()
  expect lot.frontage() == 600 and lot.usable == 240_000
}

test "a road beyond the margin is measured where it lies" {
  expect with_road(box_400_by_600, 2, "N 25.06; W 100", "E 800").lot().frontage() == 0
  lot = with_road(box_400_by_600, 2, "N 24.94; W 100", "E 800").lot()
  expect lot.frontage() == 600 and lot.usable == 239_964
}

// The place that's this many feet beyond a segment's end.
fn Segment.beyond(self, feet: F64) -> Point { @at(1 + feet / @length()) }

test "a road along any course gives all of it, and takes no land" (survey: Survey) {
  (_, side) = survey.sides()
  (before, after) = each((0.0, 0.0), (0.0, 100.0), (100.0, 0.0), (100.0, 100.0))
  centerline = [side.reversed().beyond(before), side.beyond(after)].map(
    point => point + survey.outward(side).scale(25)
  )
  layout = laid_out(survey.plan(centerline))
  lot = layout.schedule.rows[0]
  adjusted = geometry.side(layout.parcel.ring, survey.landmark())
  expect F64(lot.frontage()).is_near(adjusted.length(), 0.0051) and lot.usable == lot.area
}

type Percent = Int where 5 <= it <= 95

test "a road that only meets a corner gives no frontage" (survey: Survey, share: Percent) {
  (before, after) = survey.sides()
  blend = survey.outward(before).mix(survey.outward(after), F64(share) / 100)
  outward = blend.scale(1 / blend.length())
  onward = outward.perpendicular()

  // It passes the corner, starts there, ends there, or has its dead end across it.
  centerline = each(
    [(-100.0, 25.0), (100.0, 25.0)],
    [(0.0, 25.0), (100.0, 25.0)],
    [(-100.0, 25.0), (0.0, 25.0)],
    [(0.0, 0.0), (0.0, 100.0)],
  ).map(((along, out)) => after.start + onward.scale(along) + outward.scale(out))
  lot = survey.plan(centerline).lot()
  expect lot.frontage() == 0 and lot.usable == lot.area
}

test "a road that stops at any course gives its width" (survey: Survey) {
  (_, side) = survey.sides()
  lot = survey.plan([side.at(0.5), side.at(0.5) + survey.outward(side).scale(100)]).lot()
  expect (lot.frontage() - 50).abs() <= 0.01 and lot.usable == lot.area
}

test "a road inside any two courses gives frontage only on its inner side" (survey: Survey) {
  (before, after) = survey.sides()
  (first, second) = (survey.outward(before), survey.outward(after))
  miter = (first + second).scale(1 / (1 + first.dot(second)))
  inset = [(before.at(0.5), first), (after.start, miter), (after.at(0.5), second)]
  centerline = inset.map(((point, outward)) => point - outward.scale(10))
  inner = inset.map(((point, outward)) => point - outward.scale(20))
  length = (inner[1] - inner[0]).length() + (inner[2] - inner[1]).length()

  // The compass rule and the tie's error change that by less than 0.2 ft.
  expect F64(survey.plan(centerline, 20).lot().frontage()).is_near(length, 0.2)
}

type Skew = Int where 1 <= it <= 89
type Detour = Int where -2 <= it <= 2

// Its frontage on a straight road, whose near edge passes through a corner. That starts 50 ft
// before the corner, and heads `skew` degrees outside the next course. The road's tie retraces the
// courses from a corner that's `detour` earlier.
fn Square.frontage(self, corner: Quarter, detour: Detour, skew: Int, length: Feet) -> Feet {
  retraced = List.filled_by(detour.abs(), step => if detour > 0 {
    @side(corner - detour + step)
  } else {
    back = @side(corner - detour - 1 - step)
    Course { ..back, bearing: back.bearing.reversed() }
  })

  degrees = 90 * corner - skew
  centerline = Traverse {
    corner: (corner - detour).floor_mod(4),
    tie: retraced + [@course(degrees - 90, 25), @course(degrees + 180, 50)],
    courses: [@course(degrees, length)],
  }

  @lot([Feature { name: "Lane", shape: :crossing_road(centerline, 50) }]).frontage()
}

test "the compass rule doesn't change how a crossing road meets the parcel" (
  square: Square,
  corner: Quarter,
  detour: Detour,
  skew: Skew,
) {
  for length in [Feet(50), 250, 450, 600] {
    expect square.frontage(corner, detour, skew, length) == 0

    // No course is adjusted to as much as 0.2 ft from its true length.
    expect (square.frontage(corner, detour, 0, length) - min(length - 50, 400)).abs() < 0.2
  }
}

// The last jog leans back, which adds a hundredth to the boundary.
test "a road follows a jog in the boundary that's within its margin" {
  parcel = each(
    "N 400; E 300; N 0.03; E 300; S 400.03; W 600",
    "N 400.03; E 300; S 0.03; E 300; S 400; W 600",
    "N 400; E 300.01; N 18 26 06 W 0.03; E 300; S 400.03; W 600",
  )
  north = each("424.99", "425", "425.02", "425.04")

  // It passes both corners, either way, or it stops 100 ft short of each.
  (from, centerline, feet) =
    each(("W 100", "E 800", 600.03), ("E 700", "W 800", 600.03), ("E 100", "E 400", 400.03))
  lot = with_road(parcel, 1, "N {north}; {from}", centerline).lot()
  expect F64(lot.frontage()).is_near(feet, 0.0101) and lot.usable == lot.area
}

const nicked = "N 399.97; N 45 E 0.04; E 599.97; S 400; W 600"

test "a tiny course at a corner doesn't take a road off the next course" {
  north = each("424.98", "424.99", "425", "425.01")
  from = each("W 100", "W 0.02", "W 0.01", "E 0.01", "E 0.02", "E 0.03")
  lot = with_road(nicked, 1, "N {north}; {from}", "E 800").lot()
  expect lot.frontage() == 600.01 and lot.usable == lot.area
}

test "a road that bends inside a tiny course leaves no strip of land" {
  (east, north) = (each("24.99", "25", "25.02"), each("374.98", "375", "375.01"))
  lot = with_road(nicked, 1, "E {east}", "N {north}; E 200").lot()
  expect (lot.frontage() - 525).abs() <= 0.1
}

test "a road that's too small to meet the parcel everywhere meets it where it's nearest" {
  lot = with_road(box_400_by_600, 2, "N {each("0.01", "0.02", "0.03")}; W 100", "E 800", 0.02).lot()
  expect lot.frontage() == 600 and lot.usable == lot.area
  expect with_road(box_400_by_600, 2, "E 200; N 0.01", "N 0.02").lot().frontage() == 50
}

type Small = Int where 1 <= it <= 15

test "the margin never makes a straight road run into itself" (
  corner: u8,
  nudges: (Slip, Slip),
  bearing: Bearing,
  small: Small,
) {
  (width, length) = (each(Feet.units(small), Feet(50)), each(Feet.units(small), Feet(800)))
  tie = "N 1; E 1; S {1 + Feet.units(nudges.0)}; W {1 + Feet.units(nudges.1)}"
  centerline = "{each("N", "E", "S", "W", "{bearing}")} {length}"
  expect Plat.new(with_road(nicked, corner % 5 + 1, tie, centerline, width)) is :laid_out(_)
}

test "a road whose bend is within the margin of two courses meets both" {
  (east, north) = (each("24.96", "25.04"), each("374.96", "375.04"))
  lot = with_road(box_400_by_600, 1, "E {east}", "N {north}; E 200").lot()
  expect (lot.frontage() - 525).abs() <= 0.05
}

test "a road whose corner is at the parcel's gives no frontage, however its tie is off" {
  (east, north) = (each("24.97", "25", "25.03"), each("S 0.03", "N 0.03"))
  plan = with_road(box_400_by_600, 3, "E {east}; {north}", "N 100")
  expect plan.lot().frontage() == 0 and laid_out(plan).features[0].nearly_meets_parcel()
}

// The two ways around put corner 3 at 600 and at 599.9 ft from corner 2.
test "a road that reaches a corner by either way around gives the whole course" {
  adjusted = "N 400; E 600; S 400; W 599.9"
  lot = with_road(adjusted, 2, "N 25.02", "E {each("599.88", "599.9", "599.95", "600")}").lot()
  expect lot.frontage() == 599.97 and lot.usable == lot.area
}

test "wetlands, boundary roads and dividing lines have no margin" {
  bog = Traverse { corner: 1, tie: courses("S 0.03"), courses: courses("N 9; E 600; S 9; W 600") }
  layout = laid_out(Plan {
    courses: courses(box_400_by_600),
    features: [
      Feature { name: "Bog", shape: :wetland(bog) },
      Feature { name: "Elm", shape: :boundary_road(Stretch { first: 3, last: 3, from: 0.01 }) },
    ],
    lines: [line_at(0.03, 200, 0)],
  })

  rows = layout.schedule.rows.sorted_by(row => row.area)
  expect rows.map(row => row.area) == [12, 239_988] and rows[1].usable == 239_988 - 18
  expect rows.map(row => row.frontage()) == [0.03, 599.96]
}

test "a road changes neither the outline nor any lot's area" (survey: Survey) {
  (_, side) = survey.sides()
  offset = survey.outward(side).scale(each(25.0, -25.0))
  var entered = survey.plan([side.reversed().beyond(100) + offset, side.beyond(100) + offset])
  ring = copy laid_out(entered).parcel.ring
  entered.lines = [
    line_between(
      geometry.side(ring, survey.landmark()).at(0.3),
      ring.corners[(survey.landmark() + 2) % ring.corners.size],
    ),
  ]
  (with_it, without) = (laid_out(entered), laid_out(Plan { ..entered, features: [] }))
  expect with_it.parcel.ring == without.parcel.ring
  expect with_it.schedule.rows.map(row => row.area) == without.schedule.rows.map(row => row.area)
}

test "there's no margin along a curve" {
  (tie, centerline, feet): (Str, Str, Feet) = each(
    ("N 125.03; W 100", "E 800", 0),
    ("N 124.97; W 100", "E 800", 10.95),
    // A dead end, with one corner 0.03 ft clear of the curve.
    ("N 80.03; E 465", "N 100", 0),
  )
  entered = with_road(bow, 2, tie, centerline)
  expect entered.lot().frontage() == feet
    and not laid_out(entered).features[0].nearly_meets_parcel()
}

test "there's no margin along a curve's chord" {
  expect not laid_out(with_road(bow, 2, "N 0.03; E 300", "N 200")).features[0].nearly_meets_parcel()
}

test "the margin applies at a curve's ends, and meeting both doesn't give the curve" {
  entered = with_road(saddle, 2, "N {each("24.96", "25.04")}; W 100", "E 800")
  expect entered.lot().frontage() == 0 and entered.lot().usable == 199_125
  expect laid_out(entered).features[0].nearly_meets_parcel()
}

test "a road along a straight course gives just that, where a curve goes on from it" {
  lot = with_road(samples.rounded_corner, 1, "W {each("24.97", "25", "25.03")}; S 50", "N 600")
    .lot()
  expect lot.frontage() == 300 and lot.usable == lot.area
}
