import math { pi, tau }
import ./division { Division }
import ./estates { Estate, line_between }
import ./geometry { azimuth, heading, polygon }
import ./line { Line }
import ./outline { Outline }
import ./plan { Plan }
import ./plans { laid_out, with_road }
import ./road { Stretch }
import ./samples { Block, bow, box_300_by_400, divided, line_at, outline_of, ring, saddle, turned }

fn frontages(parcel: Str, lots: Division, stretch: Stretch) -> List<Feet> {
  edge = road.along(outline_of(parcel), stretch)
  lots.lots.map(lot => on_road(lot.ring, [edge], [], []))
}

const south_road = Stretch { first: 3, last: 3 }

test "lots share a boundary road, whichever way the parcel is described" {
  (parcel, course) = each((box_300_by_400, 3), ("E 400; N 300; W 400; S 300", 0))
  lots = divided(parcel, [line_at(150, 20, 0), line_at(200, 200, 90)])
  expect frontages(parcel, lots, Stretch { first: course, last: course }) == [150, 0, 250]
}

test "a lot that meets the road only at the parcel's corner has no frontage" {
  square = "N 300; E 300; S 300; W 300"
  expect frontages(square, divided(square, [line_at(150, 150, 45)]), south_road) == [0, 300]
}

test "a lot that comes to a point on the road has no frontage, however wide or narrow it is" {
  (first, second) = each((-45.0, 45.0), (-89.9, 89.9), (0.0, 0.01))
  lines = [first, second].map(
    degrees => line_at(
      200 + degrees.to_radians().sin() * 100,
      degrees.to_radians().cos() * 100,
      degrees,
    )
  )
  expect frontages(box_300_by_400, divided(box_300_by_400, lines), south_road) == [200, 0, 200]
}

test "a side that leaves the road at a second of arc gives no frontage" {
  strip = "N 300; E 2000; S 300; W 2000"
  degrees = 90 - 1.0 / 3600
  lots = divided(strip, [line_at(1000, 1000 / degrees.to_radians().tan(), degrees)])
  expect frontages(strip, lots, Stretch { ..south_road, from: 1998.5 }) == [0, 1.5]
}

test "two corners on a road give no frontage between them" {
  arch = ring([(100, 0), (200, 200), (300, 0), (200, 100)])
  expect on_road(polygon(arch), [road.along(outline_of(box_300_by_400), south_road)], [], []) == 0
}

test "contacts that are each too short to write down don't add up to frontage" {
  arch = [
    (100.0, 0.0),
    (200.0, 200.0),
    (300.0, 0.0),
    (299.996, 0.0),
    (200.0, 100.0),
    (100.004, 0.0),
  ].map(((x, y)) => Point { x, y })
  expect on_road(polygon(arch), [road.along(outline_of(box_300_by_400), south_road)], [], []) == 0
}

test "a lot that begins where the road ends has no frontage" {
  lots = divided(box_300_by_400, [line_at(150, 20, 0)])
  expect frontages(box_300_by_400, lots, Stretch { ..south_road, from: 100, to: 250 }) == [0, 150]
  expect frontages(box_300_by_400, lots, Stretch { ..south_road, from: 100, to: 250.01 })
    == [0.01, 150]
}

// Course 2 is shortened to 399.97 ft, and course 4 is lengthened to 399.93.
test "a road that's written to end at a corner still does after the compass rule" {
  adjusted = "N 300; E 400; S 300; W 399.9"
  far = outline_of(adjusted).ring.corners[2]
  lots = divided(adjusted, [Line { through: far.scale(0.5), radians: azimuth(far) }])
  expect frontages(adjusted, lots, Stretch { first: 1, last: each(1, 2), to: 400 }) == [399.97, 0]
  expect frontages(adjusted, lots, Stretch { first: 3, last: 0, from: 399.9 }) == [300, 0]
  expect frontages(adjusted, lots, Stretch { first: 0, last: 2, to: 700 }) == [699.97, 0]
  expect frontages(adjusted, lots, Stretch { first: 1, last: 1, from: 50, to: 200 }) == [150, 0]
}

test "a road that's written to stop short of a corner doesn't go around it" {
  adjusted = "N 300; E 400; S 300; W 399.9"
  far = outline_of(adjusted).ring.corners[2]
  lots = divided(adjusted, [Line { through: far.scale(0.5), radians: azimuth(far) }])
  expect frontages(adjusted, lots, Stretch { first: 3, last: 0, from: 399.91 }) == [300, 0]
  expect frontages(adjusted, lots, Stretch { first: 1, last: each(2, 1), to: 399.99 })
    == [399.97, 0]
}

test "a road can go around a corner, and past the last course" {
  lots = divided(box_300_by_400, [line_at(150, 20, 0)])
  expect frontages(box_300_by_400, lots, Stretch { first: 3, last: 0, to: 500 }) == [250, 250]
}

test "a crossing road gives frontage on one side, and none where it meets another" {
  parcel = outline_of(box_300_by_400)
  lane = road.across(parcel, 0, ring([(200, -50), (200, 100), (500, 100)]), 50)
  expect on_road(parcel.ring, lane.edges(), [lane.ground()], []) == 125 + 225
  expect on_road(parcel.ring, [road.along(parcel, south_road)], [lane.ground()], []) == 350
}

test "a road that can't be laid out is refused" {
  parcel = outline_of(box_300_by_400)
  stretch = each(
    Stretch { first: 0, last: 4 },
    Stretch { ..south_road, to: 400.01 },
    Stretch { ..south_road, from: 400 },
  )
  expect road.along(parcel, stretch) fails _
  expect road.across(parcel, 0, ring([(0, 0), (0, 100), (0, 50)]), 50) fails _
  expect road.across(parcel, 0, ring([(0, 0), (0, 100), (10, 100), (10, 0)]), 50) fails _
  expect road.across(
    parcel,
    0,
    ring([(0, 0), (0, 200), (100, 200), (100, 100), (-100, 100)]),
    20,
  ) fails _
}

// The model counts the lot's squares that share a side with one of the road's.
test "frontage agrees with a count of squares, however the map is turned" (
  lot: Block,
  street: Block,
  degrees: u16,
) {
  var longest = 0
  for (east, north) in [(1, 0), (-1, 0), (0, 1), (0, -1)] {
    var squares = 0
    for x in -2..17 {
      for y in -2..17 {
        if lot.has(x, y) and not street.has(x, y) and street.has(x + east, y + north) {
          squares += 1
        }
      }
    }

    longest = max(longest, squares)
  }

  middle = F64(street.west) + F64(street.width) / 2
  centerline = [street.south, street.south + street.height].map(y => Point { x: middle, y: F64(y) })

  // This parcel is too far off for the margin to move the road.
  parcel = Outline.new(Point { x: 1000, y: 1000 }, samples.courses(box_300_by_400), 10_000)
  lane = road.across(parcel, 0, turned(centerline, degrees), F64(street.width))
  expect on_road(polygon(turned(lot.corners(), degrees)), lane.edges(), [lane.ground()], [])
    == Feet(longest)
}

type Percent = Int where 1 <= it <= 49

// Two lines from one point, within an angle. Each is this share of the angle in from one of its
// sides.
data Wedge { first: Percent, second: Percent }

// Cuts a triangle that comes to a point at `tip`, within the angle that goes clockwise from one
// azimuth to another, and returns its frontage.
fn Wedge.frontage(self, entered: Plan, tip: Point, from: F64, to: F64) -> Feet {
  angle = (to - from).floor_mod(tau)
  (first, second) = (from + angle * F64(@first) / 100, from + angle * F64(100 - @second) / 100)
  triangle = [tip, tip + heading(first).scale(30), tip + heading(second).scale(30)]
  lines =
    [(0, 1), (0, 2), (1, 2)].map(((start, end)) => line_between(triangle[start], triangle[end]))
  layout = laid_out(Plan { ..entered, lines })
  inside = (triangle[0] + triangle[1] + triangle[2]).scale(1.0 / 3)
  lot = layout.division.lots.find_where(each => geometry.contains(each.ring, inside))
    else panic("the wedge isn't a lot")
  layout.schedule.rows[lot].frontage()
}

fn with_only(road_name: Str, estate: Estate) -> Plan {
  entered = estate.plan()
  Plan { ..entered, features: entered.features.filter(each => each.name == road_name) }
}

test "a lot that comes to a point at a bend or an end of a boundary road has no frontage" (
  estate: Estate,
  wedge: Wedge,
) {
  entered = with_only("Mill Road", estate)
  sides = geometry.sides(laid_out(entered).parcel.ring)
  for index, before in sides {
    after = sides[(index + 1) % sides.size]
    (back, onward) = (azimuth(before.reversed().span()), azimuth(after.span()))
    (from, to) = if estate.is_clockwise { (onward, back) } else { (back, onward) }

    // At an inward corner a line may go on through, so the wedge is kept to half a turn.
    spare = max((to - from).floor_mod(tau) - pi, 0) / 2
    expect wedge.frontage(entered, after.start, from + spare, to - spare) == 0
  }
}

test "a lot that comes to a point at a crossing road's bend has no frontage, until it goes further" (
  estate: Estate,
  wedge: Wedge,
  is_left: Bool,
) {
  entered = with_only("Camp Road", estate)
  edge = copy laid_out(entered).features[0].edges()[if is_left { 0 } else { 2 }]

  // A leg is in two parts if it meets a corner of the parcel, and only the second leg can.
  (before, after) = if is_left {
    (edge[0], edge[1])
  } else {
    (edge[edge.size - 2], edge[edge.size - 1])
  }

  from = azimuth(before.reversed().span())
  angle = (azimuth(after.span()) - from).floor_mod(tau)
  (middle, half) = (from + angle / 2, min(angle, pi) / 2)
  expect wedge.frontage(entered, after.start, middle - half, middle + half) == 0
  expect wedge.frontage(
    entered,
    after.start - heading(middle).scale(0.5),
    middle - half,
    middle + half,
  ) > 0
}

const along_curve = Stretch { first: 1, last: 1 }

test "a boundary road is measured along a curve" {
  parcel = each(bow, saddle, "N 400; curve left radius 500 chord W 600; S 400; E 600")
  (from, to, feet): (Feet, Feet?, Feet) = each((0, none, 643.5), (0, 643.5, 643.5), (100, 300, 200))
  expect frontages(parcel, divided(parcel, []), Stretch { ..along_curve, from, to }) == [feet]
}

test "a cul-de-sac gives its whole arc" {
  parcel = samples.cul_de_sac
  expect frontages(parcel, divided(parcel, []), Stretch { first: 2, last: 2 }) == [249.81]
}

test "a lot that has only a curve's two ends has no frontage on it" {
  expect frontages(bow, divided(bow, [line_at(300, 400, 90)]), along_curve) == [643.5, 0]
}

test "a lot that's tangent to a curve has no frontage beyond the place where it touches" {
  lots = divided(saddle, [line_at(100, 300, 90)])
  expect frontages(saddle, lots, Stretch { ..along_curve, from: 321.73, to: 321.75 }) == [0.02, 0]
}

fn Plan.frontages(self) -> List<Feet> { laid_out(self).schedule.rows.map(row => row.frontage()) }

test "a road that only touches a curve gives no frontage, wherever it or a lot ends" {
  x = 300 + Feet.units(each(-4..=4))
  entered = with_road(bow, 2, "N 125", "E {each(x, 800)}")
  expect entered.frontages() == [0]
  expect Plan { ..entered, lines: [line_at(F64(x), 100, 0)] }.frontages() == [0, 0]
}

test "a road that covers an inward curve, and touches it, is frontage all along" {
  x = 300 + Feet.units(each(-4..=4))
  entered = with_road(saddle, 2, "S 75; W 100", "E 800")
  expect Plan { ..entered, lines: [line_at(F64(x), 100, 0)] }.frontages() == [x, 600 - x]
}
