// Measures an Estate's lots in another way than the program does, by clipping them to convex
// shapes. It lays out the crossing road and the wetland for itself, and calls none of the program's
// geometry.
import math { pi }
import ./course { Course }
import ./division { Lot }
import ./estates { Estate }
import ./feature { Traverse }
import ./geometry { Point }

pub data Figures { area: F64, usable: F64, on_mill_road: F64, on_camp_road: F64 }

// Frontage is reported to the nearest hundredth of a foot.
const rounding = 0.0051

pub fn expect_agreement(estate: Estate, lot: Lot, reported: Figures) {
  [left, right] = [-1.0, 1.0].map(side => road_side(estate, side))[..] else panic("there are two")
  legs: List<List<Point>> = [
    [left[0], left[1], right[1], right[0]],
    [left[1], left[2], right[2], right[1]],
  ]
  wet = clipped(lot.corners, stakes_of(estate.bog())[..4])
  dry_road = legs.sum(leg => area(clipped(lot.corners, leg)) - area(clipped(wet, leg)))

  var on_mill_road = List<F64>()
  for index, (start, end) in pairs(lot.corners) {
    if lot.sides[index].source is :course(position) and estate.road_courses().has(position) {
      mouth = legs.sum(leg => length_in_convex(start, end, leg))
      on_mill_road.push((end - start).length() - mouth)
    }
  }

  edges: List<List<Point>> = [left, [left[2], right[2]], right.reversed(), [right[0], left[0]]]
  on_camp_road =
    edges.map(edge => length_beside(edge, lot.corners)).max() else panic("it has edges")
  doubt = edges.sum(edge => grazing_length(edge, lot.corners))

  expect (reported.area - area(lot.corners)).abs() < 1
  expect (reported.usable - (area(lot.corners) - area(wet) - dry_road)).abs() < 1
  expect reported.on_mill_road.is_near(frontage_of(on_mill_road), rounding)
  expect reported.on_camp_road.is_near(on_camp_road, rounding + doubt)
}

fn toward(radians: F64, feet: F64) -> Point {
  Point { x: feet * radians.sin(), y: feet * radians.cos() }
}

fn radians_of(course: Course) -> F64 { (F64(course.bearing.seconds) / 3600).to_radians() }

// Where some courses lead from the parcel's first corner, beginning with that corner.
pub fn stakes(courses: [Course]) -> List<Point> {
  var found: List<Point> = [Point { x: 0, y: 0 }]
  for index, each in courses {
    found.push(found[index] + toward(radians_of(each), F64(each.distance)))
  }

  found
}

fn stakes_of(traverse: Traverse) -> List<Point> {
  copy stakes(traverse.tie + traverse.courses)[traverse.tie.size..]
}

// Camp Road's left side for -1, and its right for 1.
fn road_side(estate: Estate, side: F64) -> List<Point> {
  centerline = stakes_of(estate.camp_road())
  square = radians_of(estate.camp_road().courses[0]) + pi / 2
  (bend, offset) = (F64(estate.bend).to_radians(), side * F64(estate.width) / 2)
  [
    centerline[0] + toward(square, offset),
    centerline[1] + toward(square + bend / 2, offset / (bend / 2).cos()),
    centerline[2] + toward(square + bend, offset),
  ]
}

fn pairs(ring: [Point]) -> List<(Point, Point)> {
  List.filled_by(ring.size, index => (ring[index], ring[(index + 1) % ring.size]))
}

pub fn area(ring: [Point]) -> F64 {
  pairs(ring).sum(((start, end)) => (end.x - start.x) * (start.y + end.y) / 2).abs()
}

// The part of a ring that's in a convex one, which runs clockwise.
fn clipped(ring: [Point], convex: [Point]) -> List<Point> {
  var rest = copy ring
  for (from, to) in pairs(convex) {
    var kept = List<Point>()
    for (start, end) in pairs(rest) {
      (before, after) = ((to - from).cross(start - from), (to - from).cross(end - from))
      if before <= 0 { kept.push(start) }
      if (before <= 0) != (after <= 0) {
        kept.push(start + (end - start).scale(before / (before - after)))
      }
    }

    rest = kept
  }

  rest
}

// A segment is clipped as a ring that goes there and back.
fn length_in_convex(start: Point, end: Point, convex: [Point]) -> F64 {
  pairs(clipped([start, end], convex)).sum(((from, to)) => (to - from).length()) / 2
}

// Just more than the floats' error.
const hair = 1e-10

fn leftward(from: Point, to: Point, feet: F64) -> Point {
  Point { x: from.y - to.y, y: to.x - from.x }.scale(feet / (to - from).length())
}

// How much of the lot's boundary is off a path, but by less than a millionth of a foot. The lots on
// both sides of it touch the road there, so either may have that frontage. It's nearly always nil.
fn grazing_length(path: [Point], lot: [Point]) -> F64 {
  pairs(path)[..path.size - 1].sum(((from, to)) => {
    (near, far) = (leftward(from, to, hair / 2), leftward(from, to, 1e-6))
    strip = [from + near, from + far, to + far, to + near]
    pairs(lot).sum(((start, end)) => length_in_convex(start, end, strip))
  })
}

// How much of a path has the lot on its left. The lot is taken as a fan of triangles from an
// arbitrary point, some of which are added and some taken away.
fn length_beside(path: [Point], lot: [Point]) -> F64 {
  hub = Point { x: 314.159, y: -271.828 }
  contacts = pairs(path)[..path.size - 1].map(((from, to)) => {
    shift = leftward(from, to, hair)
    shares = pairs(lot).map(((start, end)) => if (start - hub).cross(end - hub) < 0 {
      length_in_convex(from + shift, to + shift, [hub, start, end])
    } else {
      -length_in_convex(from + shift, to + shift, [hub, end, start])
    })

    shares.sum().abs()
  })

  frontage_of(contacts)
}

// A straight contact of less than 0.005 ft is a corner.
fn frontage_of(contacts: [F64]) -> F64 {
  if contacts.any(feet => feet >= 0.005) { contacts.sum() } else { 0 }
}
