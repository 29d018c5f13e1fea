// Measures an Estate's lots in another way than the program does, by clipping them to convex
// shapes. It lays out the curves, the crossing road and the wetland for itself, and calls none of
// the program's geometry. A curve is taken as a great many short sides.
import math { pi, tau }
import ./course { Course }
import ./division { Lot }
import ./estates { Bulge, Estate }
import ./feature { Traverse }
import ./geometry { Point }

pub data Figures { area: F64, usable: F64, on_mill_road: F64, on_camp_road: F64 }

// Frontage is reported to the nearest hundredth of a foot.
const rounding = 0.0051

pub fn expect_agreement(estate: Estate, lot: Lot, reported: Figures, bulges: [Bulge] = []) {
  sides = camp_road(estate, bulges).sides
  road = sides.flat_map(side => copy side[1..])
  curves = circles(estate.courses(bulges))
  paths = side_paths(lot, curves)
  land = paths.flat_map(path => copy path[..path.size - 1])
  wet = clipped(land, stakes_of(estate.bog())[..4])
  dry_road = within(road, convex => area(clipped(land, convex)) - area(clipped(wet, convex)))

  var on_mill_road = List<F64>()
  for index, path in paths {
    if lot.sides[index].source is :course(position) and estate.road_courses().has(position) {
      on_mill_road.push(pairs(path)[..path.size - 1].sum(((start, end)) => {
        inward = leftward(start, end, if estate.is_clockwise { -hair } else { hair })
        mouth = within(road, convex => length_in_convex(start + inward, end + inward, convex))
        (end - start).length() - mouth
      }))
    }
  }

  edges = [sides[0] + sides[1][1..], copy sides[2], sides[3] + sides[4][1..], copy sides[5]]
  on_camp_road = edges.map(edge => length_beside(edge, land)).max() else panic("it has edges")
  doubt = edges.sum(edge => grazing_length(edge, land))
  blur = curves.filter_map(curve => curve).sum(circle => circle.blur(road))

  expect (reported.area - area(land)).abs() < 1
  expect (reported.usable - (area(land) - area(wet) - dry_road)).abs() < 1
  expect reported.on_mill_road.is_near(frontage_of(on_mill_road), rounding + blur)
  expect reported.on_camp_road.is_near(on_camp_road, rounding + doubt + blur)
}

// `clockwise` is 1 for a curve to the right, and -1 for one to the left.
pub data Circle { center: Point, radius: F64, clockwise: F64 }

// The circle that each course follows between its adjusted ends, if it's a curve.
pub fn circles(written: [Course]) -> List<Circle?> {
  ends = adjusted_stakes(written)
  List.filled_by(
    written.size,
    index => written[index].curve.map(curve => circle_of(curve, ends[index], ends[index + 1])),
  )
}

pub fn circle_of(curve: course.Curve, start: Point, end: Point) -> Circle {
  (half, angle) = ((end - start).length() / 2, F64(curve.arc) / F64(curve.radius))
  keeps_radius = angle.to_degrees() < 120 and half <= F64(curve.radius)
  radius = if keeps_radius { F64(curve.radius) } else { half / (angle / 2).sin() }
  depth = if keeps_radius {
    (radius * radius - half * half).sqrt()
  } else {
    half / (angle / 2).tan()
  }

  clockwise = if curve.turn is :right { 1.0 } else { -1.0 }
  Circle {
    center: start.mix(end, 0.5) - leftward(start, end, depth * clockwise),
    radius,
    clockwise,
  }
}

// How far a short side may be from the curve that it stands for.
const sag = 0.000_02

// The corners of the short sides from one place on the circle to another, with both of those.
pub fn Circle.path(self, start: Point, end: Point) -> List<Point> {
  (from, to) = (start - @center, end - @center)
  first = from.x.atan2(from.y)
  angle = ((to.x.atan2(to.y) - first) * @clockwise).floor_mod(tau)
  count = (angle / (8 * sag / @radius).sqrt()).ceil().to_int() else panic("an angle is finite")
  step = @clockwise * angle / F64(count)
  [start]
    + List.filled_by(count - 1, at => @center + toward(first + step * F64(at + 1), @radius))
    + [end]
}

// How much of a ring could be between the circle and its short sides. It's seldom 0.001 ft.
fn Circle.blur(self, ring: [Point]) -> F64 {
  pairs(ring).sum(((from, to)) => {
    apart = leftward(from, to, 1).dot(@center - from)
    halves = [@radius, @radius - sag].map(radius => max(radius * radius - apart * apart, 0).sqrt())
    2 * (halves[0] - halves[1])
  })
}

// Each of a lot's sides, from end to end.
fn side_paths(lot: Lot, curves: [Circle?]) -> List<List<Point>> {
  var paths = List<List<Point>>()
  for index, (start, end) in pairs(lot.ring.corners) {
    if lot.sides[index].source is :course(position) and curves[position] is some(circle) {
      paths.push(circle.path(start, end))
    } else {
      paths.push([start, end])
    }
  }

  paths
}

fn toward(radians: F64, feet: F64) -> Point {
  Point { x: feet * radians.sin(), y: feet * radians.cos() }
}

fn radians_of(course: Course) -> F64 { (F64(course.bearing.seconds) / 3600).to_radians() }

// Where some courses lead from the parcel's first corner, beginning with that corner.
pub fn stakes(courses: [Course]) -> List<Point> {
  var found: List<Point> = [Point { x: 0, y: 0 }]
  for index, each in courses {
    found.push(found[index] + toward(radians_of(each), F64(each.distance)))
  }

  found
}

fn stakes_of(traverse: Traverse) -> List<Point> {
  copy stakes(traverse.tie + traverse.courses)[traverse.tie.size..]
}

// Camp Road's left side for -1, and its right for 1.
fn road_side(estate: Estate, side: F64) -> List<Point> {
  centerline = stakes_of(estate.camp_road())
  square = radians_of(estate.camp_road().courses[0]) + pi / 2
  (bend, offset) = (F64(estate.bend).to_radians(), side * F64(estate.width) / 2)
  [
    centerline[0] + toward(square, offset),
    centerline[1] + toward(square + bend / 2, offset / (bend / 2).cos()),
    centerline[2] + toward(square + bend, offset),
  ]
}

// A place on the road as it's typed, where it's taken to be, and how near the two were written.
data Meeting { typed: Point, laid: Point, miss: F64 }

// How far along a segment the place nearest to a point is, from 0 to 1.
fn share_along(from: Point, to: Point, point: Point) -> F64 {
  ((point - from).dot(to - from) / (to - from).dot(to - from)).clamp(0, 1)
}

// Those within the margin that miss by the least. Both ways around do, if the gap is along a side.
fn closest(meetings: [Meeting]) -> List<Meeting> {
  near = meetings.filter(each => each.miss <= 0.05)
  near.filter(each => not near.any(other => other.miss < each.miss - 1e-6))
}

// The parcel's corners with the first one repeated, after the compass rule.
fn adjusted_stakes(written: [Course]) -> List<Point> {
  onward = stakes(written)
  traveled = List.filled_by(
    onward.size,
    index => F64(written[..index].sum(each => each.curve?.arc else each.distance)),
  )
  List.filled_by(onward.size, index => {
    onward[index] - onward[written.size].scale(traveled[index] / traveled[written.size])
  })
}

// Where a ring is written within 0.05 ft of the parcel: for each of its sides the parcel's corners
// along it, and then its own corners on straight courses. Each way around stops one course short of
// the first corner.
fn meetings(ring: [Point], written: [Course]) -> (List<List<Meeting>>, List<Meeting>) {
  (onward, adjusted, count) = (stakes(written), adjusted_stakes(written), written.size)
  back = onward.map(stake => stake - onward[count])
  var stops = List<List<Meeting>>(), landings = List<Meeting>()
  for (from, to) in pairs(ring) {
    var along = List<Meeting>(), nearby = List<Meeting>()
    for corner in 0..count {
      places = [onward[corner], back[if corner == 0 { count } else { corner }]]
      along.append(closest(places.map(place => {
        typed = from.mix(to, share_along(from, to, place))
        Meeting { typed, laid: adjusted[corner], miss: (typed - place).length() }
      })))
    }

    for passed in 0..count - 1 {
      for (way, start) in [(onward, passed), (back, count - 1 - passed)] {
        if written[start].curve is not none { continue }
        share = share_along(way[start], way[start + 1], from)
        laid = adjusted[start].mix(adjusted[start + 1], share)
        miss = (way[start].mix(way[start + 1], share) - from).length()
        nearby.push(Meeting { typed: from, laid, miss })
      }
    }

    stops.push(along.sorted_by(each => share_along(from, to, each.typed)))
    landings.append(closest(nearby).first_items(1))
  }

  (stops, landings)
}

// `sides` go clockwise, each from end to end. `is_near` says that it needed the margin somewhere.
pub data Road { sides: List<List<Point>>, is_near: Bool }

// Camp Road is put through each place where it meets the parcel, and its corners go with the
// nearest of those.
pub fn camp_road(estate: Estate, bulges: [Bulge] = []) -> Road {
  ring = road_side(estate, -1) + road_side(estate, 1).reversed()
  (stops, landings) = meetings(ring, estate.courses(bulges))
  places = landings + stops.flatten()
  corners = ring.map(point => match places.min_by(each => (each.typed - point).length()) {
    some(nearest) => point + nearest.laid - nearest.typed
    none => point
  })

  sides = List.filled_by(6, side => {
    var path = [corners[side]] + stops[side].map(each => each.laid) + [corners[(side + 1) % 6]]
    path.dedup()
    path
  })

  Road { sides, is_near: places.any(each => each.miss > 1e-6) }
}

fn pairs(ring: [Point]) -> List<(Point, Point)> {
  List.filled_by(ring.size, index => (ring[index], ring[(index + 1) % ring.size]))
}

pub fn area(ring: [Point]) -> F64 {
  pairs(ring).sum(((start, end)) => (end.x - start.x) * (start.y + end.y) / 2).abs()
}

// The part of a ring that's in a convex one, which runs clockwise.
fn clipped(ring: [Point], convex: [Point]) -> List<Point> {
  var rest = copy ring
  for (from, to) in pairs(convex) {
    var kept = List<Point>()
    for (start, end) in pairs(rest) {
      (before, after) = ((to - from).cross(start - from), (to - from).cross(end - from))
      if before <= 0 { kept.push(start) }
      if (before <= 0) != (after <= 0) {
        kept.push(start + (end - start).scale(before / (before - after)))
      }
    }

    rest = kept
  }

  rest
}

// A segment is clipped as a ring that goes there and back.
fn length_in_convex(start: Point, end: Point, convex: [Point]) -> F64 {
  pairs(clipped([start, end], convex)).sum(((from, to)) => (to - from).length()) / 2
}

// Just more than the floats' error.
const hair = 1e-10

fn leftward(from: Point, to: Point, feet: F64) -> Point {
  Point { x: from.y - to.y, y: to.x - from.x }.scale(feet / (to - from).length())
}

// How much of the lot's boundary is off a path, but by less than a millionth of a foot. The lots on
// both sides of it touch the road there, so either may have that frontage. It's nearly always nil.
fn grazing_length(path: [Point], lot: [Point]) -> F64 {
  pairs(path)[..path.size - 1].sum(((from, to)) => {
    (near, far) = (leftward(from, to, hair / 2), leftward(from, to, 1e-6))
    strip = [from + near, from + far, to + far, to + near]
    pairs(lot).sum(((start, end)) => length_in_convex(start, end, strip))
  })
}

// How much of something is in any ring, given how much is in a convex one. The ring is taken as a
// fan of triangles from an arbitrary point, some of which are added and some taken away.
fn within(ring: [Point], in_convex: fn(List<Point>) -> F64) -> F64 {
  hub = Point { x: 314.159, y: -271.828 }
  shares = pairs(ring).map(((start, end)) => if (start - hub).cross(end - hub) < 0 {
    in_convex([hub, start, end])
  } else {
    -in_convex([hub, end, start])
  })

  shares.sum().abs()
}

// How much of a path has the lot on its left.
fn length_beside(path: [Point], lot: [Point]) -> F64 {
  contacts = pairs(path)[..path.size - 1].map(((from, to)) => {
    shift = leftward(from, to, hair)
    within(lot, convex => length_in_convex(from + shift, to + shift, convex))
  })

  frontage_of(contacts)
}

// A straight contact of less than 0.005 ft is a corner.
fn frontage_of(contacts: [F64]) -> F64 {
  if contacts.any(feet => feet >= 0.005) { contacts.sum() } else { 0 }
}
