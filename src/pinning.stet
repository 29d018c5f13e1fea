// Lays a crossing road to meet the parcel exactly, wherever the written courses bring the two
// within a margin. Otherwise the rounding of a tie, or the compass rule, could push a corner into
// the road or pull a whole side off it.
import ./geometry { Point, Ring, Segment, polygon, slack }
import ./outline { Adjustment, Outline }
import ./right_of_way { Border, RightOfWay }

// In feet. A survey gives hundredths, so a road that's meant to meet the parcel seldom does
// exactly.
pub const margin = 0.05

// A place on the road as it's written, and the place on the adjusted parcel that it's to meet. The
// written courses leave `miss` between the two.
data Pin { written: Point, adjusted: Point, miss: F64 }

// A pin where a corner of the parcel or of the road meets a side of the other. A road's side is as
// written, and a parcel's as adjusted.
data Contact { pin: Pin, side: Segment }

// Lays the ring around a road, which is written from the parcel's `tied_corner`. It's none if the
// ring runs into itself.
//
// A road that's hardly wider than the margin would, if both its edges were put on one course. So
// then the farthest places are left out, a hundredth of a foot at a time.
pub fn fit(ring: [Point], parcel: Outline, tied_corner: Size) -> RightOfWay? {
  adjustments = parcel.adjustments(tied_corner)
  for fifths in [5.0, 4.0, 3.0, 2.0, 1.0, 0.0] {
    tried = fit_within(margin * fifths / 5, ring, tied_corner, adjustments)
    if geometry.self_crossing(tried.ground()) is none { return tried }
  }

  none
}

// Bends each side of a ring to pass through the pins that are on it. With no pins, the ring stays
// as it is.
fn fit_within(
  feet: F64,
  ring: [Point],
  tied_corner: Size,
  adjustments: [Adjustment],
) -> RightOfWay {
  sides = geometry.sides(polygon(ring))
  by_corner =
    List.filled_by(adjustments.size, corner => corner_contacts(feet, corner, adjustments, sides))
  (contacts, stops) = (by_corner.flatten(), by_corner.flat_map(each => nearest(each)))
  ends = List
    .filled_by(ring.size, index => {
      end_pin(feet, sides[(index + ring.size - 1) % ring.size], sides[index], contacts, adjustments)
    })
    .filter_map(pin => pin)
  pins = ends
    + stops.map(stop => stop.pin).filter(pin => not ends.any(end => end.adjusted == pin.adjusted))

  corners = ring.map(point => moved_with_nearest(point, pins))
  by_side = sides.map(side => pins_on(side, stops).map(pin => pin.adjusted))
  nearly_meets_parcel = pins.any(pin => pin.miss > slack)
  RightOfWay(tied_corner, bent(sides, corners, by_side, adjustments), nearly_meets_parcel)
}

// Where the ring's sides meet one corner of the parcel, by either way around.
fn corner_contacts(
  feet: F64,
  corner: Size,
  adjustments: [Adjustment],
  sides: [Segment],
) -> List<Contact> {
  var found = List<Contact>()
  for place in outline.written_places(adjustments, corner) {
    for side in sides {
      if not side.is_within(feet, place) { continue }
      written = side.at(side.nearest_fraction(place))
      pin = Pin {
        written,
        adjusted: adjustments[corner].adjusted.start,
        miss: (written - place).length(),
      }

      found.push(Contact { pin, side })
    }
  }

  found
}

// Where a corner of the ring meets the parcel's straight courses, by either way around.
fn course_contacts(feet: F64, point: Point, adjustments: [Adjustment]) -> List<Contact> {
  var found = List<Contact>()
  for course in adjustments {
    if course.adjusted.is_curved() { continue }
    for way in course.written {
      if not way.is_within(feet, point) { continue }
      fraction = way.nearest_fraction(point)
      miss = (way.at(fraction) - point).length()
      pin = Pin { written: point, adjusted: course.adjusted.at(fraction), miss }
      found.push(Contact { pin, side: course.adjusted })
    }
  }

  found
}

// Those that miss by the least.
fn nearest(contacts: [Contact]) -> List<Contact> {
  contacts.filter(each => contacts.all(other => each.pin.miss <= other.pin.miss + slack))
}

// The pin for the ring's corner between two sides, if it has one. It goes to a corner of the parcel
// where it can't meet everything otherwise, and else to the nearest course.
fn end_pin(
  feet: F64,
  before: Segment,
  after: Segment,
  at_corners: [Contact],
  adjustments: [Adjustment],
) -> Pin? {
  point = after.start
  (ending, starting) = (pins_on(before, at_corners), pins_on(after, at_corners))
  landings = course_contacts(feet, point, adjustments)
  joints = on_both_sides(ending, starting) + on_both_courses(feet, before, after, landings)
  if pin_to_nearest(joints, point) is some(pin) { return pin }

  landing = (try nearest(landings).first()).pin
  unpassed = not_passed(feet, before, ending, landing)
    + not_passed(feet, after.reversed(), starting, landing)
  pin_to_nearest(unpassed, point) else landing
}

fn pins_on(side: Segment, contacts: [Contact]) -> List<Pin> {
  contacts.filter(each => each.side == side).map(each => each.pin)
}

// A corner of the parcel, where a corner of the ring would satisfy two pins at once.
data Joint { corner: Point, miss: F64 }

fn Joint.new(corner: Point, first: Pin, second: Pin) -> Joint {
  Joint { corner, miss: max(first.miss, second.miss) }
}

fn pin_to_nearest(joints: [Joint], written: Point) -> Pin? {
  joint = try joints.min_by(each => each.miss)
  Pin { written, adjusted: joint.corner, miss: joint.miss }
}

// The corners that two sides of the ring both have to pass through.
fn on_both_sides(ending: [Pin], starting: [Pin]) -> List<Joint> {
  var joints = List<Joint>()
  for first in ending {
    for second in starting {
      if first.adjusted == second.adjusted { joints.push(Joint(first.adjusted, first, second)) }
    }
  }

  joints
}

// The corners between two courses that the ring's corner has to be on at once.
fn on_both_courses(feet: F64, before: Segment, after: Segment, landings: [Contact]) -> List<Joint> {
  // Where two courses run close together, their corner may be farther off than a small shift of the
  // ring's two sides would take it. The sharper the road's bend, the farther that is.
  reach = 4 * (feet + slack) / (before.left() + after.left()).length()
  var joints = List<Joint>()
  for first in landings {
    for second in landings {
      corner = first.side.end
      if corner != second.side.start or (corner - first.pin.adjusted).length() > reach { continue }
      joints.push(Joint(corner, first.pin, second.pin))
    }
  }

  joints
}

// The corners that a side has to pass through, but wouldn't get beyond if it ended at `landing`.
fn not_passed(feet: F64, side: Segment, stops: [Pin], landing: Pin) -> List<Joint> {
  reach = (feet + slack) * side.length()
  stops
    .filter(stop => (landing.adjusted - stop.adjusted).dot(side.span()) <= reach)
    .map(stop => Joint(stop.adjusted, landing, stop))
}

fn moved_with_nearest(point: Point, pins: [Pin]) -> Point {
  pin = pins.min_by(each => (each.written - point).length()) else return point
  pin.adjusted + (point - pin.written)
}

// Lays each written side of a ring between its new corners, by way of its own stops.
fn bent(
  written: [Segment],
  corners: [Point],
  stops: [List<Point>],
  adjustments: [Adjustment],
) -> List<Border> {
  var path = List<Point>(), starts = List<Size>()
  for index, side in geometry.sides(polygon(corners)) {
    starts.push(path.size)
    path.push(side.start)
    for stop in stops[index].sorted_by(each => side.nearest_fraction(each)) {
      if not (corners.has(stop) or path.has(stop)) { path.push(stop) }
    }
  }

  starts.push(path.size)
  untangle(edit path, adjustments.map(course => course.adjusted))
  segments = geometry.sides(polygon(path))
  List.filled_by(written.size, index => Border {
    written: written[index],
    laid: segments[starts[index]..starts[index + 1]],
  })
}

// A course that runs square across the road's edge, with both ends pinned to it, is at most two
// margins long. The third allows for a slant, and for the compass rule.
const longest_tangled = 3 * margin

// A course that's as small as the margin may run across the road's edge, so that either end could
// come first. This puts them in the order that keeps the road on the courses before and after it.
fn untangle(edit path: List<Point>, courses: [Segment]) {
  for index, course in courses {
    if course.length() > longest_tangled { continue }
    (start, end) = (path.find(course.start) else continue, path.find(course.end) else continue)
    step = (end - start).floor_mod(path.size)
    if step != 1 and step != path.size - 1 { continue }

    // These are the places next to its start and its end on the path.
    (first, last) = (path[(start - step).floor_mod(path.size)], path[(end + step) % path.size])
    before = courses[(index - 1).floor_mod(courses.size)]
    after = courses[(index + 1) % courses.size]
    if after.is_touching(first) or before.is_touching(last) { path.swap(start, end) }
  }
}
