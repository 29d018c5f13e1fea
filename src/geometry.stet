// Points, segments and rings on the plane. Lengths are in feet, x runs east and y runs north.
part arc

import math { tau }
import vectors { Vec2, vec2 }

pub type Point = Vec2<F64>

pub const origin: Point = Vec2 { x: 0, y: 0 }
pub const due_north: Point = Vec2 { x: 0, y: 1 }
const due_east: Point = Vec2 { x: 1, y: 0 }

// Things that are closer than this touch. It's far above the floats' error, and far below the
// hundredth of a foot that surveys are written to.
pub const slack = 0.000_001

// The unit vector for an angle that's measured clockwise from north.
pub fn heading(radians: F64) -> Point { vec2(radians.sin(), radians.cos()) }

pub fn azimuth(direction: Point) -> F64 { direction.x.atan2(direction.y) }

// It's straight unless it has an arc.
pub data Segment { start: Point, end: Point, arc: Arc? = none }

pub fn Segment.is_curved(self) -> Bool { @arc is not none }

pub fn Segment.span(self) -> Point { @end - @start }

pub fn Segment.length(self) -> F64 {
  if @arc is some(arc) { arc.radius * arc.sweep.abs() } else { @span().length() }
}

pub fn Segment.reversed(self) -> Segment {
  Segment { start: @end, end: @start, arc: @arc.map(arc => arc.scaled(-1)) }
}

pub fn Segment.at(self, fraction: F64) -> Point {
  arc = @arc else return @start + @span().scale(fraction)
  if fraction == 1 { @end } else { arc.carried(@start, arc.sweep * fraction) }
}

// The stretch between two fractions.
pub fn Segment.part(self, from: F64, to: F64) -> Segment {
  Segment { start: @at(from), end: @at(to), arc: @arc.map(arc => arc.scaled(to - from)) }
}

// The unit vector that points to the left from the segment's middle. It's zero if the segment has
// no length.
pub fn Segment.left(self) -> Point {
  if @start == @end { origin } else { vec2(-@span().y, @span().x).scale(1 / @span().length()) }
}

// How far a point is to the left of the segment's chord, and how far along that from its start.
pub fn Segment.feet_left(self, point: Point) -> F64 { @left().dot(point - @start) }
pub fn Segment.feet_along(self, point: Point) -> F64 { (point - @start).cross(@left()) }

// The part of a straight segment where a measure, which changes evenly along it, is from `low` to
// `high`.
pub fn Segment.clipped(self, low: F64, high: F64, measure: fn(Point) -> F64) -> Segment? {
  (first, last) = (measure(@start), measure(@end))
  if low > high or max(first, last) < low or min(first, last) > high { return none }
  if first == last { return self }
  @part(
    (first.clamp(low, high) - first) / (last - first),
    (last.clamp(low, high) - first) / (last - first),
  )
}

// How far along the segment the place nearest to `point` is, from 0 to 1.
pub fn Segment.nearest_fraction(self, point: Point) -> F64 {
  if @start == @end { return 0 }
  arc = @arc else return ((point - @start).dot(@span()) / @span().length_squared()).clamp(0, 1)
  fraction = arc.fraction_toward(@start, point - arc.center)
  if fraction <= 1 { return fraction }
  if (point - @start).length() <= (point - @end).length() { 0 } else { 1 }
}

pub inline fn Segment.is_touching(self, point: Point) -> Bool {
  not @is_east_or_west_of(point, slack + @max_bulge()) and @distance_to(point) <= slack
}

// Whether a point is no more than this many feet from the segment.
pub inline fn Segment.is_within(self, feet: F64, point: Point) -> Bool {
  not @is_east_or_west_of(point, feet + slack + @max_bulge())
    and @distance_to(point) <= feet + slack
}

// Whether both ends are, by over this many feet. That rules out most segments, and is much quicker
// than measuring.
inline fn Segment.is_east_or_west_of(self, point: Point, feet: F64) -> Bool {
  (point.x + feet < @start.x and point.x + feet < @end.x)
    or (point.x - feet > @start.x and point.x - feet > @end.x)
}

pub fn Segment.distance_to(self, point: Point) -> F64 {
  (point - @at(@nearest_fraction(point))).length()
}

// Whether the boxes around the two are over this many feet apart.
pub fn Segment.is_far_from(self, other: Segment, feet: F64 = 0) -> Bool {
  reach = feet + slack + @max_bulge() + other.max_bulge()
  min(@start.x, @end.x) > max(other.start.x, other.end.x) + reach
    or min(other.start.x, other.end.x) > max(@start.x, @end.x) + reach
    or min(@start.y, @end.y) > max(other.start.y, other.end.y) + reach
    or min(other.start.y, other.end.y) > max(@start.y, @end.y) + reach
}

// Whether their chords part by less than a foot in 200, which is about 17 minutes of arc.
pub fn Segment.is_parallel_to(self, other: Segment) -> Bool {
  @left().cross(other.left()).abs() < 1.0 / 200
}

// How far `point` is to the left of the segment's chord, times the chord's length.
fn Segment.side_of(self, point: Point) -> F64 { @span().cross(point - @start) }

fn Segment.separates(self, other: Segment) -> Bool {
  (first, second) = (@side_of(other.start), @side_of(other.end))
  margin = slack * @length()
  min(first, second) < -margin and max(first, second) > margin
}

// The fractions along this segment at which `other` crosses or touches it. Where the two run
// together, those are the ends of the stretch that they share.
pub inline fn Segment.meetings(self, other: Segment) -> List<F64> {
  if @is_far_from(other) { [] } else { @near_meetings(other) }
}

fn Segment.near_meetings(self, other: Segment) -> List<F64> {
  var fractions = List<F64>()
  if @is_curved() or other.is_curved() {
    places = if @is_curved() { @places_on(other) } else { other.places_on(self) }
    fractions = places.map(point => @nearest_fraction(point))
  } else if @separates(other) and other.separates(self) {
    (before, after) = (other.side_of(@start), other.side_of(@end))
    fractions.push(before / (before - after))
  }

  for point in [@start, @end, other.start, other.end] {
    if @is_touching(point) and other.is_touching(point) { fractions.push(@nearest_fraction(point)) }
  }

  fractions
}

// The boundary of some land. Its corners are in order, without the first one repeated. `arcs` has
// the sides that are curved, by their positions.
pub data Ring { corners: List<Point>, arcs: Map<Size, Arc> = Map() }

pub fn polygon(take corners: List<Point>) -> Ring { Ring { corners } }

// The side of a ring that starts at this corner.
pub fn side(ring: Ring, index: Size) -> Segment {
  Segment { ..chord(ring, index), arc: ring.arcs.get(index) }
}

fn chord(ring: Ring, index: Size) -> Segment {
  next = if index + 1 == ring.corners.size { 0 } else { index + 1 }
  Segment { start: ring.corners[index], end: ring.corners[next] }
}

pub fn sides(ring: Ring) -> List<Segment> {
  var found = List.filled_by(ring.corners.size, index => chord(ring, index))
  for index, arc in ring.arcs { found[index].arc = arc }
  found
}

fn curves(ring: Ring) -> List<Segment> {
  ring.arcs.map((index, arc) => Segment { ..chord(ring, index), arc })
}

// The southwest and northeast corners of the box around a ring.
pub fn bounds(ring: Ring) -> (Point, Point) {
  points =
    ring.corners + curves(ring).flat_map(curve => curve.apexes(due_east) + curve.apexes(due_north))
  var low = points[0], high = points[0]
  for point in points {
    low = vec2(min(low.x, point.x), min(low.y, point.y))
    high = vec2(max(high.x, point.x), max(high.y, point.y))
  }

  (low, high)
}

// The area inside a ring, which is negative if the ring runs clockwise.
pub fn signed_area(ring: Ring) -> F64 {
  corners = ring.corners
  var doubled = 0.0
  for index in 2..corners.size {
    doubled += (corners[index - 1] - corners[0]).cross(corners[index] - corners[0])
  }

  doubled / 2 + ring.arcs.values().sum(arc => bulge_area(arc.radius, arc.sweep))
}

// Which way a ring runs. `sign` is that of its signed area, so it's positive if the land is on the
// left of each side.
pub table Winding  | sign: F64 {
  clockwise        | -1
  counterclockwise | 1
}

// A ring with no area counts as clockwise.
pub fn winding(ring: Ring) -> Winding {
  if signed_area(ring) > 0 { :counterclockwise } else { :clockwise }
}

// Where the east-west line at `y` crosses a ring, from west to east. The line is inside the ring
// between the first and the second, between the third and the fourth, and so on.
pub fn crossings_at(ring: Ring, y: F64) -> List<F64> { mean_crossings(ring, y, y) }

// The same, on average, for all the lines from `south` to `north`. No corner of the ring may be
// between those, nor the top or bottom of a curve.
pub fn mean_crossings(ring: Ring, south: F64, north: F64) -> List<F64> {
  y = (south + north) / 2
  var found = List<F64>()
  for index in 0..ring.corners.size {
    Segment { start, end, arc: _ } = chord(ring, index)
    if (start.y <= y) == (end.y <= y) or ring.arcs.has(index) { continue }
    found.push(start.x + (end.x - start.x) * ((y - start.y) / (end.y - start.y)))
  }

  for index, arc in ring.arcs {
    Segment { ..chord(ring, index), arc }.add_crossings(south, north, edit found)
  }

  found.sorted_by(x => x)
}

pub fn contains(ring: Ring, point: Point) -> Bool {
  crossings_at(ring, point.y).count(x => x < point.x) % 2 == 1
}

// Whether a point is inside a ring or on one of its sides.
pub fn reaches(ring: Ring, point: Point) -> Bool {
  for index in 0..ring.corners.size {
    if chord(ring, index).is_touching(point) and not ring.arcs.has(index) { return true }
  }

  curves(ring).any(curve => curve.is_touching(point)) or contains(ring, point)
}

// A point that's well inside a ring, whatever its shape: the middle of a wide run across it.
pub fn inner_point(ring: Ring) -> Point {
  (low, high) = bounds(ring)
  var best = ring.corners[0], best_score = 0.0
  for eighth in 1..8 {
    y = low.y + (high.y - low.y) * F64(eighth) / 8
    for run in crossings_at(ring, y).chunks(2) {
      score = (run[1] - run[0]) * F64(eighth * (8 - eighth))
      if score > best_score { (best, best_score) = (vec2((run[0] + run[1]) / 2, y), score) }
    }
  }

  best
}

// Finds two sides of a ring that meet, other than at a corner that joins them.
pub fn self_crossing(ring: Ring) -> (Size, Size)? {
  segments = sides(ring)
  for first, one in segments {
    for second in first + 1..segments.size {
      other = segments[second]
      is_crossing = if second == first + 1 {
        meet_again(one, other)
      } else if second - first == segments.size - 1 {
        meet_again(other, one)
      } else {
        not one.meetings(other).is_empty()
      }

      if is_crossing { return (first, second) }
    }
  }

  none
}

// Whether two sides part from the corner between them, and meet elsewhere. That takes a curve.
fn meet_again(before: Segment, after: Segment) -> Bool {
  (before.is_curved() or after.is_curved())
    and after.meetings(before).any(fraction => not before.is_touching(after.at(fraction / 2)))
}
