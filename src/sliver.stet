// Keeps a dividing line from leaving land that's too narrow to describe. A lot's description would
// run out along such a sliver, and back over itself.
import ./course { Bearing, shortest_written }
import ./geometry { Point, Ring, Segment, azimuth }
import ./line { Line, Meeting, nearest_stretch }

// The ends of a line's stretch across a ring, which stops at the corner or curve where a sliver
// would begin. The stretch is then aimed at that place and found again, since it may meet something
// else on the way. So such an end is a hair off `line`, which `Motion.onto_own_ends` can mend.
pub fn clear_stretch(ring: Ring, line: Line) -> (Meeting, Meeting)? {
  var aimed = line

  // A try that fails ends the stretch on a side that it grazed, and the next is aimed to meet that
  // side. So it takes another side to make that one fail, and a try for each side is enough. That
  // isn't proved, but if the tries ran out, the line would be refused and leave no sliver.
  for _ in 0..ring.corners.size {
    (start, end) = try nearest_stretch(ring, aimed)
    chord = Segment { start: start.point, end: end.point }
    parts = clear_parts(ring, chord, Bearing.nearest(line.radians))
    clear = try parts.min_by(part => part.distance_to(line.through))
    if clear == chord { return (start, end) }
    aimed = Line { through: clear.at(0.5), radians: azimuth(clear.span()) }
    if not geometry.contains(ring, aimed.through) { return none }
  }

  none
}

// The parts of a chord across a ring that have room on both sides. `bearing` is the one that the
// chord will be described with.
fn clear_parts(ring: Ring, chord: Segment, bearing: Bearing) -> List<Segment> {
  nearby = geometry.sides(ring)
    .filter(side => chord.is_within(shortest_written + side.length(), side.start))
  stops = [chord.start] + grazed_places(chord, bearing, nearby) + [chord.end]
  List
    .filled_by(stops.size - 1, index => Segment { start: stops[index], end: stops[index + 1] })
    .filter(part => not nearby.any(side => runs_along(part, bearing, side)))
}

// The corners and curves that a chord all but touches between its ends, in order.
fn grazed_places(chord: Segment, bearing: Bearing, sides: [Segment]) -> List<Point> {
  var places = List<Point>()
  for side in sides {
    shares_bearing = is_in_line(chord, bearing, side)
    for place in side.apexes(chord.left()) + [side.start, side.end] {
      if (shares_bearing or chord.is_within(shortest_written, place))
          and is_alongside(place, chord)
          and not is_behind_a_tip(place, chord, sides) {
        places.push_unique(place)
      }
    }
  }

  places.sorted_by(place => chord.nearest_fraction(place))
}

// Whether a chord ends on one of a corner's own sides, at a plain angle. The land between them is
// then only the tip of a lot, and every tip is narrow.
fn is_behind_a_tip(corner: Point, chord: Segment, sides: [Segment]) -> Bool {
  own = sides.filter(side => side.start == corner or side.end == corner)
  own.any(side => ends_on(chord, side)) and not own.any(side => side.is_parallel_to(chord))
}

fn ends_on(chord: Segment, side: Segment) -> Bool {
  side.is_touching(chord.start) or side.is_touching(chord.end)
}

// Whether a point is between a segment's ends, and not at either.
fn is_alongside(point: Point, segment: Segment) -> Bool {
  shortest_written
    < segment.nearest_fraction(point) * segment.length()
    < segment.length() - shortest_written
}

fn runs_along(chord: Segment, bearing: Bearing, side: Segment) -> Bool {
  [0.0, 0.5, 1.0].all(fraction => side.is_within(shortest_written, chord.at(fraction)))
    or (is_in_line(chord, bearing, side) and is_alongside(chord.at(0.5), side))
}

// Whether the two meet, and are described as one straight line. Bearings are in whole seconds, so a
// long wedge between them can be wider than `shortest_written`.
fn is_in_line(chord: Segment, bearing: Bearing, side: Segment) -> Bool {
  if side.is_curved() or not ends_on(chord, side) { return false }
  other = Bearing.nearest(azimuth(side.span()))
  bearing == other or bearing == other.reversed()
}
