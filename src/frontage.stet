// Finds where a lot lies along a road.
import ./course { Feet, hundredths, shortest_written }
import ./geometry { Arc, Point, Ring, Segment, reaches, slack }

// One edge of a road, from end to end. The land that fronts on it is to its left.
pub type Edge = List<Segment>

spec fn is_part_of(piece: Segment, segment: Segment) -> Bool {
  any from: F64 {
    any to: F64 {
      0 <= from <= 1 and 0 <= to <= 1 and runs_between(piece, segment, from, to)
    }
  }
}

// A piece of a curve is on the same circle, and a piece of a straight segment is straight.
spec fn runs_between(piece: Segment, segment: Segment, from: F64, to: F64) -> Bool {
  identical(piece.start, segment.at(from))
    and identical(piece.end, segment.at(to))
    and identical(piece.arc, segment.arc.map(arc => Arc { ..arc, sweep: arc.sweep * (to - from) }))
}

// A piece of a road's edge whose ends and middle the lot reaches. One corner can't be at both ends,
// and two separate corners aren't at the middle.
spec fn is_contact(piece: Segment, lot: Ring, edge: [Segment]) -> Bool {
  (any segment in edge { is_part_of(piece, segment) })
    and reaches(lot, piece.start)
    and reaches(lot, piece.at(0.5))
    and reaches(lot, piece.end)
}

pub spec fn touches_more_than_a_corner(lot: Ring, edges: [Edge]) -> Bool {
  any edge in edges {
    any piece: Segment { is_contact(piece, lot, edge) and piece.length() >= 0.005 }
  }
}

// The parts of a road's edge that have the lot's land beside them. Land that's in one of
// `rights_of_way` is road and not lot, as at a junction. Nor is there land beside the stretches
// that another road was entered to cover, which are `covered`.
//
// The edge is cut wherever it meets a boundary. So a corner that touches the road is only ever the
// end of a piece, and adds no length.
pub fn stretches(
  lot: Ring,
  edge: Edge,
  rights_of_way: [Ring],
  covered: [Segment],
) -> List<Segment> {
  claim every piece in result { is_contact(piece, lot, edge) }

  boundaries =
    geometry.sides(lot) + rights_of_way.flat_map(ground => geometry.sides(ground)) + covered
  (low, high) = geometry.bounds(lot)
  var found = List<Segment>()
  for segment in edge {
    if segment.is_far_from(Segment { start: low, end: high }) { continue }
    for piece in split(segment, boundaries) {
      if piece.length() <= slack or not is_beside(lot, piece) { continue }
      if covered.any(stretch => stretch.is_touching(piece.at(0.5))) { continue }
      if not rights_of_way.any(ground => is_beside(ground, piece)) { found.push(piece) }
    }
  }

  found
}

// Some `stretches` of an edge, with any curve made whole again where it was only touched.
pub fn rejoined(pieces: [Segment], edge: Edge) -> List<Segment> {
  var found = List<Segment>()
  for piece in pieces {
    if piece.arc is some(arc)
        and found.last() is some(last)
        and last.arc is some(earlier)
        and is_same_place(last.end, piece.start)
        and not edge.any(segment => is_same_place(segment.start, piece.start)) {
      whole = Arc { ..arc, sweep: earlier.sweep + arc.sweep }
      found[found.size - 1] = Segment { start: last.start, end: piece.end, arc: whole }
    } else {
      found.push(piece)
    }
  }

  found
}

fn is_same_place(first: Point, second: Point) -> Bool { (first - second).length() <= slack }

fn split(segment: Segment, boundaries: [Segment]) -> List<Segment> {
  claim every piece in result { is_part_of(piece, segment) }

  meetings = boundaries.flat_map(side => segment.meetings(side)).filter(cut => 0 < cut < 1)
  cuts = (meetings + [0.0, 1.0]).sorted_by(cut => cut)
  prove every cut in cuts { 0 <= cut <= 1 }
  List.filled_by(cuts.size - 1, index => segment.part(cuts[index], cuts[index + 1]))
}

// Whether the land on a piece's left is in a ring, which mustn't cross the piece.
//
// Testing a point just to its left wouldn't do. A side that leaves the road at a slight angle stays
// nearer than that point for some feet.
fn is_beside(ring: Ring, piece: Segment) -> Bool {
  if not (reaches(ring, piece.at(0.5))
      and reaches(ring, piece.start)
      and reaches(ring, piece.end)) {
    return false
  }

  middle = piece.at(0.5)
  shared = geometry.sides(ring).filter(side => {
    side.is_touching(piece.start) and side.is_touching(piece.end) and side.is_touching(middle)
  })

  alike = shared.filter(side => side.is_curved() == piece.is_curved())
  deciding = if alike.is_empty() { shared } else { alike }
  winding = geometry.winding(ring)
  deciding.is_empty() or deciding.any(side => leftward(side, piece) * winding.sign > 0)
}

// For a piece that touches a side all along, this is positive if the land on the piece's left is on
// the side's left too, and negative if it's on its right.
//
// A tangent stays that near a curve for some way, but it's still outside the circle.
fn leftward(side: Segment, piece: Segment) -> F64 {
  match (side.arc, piece.arc) {
    (none, none) => side.span().dot(piece.span())
    (some(own), some(other)) => own.sweep * other.sweep
    (some(own), none) => -own.sweep
    (none, some(other)) => side.left().dot(other.center - side.start)
  }
}

// A lot's frontage on one road. A lot that lies on both sides of it counts only its longer side.
pub fn on_road(lot: Ring, edges: [Edge], rights_of_way: [Ring], covered: [Segment]) -> Feet {
  claim result == 0 or touches_more_than_a_corner(lot, edges)

  var longest: Feet = 0
  for edge in edges {
    pieces = stretches(lot, edge, rights_of_way, covered)

    // A contact that's too short to write is only a corner.
    if not pieces.any(piece => piece.length() >= shortest_written) { continue }
    longest = max(longest, hundredths(pieces.sum(piece => piece.length())))
  }

  longest
}
