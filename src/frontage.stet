// Finds where a lot lies along a road.
import ./course { Feet }
import ./geometry { Point, Segment, slack }
import ./road { Edge }

// The parts of a road's edge that have the lot's land beside them. Land that's in one of
// `rights_of_way` is road and not lot, as at a junction.
//
// The edge is cut wherever it meets a boundary, and each piece is tested at its middle. So a corner
// that touches the road is only ever the end of a piece, and adds no length.
pub fn stretches(lot: [Point], edge: Edge, rights_of_way: [List<Point>]) -> List<Segment> {
  boundaries = geometry.sides(lot) + rights_of_way.flat_map(ground => geometry.sides(ground))
  var found = List<Segment>()
  for segment in edge {
    cuts = (boundaries.flat_map(side => segment.meetings(side)) + [0.0, 1.0]).sorted_by(cut => cut)
    for index in 1..cuts.size {
      piece = Segment { start: segment.at(cuts[index - 1]), end: segment.at(cuts[index]) }
      if piece.length() <= slack { continue }
      beside = piece.at(0.5) + segment.left().scale(slack * 4)
      is_road = rights_of_way.any(ground => geometry.contains(ground, beside))
      if not is_road and geometry.contains(lot, beside) { found.push(piece) }
    }
  }

  found
}

// A lot's frontage on one road. A lot that lies on both sides of it counts only its longer side.
pub fn on_road(lot: [Point], edges: [Edge], rights_of_way: [List<Point>]) -> Feet {
  var longest = 0.0
  for edge in edges {
    longest = max(longest, stretches(lot, edge, rights_of_way).sum(piece => piece.length()))
  }

  Feet.from_float(longest, :half_up) else panic("a frontage is too long to hold")
}
