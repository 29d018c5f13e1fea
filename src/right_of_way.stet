// A crossing road as it lies on the ground.
import ./frontage { Edge }
import ./geometry { Point, Ring, Segment, polygon }

// One straight side or end of a right-of-way, where her figures put it and as it was laid.
pub data Border { written: Segment, laid: Edge }

pub fn Border.chord(self) -> Segment {
  Segment { start: @laid[0].start, end: @laid[@laid.size - 1].end }
}

// How far it was laid from where it's written.
pub fn Border.drift(self) -> F64 {
  var feet = @written.distance_to(@laid[0].start)
  for piece in @laid { feet = max(feet, @written.distance_to(piece.end)) }
  feet
}

pub type RightOfWay {
  // The corner of the parcel that the borders are written from.
  pub readonly corner: Size,
  // These run clockwise, so the land outside is on their left: along the road's left side, across
  // its far end, back along its right side and across its start.
  pub readonly borders: List<Border>,
  // The greatest of the borders' drifts.
  pub readonly drift: F64,
  // It was taken to meet the parcel at some place where it isn't written to touch exactly.
  pub readonly nearly_meets_parcel: Bool,
}

pub fn RightOfWay.new(
  corner: Size,
  take borders: List<Border>,
  nearly_meets_parcel: Bool,
) -> RightOfWay {
  var drift = 0.0
  for border in borders { drift = max(drift, border.drift()) }
  RightOfWay { corner, borders, drift, nearly_meets_parcel }
}

// The land that her figures give it.
pub fn RightOfWay.written(self) -> Ring { polygon(@borders.map(each => each.written.start)) }

// The land that it was laid on.
pub fn RightOfWay.ground(self) -> Ring {
  var corners = List<Point>()
  for border in @borders {
    for piece in border.laid { corners.push(piece.start) }
  }

  polygon(corners)
}

// Its two sides and two ends, in the borders' order.
pub fn RightOfWay.edges(self) -> List<Edge> {
  (half, count) = (@borders.size / 2, @borders.size)
  [@edge(0, half - 1), @edge(half - 1, half), @edge(half, count - 1), @edge(count - 1, count)]
}

fn RightOfWay.edge(self, from: Size, to: Size) -> Edge {
  var edge = Edge()
  for border in @borders[from..to] { edge.extend(border.laid) }
  edge
}
