// Lays a road on the ground, either along the parcel's boundary or across the parcel.
import ./course { Course, Feet, shortest_written }
import ./geometry { Point, Ring, Segment, slack }
import ./outline { Adjustment, Outline }
import ./pinning
import ./refusal { Refusal, refusal }

// One edge of a road, from end to end. The land that fronts on it is to its left.
pub type Edge = List<Segment>

// A run of the parcel's courses, which may go on past the last to the first. `from` and `to` are
// measured along the run, and with no `to` the road goes to its end.
pub data Stretch { first: Size, last: Size, from: Feet = 0, to: Feet? = none } where from >= 0

pub fn along(parcel: Outline, stretch: Stretch) -> Edge fails Refusal {
  corners = parcel.ring.corners
  highest = max(stretch.first, stretch.last)
  if highest >= corners.size { fail refusal("The parcel has no course {highest + 1}.") }
  count = (stretch.last - stretch.first + corners.size) % corners.size + 1
  positions = List.filled_by(count, step => (stretch.first + step) % corners.size)
  run = positions.map(position => geometry.side(parcel.ring, position))
  written = positions.map(position => parcel.courses[position])

  length = run.sum(side => side.length())
  from = on_the_ground(stretch.from, written, run)
  to = if stretch.to is some(feet) { on_the_ground(feet, written, run) } else { length }
  if to > length + shortest_written {
    fail refusal("Those courses are only {length.to_fixed(2)} ft long.")
  }

  if from >= min(to, length) - shortest_written {
    fail refusal("The road has to start before it ends.")
  }

  var edge = Edge(), traveled = 0.0
  for side in run {
    (start, end) = (max(from - traveled, 0), min(to - traveled, side.length()))
    traveled += side.length()
    if end - start <= slack { continue }
    edge.push(side.part(start / side.length(), end / side.length()))
  }

  winding = geometry.winding(parcel.ring)
  if winding is :clockwise { edge.reversed().map(part => part.reversed()) } else { edge }
}

// How far along a run of sides a road starts or ends. The written courses say which side or corner
// that's on, wherever the compass rule has put it. Otherwise the road could go a little way around
// a corner, and give frontage to a lot that only touches it there.
fn on_the_ground(feet: Feet, written: [Course], run: [Segment]) -> F64 {
  var traveled: Feet = 0, start = 0.0
  for index, each in written {
    traveled += each.length()
    end = start + run[index].length()
    if feet == traveled { return end }
    if feet < traveled { return F64(feet).clamp(start, end) }
    start = end
  }

  F64(feet)
}

// One straight side or end of a right-of-way, where her figures put it and as it was laid.
pub data Border { written: Segment, laid: Edge }

pub fn Border.chord(self) -> Segment {
  Segment { start: @laid[0].start, end: @laid[@laid.size - 1].end }
}

// How far it was laid from where it's written.
pub fn Border.drift(self) -> F64 {
  var feet = @written.distance_to(@laid[0].start)
  for piece in @laid { feet = max(feet, @written.distance_to(piece.end)) }
  feet
}

// A crossing road's borders, which are written from this corner of the parcel. `drift` is the
// greatest of theirs.
pub type Footprint {
  pub readonly corner: Size,
  pub readonly borders: List<Border>,
  pub readonly drift: F64,
}

pub fn Footprint.new(corner: Size, take borders: List<Border>) -> Footprint {
  var drift = 0.0
  for border in borders { drift = max(drift, border.drift()) }
  Footprint { corner, borders, drift }
}

pub fn Footprint.written(self) -> Ring {
  geometry.polygon(@borders.map(each => each.written.start))
}

// Its edges are two sides and two ends.
pub data RightOfWay { ground: Ring, edges: List<Edge>, borders: List<Border>, used_margin: Bool }

// The right-of-way around a centerline, with square ends.
pub fn across(centerline: [Point], width: F64, parcel: [Adjustment] = []) -> RightOfWay
    fails Refusal {
  left = offset_left(centerline, width / 2)
  right = offset_left(centerline.reversed(), width / 2)

  // This ring runs clockwise, so the land outside it is on its left.
  fit = pinning.fit(left + right, parcel) else fail refusal("The road runs into itself.")
  (sides, count) = (fit.sides, centerline.size)
  edges: List<Edge> = [
    sides[..count - 1].flat_map(side => side),
    sides[count - 1],
    sides[count..2 * count - 1].flat_map(side => side),
    sides[2 * count - 1],
  ]
  written = geometry.sides(geometry.polygon(left + right))
  borders =
    List.filled_by(sides.size, index => Border { written: written[index], laid: sides[index] })
  RightOfWay { ground: fit.ring(), edges, borders, used_margin: fit.used_margin }
}

fn offset_left(path: [Point], distance: F64) -> List<Point> {
  too_sharp = refusal("The road bends too sharply for its width.")
  legs =
    List.filled_by(path.size - 1, index => Segment { start: path[index], end: path[index + 1] })
  var offset = List<Point>()
  for index, point in path {
    (before, after) = (legs[max(index - 1, 0)].left(), legs[min(index, legs.size - 1)].left())
    straightness = 1 + before.dot(after)
    if straightness < slack { fail too_sharp }
    corner = point + (before + after).scale(distance / straightness)
    if index > 0 and (corner - offset[index - 1]).dot(legs[index - 1].span()) <= 0 {
      fail too_sharp
    }

    offset.push(corner)
  }

  offset
}
