// Lays a road on the ground, either along the parcel's boundary or across the parcel.
import ./course { Feet }
import ./geometry { Point, Segment, slack }
import ./refusal { Refusal, refusal }

// One edge of a road. The land that fronts on it is to the left of each segment.
pub type Edge = List<Segment>

// A run of the parcel's courses, which may go on past the last to the first. `from` and `to` are
// measured along the run, and with no `to` the road goes to its end.
pub data Stretch { first: Size, last: Size, from: Feet = 0, to: Feet? = none } where from >= 0

pub fn along(parcel: [Point], stretch: Stretch) -> Edge fails Refusal {
  highest = max(stretch.first, stretch.last)
  if highest >= parcel.size { fail refusal("The parcel has no course {highest + 1}.") }
  count = (stretch.last - stretch.first + parcel.size) % parcel.size + 1
  run = List.filled_by(count, step => geometry.side(parcel, (stretch.first + step) % parcel.size))

  length = run.sum(side => side.length())
  (from, to) = (F64(stretch.from), if stretch.to is some(feet) { F64(feet) } else { length })
  if to > length + 0.005 {
    fail refusal("Those courses are only {length.to_fixed(2)} ft long.")
  }

  if from >= min(to, length) - 0.005 { fail refusal("The road has to start before it ends.") }

  is_clockwise = geometry.signed_area(parcel) < 0
  var edge = Edge(), traveled = 0.0
  for side in run {
    (start, end) = (max(from - traveled, 0), min(to - traveled, side.length()))
    traveled += side.length()
    if end - start <= slack { continue }
    part = Segment { start: side.at(start / side.length()), end: side.at(end / side.length()) }
    edge.push(if is_clockwise { part.reversed() } else { part })
  }

  edge
}

// The right-of-way around a centerline, with square ends, and its edges: two sides and two ends.
pub fn across(centerline: [Point], width: F64) -> (List<Point>, List<Edge>) fails Refusal {
  left = offset_left(centerline, width / 2)
  right = offset_left(centerline.reversed(), width / 2)
  ground = left + right
  if geometry.self_crossing(ground) is not none { fail refusal("The road runs into itself.") }

  // This ring runs clockwise, so the land outside it is on its left.
  sides = geometry.sides(ground)
  count = centerline.size
  edges: List<Edge> = [
    copy sides[..count - 1],
    [sides[count - 1]],
    copy sides[count..2 * count - 1],
    [sides[2 * count - 1]],
  ]
  (ground, edges)
}

fn offset_left(path: [Point], distance: F64) -> List<Point> {
  too_sharp = refusal("The road bends too sharply for its width.")
  legs = List.filled_by(path.size - 1, index => geometry.side(path, index))
  var offset = List<Point>()
  for index, point in path {
    (before, after) = (legs[max(index - 1, 0)].left(), legs[min(index, legs.size - 1)].left())
    straightness = 1 + before.dot(after)
    if straightness < slack { fail too_sharp }
    corner = point + (before + after).scale(distance / straightness)
    if index > 0 and (corner - offset[index - 1]).dot(legs[index - 1].span()) <= 0 {
      fail too_sharp
    }

    offset.push(corner)
  }

  offset
}
