// Lays a road on the ground, either along the parcel's boundary or across the parcel.
import ./course { Course, Feet, shortest_written }
import ./frontage { Edge }
import ./geometry { Point, Segment, slack }
import ./outline { Outline }
import ./pinning
import ./refusal { Refusal, refusal }
import ./right_of_way { RightOfWay }

// A run of the parcel's courses, which may go on past the last to the first. `from` and `to` are
// measured along the run, and with no `to` the road goes to its end.
pub data Stretch { first: Size, last: Size, from: Feet = 0, to: Feet? = none } where from >= 0

pub fn along(parcel: Outline, stretch: Stretch) -> Edge fails Refusal {
  corners = parcel.ring.corners
  highest = max(stretch.first, stretch.last)
  if highest >= corners.size { fail refusal("The parcel has no course {highest + 1}.") }
  count = (stretch.last - stretch.first + corners.size) % corners.size + 1
  positions = List.filled_by(count, step => (stretch.first + step) % corners.size)
  run = positions.map(position => geometry.side(parcel.ring, position))
  written = positions.map(position => parcel.courses[position])

  length = run.sum(side => side.length())
  from = on_the_ground(stretch.from, written, run)
  to = if stretch.to is some(feet) { on_the_ground(feet, written, run) } else { length }
  if to > length + shortest_written {
    fail refusal("Those courses are only {length.to_fixed(2)} ft long.")
  }

  if from >= min(to, length) - shortest_written {
    fail refusal("The road has to start before it ends.")
  }

  var edge = Edge(), traveled = 0.0
  for side in run {
    (start, end) = (max(from - traveled, 0), min(to - traveled, side.length()))
    traveled += side.length()
    if end - start <= slack { continue }
    edge.push(side.part(start / side.length(), end / side.length()))
  }

  winding = geometry.winding(parcel.ring)
  if winding is :clockwise { edge.reversed().map(part => part.reversed()) } else { edge }
}

// How far along a run of sides a road starts or ends. The written courses say which side or corner
// that's on, wherever the compass rule has put it. Otherwise the road could go a little way around
// a corner, and give frontage to a lot that only touches it there.
fn on_the_ground(feet: Feet, written: [Course], run: [Segment]) -> F64 {
  var traveled: Feet = 0, start = 0.0
  for index, each in written {
    traveled += each.length()
    end = start + run[index].length()
    if feet == traveled { return end }
    if feet < traveled { return F64(feet).clamp(start, end) }
    start = end
  }

  F64(feet)
}

// The right-of-way around a centerline, with square ends. The centerline is tied to `corner`.
pub fn across(parcel: Outline, corner: Size, centerline: [Point], width: F64) -> RightOfWay
    fails Refusal {
  left = offset_left(centerline, width / 2)
  right = offset_left(centerline.reversed(), width / 2)
  pinning.fit(left + right, parcel, corner) else fail refusal("The road runs into itself.")
}

fn offset_left(path: [Point], distance: F64) -> List<Point> {
  too_sharp = refusal("The road bends too sharply for its width.")
  legs =
    List.filled_by(path.size - 1, index => Segment { start: path[index], end: path[index + 1] })
  var offset = List<Point>()
  for index, point in path {
    (before, after) = (legs[max(index - 1, 0)].left(), legs[min(index, legs.size - 1)].left())
    straightness = 1 + before.dot(after)
    if straightness < slack { fail too_sharp }
    corner = point + (before + after).scale(distance / straightness)
    if index > 0 and (corner - offset[index - 1]).dot(legs[index - 1].span()) <= 0 {
      fail too_sharp
    }

    offset.push(corner)
  }

  offset
}
