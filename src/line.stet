// A dividing line, and where it meets the sides of a lot.
import ./geometry { Point, Ring, Segment, heading, slack }

// A dividing line runs both ways from `through` until it meets the sides of the lot that's there.
pub data Line { through: Point, radians: F64 }
  where through.x.is_finite() and through.y.is_finite() and radians.is_finite(),
    "a line's numbers have to be finite"

// A place where a line meets a ring. It's `fraction` of the way along the side with this position,
// and `along` feet from the line's `through`.
pub data Meeting { point: Point, side: Size, fraction: F64, along: F64 }

pub fn Meeting.is_corner(self) -> Bool { @fraction == 0 }

fn Meeting.new(ring: Ring, side: Size, fraction: F64, line: Line) -> Meeting {
  point = geometry.side(ring, side).at(fraction)
  Meeting { point, side, fraction, along: heading(line.radians).dot(point - line.through) }
}

// A line may pass through a ring several times. This finds the stretch nearest to its `through`.
pub fn nearest_stretch(ring: Ring, line: Line) -> (Meeting, Meeting)? {
  found = meetings(ring, line)
  var stretches = List<(Meeting, Meeting)>()
  for index in 1..found.size { stretches.push((found[index - 1], found[index])) }
  stretches.sort_by(((start, end)) => max(start.along, -end.along))
  (start, end) = try stretches.first_where(((from, to)) => is_across(ring, line, from, to))
  (start, end)
}

fn meetings(ring: Ring, line: Line) -> List<Meeting> {
  direction = heading(line.radians)
  offsets = ring.corners.map(corner => direction.cross(corner - line.through))
  var found = List<Meeting>()
  for side in 0..ring.corners.size {
    (here, next) = (offsets[side], offsets[(side + 1) % ring.corners.size])
    if here.abs() <= slack {
      found.push(Meeting(ring, side, 0, line))
    } else if next.abs() > slack and (here < 0) != (next < 0) and not ring.arcs.has(side) {
      found.push(Meeting(ring, side, here / (here - next), line))
    }
  }

  for side, _ in ring.arcs {
    fractions = geometry.side(ring, side)
      .passes(direction.perpendicular(), point => direction.cross(point - line.through))
    for fraction in fractions { found.push(Meeting(ring, side, fraction, line)) }
  }

  found.sorted_by(meeting => meeting.along)
}

// Whether the stretch between two meetings is inside the ring, and not outside it or along a side.
fn is_across(ring: Ring, line: Line, start: Meeting, end: Meeting) -> Bool {
  middle = Segment { start: start.point, end: end.point }.at(0.5)
  is_side = [(start, end), (end, start)].any(((from, to)) => {
    from.is_corner()
      and to.is_corner()
      and to.side == (from.side + 1) % ring.corners.size
      and geometry.side(ring, from.side).is_touching(middle)
  })

  // Corners may be a hair off the line, and halfway between them may be one that the line misses.
  on_line = line.through + heading(line.radians).scale((start.along + end.along) / 2)
  not is_side and geometry.contains(ring, on_line)
}
