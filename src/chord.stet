// Finds where a dividing line ends.
import math { tau }
import ./geometry { Ring, heading, slack }
import ./line { Line, Meeting }
import ./sliver

// A line across a lot, from one end to the other. `line.through` is its middle, or just beside that
// if it was stopped short of a sliver.
pub data Chord { line: Line, start: Meeting, end: Meeting }

// The first move to the middle may tip the line past a corner, and then it needs a second. The last
// try only finds that it's there.
const tries = 3

// Moves a line's `through` along it to the middle of its ends. It's none if it doesn't cross the
// ring.
//
// The ends are found from the very line that's returned, and settling that again doesn't change it.
// Where a line only just reaches a corner, the last digit of a float decides which lots it makes.
pub fn settle(ring: Ring, drawn: Line) -> Chord? {
  var line = Line { ..drawn, radians: drawn.radians.floor_mod(tau) }
  for _ in 0..tries {
    (start, end) = try sliver.clear_stretch(ring, line)
    off_center = heading(line.radians).dot(start.point.mix(end.point, 0.5) - line.through)
    if off_center.abs() <= slack { return Chord { line, start, end } }
    line = Line { ..line, through: line.through + heading(line.radians).scale(off_center) }
  }

  none
}
