// Slides and pivots a dividing line. An amount is in feet for a slide and in radians for a pivot,
// and a positive one moves the line to its left.
import math { pi }
import ./course { Bearing }
import ./division { Cut, Division, Misfit }
import ./geometry { Point, heading, slack }
import ./line { Line }

pub type Motion = slide | pivot_on_start | pivot_on_end

pub fn Motion.pivot(self, cut: Cut) -> Point? {
  match self {
    :slide => none
    :pivot_on_start => cut.chord.start
    :pivot_on_end => cut.chord.end
  }
}

// A pivoted line is placed just inside its lot, so that it stays on the same side of its pivot.
const inset = 0.001

fn Motion.apply(self, cut: Cut, amount: F64) -> Line? {
  match self {
    :slide => cut.slid(amount)?.line
    :pivot_on_start => {
      radians = cut.line.radians - amount
      Line { through: cut.chord.start + heading(radians).scale(inset), radians }
    }
    :pivot_on_end => {
      radians = cut.line.radians + amount
      Line { through: cut.chord.end - heading(radians).scale(inset), radians }
    }
  }
}

// The division after one of its lines has moved. Lines that end on that one follow it.
pub fn Motion.move(self, divided: Division, line: Size, amount: F64) -> Division fails Misfit {
  before = divided.cuts[line]
  moved = divided.with_line(line, @apply(before, amount) else fail Misfit { line })

  // A line that swings out of its lot would otherwise come back in on the far side of its pivot,
  // or of a notch.
  if @pivot(before) is some(was)
      and @pivot(moved.cuts[line]) is some(now)
      and ((now - was).length() > inset or not moved.cuts[line].faces(before, amount)) {
    fail Misfit { line }
  }

  moved
}

// The amount that would put the line through a point.
fn Motion.amount_to(self, cut: Cut, point: Point) -> F64 {
  pivot = @pivot(cut) else return cut.left().dot(point - cut.line.through)
  outward = (cut.line.through - pivot).dot(point - pivot) / (cut.line.through - pivot).length()
  cut.left().dot(point - pivot).atan2(outward)
}

// A line ends at any corner that's within `slack` of it. This is twice that, so that a float's last
// digit can't make such a corner count as the next one.
const already_reached = 2 * slack

// Moves a line to its left or right until it ends at the next of these corners.
pub fn Motion.move_to_corner(
  self,
  divided: Division,
  line: Size,
  is_leftward: Bool,
  corners: [Point],
) -> Division? {
  cut = divided.cuts[line]
  ahead = corners.filter(corner => {
    offset = cut.left().dot(corner - cut.line.through)
    offset.abs() > already_reached and (offset > 0) == is_leftward
  })

  for corner in ahead.sorted_by(each => @amount_to(cut, each).abs()) {
    moved = @move(divided, line, @amount_to(cut, corner)) catch _ { continue }
    if moved.cuts[line].chord.is_touching(corner) { return moved }
  }

  none
}

// A line that was stopped short of a sliver ends at a place that's a hair to one side of it. For
// each such end, this gives the division with the line moved right through that place.
pub fn Motion.onto_own_ends(self, divided: Division, line: Size) -> List<Division> {
  chord = divided.cuts[line].chord
  ends = [chord.start, chord.end]
  [true, false].filter_map(is_leftward => @move_to_corner(divided, line, is_leftward, ends))
}

// Turns a line to a bearing or to its reverse, about its pivot or else its middle.
pub fn Motion.turn_to(self, divided: Division, line: Size, bearing: Bearing) -> Division
    fails Misfit {
  cut = divided.cuts[line]
  clockwise = (bearing.radians() - cut.line.radians + pi / 2).floor_mod(pi) - pi / 2
  if self is :slide {
    return divided.with_line(line, Line { ..cut.line, radians: cut.line.radians + clockwise })
  }

  // From a pivot, only one of the two directions may lead into the lot.
  amount = if self is :pivot_on_start { -clockwise } else { clockwise }
  @move(divided, line, amount) catch _ { @move(divided, line, amount - pi.copysign(amount)) }
}
