// Divides a parcel into lots. The lines are drawn in order, and each one cuts a single lot in two,
// from one of its sides to another. So a lot is always one piece, and the lots cover the parcel.
import math { pi }
import ./chord { Chord }
import ./course { Bearing }
import ./geometry { Point, Ring, Segment, azimuth, heading, polygon, slack }
import ./line { Line, Meeting }
import ./outline { Outline }

// What a lot's side is a part of, by its position among the parcel's courses or the lines.
pub type Source = course(Size) | line(Size)

// A side keeps its source's bearing, so that neighbors describe a shared line in the same way. For
// a curve that's the bearing of the whole course's chord.
pub data Side { bearing: Bearing, source: Source }

// Side n starts at corner n, and they run the same way around as the parcel's.
pub data Lot { ring: Ring, sides: List<Side> }

pub fn Lot.area(self) -> F64 { geometry.signed_area(@ring).abs() }

pub fn Lot.is_beside(self, line: Size) -> Bool { @sides.any(side => side.source == :line(line)) }

// The line that's square to the middle of a segment. Its left is its west or north side.
pub fn square_to(base: Segment) -> Line {
  radians = (azimuth(base.left()) + pi / 4).floor_mod(pi) - pi / 4
  Line { through: base.at(0.5), radians }
}

// Lines are called A to Z, then AA, AB and so on.
pub fn letter(line: Size) -> Text {
  last = "{Char(u8(line % 26) + 'A')}"
  if line < 26 { last } else { letter(line / 26 - 1) + last }
}

// A line as it fell. `line.through` is the middle of `chord`, or just beside it if the line was
// stopped short of a sliver.
pub data Cut {
  line: Line,
  chord: Segment,
  // The lot that it divided: its position, and what it was before.
  lot: Size,
  whole: Lot,
  // The two parts, before any later line divided those.
  left_land: Ring,
  right_land: Ring,
}

pub fn Cut.left(self) -> Point { heading(@line.radians - pi / 2) }

// Whether two cuts along the same straight line have more than an end in common.
fn Cut.overlaps(self, other: Cut) -> Bool {
  direction = heading(@line.radians)
  direction.dot(@chord.end - other.chord.start) > slack
    and direction.dot(other.chord.end - @chord.start) > slack
}

// Whether a line that has moved to its left, or to its right by a negative amount, faces its old
// position across the land between them. It doesn't if it has jumped over a notch in the lot.
pub fn Cut.faces(self, before: Cut, amount: F64) -> Bool {
  (on_left, on_right) = if amount > 0 { (self, before) } else { (before, self) }
  geometry.reaches(on_right.left_land, on_left.chord.at(0.5))
    and geometry.reaches(on_left.right_land, on_right.chord.at(0.5))
}

// Slides a line to its left. It's none if the line would leave its lot on the way.
pub fn Cut.slid(self, feet: F64) -> Cut? {
  var alone = undivided(@whole)
  alone.cut(0, Line { ..@line, through: @line.through + @left().scale(feet) }) catch _ {
    return none
  }

  moved = Cut { ..alone.cuts[0], lot: @lot }
  if moved.faces(self, feet) or feet.abs() <= slack { return moved }

  // It has landed in another arm of a winding lot, which shorter steps won't do.
  halfway = try @slid(feet / 2)
  halfway.slid(feet / 2)
}

// This line doesn't cross a lot.
pub data Misfit { line: Size }

pub type Division { parcel: Lot, pub readonly lots: List<Lot>, pub readonly cuts: List<Cut> = [] }

pub fn Division.new(parcel: Outline, lines: [Line]) -> Division fails Misfit {
  sides = List.filled_by(parcel.ring.corners.size, index => Side {
    bearing: Bearing.nearest(azimuth(geometry.side(parcel.ring, index).span())),
    source: :course(index),
  })

  from_lines(Lot { ring: parcel.ring, sides }, lines)
}

fn undivided(parcel: Lot) -> Division { Division { parcel, lots: [parcel] } }

fn from_lines(parcel: Lot, lines: [Line]) -> Division {
  var division = undivided(parcel)
  for index, line in lines {
    lot = division.lots.find_where(each => geometry.contains(each.ring, line.through))
    division.cut(lot else fail Misfit { line: index }, line)
  }

  division
}

pub fn Division.lines(self) -> List<Line> { @cuts.map(cut => cut.line) }

// Whether a lot that's beside a line is on its left.
pub fn Division.is_left_of(self, lot: Size, line: Size) -> Bool {
  forward = Side { bearing: Bearing.nearest(@cuts[line].line.radians), source: :line(line) }
  @lots[lot].sides.has(forward) == (geometry.winding(@parcel.ring) is :counterclockwise)
}

// The same division with one line changed. Each line still divides the lot that it did. The others
// may grow or shrink, but each keeps some of its length, and so can't jump to another arm.
pub fn Division.with_line(self, changed: Size, line: Line) -> Division fails Misfit {
  var redrawn = undivided(@parcel)
  for index, cut in @cuts {
    redrawn.cut(cut.lot, if index == changed { line } else { cut.line })
    if index != changed and not cut.overlaps(redrawn.cuts[index]) { fail Misfit { line: index } }
  }

  redrawn
}

// A line that's drawn again may shift by `slack` at each end, and by more where it meets a side at
// a slant. Ten is a round figure that allows for that, and is still far too little to write.
const same_length = 10 * slack

// A later line that ends on this one, and so would change if this one were removed.
pub fn Division.dependent_on(self, line: Size) -> Size? {
  var others = @lines()
  _ = others.remove(line)
  rest = from_lines(@parcel, others) catch misfit { return misfit.line + 1 }
  for later in line + 1..@cuts.size {
    if not rest.cuts[later - 1].chord.length().is_near(@cuts[later].chord.length(), same_length) {
      return later
    }
  }

  none
}

// Adds a line. The land on its left keeps the lot's position, and the rest becomes the last lot.
pub fn Division.cut(edit self, lot: Size, drawn: Line) fails Misfit {
  claim if fails { identical(self, old self) }

  misfit = Misfit { line: @cuts.size }
  whole = @lots[lot]
  Chord { line, start, end } = chord.settle(whole.ring, drawn) else fail misfit
  forward = Side { bearing: Bearing.nearest(line.radians), source: :line(@cuts.size) }
  first = piece(whole, start, end, Side { ..forward, bearing: forward.bearing.reversed() })
  second = piece(whole, end, start, forward)

  winding = geometry.winding(whole.ring)
  if [first, second].any(part => geometry.signed_area(part.ring) * winding.sign < 1) { fail misfit }
  (left, right) = if winding is :clockwise { (first, second) } else { (second, first) }
  @cuts.push(Cut {
    line,
    chord: Segment { start: start.point, end: end.point },
    lot,
    whole,
    left_land: left.ring,
    right_land: right.ring,
  })

  @lots[lot] = left
  @lots.push(right)
}

// The part of a lot that's found by following its sides from `start` to `end`, and then `closing`.
fn piece(whole: Lot, start: Meeting, end: Meeting, closing: Side) -> Lot {
  count = whole.ring.corners.size

  // Both may be on one curve, and then one of the two parts goes all the way around.
  is_around = end.side == start.side and end.fraction < start.fraction
  reached = if is_around { count } else { (end.side - start.side + count) % count }
  passed = reached - (if end.is_corner() { 1 } else { 0 })
  var part = Lot { ring: polygon([start.point]), sides: [whole.sides[start.side]] }
  for step in 1..=passed {
    index = (start.side + step) % count
    part.ring.corners.push(whole.ring.corners[index])
    part.sides.push(whole.sides[index])
  }

  for index, arc in whole.ring.arcs {
    for step in (index - start.side + count) % count..=passed by count {
      from = if step == 0 { start.fraction } else { 0.0 }
      to = if step == reached { end.fraction } else { 1.0 }
      part.ring.arcs[step] = arc.scaled(to - from)
    }
  }

  part.ring.corners.push(end.point)
  part.sides.push(closing)
  part
}
