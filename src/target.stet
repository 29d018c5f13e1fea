// Moves a dividing line until a lot beside it has a given area.
import math { pi }
import ./division { Division }
import ./geometry
import ./line { Line }
import ./motion { Motion }
import ./plat { Layout }
import ./schedule { Schedule }

pub data Target { lot: Size, area: Size, is_usable: Bool }

// The line can't reach the target. This is the area nearest to it that the search came across.
pub data OutOfReach { nearest: Size }

// A line crosses the whole parcel, or swings half a turn, in this many strides.
const strides = 48

// Enough to narrow a stride down to the last digit of a float.
const halvings = 52

pub spec fn is_met(target: Target, schedule: Schedule) -> Bool {
  target.lot < schedule.rows.size
    and target.area
      == if target.is_usable {
        schedule.rows[target.lot].usable
      } else {
        schedule.rows[target.lot].area
      }
}

// Returns all of the lines, with this one moved. The search only proposes them, and they're
// accepted if the schedule that's made from them has the target.
pub fn stop_at(layout: Layout, line: Size, motion: Motion, target: Target) -> List<Line>
    fails OutOfReach {
  claim if succeeds {
    layout.redivided(result) returns tried and is_met(target, tried.schedule)
  }

  var nearest = reported(layout, target)
  search = Search { layout, line, motion, target }
  for proposed in search.proposals() {
    lines = proposed.lines()
    candidate = layout.redivided(lines) catch _ { continue }
    area = reported(candidate, target)
    if area == target.area { return lines }
    if (area - target.area).abs() < (nearest - target.area).abs() { nearest = area }
  }

  fail OutOfReach { nearest }
}

fn reported(layout: Layout, target: Target) -> Size {
  row = layout.schedule.rows[target.lot]
  if target.is_usable { row.usable } else { row.area }
}

data Search { layout: read Layout, line: Size, motion: Motion, target: Target }

// How much more the lot has than the target.
fn Search.excess(self, divided: Division) -> F64 {
  lot = divided.lots[@target.lot]
  unusable = if @target.is_usable { schedule.unusable_area(lot, @layout.features) } else { 0.0 }
  lot.area() - unusable - F64(@target.area)
}

fn Search.is_over(self, divided: Division) -> Bool { @excess(divided) > 0 }

// Positions on each side of every place where the lot's area passes the target or the line has to
// stop. An area can jump, where the line's end comes to an inward corner, so passing the target
// isn't always meeting it.
fn Search.proposals(self) -> List<Division> {
  start = @layout.division
  (low, high) = geometry.bounds(@layout.parcel.ring)
  stride = (if @motion is :slide { (high - low).length() } else { pi }) / strides

  // Moving the line toward the lot shrinks it, so the way that ought to work is tried first.
  is_leftward = start.is_left_of(@target.lot, @line) == @is_over(start)
  first = if is_leftward { stride } else { -stride }

  // Where the line is now comes last, since a lot that only rounds to the target may not keep it.
  @travel(first) + @travel(-first) + [start]
}

fn Search.travel(self, stride: F64) -> List<Division> {
  var found = List<Division>(), here = copy @layout.division

  // On an inward corner, it may swing nearly a whole turn before it has to stop.
  for _ in 0..=2 * strides {
    next = @step(here, stride)
    if next is none or @is_over(next else here) != @is_over(here) {
      found.append(@narrow(here, stride))
    }

    here = next else break
  }

  found
}

// The line moves from where it last was, so that it keeps to the same part of a winding lot.
fn Search.step(self, from: Division, amount: F64) -> Division? {
  moved = @motion.move(from, @line, amount) catch _ { return none }
  moved
}

// The last position before something changes within a stride, and the first after it.
fn Search.narrow(self, from: Division, stride: F64) -> List<Division> {
  was_over = @is_over(from)
  var before = copy from, after: Division? = none, amount = stride
  for _ in 0..halvings {
    amount /= 2
    next = @step(before, amount) else continue
    if @is_over(next) == was_over { before = next } else { after = next }
  }

  found: List<Division> = if after is some(past) { [before, past] } else { [before] }

  // Both may round to the target, though one has a long thin strip of land besides.
  nearest_first = found.sorted_by(each => @excess(each).abs())

  // Near a corner, halving may end on a line that misses it by a hair, and only stops there to
  // leave no sliver. Its area may round to the target, though its bearing and its far end are
  // a little off. So the line that's exactly through the corner is proposed first.
  nearest_first.flat_map(each => @motion.onto_own_ends(each, @line) + [each])
}
