// What the analyst can do on the Lots page.
part of app

// How far an arrow key moves a line, in feet or in seconds of arc. `corner` has no fixed size.
pub table Step | feet: F64 | seconds: F64 | slide_title: Str     | pivot_title: Str {
  finest       | 0.01      | 1            | "0.01 ft"            | "1\""
  fine         | 0.1       | 15           | "0.1 ft"             | "15\""
  medium       | 1         | 600          | "1 ft"               | "10'"
  coarse       | 10        | 3600         | "10 ft"              | "1°"
  coarsest     | 100       | 36_000       | "100 ft"             | "10°"
  corner       | 0         | 0            | "to the next corner" | "to the next corner"
}

// Selects a lot, and a line beside it.
pub fn App.select_lot(edit self, lot: Size) {
  :laid_out(layout) = @plat.value else return
  @selected_lot = lot % layout.division.lots.size
  chosen = layout.division.lots[@selected_lot]
  if chosen.is_beside(@selected_line) { return }
  for side in chosen.sides {
    if side.source is :line(line) { @selected_line = line }
  }
}

// Selects a line, and a lot beside it.
pub fn App.select_line(edit self, line: Size) {
  :laid_out(layout) = @plat.value else return
  lots = layout.division.lots
  @selected_line = line % max(layout.division.cuts.size, 1)
  if @selected_lot < lots.size and lots[@selected_lot].is_beside(@selected_line) { return }
  @selected_lot = lots.find_where(lot => lot.is_beside(@selected_line)) else 0
}

// Divides the selected lot, square to the middle of its longest stretch of road, or else of its
// longest side. On a curve that's along the radius. If it would cut off only a sliver, it tries the
// next longest.
pub fn App.add_line(edit self) {
  layout = @plat.layout()
  ring = layout.division.lots[@selected_lot].ring
  rights_of_way = feature.rights_of_way(layout.features)
  roads = layout.features.map(each => each.edges().flatten())
  var pieces = List<Segment>()
  for position, road in roads {
    covered = junction.covered(position, layout.junctions)
    pieces.append(frontage.stretches(ring, road, rights_of_way, covered))
  }

  along_roads = frontage.rejoined(pieces, roads.flatten())
  var divided = copy layout.division
  for base in longest_first(along_roads) + longest_first(geometry.sides(ring)) {
    divided.cut(@selected_lot, division.square_to(base)) catch _ { continue }
    @selected_line = divided.cuts.size - 1
    return @revise(draft => draft.lines = divided.lines())
  }

  fail refusal("Lot {@selected_lot + 1} is too small to divide.")
}

fn longest_first(segments: [Segment]) -> List<Segment> {
  segments.sorted_by(segment => -segment.length())
}

// Removes the selected line, or the one that no longer fits.
pub fn App.remove_line(edit self) {
  if @plat.value is :snagged(_, :line(stray)) {
    return @revise(draft => _ = draft.lines.remove(stray))
  }

  line = @selected_line
  if @divided().dependent_on(line) is some(later) {
    fail refusal("Line {letter(later)} ends on line {letter(line)}, so remove it first.")
  }

  @revise(draft => _ = draft.lines.remove(line))
}

pub fn App.change_step(edit self, change: Int) {
  @step = Step.all.get(Int(@step) + change) else @step
}

pub fn App.next_motion(edit self) { @motion = Motion.all[(Int(@motion) + 1) % Motion.all.size] }

// Moves the selected line by a step, to whichever of its sides `direction` points to.
pub fn App.nudge_line(edit self, direction: Point) {
  divided = @divided()
  line = @selected_line
  leftward = divided.cuts[line].left().dot(direction)
  if leftward.abs() < 0.01 {
    fail refusal("Line {letter(line)} runs that way. Use the other two arrows.")
  }

  moved = if @step is :corner {
    corners = divided.lots.flat_map(lot => lot.ring.corners) + @road_ends()
    @motion.move_to_corner(divided, line, leftward > 0, corners)
      else fail refusal("Line {letter(line)} can't reach another corner that way.")
  } else {
    amount = if @motion is :slide { @step.feet } else { (@step.seconds / 3600).to_radians() }
    @motion.move(divided, line, amount.copysign(leftward)) catch misfit {
      fail blocked(line, misfit)
    }
  }

  // A run of steps with one line is undone all at once.
  (is_continued, past_size) = (@nudged_line == line, @past.size)
  @revise(draft => draft.lines = moved.lines())
  if is_continued { @past.truncate(past_size) }
  @nudged_line = line
}

fn App.road_ends(self) -> List<Point> {
  var ends = List<Point>()
  for edge in @plat.layout().features.flat_map(each => each.edges()) {
    ends.extend([edge[0].start, edge[edge.size - 1].end])
  }

  ends
}

pub fn App.ask_minimums(edit self) { @form = form.minimums(@plan.minimums) }

pub fn App.ask_bearing(edit self) {
  _ = @divided()
  @form = form.bearing(letter(@selected_line))
}

fn App.turn_line(edit self, bearing: Bearing) {
  divided = @divided()
  moved = @motion.turn_to(divided, @selected_line, bearing) catch misfit {
    fail blocked(@selected_line, misfit)
  }

  @revise(draft => draft.lines = moved.lines())
}

pub fn App.ask_target(edit self) {
  _ = @divided()
  @form = form.target(letter(@selected_line), @motion is :slide, @selected_lot)
}

spec fn App.shows_target(self, wanted: Target) -> Bool {
  @plat.value is :laid_out(layout) and target.is_met(wanted, layout.schedule)
}

fn App.stop_line_at(edit self, wanted: Target) {
  claim if succeeds { @shows_target(wanted) }
  claim identical(@plan.value, Plan { ..old @plan.value, lines: @plan.lines })
  claim if fails { identical(self, old self) }

  layout = @plat.layout()
  lines = target.stop_at(layout, @selected_line, @motion, wanted) catch missed {
    fail refusal(
      "The line can't stop at that area, and hasn't moved. The nearest found is {missed.nearest.with_commas()} sq ft."
    )
  }

  @revise(draft => draft.lines = lines)
  proof plat.redividing_is_replanning(old @plan.value, @plan.value)
}

fn blocked(line: Size, misfit: Misfit) -> Refusal {
  if misfit.line == line { return refusal("Line {letter(line)} would leave its lot.") }
  refusal("Line {letter(misfit.line)} is in the way.")
}

// The division, for an action that needs a selected line.
fn App.divided(self) -> read Division {
  layout = @plat.layout()
  if layout.division.cuts.is_empty() {
    fail refusal("There's no dividing line yet. Press n to add one.")
  }

  layout.division
}
