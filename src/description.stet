// Writes the new boundary descriptions.
import printf { replace_control_chars }
import ./area
import ./course { Bearing, Course, Curve, Distance, Feet, hundredths }
import ./division { Lot, Source, letter }
import ./geometry { Point, Segment, azimuth }
import ./minimums { Minimums }
import ./outline { Closure, Tolerance }
import ./pinning { margin }
import ./plan { Plan }
import ./plat { Layout }
import ./schedule { Row }

const adjustment_note = "It was adjusted by the compass rule before the lots were measured."

// The parent's description as it was entered, and then one for each lot.
pub fn lines(entered: Plan, layout: Layout) -> List<Text> {
  // A gap is never closed silently.
  claim if layout.parcel.closure.gap > 0 { result.has(adjustment_note) }

  // Nor is a road's near miss.
  claim every each in layout.features {
    if each.nearly_meets_parcel() { result.has(margin_note(each.name)) }
  }

  claim every position, each in layout.features {
    every other in layout.nearly_met(position) { result.has(junction_note(each.name, other)) }
  }

  var text = parent_lines(entered, layout)
  for index, lot in layout.division.lots {
    text.append(["", "LOT {index + 1}"])
    text.append(boundary_lines(lot, layout.parcel.ring.corners[0], entered.tolerance))
    text.append(figure_lines(layout.schedule.rows[index], entered.minimums))
  }

  text
}

fn parent_lines(entered: Plan, layout: Layout) -> List<Text> {
  claim if layout.parcel.closure.gap > 0 { result.has(adjustment_note) }
  claim every each in layout.features {
    if each.nearly_meets_parcel() { result.has(margin_note(each.name)) }
  }

  claim every position, each in layout.features {
    every other in layout.nearly_met(position) { result.has(junction_note(each.name, other)) }
  }

  var text: List<Text> = ["PARENT PARCEL", "Beginning at its first corner;"]
  for index, each in entered.courses {
    text.push("{thence(each.bearing, each.distance, each.curve)} (course {index + 1});")
  }

  text.push(
    "containing {area_text(layout.schedule.parent_area)}, which is the sum of the lots below."
  )
  text.push("The closure tolerance is 1 in {entered.tolerance.with_commas()}.")
  text.append(closure_lines("The outline", layout.parcel.closure))
  for done, each in layout.features {
    invariant every earlier in layout.features[..done] {
      if earlier.nearly_meets_parcel() { text.has(margin_note(earlier.name)) }
    }

    invariant every position, earlier in layout.features[..done] {
      every other in layout.nearly_met(position) { text.has(junction_note(earlier.name, other)) }
    }

    if each.site is :wetland(wetland) {
      text.append(
        closure_lines("The outline of {replace_control_chars(each.name)}", wetland.closure)
      )
    }

    if each.nearly_meets_parcel() { text.push(margin_note(each.name)) }
    for other in layout.nearly_met(done) { text.push(junction_note(each.name, other)) }
  }

  text.push(
    if entered.minimums is some(least) {
      "A lot needs {least.usable.with_commas()} usable square feet and {feet_text(least.frontage)} on one road."
    } else {
      "No minimums were supplied, so the lots haven't been checked."
    }
  )
  text
}

fn margin_note(road_name: Str) -> Text {
  "The edge of {replace_control_chars(road_name)} was taken to meet the parcel, being within {margin} ft."
}

fn junction_note(first: Str, second: Str) -> Text {
  "{replace_control_chars(first)} and {replace_control_chars(second)} were taken to meet, being within {margin} ft."
}

fn closure_lines(subject: Str, closure: Closure) -> List<Text> {
  var text: List<Text> = ["{subject} {closure}."]
  if closure.gap > 0 { text.push(adjustment_note) }

  text
}

// A lot is described from its corner that's nearest to the parent's first.
fn boundary_lines(lot: Lot, parent_start: Point, tolerance: Tolerance) -> List<Text> {
  first = lot.ring.corners.find_min_by(corner => (corner - parent_start).length())
    else panic("a lot has corners")
  tie = lot.ring.corners[first] - parent_start
  var text: List<Text> = if rounded(Bearing.nearest(azimuth(tie)), tie.length()) is some(course) {
    [
      "Commencing at the first corner of the parent parcel;",
      "{thence(course.bearing, course.distance)} to the point of beginning;",
    ]
  } else {
    ["Beginning at the first corner of the parent parcel;"]
  }

  var chords = List<Course>(), perimeter: Feet = 0
  for step in 0..lot.sides.size {
    index = (first + step) % lot.sides.size
    (side, ground) = (lot.sides[index], geometry.side(lot.ring, index))
    (length, span) = (hundredths(ground.length()), ground.span())
    if length == 0 { continue }
    bearing = if ground.is_curved() { Bearing.nearest(azimuth(span)) } else { side.bearing }
    call = thence(bearing, hundredths(span.length()), curve_of(ground))
    text.push("{call} along {source_name(side.source)};")
    if rounded(bearing, span.length()) is some(chord) { chords.push(chord) }
    perimeter += length
  }

  // Rounding leaves a gap of its own, which can be too much for a small lot.
  closure = Closure { ..outline.measure_closure(chords), perimeter }
  text.push("to the point of beginning. As written, this {closure}.")
  if not closure.is_within(tolerance) {
    text.push("WARNING: That gap comes from rounding, and is outside the tolerance.")
  }

  text
}

fn curve_of(side: Segment) -> Curve? {
  arc = try side.arc
  Curve {
    turn: if arc.sweep > 0 { :left } else { :right },
    radius: hundredths(arc.radius),
    arc: hundredths(side.length()),
  }
}

// It's none for a length that rounds to nothing.
fn rounded(bearing: Bearing, length: F64) -> Course? {
  feet = hundredths(length)
  if feet == 0 { return none }
  Course {
    bearing,
    distance: Distance.of(feet) else panic("a parcel is no wider than the longest course"),
  }
}

fn figure_lines(row: Row, required: Minimums?) -> List<Text> {
  // No line says that a lot passes unless it was checked and it does. That a road's name can't
  // break one line into two is only tested.
  claim every line in result {
    if line.starts_with("PASSES") { required is some(least) and least.are_met_by(row) }
  }

  claim if required is some(least) {
    result.last()
      == "{if least.are_met_by(row) { "PASSES" } else { "FAILS" }}: It {least.verdict(row)}."
  }

  var text: List<Text> = [
    "Area: {area_text(row.area)}, of which {row.usable.with_commas()} are usable.",
  ]
  for each in row.frontages {
    text.push("Frontage: {feet_text(each.feet)} on {replace_control_chars(each.road)}.")
  }

  if row.frontages.is_empty() { text.push("Frontage: none.") }
  if required is some(least) {
    text.push("{if least.are_met_by(row) { "PASSES" } else { "FAILS" }}: It {least.verdict(row)}.")
  }

  text
}

fn source_name(source: Source) -> Text {
  match source {
    :course(index) => "the parent's course {index + 1}"
    :line(index) => "dividing line {letter(index)}"
  }
}

fn thence(bearing: Bearing, distance: Feet, curve: Curve? = none) -> Text {
  chord = "{bearing} {feet_text(distance)}"
  Curve { turn, radius, arc } = curve else return "  thence {chord}"
  "  thence along a curve to the {turn.name} having a radius of {feet_text(radius)}, an arc length of {feet_text(arc)}, and a chord of {chord}"
}

fn feet_text(feet: Feet) -> Text { "{feet.text().with_commas()} feet" }

fn area_text(square_feet: Size) -> Text {
  "{square_feet.with_commas()} square feet ({area.in_acres(square_feet)})"
}
