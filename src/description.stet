// Writes the new boundary descriptions.
import printf { replace_control_chars }
import ./area
import ./course { Bearing, Course, Distance, Feet }
import ./division { Lot, Source, letter }
import ./geometry { Point, azimuth }
import ./minimums { Minimums }
import ./outline { Closure, Tolerance }
import ./pinning { margin }
import ./plan { Plan }
import ./plat { Layout }
import ./schedule { Row }

const adjustment_note = "It was adjusted by the compass rule before the lots were measured."

// The parent's description as it was entered, and then one for each lot.
pub fn lines(entered: Plan, layout: Layout) -> List<Text> {
  // A gap is never closed silently.
  claim if layout.parcel.closure.gap > 0 { result.has(adjustment_note) }

  // Nor is a road's near miss.
  claim every each in layout.features {
    if each.used_margin { result.has(margin_note(each.name)) }
  }

  var text = parent_lines(entered, layout)
  for index, lot in layout.division.lots {
    text.append(["", "LOT {index + 1}"])
    text.append(boundary_lines(lot, layout.parcel.ring.corners[0], entered.tolerance))
    text.append(figure_lines(layout.schedule.rows[index], entered.minimums))
  }

  text
}

fn parent_lines(entered: Plan, layout: Layout) -> List<Text> {
  var text: List<Text> = ["PARENT PARCEL", "Beginning at its first corner;"]
  for index, each in entered.courses { text.push("{thence(each)} (course {index + 1});") }
  text.push(
    "containing {area_text(layout.schedule.parent_area)}, which is the sum of the lots below."
  )
  text.push("The closure tolerance is 1 in {entered.tolerance.with_commas()}.")
  text.append(closure_lines("The outline", layout.parcel.closure))
  for each in layout.features {
    if each.closure is some(closure) {
      text.append(closure_lines("The outline of {replace_control_chars(each.name)}", closure))
    }

    if each.used_margin { text.push(margin_note(each.name)) }
  }

  text.push(
    if entered.minimums is some(least) {
      "A lot needs {least.usable.with_commas()} usable square feet and {feet_text(least.frontage)} on one road."
    } else {
      "No minimums were supplied, so the lots haven't been checked."
    }
  )
  text
}

fn margin_note(road_name: Str) -> Text {
  "The edge of {replace_control_chars(road_name)} was taken to meet the parcel, being within {margin} ft."
}

fn closure_lines(subject: Str, closure: Closure) -> List<Text> {
  var text: List<Text> = ["{subject} {closure}."]
  if closure.gap > 0 { text.push(adjustment_note) }

  text
}

// A lot is described from its corner that's nearest to the parent's first.
fn boundary_lines(lot: Lot, parent_start: Point, tolerance: Tolerance) -> List<Text> {
  first = lot.ring.corners.find_min_by(corner => (corner - parent_start).length())
    else panic("a lot has corners")
  tie = lot.ring.corners[first] - parent_start
  var text: List<Text> = if rounded(Bearing.nearest(azimuth(tie)), tie.length()) is some(course) {
    [
      "Commencing at the first corner of the parent parcel;",
      "{thence(course)} to the point of beginning;",
    ]
  } else {
    ["Beginning at the first corner of the parent parcel;"]
  }

  var written = List<Course>()
  for step in 0..lot.sides.size {
    index = (first + step) % lot.sides.size
    side = lot.sides[index]
    course = rounded(side.bearing, geometry.side(lot.ring, index).length()) else continue
    text.push("{thence(course)} along {source_name(side.source)};")
    written.push(course)
  }

  // Rounding leaves a gap of its own, which can be too much for a small lot.
  closure = outline.measure_closure(written)
  text.push("to the point of beginning. As written, this {closure}.")
  if not closure.is_within(tolerance) {
    text.push("WARNING: That gap comes from rounding, and is outside the tolerance.")
  }

  text
}

// It's none for a length that rounds to nothing.
fn rounded(bearing: Bearing, length: F64) -> Course? {
  feet = Feet.from_float(length, :half_up) else panic("a length is finite")
  if feet == 0 { return none }
  Course {
    bearing,
    distance: Distance.of(feet) else panic("a parcel is no wider than the longest course"),
  }
}

fn figure_lines(row: Row, required: Minimums?) -> List<Text> {
  // No line says that a lot passes unless it was checked and it does. That a road's name can't
  // break one line into two is only tested.
  claim every line in result {
    if line.starts_with("PASSES") { required is some(least) and least.are_met_by(row) }
  }

  claim if required is some(least) {
    result.last()
      == "{if least.are_met_by(row) { "PASSES" } else { "FAILS" }}: It {least.verdict(row)}."
  }

  var text: List<Text> = [
    "Area: {area_text(row.area)}, of which {row.usable.with_commas()} are usable.",
  ]
  for each in row.frontages {
    text.push("Frontage: {feet_text(each.feet)} on {replace_control_chars(each.road)}.")
  }

  if row.frontages.is_empty() { text.push("Frontage: none.") }
  if required is some(least) {
    text.push("{if least.are_met_by(row) { "PASSES" } else { "FAILS" }}: It {least.verdict(row)}.")
  }

  text
}

fn source_name(source: Source) -> Text {
  match source {
    :course(index) => "the parent's course {index + 1}"
    :line(index) => "dividing line {letter(index)}"
  }
}

fn thence(course: Course) -> Text { "  thence {course.bearing} {feet_text(course.distance)}" }

fn feet_text(feet: Feet) -> Text { "{feet.text().with_commas()} feet" }

fn area_text(square_feet: Size) -> Text {
  "{square_feet.with_commas()} square feet ({area.in_acres(square_feet)})"
}
