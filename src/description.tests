import ./estates { Bulge, Estate, Sighting }
import ./feature { Feature }
import ./model { Figures }
import ./plans { boundary_road, calls_in, crossing_road, described, laid_out, with_road }
import ./samples {
  RoughLine, box_300_by_400, box_400_by_600, courses, leaning, line_at, lopsided, roughly_divided,
}

test "the parent and each lot are described" {
  entered = Plan {
    courses: courses(box_300_by_400),
    features: [boundary_road("Mill Road", 4)],
    lines: [samples.line_at(200, 150, (4.0 / 3).atan().to_degrees())],
    minimums: Minimums { usable: 40_000, frontage: 150 },
  }

  expect described(entered) == """
    PARENT PARCEL
    Beginning at its first corner;
      thence N 00°00'00" E 300.00 feet (course 1);
      thence N 90°00'00" E 400.00 feet (course 2);
      thence S 00°00'00" E 300.00 feet (course 3);
      thence N 90°00'00" W 400.00 feet (course 4);
    containing 120,000 square feet (2.754 acres), which is the sum of the lots below.
    The closure tolerance is 1 in 10,000.
    The outline closes exactly.
    A lot needs 40,000 usable square feet and 150.00 feet on one road.

    LOT 1
    Beginning at the first corner of the parent parcel;
      thence N 00°00'00" E 300.00 feet along the parent's course 1;
      thence N 90°00'00" E 400.00 feet along the parent's course 2;
      thence S 53°07'48" W 500.00 feet along dividing line A;
    to the point of beginning. As written, this misses by under 0.001 ft, or 1 in 1,343,784.
    Area: 60,000 square feet (1.377 acres), of which 60,000 are usable.
    Frontage: none.
    FAILS: It lacks 150.00 ft of frontage.

    LOT 2
    Beginning at the first corner of the parent parcel;
      thence N 53°07'48" E 500.00 feet along dividing line A;
      thence S 00°00'00" E 300.00 feet along the parent's course 3;
      thence N 90°00'00" W 400.00 feet along the parent's course 4;
    to the point of beginning. As written, this misses by under 0.001 ft, or 1 in 1,343,784.
    Area: 60,000 square feet (1.377 acres), of which 60,000 are usable.
    Frontage: 400.00 feet on Mill Road.
    PASSES: It meets both minimums.
    """
}

test "an adjustment is stated, and the parent's courses are given as they were entered" {
  text = described(Plan { courses: courses("N 300; E 400; S 300; W 399.9") })
  expect text.contains("misses by 0.100 ft, or 1 in 13,999.\nIt was adjusted by the compass rule")
  expect text.contains("399.90 feet (course 4)") and text.contains("399.93 feet along")
  expect text.contains("haven't been checked") and not text.contains("PASSES")
}

test "a wetland's adjustment is stated" {
  bog = feature.Traverse { corner: 0, tie: [], courses: courses("N 100; E 100; S 100; W 99.99") }
  text = described(Plan {
    courses: courses(box_300_by_400),
    features: [Feature { name: "Bog", shape: :wetland(bog) }],
  })

  expect text.contains(
    "Bog misses by 0.010 ft, or 1 in 39,999.\nIt was adjusted by the compass rule"
  )
  expect text.count("adjusted") == 1
}

const mill_road_note = "The edge of Mill Road was taken to meet the parcel, being within 0.05 ft."

fn parent_part(entered: Plan) -> Text { copy described(entered).cut_text("\nLOT ").0 }

fn margin_notes(entered: Plan) -> List<Text> {
  described(entered).lines().filter(line => line.contains("taken to meet")).map(line => copy line)
}

test "a road that's within the margin is named once, in the parent's part" {
  entered = each(
    with_road(leaning, 2, "N 10 E 25.39; W 100", "E 800"),
    with_road(leaning, 2, "N 10 E 25.38; W 100", "E 800"),
    with_road(box_400_by_600, 2, "N 25.05; W 100", "E 800"),
    with_road(box_400_by_600, 2, "N 24.95; W 100", "E 800"),
    with_road(box_400_by_600, 2, "E 200; N 0.03", "N 300"),
  )
  expect margin_notes(entered) == [mill_road_note] and parent_part(entered).contains(mill_road_note)
}

test "the compass rule and the margin are both stated" {
  adjusted = "N 10 E 400.1; E 600; S 10 W 400; W 600.1"
  text = parent_part(with_road(adjusted, 2, "N 10 E 25.39; W 100", "E 800"))
  expect text.contains("{adjustment_note}\n{mill_road_note}\n")
}

test "nothing is said of a road that touches exactly, or that's beyond the margin" {
  tie = "N {each("25", "25.06", "24.94")}; W 100"
  expect margin_notes(with_road(box_400_by_600, 2, tie, "E 800")).is_empty()
}

// The other way around, it misses corner 3 by the gap.
test "a road that touches exactly by one way around has no need of the margin" {
  adjusted = "N 400; E 600; S 400.03; W 600"
  expect margin_notes(with_road(adjusted, 2, "N 25; W 100", "E 800")).is_empty()
}

test "each road that's within the margin has its own line, and no other does" {
  var entered = with_road(box_400_by_600, 2, "N 25.02; W 100", "E 800")
  for (name, tie) in [("Elm Street", "S 25"), ("Back Lane", "S 25.01")] {
    entered.features.push(crossing_road(name, 1, tie, "E 600"))
  }

  expect margin_notes(entered) == [mill_road_note, mill_road_note.replace("Mill Road", "Back Lane")]
}

test "a road's name can't add a line that says a lot passes" {
  name = "Mill Road.\nPASSES: It meets both minimums"
  text = described(Plan {
    courses: courses(box_300_by_400),
    features: [boundary_road(name, 4)],
    minimums: Minimums { usable: 0, frontage: 500 },
  })

  expect not text.contains("\nPASSES") and text.contains("\nFAILS")
}

test "no name puts a line break or a control code in a line" (name: Text) {
  bog = feature.Traverse { corner: 0, tie: [], courses: courses("N 100; E 100; S 100; W 100") }
  entered = Plan {
    courses: courses(box_300_by_400),
    features: [
      boundary_road(name, 4),
      Feature { name, shape: :wetland(bog) },
      crossing_road(name, 2, "N 25.01", "E 400"),
      crossing_road(name, 2, "N 75.02", "E 400"),
    ],
  }

  for line in lines(entered, laid_out(entered)) {
    expect not line.chars.any(char => char.is_unsafe_to_print())
  }
}

test "a small lot whose rounded courses don't close has a warning" {
  text = described(Plan { courses: courses(box_300_by_400), lines: [line_at(100, 100, 135)] })
  expect not text.contains("WARNING")
  expect described(Plan { courses: courses(box_300_by_400), lines: [line_at(1, 1, 135)] })
      .count("WARNING")
    == 1
}

test "the warning of a lot's own gap goes by her tolerance" {
  loose = Plan { courses: courses(box_300_by_400), tolerance: 1000, lines: [line_at(1, 1, 135)] }
  expect not described(loose).contains("WARNING")
}

test "the longest line in the largest parcel can be described" {
  diamond = "E 500000; N 45 W 707106.78; S 45 W 707106.78; E 499999.99; E 0.01"
  expect described(Plan { courses: courses(diamond), lines: [line_at(0, 0.01, 90)] })
    .contains("999,999.98 feet")
}

// This reads a lot's text as a surveyor would, and stakes out each course from the parent's corner.
// The stakes have to be at the lot's corners, in order, and each course has to name what it's
// along.
fn expect_to_go_around(part: Str, lot: Lot, layout: Layout) {
  calls = calls_in(part)
  ties = if part.contains("Commencing") { 1 } else { 0 }
  stakes = model.stakes(courses_in(part))[ties..]

  // A side that rounds to no length isn't written.
  sides = geometry.sides(lot.ring).filter(side => side.length() >= 0.005)
  expect stakes.size == sides.size + 1
  expect (stakes[0] - stakes[sides.size]).length() < 0.03
  rounds = List.filled_by(sides.size, first => (copy sides[first..]) + sides[..first])
  walked = rounds.min_by(
    round => List.filled_by(round.size, at => (round[at].start - stakes[at]).length()).sum()
  ) else panic("a lot has sides")
  for index, side in walked {
    expect (side.start - stakes[index]).length() < 0.03
    expect (side.end - stakes[index + 1]).length() < 0.03
    named = followed_by(calls[ties + index], layout)
    expect named.is_touching(side.at(0.5))
  }
}

// A lot's calls, after its tie if it has one.
fn courses_in(part: Str) -> List<Course> { courses(calls_in(part).join("\n")) }

fn followed_by(call: Str, layout: Layout) -> geometry.Segment {
  if call.cut_text("along dividing line ").1 is some(name) {
    return layout.division.cuts[name[0] - 'A'].chord
  }

  number = word_after(call, "along the parent's course ").trim_suffix(";").to_int()
    else panic("it has no number")
  geometry.side(layout.parcel.ring, number - 1)
}

fn word_after(text: Str, label: Str) -> Text {
  rest = text.cut_text(label).1 else panic("there's no {label}")
  rest.cut(' ').0.replace(",", "")
}

fn number_after(text: Str, label: Str) -> F64 {
  word_after(text, label).to_float() else panic("that isn't a number")
}

fn written_figures(part: Str) -> Figures {
  Figures {
    area: number_after(part, "Area: "),
    usable: number_after(part, "of which "),
    on_mill_road: written_frontage(part, "Mill Road"),
    on_camp_road: written_frontage(part, "Camp Road"),
  }
}

fn written_frontage(part: Str, road_name: Str) -> F64 {
  part.lines()
    .filter(line => line.ends_with(" feet on {road_name}."))
    .sum(line => number_after(line, "Frontage: "))
}

// What a reader would conclude from the figures that are written.
fn verdict_on(written: Figures, least: Minimums) -> Text {
  square_feet = F64(least.usable) - written.usable
  feet = F64(least.frontage) - max(written.on_mill_road, written.on_camp_road)
  var lacks = List<Text>()
  if square_feet > 0.5 {
    lacks.push("{square_feet.to_fixed(0).with_commas()} sq ft of usable area")
  }

  if feet > 0.005 {
    lacks.push("{feet.to_fixed(2).with_commas()} ft of frontage")
  }

  if lacks.is_empty() {
    "PASSES: It meets both minimums."
  } else {
    "FAILS: It lacks {lacks.join(" and ")}."
  }
}

test "following a description finds the lot's corners" (rough: List<RoughLine>) {
  divided = roughly_divided(lopsided, rough)
  entered = Plan { courses: courses(lopsided), lines: divided.lines() }
  layout = laid_out(entered)
  for index, part in described(entered).split_text("\nLOT ")[1..] {
    expect_to_go_around(part, divided.lots[index], layout)
  }
}

type Offset = Int where -1 <= it <= 1

test "all that's written of a lot is true, on any parcel" (
  estate: Estate,
  sightings: List<Sighting>,
  borderline: u8,
  offsets: (Offset, Offset),
) {
  entered = estate.plan(sightings)
  layout = laid_out(entered)

  // The minimums are at one lot's own figures, or just to either side.
  row = layout.schedule.rows[borderline % layout.schedule.rows.size]
  least = Minimums {
    usable: max(row.usable + offsets.0, 0),
    frontage: Feet.units(max(row.frontage().units + offsets.1, 0)),
  }

  text = described(Plan { ..entered, minimums: least })
  parts = text.split_text("\nLOT ")[1..]
  expect parts.size == entered.lines.size + 1
  expect text.contains("Camp Road was taken to meet") == model.camp_road(estate).is_near
  expect parts.sum(part => written_figures(part).area) == number_after(text, "containing ")
  for index, part in parts {
    (lot, written) = (layout.division.lots[index], written_figures(part))
    expect part.starts_with("{index + 1}\n")
    expect_to_go_around(part, lot, layout)
    model.expect_agreement(estate, lot, written)
    expect -1e-9 < written.area / 43_560 - number_after(part, "square feet (") < 0.001
    expect part.contains("Frontage: none.") == (written.on_mill_road + written.on_camp_road == 0)
    expect part.lines().last() == verdict_on(written, least)
  }
}

fn right_curve(arc: Str, chord: Str) -> Text {
  "  thence along a curve to the right having a radius of 500.00 feet, an arc length of {arc} feet, and a chord of {chord} feet"
}

test "the parent's curve is given as it was entered, and the lot's as it was adjusted" {
  text = described(Plan {
    courses: courses("N 400.1; curve right radius 500 chord E 600; S 400; W 600.1"),
  })

  expect text.contains(right_curve("643.50", `N 90°00'00" E 600.00`) + " (course 2);\n")
  expect text.contains(
    right_curve("643.54", `S 89°59'49" E 600.03`) + " along the parent's course 2;\n"
  )
}

test "a lot's own closure is what its calls give when they're entered as a parcel" {
  line = each(line_at(123, 100, 7), line_at(300, 470, 85))
  text = described(Plan { courses: courses(samples.bow), lines: [line] })
  for part in text.split_text("\nLOT ")[1..] {
    calls = part.lines().filter(call => call.contains(" feet along "))
    expect part.contains("As written, this {outline.measure_closure(courses(calls.join(";")))}.")
  }
}

test "a curve that's adjusted to more than can be typed is still described" {
  text = described(Plan {
    courses: courses("N 9; curve right radius 200000 arc 1000000 chord E 239388.86; S 9; W 239400"),
  })

  expect text.contains("an arc length of 1,000,037.")
}

// Each curved call is staked out by its own figures, and has to stay on the course that it names.
fn expect_to_follow_curves(part: Str, parent: [Course]) {
  (written, curves) = (courses_in(part), model.circles(parent))
  stakes = model.stakes(written)
  sources =
    calls_in(part).map(call => call.cut_text("parent's course ").1?.trim_suffix(";").to_int())
  for index, call in written {
    circle = if sources[index] is some(number) { curves[number - 1] } else { none }
    expect (call.curve is none) == (circle is none)
    (some(curve), some(followed)) = (call.curve, circle) else continue
    expect index == 0 or sources[index] != sources[index - 1]
    (start, end) = (stakes[index], stakes[index + 1])
    for place in model.circle_of(curve, start, end).path(start, end) {
      expect (place - followed.center).length().is_near(followed.radius, 0.05)
    }
  }
}

test "all that's written of a lot is true, on any parcel with curves" (
  estate: Estate,
  sightings: List<Sighting>,
  tried: [Bulge; 5],
) {
  set_time_limit(120s)
  bulges = estate.fitting(tried)
  entered = estate.plan(sightings, bulges)
  (layout, text) = (laid_out(entered), described(entered))
  parts = text.split_text("\nLOT ")[1..]
  expect text.contains("Camp Road was taken to meet") == model.camp_road(estate, bulges).is_near
  expect parts.sum(part => written_figures(part).area) == number_after(text, "containing ")
  for index, part in parts {
    expect_to_go_around(part, layout.division.lots[index], layout)
    expect_to_follow_curves(part, entered.courses)
    model.expect_agreement(estate, layout.division.lots[index], written_figures(part), bulges)
  }
}
