import ./feature { Feature }
import ./plat { Plat }
import ./road { Stretch }
import ./samples { RoughLine, courses, line_at, lopsided, rectangle, roughly_divided }

fn described(entered: Plan) -> Text { lines(entered, Plat.new(entered).layout()).join("\n") }

test "the parent and each lot are described" {
  entered = Plan {
    courses: courses(rectangle),
    features: [Feature { name: "Mill Road", shape: :boundary_road(Stretch { first: 3, last: 3 }) }],
    lines: [samples.line_at(200, 150, (4.0 / 3).atan().to_degrees())],
    minimums: Minimums { usable: 40_000, frontage: 150 },
  }

  expect described(entered) == """
    PARENT PARCEL
    Beginning at its first corner;
      thence N 00°00'00" E 300.00 feet (course 1);
      thence N 90°00'00" E 400.00 feet (course 2);
      thence S 00°00'00" E 300.00 feet (course 3);
      thence N 90°00'00" W 400.00 feet (course 4);
    containing 120,000 square feet (2.754 acres), which is the sum of the lots below.
    The closure tolerance is 1 in 10,000.
    The outline closes exactly.
    A lot needs 40,000 usable square feet and 150.00 feet on one road.

    LOT 1
    Beginning at the first corner of the parent parcel;
      thence N 00°00'00" E 300.00 feet along the parent's course 1;
      thence N 90°00'00" E 400.00 feet along the parent's course 2;
      thence S 53°07'48" W 500.00 feet along dividing line A;
    to the point of beginning. As written, this misses by under 0.001 ft, or 1 in 1,343,784.
    Area: 60,000 square feet (1.377 acres), of which 60,000 are usable.
    Frontage: none.
    FAILS: It lacks 150.00 ft of frontage.

    LOT 2
    Beginning at the first corner of the parent parcel;
      thence N 53°07'48" E 500.00 feet along dividing line A;
      thence S 00°00'00" E 300.00 feet along the parent's course 3;
      thence N 90°00'00" W 400.00 feet along the parent's course 4;
    to the point of beginning. As written, this misses by under 0.001 ft, or 1 in 1,343,784.
    Area: 60,000 square feet (1.377 acres), of which 60,000 are usable.
    Frontage: 400.00 feet on Mill Road.
    PASSES: It meets both minimums.
    """
}

test "an adjustment is stated, and the parent's courses are given as they were entered" {
  text = described(Plan { courses: courses("N 300; E 400; S 300; W 399.9") })
  expect text.contains("misses by 0.100 ft, or 1 in 13,999.\nIt was adjusted by the compass rule")
  expect text.contains("399.90 feet (course 4)") and text.contains("399.93 feet along")
  expect text.contains("haven't been checked") and not text.contains("PASSES")
}

test "a small lot whose rounded courses don't close has a warning" {
  text = described(Plan { courses: courses(rectangle), lines: [line_at(100, 100, 135)] })
  expect not text.contains("WARNING")
  expect described(Plan { courses: courses(rectangle), lines: [line_at(1, 1, 135)] })
      .count("WARNING")
    == 1
}

test "the longest line in the largest parcel can be described" {
  diamond = "E 500000; N 45 W 707106.78; S 45 W 707106.78; E 499999.99; E 0.01"
  expect described(Plan { courses: courses(diamond), lines: [line_at(0, 0.01, 90)] })
    .contains("999,999.98 feet")
}

// This reads the text as a surveyor would, and stakes out each course from the parent's corner.
test "following a description finds the lot's corners" (rough: List<RoughLine>) {
  divided = roughly_divided(lopsided, rough)
  text = described(Plan { courses: courses(lopsided), lines: divided.lines() })
  for index, part in text.split_text("\nLOT ")[1..] {
    calls = part.lines()
      .filter(line => line.starts_with("  thence"))
      .map(line => line.cut_text(" feet").0)
    stakes = outline.follow(geometry.origin, courses(calls.join(";")))[
      if part.contains("Commencing") { 1 } else { 0 }..
    ]
    corners = divided.lots[index].corners
    expect stakes.all(stake => corners.any(corner => (corner - stake).length() < 0.03))
    expect corners.all(corner => stakes.any(stake => (corner - stake).length() < 0.03))
    expect (stakes[0] - stakes[stakes.size - 1]).length() < 0.03
  }
}
