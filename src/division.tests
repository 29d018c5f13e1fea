import ./samples { bow, box_300_by_400, divided, horseshoe, line_at, saddle }

fn areas(division: Division) -> List<Text> { division.lots.map(lot => lot.area().to_fixed(2)) }

test "the land on a line's left keeps its lot, whichever way the parcel is described" {
  parcel = each(box_300_by_400, "E 400; N 300; W 400; S 300")
  expect areas(divided(parcel, [line_at(100, 20, 0)])) == ["30000.00", "90000.00"]
  expect areas(divided(parcel, [line_at(100, 20, 180)])) == ["90000.00", "30000.00"]
}

test "a later line stops at an earlier one" {
  division = divided(box_300_by_400, [line_at(100, 20, 0), line_at(200, 200, 90)])
  expect areas(division) == ["30000.00", "30000.00", "60000.00"]
  expect division.cuts[1].chord.length().is_near(300, slack)
  expect division.lots.map(lot => lot.is_beside(1)) == [false, true, true]
}

test "a line from corner to corner makes two triangles" {
  division = divided("N 300; E 300; S 300; W 300", [line_at(150, 150, 45)])
  expect division.lots.map(lot => lot.ring.corners.size) == [3, 3]
}

test "a line cuts off only the arm that it's in" {
  expect areas(divided(horseshoe, [line_at(50, 200, 90)])) == ["10000.00", "60000.00"]
  expect areas(divided(horseshoe, [line_at(250, 250, 90)])) == ["5000.00", "65000.00"]
}

test "a line that's level with a side stops at its corner" {
  division = divided(horseshoe, [line_at(50, 100, 90)])
  expect areas(division) == ["20000.00", "50000.00"] and division.lots[0].ring.corners.size == 4
}

test "a line has to cross a lot, and leave a square foot on each side" {
  stray = each(line_at(500, 20, 0), line_at(0, 20, 0), line_at(100, 20, 0), line_at(0.5, 0.5, 135))
  expect divided(box_300_by_400, [line_at(100, 20, 0), stray]) fails Misfit { line: 1 }
}

test "every place in the parcel is in just one lot" (lines: List<samples.RoughLine>) {
  division = samples.roughly_divided(horseshoe, lines)
  expect division.lots.size == division.cuts.size + 1
  expect division.lots.sum(lot => lot.area()).is_near(70_000, 0.001)
  expect division.lots.all(lot => geometry.self_crossing(lot.ring) is none)
  for column in -1..16 {
    for row in -1..16 {
      (x, y) = (F64(column) * 20 + 3.14159, F64(row) * 20 + 7.71828)
      is_inside = 0 < x < 300 and 0 < y < 300 and not (100 < x < 200 and y > 100)
      owners = division.lots.count(lot => geometry.contains(lot.ring, Point { x, y }))
      expect owners == if is_inside { 1 } else { 0 }
    }
  }
}

test "a line depends on the one that it ends on, and no other" {
  division =
    divided(box_300_by_400, [line_at(100, 20, 0), line_at(300, 20, 0), line_at(350, 200, 90)])
  expect [0, 1, 2].map(line => division.dependent_on(line))[..] == [none, 2, none]
}

expect [0, 25, 26, 701, 702].map(line => letter(line)).join(" ") == "A Z AA ZZ AAA"

fn side_counts(division: Division) -> List<Int> { division.lots.map(lot => Int(lot.sides.size)) }

test "a line may end on a curve" {
  expect areas(divided(bow, [line_at(300, 20, 0)])) == ["140437.64", "140437.64"]
  expect areas(divided(saddle, [line_at(300, 20, 0)])) == ["99562.36", "99562.36"]
}

test "a line with both ends on a curve makes a lot of two sides" {
  division = divided(bow, [line_at(300, 480, 90)])
  expect areas(division) == ["3748.53", "277126.75"] and side_counts(division) == [2, 6]
}

test "a curve's chord is a dividing line, if it's inside the parcel" {
  division = divided(bow, [line_at(300, 400, 90)])
  expect areas(division) == ["40875.28", "240000.00"] and side_counts(division) == [2, 4]
  expect divided(saddle, [line_at(300, 400, 90)]) fails Misfit { line: 0 }
}

test "a line may go from either end of a curve to its middle" {
  degrees = 3.0.atan().to_degrees()
  division = divided(bow, [each(line_at(150, 450, degrees), line_at(450, 450, 180 - degrees))])
  expect areas(division) == ["5437.64", "275437.64"] and side_counts(division) == [2, 5]
}

test "a line that just touches an inward curve stops there" {
  division = divided(saddle, [line_at(100, 300, 90)])
  expect areas(division) == ["9562.36", "189562.36"] and side_counts(division) == [3, 5]
}

// Rough lines often pass through the ends of these curves, or just touch them.
test "every place in a curved parcel is in just one lot" (lines: List<samples.RoughLine>) {
  wave =
    "N 200; curve right radius 125 chord E 150; curve left radius 125 chord E 150; S 200; W 300"
  division = samples.roughly_divided(wave, lines)
  expect division.lots.sum(lot => lot.area()).is_near(60_000, 0.001)
  expect division.lots.all(lot => lot.sides.size == 2 or geometry.self_crossing(lot.ring) is none)
  for column in -1..16 {
    for row in -1..25 {
      place = Point { x: F64(column) * 20 + 3.14159, y: F64(row) * 10 + 2.71828 }
      is_on_crest = place.y > 200 and (place - Point { x: 75, y: 100 }).length() < 125
      is_in_trough = (place - Point { x: 225, y: 300 }).length() < 125
      is_inside = is_on_crest or (0 < place.x < 300 and 0 < place.y < 200 and not is_in_trough)
      owners = division.lots.count(lot => geometry.contains(lot.ring, place))
      expect owners == if is_inside { 1 } else { 0 }
    }
  }
}
