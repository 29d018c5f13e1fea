import ./feature { Feature, Traverse }
import ./road { Stretch }
import ./samples { RoughLine, courses, lopsided, outline_of, roughly_divided }

test "the lots of a parcel with odd corners add up to it" (lines: List<RoughLine>) {
  division = roughly_divided(lopsided, lines)
  schedule = Schedule.new(outline_of(lopsided), [], division)
  expect schedule.rows.sum(row => row.area) == 228_393
  for index, lot in division.lots { expect F64(schedule.rows[index].area).is_near(lot.area(), 1) }
}

test "dividing a parcel neither makes nor loses frontage or usable land" (lines: List<RoughLine>) {
  parcel = outline_of(lopsided)
  bog = Traverse {
    corner: 0,
    tie: courses("N 70 E 150"),
    courses: courses("N 20 E 120; S 70 E 150; S 20 W 120; N 70 W 150"),
  }

  features = [
    Feature { name: "Mill Road", shape: :boundary_road(Stretch { first: 5, last: 1 }) }.place(
      parcel
    ),
    Feature { name: "Bog", shape: :wetland(bog) }.place(parcel),
  ]
  rows = Schedule.new(parcel, features, roughly_divided(lopsided, lines)).rows

  // Each lot's figures are rounded, to a square foot and to the nearest hundredth of a foot.
  expect (rows.sum(row => row.usable) - (228_393 - 18_000)).abs() <= rows.size
  expect (rows.sum(row => row.frontage()) - 1064.96).abs().units * 2 <= rows.size + 1
}
