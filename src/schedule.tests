import ./samples { RoughLine, outline_of, roughly_divided }

test "the lots of a parcel with odd corners add up to it" (lines: List<RoughLine>) {
  text = "N 10 E 400; S 75 30 E 600; S 5 W 250; S 70 W 300; N 70 W 300; N 85 16 23 W 64.96"
  division = roughly_divided(text, lines)
  schedule = Schedule.new(outline_of(text), [], division)
  expect schedule.rows.sum(row => row.area) == 228_393
  for index, lot in division.lots { expect F64(schedule.rows[index].area).is_near(lot.area(), 1) }
}
