import ./samples { RoughLine, lopsided, outline_of, roughly_divided }

test "the lots of a parcel with odd corners add up to it" (lines: List<RoughLine>) {
  division = roughly_divided(lopsided, lines)
  schedule = Schedule.new(outline_of(lopsided), [], division)
  expect schedule.rows.sum(row => row.area) == 228_393
  for index, lot in division.lots { expect F64(schedule.rows[index].area).is_near(lot.area(), 1) }
}
