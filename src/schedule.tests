import ./estates { Estate, Sighting }
import ./feature { Feature, Traverse }
import ./model { Figures }
import ./plans { frontage_on, laid_out }
import ./road { Stretch }
import ./samples { RoughLine, courses, lopsided, outline_of, roughly_divided }

test "the lots of a parcel with odd corners add up to it" (lines: List<RoughLine>) {
  division = roughly_divided(lopsided, lines)
  schedule = Schedule.new(outline_of(lopsided), [], [], division)
  expect schedule.rows.sum(row => row.area) == 228_393
  for index, lot in division.lots { expect F64(schedule.rows[index].area).is_near(lot.area(), 1) }
}

test "dividing a parcel neither makes nor loses frontage or usable land" (lines: List<RoughLine>) {
  parcel = outline_of(lopsided)
  bog = Traverse {
    corner: 0,
    tie: courses("N 70 E 150"),
    courses: courses("N 20 E 120; S 70 E 150; S 20 W 120; N 70 W 150"),
  }

  features = [
    Feature { name: "Mill Road", shape: :boundary_road(Stretch { first: 5, last: 1 }) }.place(
      parcel
    ),
    Feature { name: "Bog", shape: :wetland(bog) }.place(parcel),
  ]
  rows = Schedule.new(parcel, features, [], roughly_divided(lopsided, lines)).rows

  // Each lot's figures are rounded, to a square foot and to the nearest hundredth of a foot.
  expect (rows.sum(row => row.usable) - (228_393 - 18_000)).abs() <= rows.size
  expect (rows.sum(row => row.frontage()) - 1064.96).abs().units * 2 <= rows.size + 1
}

fn expect_agreement(estate: Estate, sightings: [Sighting]) {
  layout = laid_out(estate.plan(sightings))
  rows = layout.schedule.rows
  expect F64(rows.sum(row => row.area)).is_near(model.area(layout.parcel.ring.corners), 0.5001)
  for index, row in rows {
    model.expect_agreement(estate, layout.division.lots[index], Figures {
      area: F64(row.area),
      usable: F64(row.usable),
      on_mill_road: F64(frontage_on("Mill Road", row)),
      on_camp_road: F64(frontage_on("Camp Road", row)),
    })
  }
}

test "every figure in any parcel's schedule agrees with the model" (
  estate: Estate,
  sightings: List<Sighting>,
) {
  expect_agreement(estate, sightings)
}

// Few roads are, so this tries every bend, and usually finds one.
test "the model agrees where the crossing road is within the margin" (
  estate: Estate,
  sightings: List<Sighting>,
) {
  for bend in -100..=100 {
    bent = Estate { ..estate, bend }
    if model.camp_road(bent).is_near { expect_agreement(bent, sightings) }
  }
}

// Otherwise the tests above could pass on parcels that had nothing to measure.
test "a generated parcel is adjusted, and has lots on both roads and on neither" {
  estate = Estate {
    corner_count: 7,
    reaches: [90, 200, 10, 150, 250, 30, 120, 0],
    inward: course.Bearing { seconds: 123_456 },
    is_clockwise: false,
    slip: 7,
    first_road_course: 5,
    road_course_count: 2,
    bend: 40,
    width: 50,
    bog_distance: 100,
  }

  layout = laid_out(estate.plan(List.filled_by(8, index => Sighting {
    from: u8(index * 7),
    to: u8(index * 11 + 2),
  })))

  rows = layout.schedule.rows
  expect layout.parcel.closure.gap > 0.05 and rows.size > 4
  for roads in 0..=2 { expect rows.any(row => row.frontages.size == roads) }
}
