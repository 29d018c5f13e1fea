// Checks a lot's reported figures against the analyst's minimums.
import ./course { Feet }
import ./schedule { Row }

pub data Minimums { usable: Size, frontage: Feet } where frontage >= 0

// How much a lot lacks of each minimum.
pub data Shortfall { usable: Size, frontage: Feet }

pub fn Minimums.shortfall(self, row: Row) -> Shortfall {
  claim result.usable == max(@usable - row.usable, 0)
  claim result.frontage.units == max(@frontage.units - row.frontage().units, 0)

  // She's never sent to find more frontage than the lot needs on any one of its roads.
  claim every each in row.frontages {
    result.frontage == 0 or each.feet.units + result.frontage.units <= @frontage.units
  }

  frontage = row.frontage()
  Shortfall {
    usable: max(@usable - row.usable, 0),
    frontage: if frontage < @frontage { @frontage - frontage } else { 0 },
  }
}

pub fn Minimums.are_met_by(self, row: Row) -> Bool {
  claim result
    == (row.usable >= @usable
      and (@frontage == 0 or any each in row.frontages { each.feet >= @frontage }))

  // A lot that's on no road is never approved where frontage is required.
  claim if row.frontages.is_empty() and @frontage > 0 { not result }

  lacks = @shortfall(row)
  lacks.usable == 0 and lacks.frontage == 0
}

// Completes a sentence such as "Lot 2 …".
pub fn Minimums.verdict(self, row: Row) -> Text {
  spec area = (@shortfall(row).usable).with_commas()
  spec feet = @shortfall(row).frontage.text().with_commas()
  claim match (row.usable >= @usable, row.frontage() >= @frontage) {
    (true, true) => result == "meets both minimums"
    (false, true) => result == "lacks {area} sq ft of usable area"
    (true, false) => result == "lacks {feet} ft of frontage"
    (false, false) => result == "lacks {area} sq ft of usable area and {feet} ft of frontage"
  }

  // The words never disagree with the mark that's beside them.
  claim result.starts_with(if @are_met_by(row) { "meets" } else { "lacks" })

  if @are_met_by(row) { return "meets both minimums" }
  lacks = @shortfall(row)
  var parts = List<Text>()
  if lacks.usable > 0 {
    parts.push("{lacks.usable.with_commas()} sq ft of usable area")
  }

  if lacks.frontage > 0 {
    parts.push("{lacks.frontage.text().with_commas()} ft of frontage")
  }

  "lacks {parts.join(" and ")}"
}

test "a lot passes at the minimums, and not just under either" {
  required = Minimums { usable: 40_000, frontage: 150 }
  lot = Row {
    area: 50_000,
    usable: 40_000,
    frontages: [schedule.Frontage { road: "Elm", feet: 150 }],
  }

  expect required.verdict(lot) == "meets both minimums"
  expect required.verdict(Row { ..lot, usable: 39_999 }) == "lacks 1 sq ft of usable area"
  expect Minimums { ..required, frontage: 150.01 }.verdict(lot) == "lacks 0.01 ft of frontage"
  expect required.verdict(Row { area: 50_000, usable: 0, frontages: [] })
    == "lacks 40,000 sq ft of usable area and 150.00 ft of frontage"
}
