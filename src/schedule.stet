// The schedule of lots: the figures that are reported for each, in whole square feet.
import ./course { Feet }
import ./division { Division, Lot }
import ./feature { Placed }
import ./frontage
import ./junction { Junction }
import ./outline { Outline }
import ./overlap
import ./rounding { Parts, apportion, is_within_a_foot, nearest_foot, to_parts }

pub data Frontage { road: Text, feet: Feet } where feet > 0

// `frontages` has each road that the lot fronts on.
pub data Row { area: Size, usable: Size, frontages: List<Frontage> }

// The lot's longest frontage on any one road.
pub fn Row.frontage(self) -> Feet {
  claim every each in @frontages { each.feet <= result }
  claim if @frontages.is_empty() {
    result == 0
  } else {
    any each in @frontages { each.feet == result }
  }

  @frontages.map(each => each.feet).max() else 0
}

pub type Schedule { pub readonly parent_area: Size, pub readonly rows: List<Row> }
  claim @rows.sum(row => row.area) == @parent_area

pub fn parent_area(parcel: Outline) -> Size { nearest_foot(to_parts(parcel.area())) }

// Each frontage is on a road of that name, which the lot touches at more than a corner.
pub spec fn has_no_corner_frontage(listed: [Frontage], lot: Lot, features: [Placed]) -> Bool {
  every reported in listed {
    any each in features {
      each.name == reported.road and frontage.touches_more_than_a_corner(lot.ring, each.edges())
    }
  }
}

// The areas follow from the outlines alone, so no road or wetland changes them.
pub spec fn has_areas_of(rows: [Row], parcel: Outline, divided: Division) -> Bool {
  are_shares(rows, parent_area(parcel), divided.lots.map(lot => to_parts(lot.area())))
}

spec fn are_shares(rows: [Row], total: Size, areas: [Parts]) -> Bool {
  is_within_a_foot(total, areas.sum()) and rows.map(row => row.area) == apportion(total, areas)
}

pub fn Schedule.new(
  parcel: Outline,
  features: [Placed],
  junctions: [Junction],
  divided: Division,
) -> Schedule {
  claim result.parent_area == parent_area(parcel)
  claim result.rows.size == divided.lots.size
  claim has_areas_of(result.rows, parcel, divided)
  claim every index, lot in divided.lots {
    has_no_corner_frontage(result.rows[index].frontages, lot, features)
  }

  measured = divided.lots.map(lot => Measured {
    area: to_parts(lot.area()),
    unusable: to_parts(unusable_area(lot, features)),
    frontages: frontages(lot, features, junctions),
  })

  from_measurements(parent_area(parcel), measured)
}

data Measured { area: Parts, unusable: Parts, frontages: List<Frontage> }

spec fn is_faithful(row: Row, lot: Measured) -> Bool {
  is_within_a_foot(row.area, lot.area)
    and is_within_a_foot(row.usable, max(lot.area - lot.unusable, 0))
    and row.usable <= row.area
    and row.frontages == lot.frontages
}

fn from_measurements(total: Size, lots: [Measured]) -> Schedule {
  claim result.parent_area == total and result.rows.size == lots.size
  claim are_shares(result.rows, total, lots.map(lot => lot.area))
  claim every index in 0..lots.size { is_faithful(result.rows[index], lots[index]) }

  areas = apportion(total, lots.map(lot => lot.area))
  var rows = List<Row>()
  for index, lot in lots {
    invariant rows.size == index and rows.sum(row => row.area) == areas[..index].sum()

    usable = usable_feet(areas[index], lot.area, lot.unusable)
    rows.push(Row { area: areas[index], usable, frontages: lot.frontages })
  }

  Schedule { parent_area: total, rows }
}

fn frontages(lot: Lot, features: [Placed], junctions: [Junction]) -> List<Frontage> {
  claim has_no_corner_frontage(result, lot, features)

  rights_of_way = feature.rights_of_way(features)
  var found = List<Frontage>()
  for position, each in features {
    covered = junction.covered(position, junctions)
    feet = frontage.on_road(lot.ring, each.edges(), rights_of_way, covered)
    if feet > 0 { found.push(Frontage { road: each.name, feet }) }
  }

  found
}

pub fn unusable_area(lot: Lot, features: [Placed]) -> F64 {
  overlap.covered_area(lot.ring, features.filter_map(each => each.ground()))
}

// The usable area to report for a lot whose own is reported as `area`.
fn usable_feet(area: Size, measured: Parts, unusable: Parts) -> Size {
  claim result <= area
  claim if unusable == 0 { result == area }
  claim if unusable > 0 and unusable >= measured { result == 0 }
  claim if is_within_a_foot(area, measured) and unusable <= measured {
    is_within_a_foot(result, measured - unusable)
  }

  if unusable == 0 { return area }

  // The two are measured in different ways, so a lot that's all wetland may differ by a hair.
  if unusable >= measured { return 0 }
  min(nearest_foot(measured - unusable), area)
}
