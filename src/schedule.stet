// The schedule of lots: the figures that are reported for each, in whole square feet.
import ./course { Feet }
import ./division { Division, Lot }
import ./feature { Placed }
import ./frontage
import ./outline { Outline }
import ./overlap
import ./rounding { Parts, apportion, nearest_foot, to_parts }

pub data Frontage { road: Text, feet: Feet }

// `frontages` has each road that the lot fronts on.
pub data Row { area: Size, usable: Size, frontages: List<Frontage> }

// The lot's longest frontage on any one road.
pub fn Row.frontage(self) -> Feet { @frontages.map(each => each.feet).max() else 0 }

pub type Schedule { pub readonly parent_area: Size, pub readonly rows: List<Row> }
  claim @rows.sum(row => row.area) == @parent_area

pub fn parent_area(parcel: Outline) -> Size { nearest_foot(to_parts(parcel.area())) }

pub fn Schedule.new(parcel: Outline, features: [Placed], divided: Division) -> Schedule {
  total = parent_area(parcel)
  areas = apportion(total, divided.lots.map(lot => to_parts(lot.area())))
  var rows = List<Row>()
  for index, lot in divided.lots {
    invariant rows.sum(row => row.area) == areas[..index].sum()

    usable = usable_feet(areas[index], to_parts(lot.area()), to_parts(unusable_area(lot, features)))
    rows.push(Row { area: areas[index], usable, frontages: frontages(lot, features) })
  }

  Schedule { parent_area: total, rows }
}

fn frontages(lot: Lot, features: [Placed]) -> List<Frontage> {
  rights_of_way = feature.rights_of_way(features)
  features
    .map(each => Frontage {
      road: each.name,
      feet: frontage.on_road(lot.corners, each.edges, rights_of_way),
    })
    .filter(each => each.feet > 0)
}

pub fn unusable_area(lot: Lot, features: [Placed]) -> F64 {
  overlap.covered_area(lot.corners, features.filter_map(each => each.ground))
}

// The usable area to report for a lot whose own is reported as `area`.
fn usable_feet(area: Size, measured: Parts, unusable: Parts) -> Size {
  claim result <= area
  claim if unusable == 0 { result == area }
  claim if unusable > 0 and unusable >= measured { result == 0 }
  claim if rounding.is_within_a_foot(area, measured) and unusable <= measured {
    rounding.is_within_a_foot(result, measured - unusable)
  }

  if unusable == 0 { return area }

  // The two are measured in different ways, so a lot that's all wetland may differ by a hair.
  if unusable >= measured { return 0 }
  min(nearest_foot(measured - unusable), area)
}
