// The schedule of lots: the figures that are reported for each, in whole square feet.
import ./division { Division }
import ./outline { Outline }
import ./rounding { apportion, nearest_foot, to_parts }

pub data Row { area: Size }

pub type Schedule { pub readonly parent_area: Size, pub readonly rows: List<Row> }
  claim @rows.sum(row => row.area) == @parent_area

pub fn parent_area(parcel: Outline) -> Size { nearest_foot(to_parts(parcel.area())) }

pub fn Schedule.new(parcel: Outline, division: Division) -> Schedule {
  total = parent_area(parcel)
  areas = apportion(total, division.lots.map(lot => to_parts(lot.area())))
  Schedule { parent_area: total, rows: areas.map(area => Row { area }) }
}
