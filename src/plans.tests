// Builds plans for the tests, and reads back what follows from them.
import ./course { Feet }
import ./description
import ./feature { Feature, Traverse }
import ./line { Line }
import ./plan { Plan }
import ./plat { Layout, Plat }
import ./road { Stretch }
import ./samples { courses }
import ./schedule { Row }

// It runs along one whole course, which is numbered from 1, as it's typed.
pub fn boundary_road(name: Str, number: Int) -> Feature {
  Feature { name, shape: :boundary_road(Stretch { first: number - 1, last: number - 1 }) }
}

// The corner is numbered from 1, as it's typed.
pub fn crossing_road(
  name: Str,
  corner: Int,
  tie: Str,
  centerline: Str,
  width: Feet = 50,
) -> Feature {
  path = Traverse { corner: corner - 1, tie: courses(tie), courses: courses(centerline) }
  Feature { name, shape: :crossing_road(path, width) }
}

pub fn plan_of(parcel: Str, lines: [Line] = [], features: [Feature] = []) -> Plan {
  Plan { courses: courses(parcel), lines, features }
}

// A parcel with just one crossing road, which is Mill Road.
pub fn with_road(parcel: Str, corner: Int, tie: Str, centerline: Str, width: Feet = 50) -> Plan {
  plan_of(parcel, features: [crossing_road("Mill Road", corner, tie, centerline, width)])
}

pub fn laid_out(entered: Plan) -> Layout { Plat.new(entered).layout() }

pub fn frontage_on(road_name: Str, lot: Row) -> Feet {
  lot.frontages.filter(each => each.road == road_name).sum(each => each.feet)
}

pub fn described(entered: Plan) -> Text { description.lines(entered, laid_out(entered)).join("\n") }

// The lines of some descriptions that give a course or a tie.
pub fn calls_in(text: Str) -> List<Str> {
  text.lines().filter(line => line.starts_with("  thence"))
}
