import ./plans { boundary_road, crossing_road, frontage_on, laid_out, plan_of, with_road }
import ./plat { Layout }
import ./samples { box_400_by_600 }
import ./schedule { Row }

// Mill Road's north edge is 25 ft inside the parcel's south side.
fn with_side(parcel: Str, corner: Int, tie: Str, centerline: Str) -> Layout {
  var entered = with_road(parcel, 1, "W 50", "E 700")
  entered.features.push(crossing_road("Side", corner, tie, centerline))
  laid_out(entered)
}

fn Layout.lot(self) -> Row { @schedule.rows[0] }

fn Layout.near_misses(self) -> Int { @features.sum(each => each.nearly_met.size) }

test "a corner that touches a road takes no frontage, even at a slight angle" {
  (aside, onward) = each(("0 30", "89 30"), ("10", "80"), ("45", "45"), ("89 30", "0 30"))
  tie = "N {each("25", "25.02")}; E 100; N {aside} W 25"
  layout = with_side(box_400_by_600, 1, tie, "N {onward} E 200")
  expect frontage_on("Mill Road", layout.lot()) == 600 and layout.near_misses() == 0
}

test "roads that slowly part are taken to meet as far as they're within the margin" {
  layout = with_side(box_400_by_600, 1, "N 50; W 50", "N 89 59 E 700")
  expect frontage_on("Mill Road", layout.lot()) == 478.11 and layout.near_misses() == 1
}

// Its far end is laid on course 2, which draws it 0.04 ft north.
test "an end that's askew, and just inside a road, isn't drawn out of it" {
  layout = with_side(box_400_by_600, 1, "N 25; E 100; S 89 E 25", "N 1 E 100; N 275.41")
  expect layout.features[1].used_margin
  expect frontage_on("Mill Road", layout.lot()) == 549.99 and layout.near_misses() == 0
}

test "a mouth keeps its width when the gap shifts it along the road" {
  layout = with_side("N 400; E 600.15; S 400; W 600", 3, "W 300; N 50", "S 425")
  expect frontage_on("Mill Road", layout.lot()) == 550.05
}

test "roads that overlap did meet, and the nearer way around says whether they do" {
  (course_3, centerline, count) =
    each(("S 400", "S 425.03", 0), ("S 399.97", "S 424.97", 0), ("S 399.85", "S 424.97", 1))
  layout = with_side("N 400; E 600; {course_3}; W 600", 2, "E 300; N 50", centerline)
  expect frontage_on("Mill Road", layout.lot()) == 550 and layout.near_misses() == count
}

test "a road's end isn't frontage where another goes on from it" {
  var entered = with_road(box_400_by_600, 1, "S 50; E 300", "N 60")
  entered.features.push(crossing_road("Side", 1, "N 10.04; E 300", "N 500"))
  expect frontage_on("Mill Road", laid_out(entered).lot()) == 10
}

test "a narrow road that's just outside a boundary road takes none of it" {
  roads = [crossing_road("Side", 2, "N 0.08; E 100", "E 100", 0.02), boundary_road("Mill Road", 2)]
  entered = plan_of("N 400; E 600; S 400.19; W 600", features: roads)
  expect frontage_on("Mill Road", laid_out(entered).lot()) == 600
}
