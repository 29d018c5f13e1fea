import ./course { Feet }
import ./estates { laid_out }
import ./feature { Feature }
import ./plat { Layout }
import ./road { Stretch }
import ./samples { box_400_by_600 }
import ./surveys { with_road }

// Mill Road's north edge is 25 ft inside the parcel's south side.
fn with_side(parcel: Str, corner: Int, tie: Str, centerline: Str, width: Feet = 50) -> Layout {
  var entered = with_road(parcel, 1, "W 50", "E 700")
  side = with_road(parcel, corner, tie, centerline, width).features[0]
  entered.features.push(Feature { ..side, name: "Side" })
  laid_out(entered)
}

fn Layout.on_mill_road(self) -> Feet {
  @schedule.rows[0].frontages.filter(each => each.road == "Mill Road").sum(each => each.feet)
}

fn Layout.near_misses(self) -> Int { @features.sum(each => each.nearly_met.size) }

test "a corner that touches a road takes no frontage, even at a slight angle" {
  (aside, onward) = each(("0 30", "89 30"), ("10", "80"), ("45", "45"), ("89 30", "0 30"))
  tie = "N {each("25", "25.02")}; E 100; N {aside} W 25"
  layout = with_side(box_400_by_600, 1, tie, "N {onward} E 200")
  expect layout.on_mill_road() == 600 and layout.near_misses() == 0
}

test "roads that slowly part are taken to meet as far as they're within the margin" {
  layout = with_side(box_400_by_600, 1, "N 50; W 50", "N 89 59 E 700")
  expect layout.on_mill_road() == 478.11 and layout.near_misses() == 1
}

// Its far end is laid on course 2, which draws it 0.04 ft north.
test "an end that's askew, and just inside a road, isn't drawn out of it" {
  layout = with_side(box_400_by_600, 1, "N 25; E 100; S 89 E 25", "N 1 E 100; N 275.41")
  expect layout.features[1].used_margin
  expect layout.on_mill_road() == 549.99 and layout.near_misses() == 0
}

test "a mouth keeps its width when the gap shifts it along the road" {
  layout = with_side("N 400; E 600.15; S 400; W 600", 3, "W 300; N 50", "S 425")
  expect layout.on_mill_road() == 550.05
}

test "roads that overlap did meet, and the nearer way around says whether they do" {
  (course_3, centerline, count) =
    each(("S 400", "S 425.03", 0), ("S 399.97", "S 424.97", 0), ("S 399.85", "S 424.97", 1))
  layout = with_side("N 400; E 600; {course_3}; W 600", 2, "E 300; N 50", centerline)
  expect layout.on_mill_road() == 550 and layout.near_misses() == count
}

test "a road's end isn't frontage where another goes on from it" {
  var entered = with_road(box_400_by_600, 1, "S 50; E 300", "N 60")
  onward = with_road(box_400_by_600, 1, "N 10.04; E 300", "N 500").features[0]
  entered.features.push(Feature { ..onward, name: "Side" })
  expect laid_out(entered).on_mill_road() == 10
}

test "a narrow road that's just outside a boundary road takes none of it" {
  var entered = with_road("N 400; E 600; S 400.19; W 600", 2, "N 0.08; E 100", "E 100", 0.02)
  entered.features[0].name = "Side"
  entered.features.push(Feature {
    name: "Mill Road",
    shape: :boundary_road(Stretch { first: 1, last: 1 }),
  })

  expect laid_out(entered).on_mill_road() == 600
}
