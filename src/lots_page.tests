// Adding, removing and moving lines, then targets, and then the minimums.
import ./desks {
  Desk, clear_field, desk_after, desk_with_calls, enter_300_by_400, enter_400_by_600, enter_bog,
  enter_bow, enter_north_road, enter_south_road, escape, features, left, lots, right, shift_tab, up,
}
import ./estates { Estate, Sighting }
import ./plan { Plan }
import ./road
import ./samples

test "n divides the selected lot, and Tab and l choose a lot and a line that are side by side" {
  var desk = desk_after("{enter_300_by_400}{lots}n\tn")
  expect desk.areas() == [60_000, 30_000, 30_000] and desk.press("").contains("Line B")
  expect desk.press("\t\t").contains("Line A") and desk.state.selected_lot == 0
  expect desk.press("l").contains("Line B") and desk.state.selected_lot == 1
}

test "= makes the step larger, and Shift-Tab goes back through the lots" {
  var desk = desk_after("{enter_400_by_600}{lots}n={right}\tn")
  expect desk.press("").contains("slide it 100 ft")
  expect desk.areas() == [160_000, 40_000, 40_000] and desk.press("").contains("Lot 2:")
  expect desk.press(shift_tab).contains("Lot 1:")
  expect desk.press(shift_tab).contains("Lot 3:")
}

test "an outline that doesn't close can't be divided" {
  var desk = desk_after("aN 300; E 400; S 300; W 399\r{lots}n")
  expect desk.press("").contains("No lots") and desk.state.plan.lines.is_empty()
}

test "a new line is square to the road, and a lot behind it has no frontage" {
  var desk = desk_after("{enter_300_by_400}{features}rElm Street\r1\r\r\r\r{lots}n")
  expect desk.frontages() == [150, 150] and desk.press("").contains("150.00")
  _ = desk.press("bN 0 E\r")
  expect desk.frontages() == [300, 0]
}

test "a large lot can be divided though its only frontage is at a sharp corner" {
  desk = desk_after("aN 300; E 400; S 53 07 48 W 500\r{features}rLane\r2\r\r398\r\r{lots}n")
  expect desk.areas().size == 2
}

type RoadLength = Int where 1 <= it <= 300

test "any sizable lot can be divided, however little road it has" (
  estate: Estate,
  sightings: List<Sighting>,
  hundredths: RoadLength,
) {
  stub = road.Stretch { first: 0, last: 0, to: course.Feet.units(hundredths) }
  lane = Feature { name: "Lane", shape: :boundary_road(stub) }
  start = App.new(Plan { ..estate.plan(sightings), features: [lane] })
  rows = start.plat.layout().schedule.rows
  for lot, row in rows {
    if row.area < 100 { continue }
    var state = copy start
    state.select_lot(lot)
    state.add_line()
    expect state.plat.layout().schedule.rows.size == rows.size + 1
  }
}

test "n counts a curve by its arc" {
  var desk = desk_after("aN 620; curve right radius 500 chord E 600; S 620; W 600\r{lots}n")
  expect desk.press("").contains("720.00 ft")
}

test "n counts a curve as one stretch though another road touches it" {
  desk =
    desk_after("{enter_bow}{features}{enter_north_road}cLane\r2\rN 125; W 100\rE 800\r50\r{lots}n")
  expect desk.frontages() == [321.75, 321.75]
}

test "n cuts along the radius at the middle of a road that's on part of a curve" {
  desk = desk_after("{enter_bow}{features}rLane\r2\r\r100\r300\r{lots}n")
  expect desk.frontages() == [100, 100]
  expect desk.state.plat.layout().division.cuts[0].chord.is_touching(vec2(300.0, 0.0))
}

test "a line can't be removed while another ends on it" {
  var desk = desk_after("{enter_300_by_400}{lots}nnl")
  expect desk.press("x").contains("Line B ends on line A")
  expect not desk.press("l").contains("Line B ends on line A")
  expect desk.press("xxx").contains("no dividing line yet") and desk.areas() == [120_000]
}

test "a line that a changed parcel leaves outside is named, and can be removed" {
  var desk = desk_after("{enter_300_by_400}{lots}n1xxxxaN 300; W 400; S 300; E 400\r{lots}")
  expect desk.press("").contains("Line A no longer crosses a lot")
  _ = desk.press("x")
  expect desk.areas() == [120_000]
}

test "the arrows slide the line across the map, by the step that's chosen" {
  var desk = desk_after("{enter_300_by_400}{lots}n{right}")
  expect desk.areas() == [63_000, 57_000]
  expect desk.press("----{left}").contains("slide it 0.01 ft") and desk.areas() == [62_997, 57_003]
  expect desk.press(up).contains("Use the other two arrows")
  expect desk.press("++++{right}{right}").contains("Line A would leave its lot")
  expect desk.areas() == [92_997, 27_003]
}

test "p makes the arrows pivot the line, and b turns it to a bearing" {
  var desk = desk_after("{enter_300_by_400}{lots}np")
  expect desk.press(right).contains(`N 01°00'00" E`) and desk.areas() == [60_785, 59_215]
  expect desk.press("bN 45 W\r").contains(`N 45°00'00" W`) and desk.areas() == [20_000, 100_000]
  _ = desk.press("++{right}")
  expect desk.areas() == [30_000, 90_000]
}

test "a line's bearing can be typed in words" {
  var desk = desk_after("{enter_bow}{lots}n")
  expect desk.press("bNorth 1 degree 1 minute 1 second East\r").contains(`N 01°01'01" E`)
  expect desk.state.plan.value == desk_after("{enter_bow}{lots}nbN 1 1 1 E\r").state.plan.value
}

test "a line that's pivoted to the road's corner leaves that lot no frontage" {
  var desk = desk_after("{enter_300_by_400}{features}{enter_south_road}{lots}npp++{left}")
  expect desk.areas() == [30_000, 90_000] and desk.frontages() == [0, 400]
}

test "a line can stop where a road ends" {
  desk = desk_after("{enter_300_by_400}{features}rLane\r4\r\r50\r123.45\r{lots}n++{left}")
  expect desk.frontages() == [0, 73.45] and desk.areas()[1] == 37_035
}

test "a line can stop at the end of a road that has gone around a corner" {
  desk = desk_after("{enter_300_by_400}{features}rLane\r3\r4\r250\r550\r{lots}n++{left}")
  expect desk.frontages() == [0, 300] and desk.areas() == [45_000, 75_000]
}

test "the largest step stops at a curve's end, and nowhere along it" {
  var desk = desk_after("{enter_bow}{lots}n++")
  expect desk.press(left).contains("can't reach another corner")
  _ = desk.press("p{left}")
  expect desk.areas() == [60_000, 220_875]
}

test "t stops the line at an area for the selected lot, or leaves it where it was" {
  var desk = desk_after("{enter_300_by_400}{features}{enter_bog}{lots}nt1 acre\r")
  expect desk.areas() == [43_560, 76_440]
  _ = desk.press("\tpt40,000 usable\r")
  expect desk.usable() == [60_000, 40_000]
  expect desk.press("t3 acres\r").contains("119,999") and desk.usable() == [60_000, 40_000]
}

test "a refused target says why, and leaves the plan and what can be redone" {
  var desk = desk_after("{enter_300_by_400}{lots}n{right}u")
  before = copy desk.state.plan.value
  expect desk.press("t120,000\r").contains("can't stop at that area, and hasn't moved")
  expect desk.state.plan.value == before
  _ = desk.press(escape)
  _ = desk.press("U")
  expect desk.areas() == [63_000, 57_000]
}

test "a target at the end of the line's travel is shown, and stays as another line is added" {
  var desk = desk_after("{enter_300_by_400}{lots}nbN 20 E\r{each("", "p", "pp")}t1\r")
  expect desk.state.form is none and desk.press("").contains("119,999")
  _ = desk.press("\tn")
  expect desk.areas().size == 3 and desk.areas()[0] == 1
}

// The curved calls in a lot's description, each from its arc on.
fn Desk.curved_calls(self, lot: Size) -> List<Text> {
  @descriptions().split_text("\nLOT ")[lot + 1].lines().filter_map(line => {
    rest = try line.cut_text("to the right having a radius of 500.00 feet, an arc length of ").1
    copy rest.trim_suffix(" feet along the parent's course 2;")
  })
}

test "n halves the bow, and its line slides along the curve to a target" {
  var desk = desk_after("{enter_bow}{features}{enter_north_road}")
  expect desk.press("").contains("643.50 ft")
  expect desk.press("{lots}n").contains(`N 00°00'00" E  500.00 ft`)
  expect desk.areas().sorted() == [140_437, 140_438] and desk.frontages() == [321.75, 321.75]
  expect desk.curved_calls(0) == [`321.75 feet, and a chord of N 71°33'54" E 316.23`]

  _ = desk.press("t100,000\r")
  expect desk.areas() == [100_000, 180_875] and desk.frontages() == [240.15, 403.35]
  expect desk.curved_calls(0) == [`240.15 feet, and a chord of N 66°53'24" E 237.85`]
  expect desk.curved_calls(1) == [`403.35 feet, and a chord of S 76°14'25" E 392.50`]
}

test "a line that's sent past a curve's ends leaves a lot with two sides" {
  var desk = desk_after("{enter_bow}{features}{enter_north_road}{lots}nbE\r")
  north = if desk.state.plat.layout().division.cuts[0].left().y > 0 { 0 } else { 1 }
  expect desk.press("\t".repeat(north) + "t10,000\r").contains("385.36 ft")
  expect desk.state.plat.layout().division.lots[north].sides.size == 2
  expect desk.areas()[north] == 10_000 and desk.frontages()[north] == 395.60
  expect desk.areas()[1 - north] == 270_875 and desk.frontages()[1 - north] == 247.91
  expect desk.curved_calls(north).map(call => copy call.cut(' ').0) == ["395.60"]
  expect desk.curved_calls(1 - north).map(call => copy call.cut(' ').0) == ["123.95", "123.95"]
  _ = desk.press("n")
  expect desk.areas().sorted() == [5000, 5000, 270_875]
}

test "a target that brings a line level with a road leaves the frontage with the lot that's on it" {
  var desk = desk_after("a{samples.tee}\r{features}{enter_north_road}{lots}m1 acre\r150\rnbE\r")
  expect desk.press(each("\tt10 acres\r", "t30 acres\r")).contains(`N 90°00'00" W  660.00 ft`)
  expect desk.areas() == [1_306_800, 435_600] and desk.frontages() == [660, 0]
  text = desk.descriptions()
  parts = text.split_text("\nLOT ")
  expect parts[1].contains("PASSES") and parts[2].contains("FAILS")
  var pasted = desk_with_calls(parts[2].split_text("beginning;")[1])
  expect pasted.state.plan.courses.size == 4 and pasted.press("").contains("closes exactly")
}

test "a target that brings a line from a notch to the corner opposite takes no neighbor's frontage" {
  ell = "N 400; E 200; E 200; S 200; W 200; S 200; W 200"
  var desk = desk_after("a{ell}\r{features}rElm\r6\r\r\r\r{lots}nbN\r\t")
  expect desk.press("t40000\r").contains(`N 00°00'00" E  200.00 ft`)
  expect desk.areas() == [80_000, 40_000] and desk.frontages() == [200, 0]
}

test "a target may give a lot frontage by a thin strip, but not by one too thin to describe" {
  var desk = desk_after("a{samples.tee}\r{features}{enter_north_road}{lots}nbE\r\t")
  _ = desk.press("t435601\r")
  expect desk.state.form is some(refused)
    and refused.error.contains("nearest found is 435,600 sq ft")
  _ = desk.press("{clear_field}435620\r")
  expect desk.areas() == [1_306_780, 435_620] and desk.frontages() == [0, 660]
}

test "each lot is checked against the minimums, once they're supplied" {
  var desk = desk_after("{enter_300_by_400}{features}{enter_south_road}{enter_bog}{lots}n")
  expect desk.press("").contains("Press m") and not desk.press("").contains("✓")

  wet = desk.press("m48,000\r150\r\t")
  expect wet.count("✓") == 1 and wet.contains("2✗") and wet.contains("lacks 3,000 sq ft")
  expect not wet.contains("1✗")
  expect desk.press("{left}{left}{left}").count("✓") == 2
  expect desk.press("{left}{left}{left}\t").contains("lacks 6,000 sq ft of usable area")
}

test "a corner lot counts its longer frontage, and not the two together" {
  desk = desk_after("{enter_300_by_400}{features}{enter_south_road}rElm\r1\r\r\r\r{lots}n")
  expect desk.frontages() == [300, 200]
}

test "two roads with one name are listed apart, and aren't added together" {
  roads = "rMill\r1\r\r\r\rrMill\r2\r\r\r\r"
  text = desk_after("{enter_400_by_600}{features}{roads}{lots}m0\r700\r").descriptions()
  expect text.contains("\nFrontage: 400.00 feet on Mill.\nFrontage: 600.00 feet on Mill.\n")
  expect text.ends_with("FAILS: It lacks 100.00 ft of frontage.")
}

test "the Lots page shows each lot's own figures and mark, on any parcel" (
  estate: Estate,
  sightings: List<Sighting>,
  tabs: u8,
) {
  set_time_limit(120s)
  entered = Plan { ..estate.plan(sightings), minimums: Minimums { usable: 20_000, frontage: 150 } }
  var desk = Desk.new(entered, rows: 32)
  rows = desk.state.plat.layout().schedule.rows
  selected = tabs % rows.size
  screen = desk.press(lots + "\t".repeat(selected)).words().list().join(" ")
  expect screen.contains("Total {desk.areas().sum().with_commas()} sq ft")
  for index, row in rows {
    passes = row.usable >= 20_000 and row.frontages.any(each => each.feet >= 150)
    figures = [
      row.area.with_commas(),
      row.usable.with_commas(),
      row.frontage().text().with_commas(),
    ]
    expect screen.contains(" {index + 1} {figures.join(" ")} {if passes { "✓" } else { "✗" }}")
    if index == selected {
      expect screen.contains(if passes { "It meets" } else { "It lacks" })
    }
  }
}
