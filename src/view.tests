import ./desks {
  Desk, clear_field, desk_after, desk_with_calls, down, enter_300_by_400, enter_400_by_600,
  enter_bog, enter_bow, enter_north_road, enter_south_road, escape, features, left, lots, one_line,
  right, up,
}
import ./estates { Estate, Sighting }
import ./geometry
import ./plan { Plan }
import ./road
import ./samples

test "any size of screen can be drawn" (columns: u8, rows: u8) {
  set_time_limit(120s)
  var desk = desk_after("aN 300; E 600; S 300; W 600\r")
  desk.session.resize((columns, rows))
  _ = desk.press("")
}

test "n divides the selected lot, and Tab and l choose a lot and a line that are side by side" {
  var desk = desk_after("{enter_300_by_400}{lots}n\tn")
  expect desk.areas() == [60_000, 30_000, 30_000] and desk.press("").contains("Line B")
  expect desk.press("\t\t").contains("Line A") and desk.state.selected_lot == 0
  expect desk.press("l").contains("Line B") and desk.state.selected_lot == 1
}

test "a line can't be removed while another ends on it" {
  var desk = desk_after("{enter_300_by_400}{lots}nnl")
  expect desk.press("x").contains("Line B ends on line A")
  expect not desk.press("l").contains("Line B ends on line A")
  expect desk.press("xxx").contains("no dividing line yet") and desk.areas() == [120_000]
}

test "an outline that doesn't close can't be divided" {
  var desk = desk_after("aN 300; E 400; S 300; W 399\r{lots}n")
  expect desk.press("").contains("No lots") and desk.state.plan.lines.is_empty()
}

test "a line that a changed parcel leaves outside is named, and can be removed" {
  var desk = desk_after("{enter_300_by_400}{lots}n1xxxxaN 300; W 400; S 300; E 400\r{lots}")
  expect desk.press("").contains("Line A no longer crosses a lot")
  _ = desk.press("x")
  expect desk.areas() == [120_000]
}

test "the arrows slide the line across the map, by the step that's chosen" {
  var desk = desk_after("{enter_300_by_400}{lots}n{right}")
  expect desk.areas() == [63_000, 57_000]
  expect desk.press("----{left}").contains("slide it 0.01 ft") and desk.areas() == [62_997, 57_003]
  expect desk.press(up).contains("Use the other two arrows")
  expect desk.press("++++{right}{right}").contains("Line A would leave its lot")
  expect desk.areas() == [92_997, 27_003]
}

test "p makes the arrows pivot the line, and b turns it to a bearing" {
  var desk = desk_after("{enter_300_by_400}{lots}np")
  expect desk.press(right).contains(`N 01°00'00" E`) and desk.areas() == [60_785, 59_215]
  expect desk.press("bN 45 W\r").contains(`N 45°00'00" W`) and desk.areas() == [20_000, 100_000]
  _ = desk.press("++{right}")
  expect desk.areas() == [30_000, 90_000]
}

test "a new line is square to the road, and a lot behind it has no frontage" {
  var desk = desk_after("{enter_300_by_400}{features}rElm Street\r1\r\r\r\r{lots}n")
  expect desk.frontages() == [150, 150] and desk.press("").contains("150.00")
  _ = desk.press("bN 0 E\r")
  expect desk.frontages() == [300, 0]
}

test "a large lot can be divided though its only frontage is at a sharp corner" {
  desk = desk_after("aN 300; E 400; S 53 07 48 W 500\r{features}rLane\r2\r\r398\r\r{lots}n")
  expect desk.areas().size == 2
}

type RoadLength = Int where 1 <= it <= 300

test "any sizable lot can be divided, however little road it has" (
  estate: Estate,
  sightings: List<Sighting>,
  hundredths: RoadLength,
) {
  stub = road.Stretch { first: 0, last: 0, to: course.Feet.units(hundredths) }
  lane = Feature { name: "Lane", shape: :boundary_road(stub) }
  start = App.new(Plan { ..estate.plan(sightings), features: [lane] })
  rows = start.plat.layout().schedule.rows
  for lot, row in rows {
    if row.area < 100 { continue }
    var state = copy start
    state.select_lot(lot)
    state.add_line()
    expect state.plat.layout().schedule.rows.size == rows.size + 1
  }
}

test "a line that's pivoted to the road's corner leaves that lot no frontage" {
  var desk = desk_after("{enter_300_by_400}{features}{enter_south_road}{lots}npp++{left}")
  expect desk.areas() == [30_000, 90_000] and desk.frontages() == [0, 400]
}

test "a line can stop where a road ends" {
  desk = desk_after("{enter_300_by_400}{features}rLane\r4\r\r50\r123.45\r{lots}n++{left}")
  expect desk.frontages() == [0, 73.45] and desk.areas()[1] == 37_035
}

test "a line can stop at the end of a road that has gone around a corner" {
  desk = desk_after("{enter_300_by_400}{features}rLane\r3\r4\r250\r550\r{lots}n++{left}")
  expect desk.frontages() == [0, 300] and desk.areas() == [45_000, 75_000]
}

test "a corner lot counts its longer frontage, and not the two together" {
  desk = desk_after("{enter_300_by_400}{features}{enter_south_road}rElm\r1\r\r\r\r{lots}n")
  expect desk.frontages() == [300, 200]
}

test "each lot is checked against the minimums, once they're supplied" {
  var desk = desk_after("{enter_300_by_400}{features}{enter_south_road}{enter_bog}{lots}n")
  expect desk.press("").contains("Press m") and not desk.press("").contains("✓")

  wet = desk.press("m48,000\r150\r\t")
  expect wet.count("✓") == 1 and wet.contains("2✗") and wet.contains("lacks 3,000 sq ft")
  expect not wet.contains("1✗")
  expect desk.press("{left}{left}{left}").count("✓") == 2
  expect desk.press("{left}{left}{left}\t").contains("lacks 6,000 sq ft of usable area")
}

test "the Lots page shows each lot's own figures and mark, on any parcel" (
  estate: Estate,
  sightings: List<Sighting>,
  tabs: u8,
) {
  set_time_limit(120s)
  entered = Plan { ..estate.plan(sightings), minimums: Minimums { usable: 20_000, frontage: 150 } }
  var desk = Desk.new(entered, rows: 32)
  rows = desk.state.plat.layout().schedule.rows
  selected = tabs % rows.size
  screen = desk.press(lots + "\t".repeat(selected)).words().list().join(" ")
  expect screen.contains("Total {desk.areas().sum().with_commas()} sq ft")
  for index, row in rows {
    passes = row.usable >= 20_000 and row.frontages.any(each => each.feet >= 150)
    figures = [
      row.area.with_commas(),
      row.usable.with_commas(),
      row.frontage().text().with_commas(),
    ]
    expect screen.contains(" {index + 1} {figures.join(" ")} {if passes { "✓" } else { "✗" }}")
    if index == selected {
      expect screen.contains(if passes { "It meets" } else { "It lacks" })
    }
  }
}

test "t stops the line at an area for the selected lot, or leaves it where it was" {
  var desk = desk_after("{enter_300_by_400}{features}{enter_bog}{lots}nt1 acre\r")
  expect desk.areas() == [43_560, 76_440]
  _ = desk.press("\tpt40,000 usable\r")
  expect desk.usable() == [60_000, 40_000]
  expect desk.press("t3 acres\r").contains("119,999") and desk.usable() == [60_000, 40_000]
}

test "a refused target says why, and leaves the plan and what can be redone" {
  var desk = desk_after("{enter_300_by_400}{lots}n{right}u")
  before = copy desk.state.plan.value
  expect desk.press("t120,000\r").contains("can't stop at that area, and hasn't moved")
  expect desk.state.plan.value == before
  _ = desk.press(escape)
  _ = desk.press("U")
  expect desk.areas() == [63_000, 57_000]
}

test "a target at the end of the line's travel is shown, and stays as another line is added" {
  var desk = desk_after("{enter_300_by_400}{lots}nbN 20 E\r{each("", "p", "pp")}t1\r")
  expect desk.state.form is none and desk.press("").contains("119,999")
  _ = desk.press("\tn")
  expect desk.areas().size == 3 and desk.areas()[0] == 1
}

test "a form that changes nothing leaves nothing to undo" {
  expect desk_after("{enter_300_by_400}t\ru").distances().is_empty()
}

test "the descriptions can be read to their end, but only for an outline that closes" {
  var desk = desk_after("{enter_300_by_400}{lots}n4")
  expect desk.press("").contains("LOT 1")
  expect desk.press("\x1b[F").contains("200.00 feet to the point of beginning")
  open = desk.press("1e{clear_field}W 399\r4")
  expect open.contains("doesn't close") and not open.contains("thence")
}

test "u undoes a change or a run of steps, and U redoes it until there's a new change" {
  var desk = desk_after("{enter_300_by_400}{lots}n{right}{right}xu")
  expect desk.areas() == [66_000, 54_000]
  _ = desk.press("u")
  expect desk.areas() == [60_000, 60_000]
  _ = desk.press("U{left}u")
  expect desk.areas() == [66_000, 54_000]
  expect desk.press("xU").contains("nothing to redo")
  expect desk.press("uuuuu").contains("nothing to undo") and desk.distances().is_empty()
}

const wandering_keys: List<Text> = [
  up,
  down,
  left,
  right,
  "\t",
  "n",
  "n",
  "l",
  "p",
  "+",
  "-",
  "x",
  "u",
  "U",
  "i",
  "e",
  "1",
  "2",
  "3",
  "3",
  "4",
  "t20000\r",
  "t9000 usable\r",
  "bN 45 E\r",
  "m9000\r50\r",
  "aN 50; E 10; S 50; W 10\r",
]

test "whatever keys are pressed, the lots add up and undo leads back" (choices: List<u8>) {
  set_time_limit(120s)
  var desk = desk_after("a{samples.horseshoe}\r{features}{enter_south_road}{enter_bog}{lots}")
  for choice in choices.first_items(40) {
    _ = desk.press(wandering_keys[choice % wandering_keys.size])
    if desk.state.form is not none { _ = desk.press(escape) }
    :laid_out(layout) = desk.state.plat.value else continue
    expect desk.areas().sum() == schedule.parent_area(layout.parcel)
    expect layout.division.cuts.is_empty()
      or layout.division.lots[desk.state.selected_lot].is_beside(desk.state.selected_line)
  }

  _ = desk.press("u".repeat(43))
  expect desk.state.plan.value == Plan {}
}

test "any roads, wetlands and lines can be shown on a parcel" (extras: Plan, page: Page) {
  entered = Plan { ..extras, courses: samples.courses(samples.horseshoe) }
  var desk = Desk.new(entered)
  desk.state.page = page
  expect desk.press("n").contains("quit")
}

test "a warning with a very long name in it leaves room for the page" {
  var desk =
    desk_after("{enter_300_by_400}{features}r\x1b[200~{"Long ".repeat(500)}\x1b[201~\r4\r\r\r\r")
  screen = desk.press("1x")
  expect screen.contains("Long Long")
    and screen.contains("120,000 sq ft")
    and screen.contains("quit")
}

// The curved calls in a lot's description, each from its arc on.
fn Desk.curved_calls(self, lot: Size) -> List<Text> {
  @descriptions().split_text("\nLOT ")[lot + 1].lines().filter_map(line => {
    rest = try line.cut_text("to the right having a radius of 500.00 feet, an arc length of ").1
    copy rest.trim_suffix(" feet along the parent's course 2;")
  })
}

test "n halves the bow, and its line slides along the curve to a target" {
  var desk = desk_after("{enter_bow}{features}{enter_north_road}")
  expect desk.press("").contains("643.50 ft")
  expect desk.press("{lots}n").contains(`N 00°00'00" E  500.00 ft`)
  expect desk.areas().sorted() == [140_437, 140_438] and desk.frontages() == [321.75, 321.75]
  expect desk.curved_calls(0) == [`321.75 feet, and a chord of N 71°33'54" E 316.23`]

  _ = desk.press("t100,000\r")
  expect desk.areas() == [100_000, 180_875] and desk.frontages() == [240.15, 403.35]
  expect desk.curved_calls(0) == [`240.15 feet, and a chord of N 66°53'24" E 237.85`]
  expect desk.curved_calls(1) == [`403.35 feet, and a chord of S 76°14'25" E 392.50`]
}

test "a line that's sent past a curve's ends leaves a lot with two sides" {
  var desk = desk_after("{enter_bow}{features}{enter_north_road}{lots}nbE\r")
  north = if desk.state.plat.layout().division.cuts[0].left().y > 0 { 0 } else { 1 }
  expect desk.press("\t".repeat(north) + "t10,000\r").contains("385.36 ft")
  expect desk.state.plat.layout().division.lots[north].sides.size == 2
  expect desk.areas()[north] == 10_000 and desk.frontages()[north] == 395.60
  expect desk.areas()[1 - north] == 270_875 and desk.frontages()[1 - north] == 247.91
  expect desk.curved_calls(north).map(call => copy call.cut(' ').0) == ["395.60"]
  expect desk.curved_calls(1 - north).map(call => copy call.cut(' ').0) == ["123.95", "123.95"]
  _ = desk.press("n")
  expect desk.areas().sorted() == [5000, 5000, 270_875]
}

test "n counts a curve by its arc" {
  var desk = desk_after("aN 620; curve right radius 500 chord E 600; S 620; W 600\r{lots}n")
  expect desk.press("").contains("720.00 ft")
}

test "n counts a curve as one stretch though another road touches it" {
  desk =
    desk_after("{enter_bow}{features}{enter_north_road}cLane\r2\rN 125; W 100\rE 800\r50\r{lots}n")
  expect desk.frontages() == [321.75, 321.75]
}

test "n cuts along the radius at the middle of a road that's on part of a curve" {
  desk = desk_after("{enter_bow}{features}rLane\r2\r\r100\r300\r{lots}n")
  expect desk.frontages() == [100, 100]
  expect desk.state.plat.layout().division.cuts[0].chord.is_touching(vec2(300.0, 0.0))
}

test "the largest step stops at a curve's end, and nowhere along it" {
  var desk = desk_after("{enter_bow}{lots}n++")
  expect desk.press(left).contains("can't reach another corner")
  _ = desk.press("p{left}")
  expect desk.areas() == [60_000, 220_875]
}

// A tangent curve, whose arc is this many 65,536ths of its circle.
data Bend { turn: course.Turn, radius: course.Distance, share: u16 }

test "curves of any size, however far they're adjusted, can be divided, drawn and described" (
  bends: [Bend; 3],
  choices: [u8; 6],
) {
  set_time_limit(120s)
  var desk = desk_after("t{clear_field}1\raN 10 E 100\r")
  for bend in bends {
    arc = F64(bend.radius) * (F64(bend.share) * 360 / 65_536).to_radians()
    _ = desk.press(
      "a\x1b[200~curve {bend.turn.name} radius {bend.radius} arc {arc.to_fixed(2)}\x1b[201~\r"
    )
    if desk.state.form is not none { _ = desk.press(escape) }
  }

  if desk.state.plat.value is :flawed(_) { return }
  _ = desk.press("{features}rRing Road\r1\r{desk.state.plan.courses.size}\r\r\r{lots}n")
  for choice in choices {
    _ = desk.press(["n", "\tn", "p", left, right, up, down][choice % 7])
  }

  perimeter = geometry.sides(desk.state.plat.parcel().ring).sum(side => side.length())
  expect F64(desk.frontages().sum()).is_near(perimeter, 0.0051 * F64(desk.areas().size))
  expect desk.press("4").contains("PARENT PARCEL")
}

test "a line's bearing can be typed in words" {
  var desk = desk_after("{enter_bow}{lots}n")
  expect desk.press("bNorth 1 degree 1 minute 1 second East\r").contains(`N 01°01'01" E`)
  expect desk.state.plan.value == desk_after("{enter_bow}{lots}nbN 1 1 1 E\r").state.plan.value
}

test "a deed's wording gives the same plan as the short form" {
  deed = [
    "thence North 10 degrees East, a distance of 400.00 feet to an iron pin;",
    "thence South 75 degrees 30 minutes East 600.00 feet along Mill Road to a 5/8 inch rod;",
    "thence South 5 degrees West for a distance of 250.00 feet, to a stone;",
    "thence S 70 W 300 along Route 9;",
    "THENCE N 70 W 300 FT TO A STAKE;",
    "thence North 85 degrees, 16 minutes, 23 seconds West 64.96 feet to the point of beginning.",
  ]
  var desk = desk_after("a{deed.join(" ")}\r")
  expect desk.state.plan.value == desk_after("a{samples.lopsided}\r").state.plan.value
  expect desk.press("").contains("0.004 ft") and desk.press("").contains("228,393 sq ft")
}

test "the descriptions' calls can be pasted back with their endings" {
  parts = desk_after("{enter_bow}{lots}n").descriptions().split_text("\nLOT ")
  expect parts[0].contains("(course 1);") and parts[1].contains("along dividing line A;")

  var parent = desk_with_calls(parts[0]), west = desk_with_calls(parts[1])
  expect parent.state.plan.courses == samples.courses(samples.bow)
  expect parent.press("").contains("280,875 sq ft")
  expect west.state.plan.courses.size == 4
  expect west.press("").contains("0.002 ft") and west.press("").contains("140,438 sq ft")
}

test "a tangent curve may have a remark, as may its neighbors" {
  desk = desk_after(
    "aN 300 to a stake; curve right radius 100 arc 157.08 feet to a blazed larch; due east 500 feet along the north line of the town lot; S 400; W 600\r"
  )
  expect "{desk.state.plan.courses[1]}".ends_with(`chord N 45°00'00" E 141.42`)
  expect desk.areas() == [237_853]
}

test "ties, centerlines and wetlands take a deed's wording" {
  tie = "N 75 feet to a nail; W 100 feet to the point of beginning"
  centerline = "due east, a distance of 800 feet along the old wall"
  var desk = desk_after("{enter_bow}{features}cLane\r2\r{tie}\r{centerline}\r50\r")
  expect desk.usable() == [266_194] and desk.frontages() == [435.89]

  bog = "North 0 degrees East 90 along a curved bank; {centerline}; S 90; W 800 (course 4)"
  _ = desk.press("wBog\r1\r{tie}\r{bog}\r")
  short = "cLane\r2\rN 75; W 100\rE 800\r50\rwBog\r1\rN 75; W 100\rN 90; E 800; S 90; W 800\r"
  expect desk.state.plan.features.size == 2
  expect desk.state.plan.value == desk_after("{enter_bow}{features}{short}").state.plan.value
}

test "wording that's refused says which part is wrong, and changes nothing" {
  (call, reason) = each(
    ("N 45 degrees 60 minutes E 250", "An angle is"),
    ("N 45.5 degrees E 250", "An angle is"),
    ("N 45 degrees 30 seconds E 250", "An angle is"),
    ("N 45 E 12 rods to a stake", "A distance is"),
    ("N 45 E 250 feet 6 inches to a stake", "A distance is"),
    ("thence along Mill Road N 45 E 250 feet", "Write a bearing"),
    ("curve right radius 500 arc 650 to a pin, chord E 600", "Put the curve's figures first"),
  )
  var desk = desk_after(enter_bow)
  before = copy desk.state.plan.value
  expect desk.press("a{call}\r").contains(reason) and desk.state.plan.value == before
}

// The screen after a call is refused as a rectangle's course 2.
fn refusal_as_course_2(call: Str) -> Text {
  var desk = desk_after(enter_400_by_600)
  screen = one_line(desk.press("{up}{up}e{clear_field}\x1b[200~{call}\x1b[201~\r"))
  expect desk.state.plan.value == Plan { courses: samples.courses(samples.box_400_by_600) }
  screen
}

test "a remark that speaks of the course's own curve is refused" {
  call = each(
    "E 600 feet to an iron pin along a curve to the right having a radius of 500 feet",
    "E 600 feet along the road to Salem on a curve having a radius of 500 feet",
    "E 600 feet along a 500 foot radius curve to the right",
    "E 600 feet along the arc of a circle having a radius of 500 feet",
    "E 600 feet along a curve to the right",
    "curve right radius 500 chord E 600 along the arc for a distance of 2,498.09 feet",
    "curve right radius 500 chord E 600 to a pin, an arc length of 2,498.09 feet",
    "curve right radius 500 chord E 600 to a pin, a central angle of 286 degrees",
    "curve right radius 500 arc 643.50 feet to a pin, the long chord of said curve bears N 90 E 600 feet",
    "curve right radius 500 arc 643.50 chord E 600 to a pin, an arc length of 700 feet",
  )
  screen = refusal_as_course_2(each(call, call.upper_ascii()))
  expect screen.contains("Put the curve's figures first") and screen.contains("delete the remark")
}

test "a remark may name the curve that comes next, or a landmark" {
  (call, area) = each(
    (
      "curve right radius 500 chord E 600 to the beginning of a curve having an arc length of 100 feet",
      280_875,
    ),
    ("E 600 feet to a point on a curve", 240_000),
    ("E 600 feet to the beginning of a curve having a radius of 500 feet", 240_000),
    ("E 600 feet to a point of curvature", 240_000),
    ("E 600 feet to a blazed larch", 240_000),
    ("E 600 feet to a pin N 45 E 10 feet from an oak", 240_000),
    ("E 600 feet to the N 1/4 corner of Section 12", 240_000),
    ("E 600 feet along East 5th Street", 240_000),
  )
  desk = desk_after("aN 400; {call}; S 400; W 600\r")
  expect desk.state.form is none and desk.areas() == [area]
}

const use_a_semicolon = "Put a semicolon between courses, or delete the remark."

test "a centerline whose remark holds another course is refused" {
  remark = each(
    "to a pin, then N 45 E 400 feet",
    "to a pin and E 600 feet",
    "to a pin, and continuing 200 feet",
  )
  var desk = desk_after("{enter_400_by_600}{features}")
  screen = desk.press("cLane\r1\rN 100\rdue east 400 feet {remark}\r50\r")
  expect desk.state.plan.features.is_empty() and screen.contains(use_a_semicolon)
}

test "with a semicolon, both courses of that centerline are laid" {
  centerline = "due east 400 feet to a pin; N 45 E 400 feet"
  desk = desk_after("{enter_400_by_600}{features}cLane\r1\rN 100\r{centerline}\r50\r")
  expect desk.usable() == [205_858] and desk.frontages() == [687.13]
}

test "every field that takes courses refuses one in a remark" {
  call = "N 100 to a stake, E 200"
  keys = each(
    "a{call}\r",
    "i{call}\r",
    "e{clear_field}{call}\r",
    "{features}wBog\r1\r{call}\r{samples.box_300_by_400}\r",
    "{features}wBog\r1\r\r{call}; E 50; S 100; W 50\r",
    "{features}cLane\r1\r{call}\rE 800\r50\r",
    "{features}cLane\r1\r\r{call}\r50\r",
  )
  var desk = desk_after(enter_400_by_600)
  before = copy desk.state.plan.value
  screen = desk.press(keys)
  expect desk.state.plan.value == before and screen.contains(use_a_semicolon)
}

test "a target that brings a line level with a road leaves the frontage with the lot that's on it" {
  var desk = desk_after("a{samples.tee}\r{features}{enter_north_road}{lots}m1 acre\r150\rnbE\r")
  expect desk.press(each("\tt10 acres\r", "t30 acres\r")).contains(`N 90°00'00" W  660.00 ft`)
  expect desk.areas() == [1_306_800, 435_600] and desk.frontages() == [660, 0]
  text = desk.descriptions()
  parts = text.split_text("\nLOT ")
  expect parts[1].contains("PASSES") and parts[2].contains("FAILS")
  var pasted = desk_with_calls(parts[2].split_text("beginning;")[1])
  expect pasted.state.plan.courses.size == 4 and pasted.press("").contains("closes exactly")
}

test "so does one that brings it from a notch to the corner opposite" {
  ell = "N 400; E 200; E 200; S 200; W 200; S 200; W 200"
  var desk = desk_after("a{ell}\r{features}rElm\r6\r\r\r\r{lots}nbN\r\t")
  expect desk.press("t40000\r").contains(`N 00°00'00" E  200.00 ft`)
  expect desk.areas() == [80_000, 40_000] and desk.frontages() == [200, 0]
}

// The descriptions of a parcel that has Main along its south side, and this road too.
fn described_with_side(
  course_3: Str,
  corner: Int,
  tie: Str,
  centerline: Str,
  width: Int = 50,
) -> Text {
  roads = "cMain\r1\rW 50\rE 700\r50\rcSide\r{corner}\r{tie}\r{centerline}\r{width}\r"
  desk_after("aN 400; E 600; {course_3}; W 600\r{features}{roads}{lots}m0\r575\r").descriptions()
}

test "a street's mouth isn't frontage, whatever the parcel's gap" {
  (corner, tie, centerline) = each((1, "N 25; E 300", "N 375"), (2, "E 300; N 50", "S 425"))
  text = described_with_side(each("S 400.01", "S 399.99", "S 400.15"), corner, tie, centerline)
  expect text.contains("550.00 feet on Main") and text.contains("FAILS: It lacks 25.00 ft")
  expect not text.contains("Side and Main")
}

test "nor is a side that another road lies along" {
  text = described_with_side("S 400.01", 2, "S 360; W 50", "E 700", 30)
  expect text.contains("600.00 feet on Side") and not text.contains("on Main")
}

test "two roads meet if they're within 0.05 ft at more than a corner, and a near miss is stated" {
  (tie, centerline, feet, notes) = each(
    ("N 25; E 300", "N 374.99", "550.00", 0),
    ("N 25.05; E 300", "N 400", "550.00", 1),
    ("N 25.06; E 300", "N 400", "600.00", 0),
    ("S 100; E 100", "N 45 E 800", "529.29", 0),
    ("N 42.70; E 100", "N 45 E 600", "600.00", 0),
  )
  text = described_with_side("S 400", 1, tie, centerline)
  expect text.contains("Frontage: {feet} feet on Main")
  expect text.count("Side and Main were taken to meet") == notes
}
