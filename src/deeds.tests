// A deed's wording and its remarks, as they're typed into each of the forms.
import ./desks {
  clear_field, desk_after, desk_with_calls, enter_400_by_600, enter_bow, features, lots, one_line,
  right, up,
}
import ./plan { Plan }
import ./samples

test "a deed's wording gives the same plan as the short form" {
  deed = [
    "thence North 10 degrees East, a distance of 400.00 feet to an iron pin;",
    "thence South 75 degrees 30 minutes East 600.00 feet along Mill Road to a 5/8 inch rod;",
    "thence South 5 degrees West for a distance of 250.00 feet, to a stone;",
    "thence S 70 W 300 along Route 9;",
    "THENCE N 70 W 300 FT TO A STAKE;",
    "thence North 85 degrees, 16 minutes, 23 seconds West 64.96 feet to the point of beginning.",
  ]
  var desk = desk_after("a{deed.join(" ")}\r")
  expect desk.state.plan.value == desk_after("a{samples.lopsided}\r").state.plan.value
  expect desk.press("").contains("0.004 ft") and desk.press("").contains("228,393 sq ft")
}

test "ties, centerlines and wetlands take a deed's wording" {
  tie = "N 75 feet to a nail; W 100 feet to the point of beginning"
  centerline = "due east, a distance of 800 feet along the old wall"
  var desk = desk_after("{enter_bow}{features}cLane\r2\r{tie}\r{centerline}\r50\r")
  expect desk.usable() == [266_194] and desk.frontages() == [435.89]

  bog = "North 0 degrees East 90 along a curved bank; {centerline}; S 90; W 800 (course 4)"
  _ = desk.press("wBog\r1\r{tie}\r{bog}\r")
  short = "cLane\r2\rN 75; W 100\rE 800\r50\rwBog\r1\rN 75; W 100\rN 90; E 800; S 90; W 800\r"
  expect desk.state.plan.features.size == 2
  expect desk.state.plan.value == desk_after("{enter_bow}{features}{short}").state.plan.value
}

test "the descriptions' calls can be pasted back with their endings" {
  parts = desk_after("{enter_bow}{lots}n").descriptions().split_text("\nLOT ")
  expect parts[0].contains("(course 1);") and parts[1].contains("along dividing line A;")

  var parent = desk_with_calls(parts[0]), west = desk_with_calls(parts[1])
  expect parent.state.plan.courses == samples.courses(samples.bow)
  expect parent.press("").contains("280,875 sq ft")
  expect west.state.plan.courses.size == 4
  expect west.press("").contains("0.002 ft") and west.press("").contains("140,438 sq ft")
}

test "wording that's refused says which part is wrong, and changes nothing" {
  (call, reason) = each(
    ("N 45 degrees 60 minutes E 250", "An angle is"),
    ("N 45.5 degrees E 250", "An angle is"),
    ("N 45 degrees 30 seconds E 250", "An angle is"),
    ("N 45 E 12 rods to a stake", "A distance is"),
    ("N 45 E 250 feet 6 inches to a stake", "A distance is"),
    ("thence along Mill Road N 45 E 250 feet", "Write a bearing"),
    ("curve right radius 500 arc 650 to a pin, chord E 600", "Put the curve's figures first"),
  )
  var desk = desk_after(enter_bow)
  before = copy desk.state.plan.value
  expect desk.press("a{call}\r").contains(reason) and desk.state.plan.value == before
}

test "a tangent curve may have a remark, as may its neighbors" {
  desk = desk_after(
    "aN 300 to a stake; curve right radius 100 arc 157.08 feet to a blazed larch; due east 500 feet along the north line of the town lot; S 400; W 600\r"
  )
  expect "{desk.state.plan.courses[1]}".ends_with(`chord N 45°00'00" E 141.42`)
  expect desk.areas() == [237_853]
}

test "a remark may name the curve that comes next, or a landmark" {
  (call, area) = each(
    (
      "curve right radius 500 chord E 600 to the beginning of a curve having an arc length of 100 feet",
      280_875,
    ),
    ("E 600 feet to a point on a curve", 240_000),
    ("E 600 feet to the beginning of a curve having a radius of 500 feet", 240_000),
    ("E 600 feet to a point of curvature", 240_000),
    ("E 600 feet to a blazed larch", 240_000),
    ("E 600 feet to a pin N 45 E 10 feet from an oak", 240_000),
    ("E 600 feet to the N 1/4 corner of Section 12", 240_000),
    ("E 600 feet along East 5th Street", 240_000),
  )
  desk = desk_after("aN 400; {call}; S 400; W 600\r")
  expect desk.state.form is none and desk.areas() == [area]
}

// The screen after a call is refused as a rectangle's course 2.
fn refusal_as_course_2(call: Str) -> Text {
  var desk = desk_after(enter_400_by_600)
  screen = one_line(desk.press("{up}{up}e{clear_field}\x1b[200~{call}\x1b[201~\r"))
  expect desk.state.plan.value == Plan { courses: samples.courses(samples.box_400_by_600) }
  screen
}

test "a remark that speaks of the course's own curve is refused" {
  call = each(
    "E 600 feet to an iron pin along a curve to the right having a radius of 500 feet",
    "E 600 feet along the road to Salem on a curve having a radius of 500 feet",
    "E 600 feet along a 500 foot radius curve to the right",
    "E 600 feet along the arc of a circle having a radius of 500 feet",
    "E 600 feet along a curve to the right",
    "curve right radius 500 chord E 600 along the arc for a distance of 2,498.09 feet",
    "curve right radius 500 chord E 600 to a pin, an arc length of 2,498.09 feet",
    "curve right radius 500 chord E 600 to a pin, a central angle of 286 degrees",
    "curve right radius 500 arc 643.50 feet to a pin, the long chord of said curve bears N 90 E 600 feet",
    "curve right radius 500 arc 643.50 chord E 600 to a pin, an arc length of 700 feet",
  )
  screen = refusal_as_course_2(each(call, call.upper_ascii()))
  expect screen.contains("Put the curve's figures first") and screen.contains("delete the remark")
}

const use_a_semicolon = "Put a semicolon between courses, or delete the remark."

test "a centerline whose remark holds another course is refused" {
  remark = each(
    "to a pin, then N 45 E 400 feet",
    "to a pin and E 600 feet",
    "to a pin, and continuing 200 feet",
  )
  var desk = desk_after("{enter_400_by_600}{features}")
  screen = desk.press("cLane\r1\rN 100\rdue east 400 feet {remark}\r50\r")
  expect desk.state.plan.features.is_empty() and screen.contains(use_a_semicolon)
}

test "a centerline goes on past a remark that ends in a semicolon" {
  centerline = "due east 400 feet to a pin; N 45 E 400 feet"
  desk = desk_after("{enter_400_by_600}{features}cLane\r1\rN 100\r{centerline}\r50\r")
  expect desk.usable() == [205_858] and desk.frontages() == [687.13]
}

test "every field that takes courses refuses one in a remark" {
  call = "N 100 to a stake, E 200"
  keys = each(
    "a{call}\r",
    "i{call}\r",
    "e{clear_field}{call}\r",
    "{features}wBog\r1\r{call}\r{samples.box_300_by_400}\r",
    "{features}wBog\r1\r\r{call}; E 50; S 100; W 50\r",
    "{features}cLane\r1\r{call}\rE 800\r50\r",
    "{features}cLane\r1\r\r{call}\r50\r",
  )
  var desk = desk_after(enter_400_by_600)
  before = copy desk.state.plan.value
  screen = desk.press(keys)
  expect desk.state.plan.value == before and screen.contains(use_a_semicolon)
}
