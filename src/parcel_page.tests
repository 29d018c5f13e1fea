// Entering courses and curves, their closure, and the map of them.
import ./desks { clear_field, desk_after, enter_bow, escape, one_line, up }

test "a course that's typed is listed" {
  var desk = desk_after("")
  expect desk.press("").contains("Press a to enter")
  screen = desk.press("an45 30e 1250.5\r")
  expect screen.contains(`N 45°30'00" E`) and screen.contains("1,250.50")
}

test "courses are added after the selected one, inserted before it, changed and removed" {
  var desk = desk_after("aN 1; N 2\r{up}aN 3\riN 4\r")
  expect desk.distances() == ["1.00", "4.00", "3.00", "2.00"]
  _ = desk.press("e{clear_field}N 5\r{up}x")
  expect desk.distances() == ["5.00", "3.00", "2.00"]
  _ = desk.press("xxxxe")
  expect desk.distances().is_empty() and desk.state.form is none
}

test "a pasted description has a course on each line" {
  expect desk_after("a\x1b[200~N 45\rE 100\r\x1b[201~\r").distances() == ["45.00", "100.00"]
}

test "a mistake adds nothing, and stays in the form until it's mended or canceled" {
  var desk = desk_after("")
  expect desk.press("aN 10; N 95 E 10\r").contains("Course, entry 2: An angle is")
  expect not desk.press(escape).contains("An angle is") and desk.distances().is_empty()
}

test "a curve is listed with its radius, arc and chord" {
  var desk = desk_after(enter_bow)
  screen = one_line(desk.press(""))
  expect screen.contains(
    each(
      "2 curve right 500.00 radius",
      "643.50 arc",
      `N 90°00'00" E 600.00 chord`,
      "closes exactly",
      "280,875 sq ft",
    )
  )
}

test "a curve is edited and undone like any course" {
  var desk = desk_after("{enter_bow}{up}{up}")
  before = copy desk.state.plan.value
  _ = desk.press("e\r")
  expect desk.state.form is none and desk.state.plan.value == before
  expect desk.press("e{clear_field}curve left radius 500 chord E 600\r").contains("199,125 sq ft")
  _ = desk.press("u")
  expect desk.state.plan.value == before
}

test "a tangent curve follows the course before it, and keeps its chord when that's changed" {
  curve = "curve right radius 100 arc 157.08"
  var desk = desk_after(
    each(
      "aN 300; {curve}; E 500\r{up}",
      "aN 300; E 500\r{up}a{curve}\r",
      "aN 300; E 500\ri{curve}\r",
      "aN 300; W 7; E 500\r{up}e{clear_field}{curve}\r",
    )
  )
  _ = desk.press("{up}e{clear_field}N 10 E 200\r")
  expect desk.distances() == ["200.00", "141.42", "500.00"]
  expect "{desk.state.plan.courses[1].bearing}" == `N 45°00'00" E`
}

test "a curve that's refused says why, and changes nothing" {
  (keys, reason) = each(
    ("acurve right radius 299 chord E 600", "longer than its diameter"),
    ("acurve right radius 500 arc 650 chord E 600", "give a chord of 605.19"),
    ("acurve right radius 50 arc 314.16", "less than a full circle"),
    ("{up}{up}{up}icurve right radius 100 arc 157.08", "no course before"),
    ("{up}{up}{up}e{clear_field}curve right radius 100 arc 157.08", "no course before"),
  )
  var desk = desk_after(enter_bow)
  before = copy desk.state.plan.value
  expect desk.press("{keys}\r").contains(reason) and desk.state.plan.value == before
}

test "an outline needs three courses, even if one is a curve" {
  var desk = desk_after("acurve right radius 100 chord E 200; W 200\r")
  expect desk.press("").contains("needs at least three")
  expect desk.press("e{clear_field}W 100; W 100\r").contains("15,708 sq ft")
}

test "an outline that doesn't close has no area until she mends it or loosens the tolerance" {
  var desk = desk_after("aN 300; E 400; S 300; W 399\r")
  open = desk.press("")
  expect open.contains("1 in 1,399") and open.contains("Nothing has been corrected")
  expect not open.contains("sq ft")

  adjusted = desk.press("t{clear_field}1,000\r")
  expect adjusted.contains("compass rule") and adjusted.contains("sq ft")
  expect desk.distances() == ["300.00", "400.00", "300.00", "399.00"]

  exact = desk.press("e{clear_field}W 400\r")
  expect exact.contains("closes exactly") and exact.contains("120,000 sq ft")
  expect not exact.contains("compass rule")
}

test "she's told of an adjustment, even one that's too small to show" {
  var desk = desk_after("aN 300; E 400; S 53 07 48 W 500\r")
  expect desk.press("").contains("under 0.001") and desk.press("").contains("compass rule")
}

test "a tolerance is a whole number from 1" {
  var desk = desk_after("t{clear_field}{each("0", "-5", "1.5", "")}\r")
  expect desk.press("").contains("Write a whole number") and desk.state.plan.tolerance == 10_000
}

test "the map draws the courses to scale, and marks a gap" {
  var desk = desk_after("aN 300; E 600; S 300; W 400\r")
  expect desk.press("").contains("gap ") and desk.press("").contains("┤ 169 ft")

  rows = desk.press("e{clear_field}W 600\r").lines().map(line => Text(line.first_chars(38)))
  expect not rows.any(row => row.contains("gap"))
  expect rows.count(row => row.chars.any(char => char is '\u{2801}'..='\u{28ff}')) == 9
}

// How many cells each row of the map's drawing spans, from north to south.
fn drawn_widths(screen: Str) -> List<Int> {
  screen.lines().filter_map(line => {
    is_drawn = line.char_list().map(char => char is '\u{2801}'..='\u{28ff}')
    (try is_drawn.find_last_where(each => each)) - (try is_drawn.find(true)) + 1
  })
}

test "the map draws a curve curved and whole, even if the outline is open" {
  var desk = desk_after(
    "a{each("curve right radius 300 chord E 600", "N 10; curve right radius 300 chord E 600; S 10; W 600")}\r"
  )
  widths = drawn_widths(desk.press(""))
  expect widths.size >= 8 and widths.is_sorted() and widths[0] < 18 and widths.last() == 33
}
