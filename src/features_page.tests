// Entering roads and wetlands, correcting them, and how they follow the parcel's courses.
import ./desks {
  clear_field, desk_after, enter_300_by_400, enter_400_by_600, enter_bog, enter_bow,
  enter_north_road, enter_south_road, features, lots, one_line, up,
}
import ./samples

test "a wetland is drawn, and isn't usable" {
  var desk = desk_after("{enter_300_by_400}{features}{enter_bog}")
  expect desk.press("").contains("covers 20,000 sq ft") and desk.press("").contains("~~~")
  expect desk.press("{lots}n").contains("55,000") and desk.usable() == [55_000, 45_000]
  _ = desk.press("{features}e\r\r{clear_field}N 100; E 300\r\r")
  expect desk.usable() == [60_000, 50_000]
  _ = desk.press("x")
  expect desk.usable() == [60_000, 60_000]
}

test "a wetland that doesn't close is refused" {
  var desk = desk_after("{enter_300_by_400}{features}")
  expect desk.press("wBog\r1\r\rN 100; E 100; S 100; W 99\r").contains("doesn't close")
  expect desk.state.plan.features.is_empty()
}

test "a wetland that a stricter tolerance leaves open stops the lots from being reported" {
  var desk = desk_after("{enter_300_by_400}{features}")
  expect desk.press("wBog\r1\r\rN 100; E 100; S 100; W 99.99\r").contains("compass rule")
  expect desk.press("1t{clear_field}50000\r{lots}").contains("Bog has to be mended first")
}

test "a crossing road isn't usable, and its wet part is taken out only once" {
  var desk = desk_after("{enter_300_by_400}{features}{enter_bog}cCamp Road\r1\rE 200\rN 300\r50\r")
  expect desk.press("").contains("covers 15,000 sq ft")
  expect desk.usable() == [120_000 - 20_000 - 10_000] and desk.frontages() == [300]
}

test "the point of a sharp bend takes land and gives frontage, though the centerline is clear" {
  desk = desk_after("{enter_400_by_600}{features}cLane\r2\rE 300; N 800\rS 700; N 10 E 700\r50\r")
  expect desk.usable() == [236_958] and desk.frontages() == [374.37]
}

test "a wetland or a road takes only the land that's under the curve" {
  (keys, usable, frontage): (Str, Int, course.Feet) = each(
    ("wBog\r2\rN 50\rN 100; E 600; S 100; W 600\r", 266_194, 0),
    ("cLane\r2\rN 75; W 100\rE 800\r50\r", 266_194, 435.89),
    ("cLane\r2\rN 125; W 100\rE 800\r50\r", 280_875, 0),
  )
  desk = desk_after("{enter_bow}{features}{keys}")
  expect desk.state.plan.features.size == 1
  expect desk.usable() == [usable] and desk.frontages() == [frontage]
}

test "ties, centerlines and wetlands refuse a curve" {
  curve = "curve right radius 500 {each("chord E 600", "arc 100")}"
  var desk = desk_after("{enter_bow}{features}")
  keys = each(
    "wBog\r1\r\rN 400; {curve}; S 400; W 600\r",
    "wBog\r1\r{curve}\r{samples.box_300_by_400}\r",
    "cLane\r1\r{curve}\rE 800\r50\r",
    "cLane\r1\r\r{curve}\r50\r",
  )
  expect desk.press(keys).contains("has to be straight") and desk.state.plan.features.is_empty()
}

test "a road that's opened for editing and submitted is unchanged" {
  var desk = desk_after(
    "{enter_300_by_400}{features}{each("rA\r4\r1\r5\r450\r", "cB\r2\r\rS 45 E 99\r9\r")}"
  )
  before = copy desk.state.plan.value
  _ = desk.press("e\r\r\r\r\r")
  expect before.features.size == 1 and desk.state.plan.value == before and desk.state.form is none
}

test "a road on one course is still on one when its first course is corrected" {
  desk = desk_after("{enter_400_by_600}{features}{enter_north_road}e\r{clear_field}3\r\r\r\r")
  expect desk.frontages() == [400]
}

test "a road on several courses opens with its last one" {
  (first, last, feet): (Int, Int, course.Feet) = each((2, 3, 1000), (3, 2, 2000))
  var desk = desk_after("{enter_400_by_600}{features}rMill Road\r{first}\r{last}\r\r\r")
  expect one_line(desk.press("e")).contains("Last course {last} ")
  _ = desk.press("\r\r\r\r\r")
  expect desk.state.form is none and desk.frontages() == [feet]
}

test "correcting any field of a road or a wetland is the same as typing it that way at first" {
  (key, typed, corrections): (Str, List<Text>, List<Text>) = each(
    ("r", ["Elm", "2", "", "", ""], ["Oak", "1", "4", "10", "300"]),
    ("r", ["Elm", "2", "3", "5", "350"], ["Oak", "3", "", "", ""]),
    ("c", ["Elm", "1", "", "E 700", "50"], ["Oak", "2", "N 9", "N 45 E 99", "30"]),
    ("w", ["Bog", "1", "N 9", samples.box_300_by_400], ["Fen", "2", "", samples.horseshoe]),
  )
  opening = "{enter_400_by_600}{features}{key}"
  for field, correction in corrections {
    var values = copy typed
    values[field] = correction
    keys = "{"\r".repeat(field)}{clear_field}{correction}{"\r".repeat(typed.size - field)}"
    corrected = desk_after("{opening}{typed.join("\r")}\re{keys}").state
    expect corrected.form is none and corrected.plan.features.size == 1
    expect corrected.plan.features
      == desk_after("{opening}{values.join("\r")}\r").state.plan.features
  }
}

test "a wetland stays tied to its corner when the courses are renumbered" {
  var desk =
    desk_after("{enter_300_by_400}{features}wBog\r3\r\rS 100; W 100; N 100; E 100\r{lots}n")
  expect desk.press("1{up}x").contains("Bog is tied to course 3")
  _ = desk.press("{up}e{clear_field}E 150; E 250\r")
  expect desk.usable() == [60_000, 50_000]
}

test "a road stays on its course when courses are inserted or split" {
  var desk =
    desk_after("{enter_300_by_400}{features}{enter_south_road}1e{clear_field}W 100; W 300\r")
  _ = desk.press("{up}e{clear_field}S 100; S 200\r{lots}")
  expect desk.frontages() == [400]
}

test "a boundary road covers all the courses that replace its own, until that's undone" {
  var desk = desk_after("{enter_400_by_600}{features}{enter_north_road}1{up}{up}")
  _ = desk.press("e{clear_field}E 200; S 100; E 200; N 100; E 200\r")
  expect desk.areas() == [220_000] and desk.frontages() == [800]
  _ = desk.press("u")
  expect desk.areas() == [240_000] and desk.frontages() == [600]
}

test "a road that's tied to a corner follows it when it's adjusted, and gives no frontage there" {
  desk = desk_after("aN 300; E 400; S 300; W 400.1\r{features}cSpur\r3\r\rN 45 E 100\r50\r")
  expect desk.state.plan.features.size == 1 and desk.frontages() == [0]
}

test "a road that's written to just meet a corner that it isn't tied to gives no frontage there" {
  skew = "cSkew\r1\rN 300; E 400; N 89 E 25; N 1 W 100\rS 1 E 600\r50\r"
  desk = desk_after("aN 300; E 400; S 300; W 400.1\r{features}{skew}")
  expect desk.state.plan.features.size == 1 and desk.frontages() == [0]
}

test "a crossing road that's written along a course is still along it after the compass rule" {
  side = "cSide\r1\rW 25; S 50\rN 400\r50\r"
  desk = desk_after("aN 300; E 400; S 300; W {each("400.1", "399.9")}\r{features}{side}")
  expect desk.frontages() == [300] and desk.usable() == desk.areas()
}

test "a road that's tied just clear of a course isn't pulled onto it by a gap of that size" {
  side = "cSide\r1\rW 25.1; S 50\rN 400\r50\r"
  desk = desk_after("aN 300; E 400; S 300; W {each("400.1", "399.9")}\r{features}{side}")
  expect desk.state.plan.features.size == 1 and desk.frontages() == [0]
}
