// Bearings and straight courses. The helpers are shared with curve.tests and remark.tests.

fn tidied(text: Str) -> Text { read_courses(text).map(course => "{course}").join("; ") }

fn mistake_in(text: Str) -> Mistake? {
  _ = read_courses(text) catch bad { return bad.mistake }
  none
}

const bow_curve = `curve right radius 500.00 arc 643.50 chord N 90°00'00" E 600.00`
const bow_call = `thence along a curve to the right having a radius of 500.00 feet, an arc length of 643.50 feet, and a chord of N 90°00'00" E 600.00 feet`

type WholeFeet = Int where 1 <= it <= 2000

// What may follow a course's distance, and is passed over.
const endings: List<Text> = [
  "to an iron pin",
  "along Route 9 to a 5/8 inch rod",
  "to the point of beginning.",
  "to a blazed larch",
  "along the north line of the second lot",
  "to a pin N 45 degrees E, a distance of 10 feet from an oak",
  "to the beginning of a curve to the left having a radius of 50 feet",
  "along Peña’s wall",
  "along dividing line A",
  "(course 2)",
  "to a stake (course 2).",
  "(course 2), to a stake",
]

fn chosen(choice: u8, options: [Text]) -> Text { options[choice % options.size] }

// The choices that a deed's writer has.
data Wording { marks: [u8; 3], lead_in: u8, unit: u8, ending: u8?, is_in_capitals: Bool }

fn Wording.call(self, bearing: Bearing, distance: Distance) -> Text {
  var text = "{bearing}".replace("N", "North").replace("W", "West")
  for place, (mark, word) in [("°", "degree"), ("'", "minute"), ("\"", "second")] {
    options: List<Text> = [mark, " {word} ", " {word}s ", " {word}, ", " {word}s, "]
    text = text.replace(mark, chosen(@marks[place], options))
  }

  text.add(chosen(@lead_in, ["", ",", ", a distance of", " for a distance of"]))
  text.add(" {distance.text().with_commas()}{chosen(@unit, ["", "'", " ft", " feet", " feet,"])}")
  if @ending is some(choice) { text.add(" {chosen(choice, endings)}") }
  if @is_in_capitals { text.upper_ascii() } else { text }
}

test "a course can be written as deeds and keyboards write it" {
  typed = each(
    `N 45°30'15" E 1250.50`,
    "N 45 30 15 E 1250.5",
    "n45-30-15e1,250.50'",
    "thence North 45° 30′ 15\u{2033} East, 1,250.50 feet.",
    "N. 45°30’15” E. 1250.50 ft",
  )
  expect tidied(typed) == `N 45°30'15" E 1250.50`
}

test "each quadrant turns the right way" {
  seconds = ["N 30 E", "S 30 E", "S 30 W", "N 30 W"].map(text => read_bearing(text).seconds)
  expect seconds == [30 * 3600, 150 * 3600, 210 * 3600, 330 * 3600]
  expect read_bearing("N 0 W").seconds == 0
}

test "a compass point needs no angle" {
  expect tidied("due north 45; E 100\nsouth 45 thence W 100 ft")
    == `N 00°00'00" E 45.00; N 90°00'00" E 100.00; S 00°00'00" E 45.00; N 90°00'00" W 100.00`
}

test "an angle that's out of range or could be misread is refused" {
  angle = each("91", "90 00 01", "45 60", "45 30 60", "45.5", `45°15"`, "-45", "", "1 2 3 4")
  expect read_courses("N {angle} E 100") fails BadCourse { number: 1, mistake: :bad_angle }
}

test "a distance that's out of range or could be misread is refused" {
  distance = each("", "0", "-5", "1.005", "100,50", "1000000.01", "10 rods", "10 20", "1e3")
  expect read_courses("N 1; N 45 E {distance}") fails BadCourse {
    number: 2,
    mistake: :bad_distance,
  }
}

test "the period after a compass point isn't taken for a decimal point" {
  expect read_courses(each("N. 45 E.100", "N.50")) fails BadCourse {
    number: 1,
    mistake: :bad_distance,
  }
}

test "a bearing starts from north or south" {
  expect read_courses(each("E 45 N 100", "N 45 S 100", "45 E 100", "NE 100")) fails BadCourse {
    mistake: :bad_bearing,
    ..,
  }

  expect read_bearing("N 45") fails :bad_bearing
  expect read_courses(" ; ") fails BadCourse { mistake: :no_course, .. }
}

test "a course reads back as it was written" (course: Course) {
  expect read_courses("{course}") == [course]
  expect Bearing.nearest(course.bearing.radians()) == course.bearing
}

test "however a course is punctuated, it's read rightly or refused" (
  bearing: Bearing,
  feet: WholeFeet,
) {
  (period, gap) = (each("", "."), each("", " ", ",", ", "))
  found = read_courses("{bearing}{period}{gap}{feet}{each("", ".", " ft.", "'")}") catch _ {
    expect period == "."
    return
  }

  expect found == [Course { bearing, distance: Feet(feet) }]
}

test "no text makes the reader panic" (text: Text, start: Compass) {
  _ = read_courses("{start.letter} {text}") catch _ { return }
}

test "words may stand for an angle's marks" {
  typed = each(
    "North 45 degrees 1 minute 15 seconds East",
    "NORTH 45 DEGREES, 01 MINUTES, 15 SECONDS, EAST",
    "N 45 degree,1' 15 second E",
    "N 45° 1 minute, 15 E",
    "n45degrees1minute15secondse",
  )
  expect "{read_bearing(typed)}" == `N 45°01'15" E`
  expect tidied("{typed} 250") == `N 45°01'15" E 250.00`
}

test "an angle in words is refused as it is with marks" {
  angle = each(
    "45 degrees 60 minutes",
    "45.5 degrees",
    "45 degrees 30 seconds",
    "90 degrees 0 minutes 1 second",
    "30 minutes",
    "45 30 15 minutes minutes",
    "45° degrees",
    "degrees",
  )
  expect mistake_in("N {angle} E 250") == :bad_angle
}

test "minutes aren't feet, though they share a mark" {
  expect mistake_in(each("N 45 minutes", "N 45 E 30 minutes", "N 45 degrees 250")) == :bad_distance
}

test "a distance may be introduced as a deed does it" {
  bearing = each("N 90 E", "N. 90° E.", "North 90 degrees East", "due east")
  typed = "{bearing}{each(" ", ", ")}{each("a distance of", "FOR  A\tDISTANCE OF")} 600 feet"
  expect tidied(typed) == `N 90°00'00" E 600.00`
  expect tidied("curve right radius 500 chord {typed}") == bow_curve
}

test "the words that introduce a distance come once, and only between it and its bearing" {
  typed = each(
    "N 45 a distance of 250",
    "N 45 E 2 a distance of 50",
    "N 45 E for 250",
    "N 45 E a distance of",
    "N 45 E a distance of .50",
    "N 45 E a distance of a distance of 250",
    "curve right radius a distance of 500 chord E 600",
  )
  expect mistake_in(typed) == :bad_distance
}

test "any courses are read from a deed's wording as from the short form" (
  calls: List<(Bearing, Distance, Wording)>,
) {
  var deed = "N 1", short = "N 1"
  for (bearing, distance, wording) in calls {
    deed.add(" thence {wording.call(bearing, distance)}")
    short.add("; {bearing} {distance}")
  }

  expect read_courses(deed) == read_courses(short)
  expect read_straight_courses(deed) == read_courses(short)
}
