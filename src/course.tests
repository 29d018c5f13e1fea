fn tidied(text: Str) -> Text { read_courses(text).map(course => "{course}").join("; ") }

test "a course can be written as deeds and keyboards write it" {
  typed = each(
    `N 45°30'15" E 1250.50`,
    "N 45 30 15 E 1250.5",
    "n45-30-15e1,250.50'",
    "thence North 45° 30′ 15\u{2033} East, 1,250.50 feet.",
    "N. 45°30’15” E. 1250.50 ft",
  )
  expect tidied(typed) == `N 45°30'15" E 1250.50`
}

test "each quadrant turns the right way" {
  seconds = ["N 30 E", "S 30 E", "S 30 W", "N 30 W"].map(text => read_bearing(text).seconds)
  expect seconds == [30 * 3600, 150 * 3600, 210 * 3600, 330 * 3600]
  expect read_bearing("N 0 W").seconds == 0
}

test "a compass point needs no angle" {
  expect tidied("due north 45; E 100\nsouth 45 thence W 100 ft")
    == `N 00°00'00" E 45.00; N 90°00'00" E 100.00; S 00°00'00" E 45.00; N 90°00'00" W 100.00`
}

test "an angle that's out of range or could be misread is refused" {
  angle = each("91", "90 00 01", "45 60", "45 30 60", "45.5", `45°15"`, "-45", "", "1 2 3 4")
  expect read_courses("N {angle} E 100") fails BadCourse { number: 1, mistake: :bad_angle }
}

test "a distance that's out of range or could be misread is refused" {
  distance = each("", "0", "-5", "1.005", "100,50", "1000000.01", "10 rods", "10 20", "1e3")
  expect read_courses("N 1; N 45 E {distance}") fails BadCourse {
    number: 2,
    mistake: :bad_distance,
  }
}

test "the period after a compass point isn't taken for a decimal point" {
  expect read_courses(each("N. 45 E.100", "N.50")) fails BadCourse {
    number: 1,
    mistake: :bad_distance,
  }
}

test "a bearing starts from north or south" {
  expect read_courses(each("E 45 N 100", "N 45 S 100", "45 E 100", "NE 100")) fails BadCourse {
    mistake: :bad_bearing,
    ..,
  }

  expect read_bearing("N 45") fails :bad_bearing
  expect read_courses(" ; ") fails BadCourse { mistake: :no_course, .. }
}

test "a course reads back as it was written" (course: Course) {
  expect read_courses("{course}") == [course]
  expect Bearing.nearest(course.bearing.radians()) == course.bearing
}

type WholeFeet = Int where 1 <= it <= 2000

test "however a course is punctuated, it's read rightly or refused" (
  bearing: Bearing,
  feet: WholeFeet,
) {
  (period, gap) = (each("", "."), each("", " ", ",", ", "))
  found = read_courses("{bearing}{period}{gap}{feet}{each("", ".", " ft.", "'")}") catch _ {
    expect period == "."
    return
  }

  expect found == [Course { bearing, distance: Feet(feet) }]
}

test "no text makes the reader panic" (text: Text, start: Compass) {
  _ = read_courses("{start.letter} {text}") catch _ { return }
}
