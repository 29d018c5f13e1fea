test "a curve can be typed briefly, or as the descriptions word it" {
  typed = each(
    "curve right radius 500 arc 643.50 chord N 90 E 600",
    "Curve  Right, radius 500', arc 643.5 ft., chord due east, 600.",
    "curve right radius 500 chord E 600",
    "{bow_call}{each("", " along the parent's course 2;", " (course 12);")}",
  )
  expect tidied(typed) == bow_curve
}

test "any chord is read from a deed's wording as from the short form" (
  bearing: Bearing,
  feet: WholeFeet,
  wording: Wording,
) {
  opening = "along a curve to the left having a radius of 1,000 feet, and a chord of"
  expect read_courses("{opening} {wording.call(bearing, Feet(feet))}")
    == read_courses("curve left radius 1000 chord {bearing} {feet}")
}

test "an arc that's left out is the shorter one, up to a half circle" {
  expect tidied("curve left radius 50 chord E 60").contains("arc 64.35 ")
  expect tidied("curve left radius 1,000 chord E 2,000").contains("arc 3141.59 ")
}

test "a curve with no chord is tangent to the course before, straight or curved" {
  chords = read_courses(
    "N 300; curve right radius 100 arc 157.08; curve right radius 100 arc 157.08; curve left radius 50 arc 235.62"
  ).map(each => "{each.bearing} {each.distance}")
  expect chords[1..] == [`N 45°00'00" E 141.42`, `S 44°59'59" E 141.42`, `N 45°00'00" E 70.71`]
}

test "a curve that can't be drawn is refused" {
  expect mistake_in("curve right radius 299 chord E 600") == :chord_too_long
  expect mistake_in("N 1; curve right radius 50 arc 314.16{each("", " chord E 0.01")}")
    == :full_circle
  expect mistake_in("curve right radius 50 arc 692.67 chord E 60") == :full_circle
  expect mistake_in("curve right radius 100 arc 157.08") == :no_course_before
  expect mistake_in("N 1; curve right radius 1 arc 6.28") == :out_of_range(0)
  expect mistake_in("curve right radius 400000 chord E 800000") == :out_of_range(1_256_637.06)
}

test "a chord may be 0.05 ft off, and is kept as it's typed" {
  chord = each("99.95", "100.05")
  expect tidied("curve left radius 50 arc 157.08 chord N {chord}").ends_with(chord)
  expect mistake_in("curve left radius 50 arc 157.08 chord N {each("99.94", "100.06")}")
    is some(:wrong_chord(_, _))
}

test "a chord that's over 0.05 ft off is shown beside the right one" {
  (figures, shown) = each(
    ("650 chord E 600", "605.19, which is over 0.05 ft from your 600.00"),
    ("643.5 chord E 600.05", "599.999113, which is over 0.05 ft from your 600.05"),
  )
  expect mistake_in("curve right radius 500 arc {figures}") is some(mistake)
    and mistake.message().contains(shown)
}

test "a curve that could be misread is refused" {
  figures =
    each("right radius 500", "radius 500 arc 9", "up radius 500 arc 9", "left arc 9 chord E 9")
  expect mistake_in("N 1; curve {figures}") == :bad_curve
  distance = each("", "0", "-5", ".5", "1.005", "100,50", "1000000.01", "5 0")
  expect mistake_in("N 1; curve left radius {distance} arc 1") == :bad_distance
  expect mistake_in("N 1; curve left radius 500 arc {distance}") == :bad_distance
}

test "a curve of any size reads back as it was written" (
  turn: Turn,
  radius: Distance,
  arc: Distance,
) {
  typed = read_courses("N 10 E 1; curve {turn.name} radius {radius} arc {arc}") catch _ {
    expect F64(arc) > tau * F64(radius) - 0.006
    return
  }

  expect typed[1].curve == Curve { turn, radius, arc } and read_courses("{typed[1]}") == [typed[1]]
}

test "no text in a curve makes the reader panic" (text: Text, at: u8) {
  words = bow_curve.words().list()
  split = at % (words.size + 1)
  _ = mistake_in("{words[..split].join(" ")} {text} {words[split..].join(" ")}")
}
