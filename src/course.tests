fn tidied(text: Str) -> Text { read_courses(text).map(course => "{course}").join("; ") }

test "a course can be written as deeds and keyboards write it" {
  typed = each(
    `N 45°30'15" E 1250.50`,
    "N 45 30 15 E 1250.5",
    "n45-30-15e1,250.50'",
    "thence North 45° 30′ 15\u{2033} East, 1,250.50 feet.",
    "N. 45°30’15” E. 1250.50 ft",
  )
  expect tidied(typed) == `N 45°30'15" E 1250.50`
}

test "each quadrant turns the right way" {
  seconds = ["N 30 E", "S 30 E", "S 30 W", "N 30 W"].map(text => read_bearing(text).seconds)
  expect seconds == [30 * 3600, 150 * 3600, 210 * 3600, 330 * 3600]
  expect read_bearing("N 0 W").seconds == 0
}

test "a compass point needs no angle" {
  expect tidied("due north 45; E 100\nsouth 45 thence W 100 ft")
    == `N 00°00'00" E 45.00; N 90°00'00" E 100.00; S 00°00'00" E 45.00; N 90°00'00" W 100.00`
}

test "an angle that's out of range or could be misread is refused" {
  angle = each("91", "90 00 01", "45 60", "45 30 60", "45.5", `45°15"`, "-45", "", "1 2 3 4")
  expect read_courses("N {angle} E 100") fails BadCourse { number: 1, mistake: :bad_angle }
}

test "a distance that's out of range or could be misread is refused" {
  distance = each("", "0", "-5", "1.005", "100,50", "1000000.01", "10 rods", "10 20", "1e3")
  expect read_courses("N 1; N 45 E {distance}") fails BadCourse {
    number: 2,
    mistake: :bad_distance,
  }
}

test "the period after a compass point isn't taken for a decimal point" {
  expect read_courses(each("N. 45 E.100", "N.50")) fails BadCourse {
    number: 1,
    mistake: :bad_distance,
  }
}

test "a bearing starts from north or south" {
  expect read_courses(each("E 45 N 100", "N 45 S 100", "45 E 100", "NE 100")) fails BadCourse {
    mistake: :bad_bearing,
    ..,
  }

  expect read_bearing("N 45") fails :bad_bearing
  expect read_courses(" ; ") fails BadCourse { mistake: :no_course, .. }
}

test "a course reads back as it was written" (course: Course) {
  expect read_courses("{course}") == [course]
  expect Bearing.nearest(course.bearing.radians()) == course.bearing
}

type WholeFeet = Int where 1 <= it <= 2000

test "however a course is punctuated, it's read rightly or refused" (
  bearing: Bearing,
  feet: WholeFeet,
) {
  (period, gap) = (each("", "."), each("", " ", ",", ", "))
  found = read_courses("{bearing}{period}{gap}{feet}{each("", ".", " ft.", "'")}") catch _ {
    expect period == "."
    return
  }

  expect found == [Course { bearing, distance: Feet(feet) }]
}

test "no text makes the reader panic" (text: Text, start: Compass) {
  _ = read_courses("{start.letter} {text}") catch _ { return }
}

const bow_curve = `curve right radius 500.00 arc 643.50 chord N 90°00'00" E 600.00`
const bow_call = `thence along a curve to the right having a radius of 500.00 feet, an arc length of 643.50 feet, and a chord of N 90°00'00" E 600.00 feet`

test "a curve can be typed briefly, or as the descriptions word it" {
  typed = each(
    "curve right radius 500 arc 643.50 chord N 90 E 600",
    "Curve  Right, radius 500', arc 643.5 ft., chord due east, 600.",
    "curve right radius 500 chord E 600",
    "{bow_call}{each("", " along the parent's course 2;", " (course 12);")}",
  )
  expect tidied(typed) == bow_curve
}

test "an arc that's left out is the shorter one, up to a half circle" {
  expect tidied("curve left radius 50 chord E 60").contains("arc 64.35 ")
  expect tidied("curve left radius 1,000 chord E 2,000").contains("arc 3141.59 ")
}

test "a curve with no chord is tangent to the course before, straight or curved" {
  chords = read_courses(
    "N 300; curve right radius 100 arc 157.08; curve right radius 100 arc 157.08; curve left radius 50 arc 235.62"
  ).map(each => "{each.bearing} {each.distance}")
  expect chords[1..] == [`N 45°00'00" E 141.42`, `S 44°59'59" E 141.42`, `N 45°00'00" E 70.71`]
}

fn mistake_in(text: Str) -> Mistake? {
  _ = read_courses(text) catch bad { return bad.mistake }
  none
}

test "a curve that can't be drawn is refused" {
  expect mistake_in("curve right radius 299 chord E 600") == :chord_too_long
  expect mistake_in("N 1; curve right radius 50 arc 314.16{each("", " chord E 0.01")}")
    == :full_circle
  expect mistake_in("curve right radius 50 arc 692.67 chord E 60") == :full_circle
  expect mistake_in("curve right radius 100 arc 157.08") == :no_course_before
  expect mistake_in("N 1; curve right radius 1 arc 6.28") == :out_of_range(0)
  expect mistake_in("curve right radius 400000 chord E 800000") == :out_of_range(1_256_637.06)
}

test "a chord may be 0.05 ft off, and is kept as it's typed" {
  chord = each("99.95", "100.05")
  expect tidied("curve left radius 50 arc 157.08 chord N {chord}").ends_with(chord)
  expect mistake_in("curve left radius 50 arc 157.08 chord N {each("99.94", "100.06")}")
    is some(:wrong_chord(_, _))
}

test "a chord that's further off is shown beside the right one" {
  (figures, shown) = each(
    ("650 chord E 600", "605.19, which is over 0.05 ft from your 600.00"),
    ("643.5 chord E 600.05", "599.999113, which is over 0.05 ft from your 600.05"),
  )
  expect mistake_in("curve right radius 500 arc {figures}") is some(mistake)
    and mistake.message().contains(shown)
}

test "a curve that could be misread is refused" {
  figures =
    each("right radius 500", "radius 500 arc 9", "up radius 500 arc 9", "left arc 9 chord E 9")
  expect mistake_in("N 1; curve {figures}") == :bad_curve
  distance = each("", "0", "-5", ".5", "1.005", "100,50", "1000000.01", "5 0")
  expect mistake_in("N 1; curve left radius {distance} arc 1") == :bad_distance
  expect mistake_in("N 1; curve left radius 500 arc {distance}") == :bad_distance
}

test "a curve of any size reads back as it was written" (
  turn: Turn,
  radius: Distance,
  arc: Distance,
) {
  typed = read_courses("N 10 E 1; curve {turn.name} radius {radius} arc {arc}") catch _ {
    expect F64(arc) > tau * F64(radius) - 0.006
    return
  }

  expect typed[1].curve == Curve { turn, radius, arc } and read_courses("{typed[1]}") == [typed[1]]
}

test "no text in a curve makes the reader panic" (text: Text, at: u8) {
  words = bow_curve.words().list()
  split = at % (words.size + 1)
  _ = mistake_in("{words[..split].join(" ")} {text} {words[split..].join(" ")}")
}

test "words may stand for an angle's marks" {
  typed = each(
    "North 45 degrees 1 minute 15 seconds East",
    "NORTH 45 DEGREES, 01 MINUTES, 15 SECONDS, EAST",
    "N 45 degree,1' 15 second E",
    "N 45° 1 minute, 15 E",
    "n45degrees1minute15secondse",
  )
  expect "{read_bearing(typed)}" == `N 45°01'15" E`
  expect tidied("{typed} 250") == `N 45°01'15" E 250.00`
}

test "an angle in words is refused as it is with marks" {
  angle = each(
    "45 degrees 60 minutes",
    "45.5 degrees",
    "45 degrees 30 seconds",
    "90 degrees 0 minutes 1 second",
    "30 minutes",
    "45 30 15 minutes minutes",
    "45° degrees",
    "degrees",
  )
  expect mistake_in("N {angle} E 250") == :bad_angle
}

test "minutes aren't feet, though they share a mark" {
  expect mistake_in(each("N 45 minutes", "N 45 E 30 minutes", "N 45 degrees 250")) == :bad_distance
}

test "a distance may be introduced as a deed does it" {
  bearing = each("N 90 E", "N. 90° E.", "North 90 degrees East", "due east")
  typed = "{bearing}{each(" ", ", ")}{each("a distance of", "FOR  A\tDISTANCE OF")} 600 feet"
  expect tidied(typed) == `N 90°00'00" E 600.00`
  expect tidied("curve right radius 500 chord {typed}") == bow_curve
}

test "those words come once, and only between a bearing and its distance" {
  typed = each(
    "N 45 a distance of 250",
    "N 45 E 2 a distance of 50",
    "N 45 E for 250",
    "N 45 E a distance of",
    "N 45 E a distance of .50",
    "N 45 E a distance of a distance of 250",
    "curve right radius a distance of 500 chord E 600",
  )
  expect mistake_in(typed) == :bad_distance
}

const endings: List<Text> = [
  "to an iron pin",
  "along Route 9 to a 5/8 inch rod",
  "to the point of beginning.",
  "to a blazed larch",
  "along the north line of the second lot",
  "to a pin N 45 degrees E, a distance of 10 feet from an oak",
  "to the beginning of a curve to the left having a radius of 50 feet",
  "along Peña’s wall",
  "along dividing line A",
  "(course 2)",
  "to a stake (course 2).",
  "(course 2), to a stake",
]

test "a remark or a course's number is passed over, whatever its words" {
  call = each(
    "N 45 30 E 250",
    "due east 500",
    "curve right radius 100 arc 157.08",
    "curve right radius 500 chord North 90 degrees East, a distance of 600",
    bow_call.trim_suffix(" feet"),
  )
  for unit in ["", ",", "'", " ft.", " feet", " feet,"] {
    for ending in endings {
      expect tidied("N 300; {call}{unit} {ending}; S 1") == tidied("N 300; {call}; S 1")
    }
  }
}

test "a remark doesn't excuse a distance that's missing or isn't in feet" {
  rest = each(
    "12 rods to a stake",
    "250 feet 6 inches to a stake",
    "250 feet, more or less, to a stake",
    "along Mill Road 250 feet",
    "to 250",
    "(course 2)",
    "250 (course 2) E 100",
    "250 toward a stake",
    "250 onto a ledge",
    "250 alongside a wall",
  )
  expect mistake_in("{each("N 45 E", "due east")} {rest}") == :bad_distance
}

test "a remark before the bearing is refused" {
  typed = each(
    "thence along Mill Road N 45 E 250 feet",
    "along Route 9 N 45 E 250 feet to a stake",
    "(course 2) N 45 E 250",
    "N 45 E 250;\nto the point of beginning.",
  )
  expect mistake_in(typed) == :bad_bearing
}

// The choices that a deed's writer has.
data Wording { marks: [u8; 3], lead_in: u8, unit: u8, ending: u8?, is_in_capitals: Bool }

fn chosen(choice: u8, options: [Text]) -> Text { options[choice % options.size] }

fn Wording.call(self, bearing: Bearing, distance: Distance) -> Text {
  var text = "{bearing}".replace("N", "North").replace("W", "West")
  for place, (mark, word) in [("°", "degree"), ("'", "minute"), ("\"", "second")] {
    options: List<Text> = [mark, " {word} ", " {word}s ", " {word}, ", " {word}s, "]
    text = text.replace(mark, chosen(@marks[place], options))
  }

  text.add(chosen(@lead_in, ["", ",", ", a distance of", " for a distance of"]))
  text.add(" {distance.text().with_commas()}{chosen(@unit, ["", "'", " ft", " feet", " feet,"])}")
  if @ending is some(choice) { text.add(" {chosen(choice, endings)}") }
  if @is_in_capitals { text.upper_ascii() } else { text }
}

test "any courses are read from a deed's wording as from the short form" (
  calls: List<(Bearing, Distance, Wording)>,
) {
  var deed = "N 1", short = "N 1"
  for (bearing, distance, wording) in calls {
    deed.add(" thence {wording.call(bearing, distance)}")
    short.add("; {bearing} {distance}")
  }

  expect read_courses(deed) == read_courses(short)
  expect read_straight_courses(deed) == read_courses(short)
}

test "so is any chord" (bearing: Bearing, feet: WholeFeet, wording: Wording) {
  opening = "along a curve to the left having a radius of 1,000 feet, and a chord of"
  expect read_courses("{opening} {wording.call(bearing, Feet(feet))}")
    == read_courses("curve left radius 1000 chord {bearing} {feet}")
}

test "no text after \"to\" changes a course" (course: Course, text: Text) {
  remark = text.lower_ascii().split_in(ascii_set(";\r\n")).join(" ").replace("thence", " ")
  found = read_courses("{course} to {remark}") catch bad {
    expect match bad.mistake {
      :figure_in_remark =>
        ["curve", "arc", "radius", "chord", "central"].any(word => remark.contains(word))
      :course_in_remark => remark.contains("continuing") or remark.find_in(digits) is not none
      else => false
    }

    return
  }

  expect found == [course]
}

test "a curve's number may still be cut short" {
  expect tidied("{bow_call} {each("(course 2", "(course )", "(course \t 2)\t")}") == bow_curve
}

test "a remark can't hide one of its own curve's figures" {
  typed = each(
    "curve right radius 500 chord E 600 to a pin, an arc length of 2,498.09 feet",
    "curve right radius 500 chord E 600 along an arc of 650 feet",
    "curve right radius 500 arc 643.50 to a pin, chord due east 600",
    "curve right radius 500 arc 643.50 to a pin (chord: N90°E, 600)",
    "curve right radius 500 arc 643.50 along Mill Road, the chord of which bears North 9 East 600",
    "E 600 along a curve to the right having a radius of 500 feet",
    "E 600 along the arc of said curve, radius 500, to a pin",
    "E 600 along the curve of the creek to the radius point",
    "E 600 along the arc of Route 9 to the end of the chord",
    "E 600 along Mill Road to a curve to the left having a radius of 50 feet",
  )
  expect mistake_in("N 400; {typed}") == :figure_in_remark
}

// What a remark is made of, and what each part means to a surveyor.
type Meaning = landmark | route | next_curve | curve

const openings: List<(Text, Meaning)> = [
  ("to an iron pin", :landmark),
  ("to a point on a curved wall", :landmark),
  ("along the road to Salem", :route),
  ("to the beginning of a curve", :next_curve),
  ("to a point on a curve", :next_curve),
  ("to the end of a curve", :curve),
  ("along a curve", :curve),
]

const phrases: List<(Text, Meaning)> = [
  ("by a larch", :landmark),
  ("at a point of curvature", :landmark),
  ("near San Miguel Arcángel", :landmark),
  ("at an angle in the central wall", :landmark),
  ("along Route 9", :route),
  ("to a point on a curve", :curve),
  ("on a “curve”", :curve),
  ("having a radius of 500 feet", :curve),
  ("(radius500)", :curve),
  ("an arc-length of 100", :curve),
  ("the long chord being 600 feet", :curve),
  ("through a central \t angle of 20 degrees", :curve),
]

test "any remark is refused if it may hide a figure, and otherwise changes nothing" (
  course: Course,
  choices: [u8?; 3],
  separator: u8,
  is_in_capitals: Bool,
) {
  later = choices.filter_map(choice => copy phrases[(try choice) % phrases.size])
  for opening in openings {
    parts = [copy opening] + later
    remark = parts.map(part => part.0).join(chosen(separator, [" ", ", ", ",", " and "]))
    typed = "{course} {if is_in_capitals { remark.upper_ascii() } else { remark }}"
    meanings = parts.map(part => part.1)
    if meanings.has(if meanings[0] is :next_curve { :route } else { :curve }) {
      expect mistake_in(typed) == :figure_in_remark
    } else {
      expect read_courses(typed) == [course]
    }
  }
}

test "any course in a remark is refused, unless it only says how far from a landmark" (
  course: Course,
  bearing: Bearing,
  point: Compass,
  distance: Distance,
  wording: Wording,
  choices: [u8; 3],
) {
  opening = chosen(choices[0], ["to a pin", "along the north line", "to a point on a curve"])
  joint =
    chosen(choices[1], [" ", ",", ". ", ", then ", " and due ", " (", "—", " N 9 from a wall, "])
  sequel = chosen(choices[2], ["", ".", " to a pin 5 feet from an oak", ", S 9 W 5 from an oak"])
  for call in [
    Wording { ..wording, ending: none }.call(bearing, distance),
    "{point.name} {distance}",
  ] {
    typed = "{course} {opening}{joint}{call}"
    expect mistake_in(typed + sequel) is some(mistake) and mistake.message().contains("semicolon")
    expect read_courses("{typed} from an oak{sequel}") == [course]
  }
}

test "a remark's other numbers and compass points aren't courses" {
  remark = each(
    "along Smith's 40 acre lot",
    "along Andrés 2 lots and Peña’s 3",
    "along U.S. 1",
    "along the east 50-foot way",
    "along a wall that runs N 45 E to a pin",
    "to a pin in Township 2 North, Range 3 West",
    "to a pin N 45 E 10{each("’", " ft.,", " links")} from an oak",
    "along a discontinuing lane",
  )
  expect tidied("E 600 {remark}") == tidied("E 600")
}
