test "a course's number, or a remark that hides no curve or course, is passed over" {
  call = each(
    "N 45 30 E 250",
    "due east 500",
    "curve right radius 100 arc 157.08",
    "curve right radius 500 chord North 90 degrees East, a distance of 600",
    bow_call.trim_suffix(" feet"),
  )
  for unit in ["", ",", "'", " ft.", " feet", " feet,"] {
    for ending in endings {
      expect tidied("N 300; {call}{unit} {ending}; S 1") == tidied("N 300; {call}; S 1")
    }
  }
}

test "the course's number after a curve may be cut short" {
  expect tidied("{bow_call} {each("(course 2", "(course )", "(course \t 2)\t")}") == bow_curve
}

test "no text after \"to\" changes a course" (course: Course, text: Text) {
  remark = text.lower_ascii().split_in(ascii_set(";\r\n")).join(" ").replace("thence", " ")
  found = read_courses("{course} to {remark}") catch bad {
    expect match bad.mistake {
      :curve_in_remark =>
        ["curve", "arc", "radius", "chord", "central"].any(word => remark.contains(word))
      :course_in_remark => remark.contains("continuing") or remark.find_in(digits) is not none
      else => false
    }

    return
  }

  expect found == [course]
}

test "the word that starts a remark ends at anything but a to z" {
  expect tidied(each("E 600to a pin", "E 600 along9th Street", "E 600 toÉtienne’s pin"))
    == tidied("E 600")
}

test "a remark doesn't excuse a distance that's missing or isn't in feet" {
  rest = each(
    "12 rods to a stake",
    "250 feet 6 inches to a stake",
    "250 feet, more or less, to a stake",
    "along Mill Road 250 feet",
    "to 250",
    "(course 2)",
    "250 (course 2) E 100",
    "250 toward a stake",
    "250 onto a ledge",
    "250 alongside a wall",
  )
  expect mistake_in("{each("N 45 E", "due east")} {rest}") == :bad_distance
}

test "a remark before the bearing is refused" {
  typed = each(
    "thence along Mill Road N 45 E 250 feet",
    "along Route 9 N 45 E 250 feet to a stake",
    "(course 2) N 45 E 250",
    "N 45 E 250;\nto the point of beginning.",
  )
  expect mistake_in(typed) == :bad_bearing
}

test "a remark can't hide one of its own curve's figures" {
  typed = each(
    "curve right radius 500 chord E 600 to a pin, an arc length of 2,498.09 feet",
    "curve right radius 500 chord E 600 along an arc of 650 feet",
    "curve right radius 500 arc 643.50 to a pin, chord due east 600",
    "curve right radius 500 arc 643.50 to a pin (chord: N90°E, 600)",
    "curve right radius 500 arc 643.50 along Mill Road, the chord of which bears North 9 East 600",
    "E 600 along a curve to the right having a radius of 500 feet",
    "E 600 along the arc of said curve, radius 500, to a pin",
    "E 600 along the curve of the creek to the radius point",
    "E 600 along the arc of Route 9 to the end of the chord",
    "E 600 along Mill Road to a curve to the left having a radius of 50 feet",
  )
  expect mistake_in("N 400; {typed}") == :curve_in_remark
}

// What a remark is made of, and what each part means to a surveyor.
type Meaning = landmark | route | next_curve | curve

const openings: List<(Text, Meaning)> = [
  ("to an iron pin", :landmark),
  ("to a point on a curved wall", :landmark),
  ("along the road to Salem", :route),
  ("to the beginning of a curve", :next_curve),
  ("to a point on a curve", :next_curve),
  ("to the end of a curve", :curve),
  ("along a curve", :curve),
]

const phrases: List<(Text, Meaning)> = [
  ("by a larch", :landmark),
  ("at a point of curvature", :landmark),
  ("near San Miguel Arcángel", :landmark),
  ("at an angle in the central wall", :landmark),
  ("along Route 9", :route),
  ("to a point on a curve", :curve),
  ("on a “curve”", :curve),
  ("having a radius of 500 feet", :curve),
  ("(radius500)", :curve),
  ("an arc-length of 100", :curve),
  ("the long chord being 600 feet", :curve),
  ("through a central \t angle of 20 degrees", :curve),
]

test "any remark is refused if it may hide a curve, and otherwise changes nothing" (
  course: Course,
  choices: [u8?; 3],
  separator: u8,
  is_in_capitals: Bool,
) {
  later = choices.filter_map(choice => copy phrases[(try choice) % phrases.size])
  for opening in openings {
    parts = [copy opening] + later
    remark = parts.map(part => part.0).join(chosen(separator, [" ", ", ", ",", " and "]))
    typed = "{course} {if is_in_capitals { remark.upper_ascii() } else { remark }}"
    meanings = parts.map(part => part.1)
    if meanings.has(if meanings[0] is :next_curve { :route } else { :curve }) {
      expect mistake_in(typed) == :curve_in_remark
    } else {
      expect read_courses(typed) == [course]
    }
  }
}

test "any course in a remark is refused, unless it only says how far from a landmark" (
  course: Course,
  bearing: Bearing,
  point: Compass,
  distance: Distance,
  wording: Wording,
  choices: [u8; 3],
) {
  opening = chosen(choices[0], ["to a pin", "along the north line", "to a point on a curve"])
  joint =
    chosen(choices[1], [" ", ",", ". ", ", then ", " and due ", " (", "—", " N 9 from a wall, "])
  sequel = chosen(choices[2], ["", ".", " to a pin 5 feet from an oak", ", S 9 W 5 from an oak"])
  for call in [
    Wording { ..wording, ending: none }.call(bearing, distance),
    "{point.name} {distance}",
  ] {
    typed = "{course} {opening}{joint}{call}"
    expect mistake_in(typed + sequel) is some(mistake) and mistake.message().contains("semicolon")
    expect read_courses("{typed} from an oak{sequel}") == [course]
  }
}

test "a remark's other numbers and compass points aren't courses" {
  remark = each(
    "along Smith's 40 acre lot",
    "along Andrés 2 lots and Peña’s 3",
    "along U.S. 1",
    "along the east 50-foot way",
    "along a wall that runs N 45 E to a pin",
    "to a pin in Township 2 North, Range 3 West",
    "to a pin N 45 E 10{each("’", " ft.,", " links")} from an oak",
    "along a discontinuing lane",
  )
  expect tidied("E 600 {remark}") == tidied("E 600")
}

test "a number between a distance and \"from\" is a word, and a mark isn't" {
  expect mistake_in("E 600 to a pin N 45 E 10 feet 6 from an oak") == :course_in_remark
  expect tidied("E 600 to a pin N 45 E 10 feet {each("—", "(", "º")} from an oak")
    == tidied("E 600")
}
