// The dialogs that the analyst types into, and how their fields are read.
part feature_form

import ./area
import ./course { BadCourse, Bearing, Course, Distance, Feet }
import ./feature { Feature, Traverse }
import ./minimums { Minimums }
import ./outline { Tolerance }
import ./refusal { Refusal, refusal }
import ./road { Stretch }
import ./target { Target }

pub type Purpose =
  | insert_courses(Size)
  | change_course(Size)
  | tolerance
  | bearing
  | minimums
  | target
  | feature(FeatureKind, Size)

pub data Field { label: Text, example: Text, value: Text = "" }
pub data Form { purpose: Purpose, title: Text, fields: List<Field>, hint: Text, error: Text = "" }

const courses_hint = "Put a semicolon between courses, or paste them one to a line. A curve is curve right radius 500 arc 643.50 chord N 90 E 600. You may leave out its arc, or its chord if it's tangent."

pub fn insert_courses(position: Size) -> Form {
  Form {
    purpose: :insert_courses(position),
    title: "Add course {position + 1}",
    fields: [Field { label: "Course", example: "N 45 30 15 E 250.00" }],
    hint: courses_hint,
  }
}

pub fn change_course(position: Size, current: Course) -> Form {
  Form {
    purpose: :change_course(position),
    title: "Change course {position + 1}",
    fields: [Field { label: "Course", example: "N 45 30 15 E 250.00", value: "{current}" }],
    hint: courses_hint,
  }
}

pub fn tolerance(current: Tolerance) -> Form {
  Form {
    purpose: :tolerance,
    title: "Closure tolerance",
    fields: [Field { label: "One part in", example: "10,000", value: current.with_commas() }],
    hint: "The gap may be this share of the perimeter. A larger number is stricter.",
  }
}

pub fn bearing(line_name: Str) -> Form {
  Form {
    purpose: :bearing,
    title: "Turn line {line_name}",
    fields: [Field { label: "Bearing", example: "N 45 30 15 E" }],
    hint: "The line turns about its pivot, or about its middle if it's set to slide.",
  }
}

pub fn minimums(current: Minimums?) -> Form {
  (usable, frontage) = if current is some(set) {
    (set.usable.with_commas(), "{set.frontage}")
  } else {
    ("", "")
  }

  Form {
    purpose: :minimums,
    title: "Minimums for a lot",
    fields: [
      Field { label: "Usable area", example: "40,000 or 1.5 acres", value: usable },
      Field { label: "Frontage", example: "feet", value: frontage },
    ],
    hint: "Write 0 for one that doesn't apply.",
  }
}

pub fn Form.minimums(self) -> Minimums {
  usable = @fields[0].area()
  frontage = @fields[1].feet() else fail refusal("Frontage: Write feet, or 0.")
  Minimums { usable, frontage }
}

pub fn target(line_name: Str, is_sliding: Bool, lot: Size) -> Form {
  Form {
    purpose: :target,
    title: "{if is_sliding { "Slide" } else { "Pivot" }} line {line_name} until lot {lot + 1} has",
    fields: [Field { label: "Area", example: "43,560 or 1.5 acres" }],
    hint: "To count only usable area, add that word, as in 40,000 usable.",
  }
}

pub fn Form.target(self, lot: Size) -> Target {
  typed = @fields[0].value.trim().lower_ascii()
  amount = Field { ..@fields[0], value: typed.trim_suffix("usable") }
  Target { lot, area: amount.area(), is_usable: typed.ends_with("usable") }
}

pub fn Field.area(self) -> Size {
  area.read(@value)
    else fail refusal("{@label}: Write whole square feet, or acres as in 1.5 acres.")
}

pub fn Field.distance(self) -> Distance {
  course.read_distance(@value) catch mistake { fail refusal("{@label}: {mistake.message()}") }
}

// A length that may be zero. It's none if the field is blank.
pub fn Field.feet(self) -> Feet? {
  if @value.is_blank() { return none }
  feet =
    course.read_feet(@value) else fail refusal("{@label}: Write feet, with two decimals at most.")
  feet
}

pub fn Field.bearing(self) -> Bearing {
  course.read_bearing(@value) catch mistake { fail refusal("{@label}: {mistake.message()}") }
}

// A whole number that's at least 1.
pub fn Field.count(self) -> Tolerance {
  if course.plain_number(@value.trim()) is some(digits)
      and digits.to_int() is some(number)
      and number >= 1 {
    return number
  }

  fail refusal("{@label}: Write a whole number, 1 or more.")
}

// Some of the parcel's courses, which will come after those in `earlier`.
pub fn Field.courses(self, earlier: [Course]) -> List<Course> {
  course.read_courses(@value, earlier.last()) catch bad { fail @refusal_of(bad) }
}

fn Field.straight_courses(self) -> List<Course> {
  course.read_straight_courses(@value) catch bad { fail @refusal_of(bad) }
}

fn Field.refusal_of(self, bad: BadCourse) -> Refusal {
  place = if bad.number > 1 { "{@label}, entry {bad.number}" } else { @label }
  refusal("{place}: {bad.mistake.message()}")
}
