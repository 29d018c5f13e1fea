// The courses of a survey description, such as N 45°30'15" E 250.00, and how they're read and
// written.
part curve, remark

import json { Json }
import math { tau }
import ./words { words_in }

const right_angle = 90 * 3600
const full_circle = 4 * right_angle

pub type Feet = Decimal(2)

// Rounds a length that was measured to one that can be written.
pub fn hundredths(length: F64) -> Feet {
  Feet.from_float(length, :half_up) else panic("a length is finite")
}

// In feet. Anything shorter would be written as 0.00.
pub const shortest_written = 0.005

// Geometry is done in floats. At this size they still measure an area to far less than a square
// foot.
pub const max_feet = 1_000_000

pub type Distance = Feet where 0 < it <= max_feet

// Seconds of arc, clockwise from north.
pub type Azimuth = Int where 0 <= it < full_circle

pub data Bearing { seconds: Azimuth }

// A curve's bearing and distance are those of its chord.
pub data Course { bearing: Bearing, distance: Distance, curve: Curve? = none }
  where if curve is some(figures) { figures.agrees_with(distance) } else { true },
    "a curve's radius, arc and chord have to agree"

pub type Mistake =
  | bad_bearing
  | bad_angle
  | bad_distance
  | no_course
  | bad_curve
  | full_circle
  | wrong_chord(typed: Feet, expected: F64)
  | chord_too_long
  | no_course_before
  | out_of_range(Feet)
  | not_straight
  | curve_in_remark
  | course_in_remark

pub fn Mistake.message(self) -> Text {
  match self {
    :bad_bearing => "Write a bearing such as N 45 30 15 E, or due north."
    :bad_angle => "An angle is whole degrees, minutes and seconds, up to 90 00 00."
    :bad_distance => "A distance is 0.01 to 1,000,000 feet, with two decimals at most."
    :no_course => "Write a course such as N 45 30 15 E 250.00."
    :bad_curve => "Write a curve such as curve right radius 500 arc 643.50 chord N 90 E 600. You may leave out the arc or the chord."
    :full_circle => "A curve's arc has to be less than a full circle."
    :wrong_chord(typed, expected) => {
      // Rounded to hundredths, the two could seem to be close enough.
      places = if (expected - F64(typed)).abs() > 0.055 { 2 } else { 6 }
      "That radius and arc give a chord of {expected.to_fixed(places)}, which is over 0.05 ft from your {typed}."
    }
    :chord_too_long => "A curve's chord can't be longer than its diameter."
    :no_course_before =>
      "Give this curve's chord, since there's no course before it to be tangent to."
    :out_of_range(feet) =>
      "The figure that's left out would be {feet}, and a distance is 0.01 to 1,000,000 feet."
    :not_straight => "This has to be straight. Only the parcel's courses may be curves."
    :curve_in_remark =>
      "Put the curve's figures first, or delete the remark. A curve in a remark is never read."
    :course_in_remark =>
      "Put a semicolon between courses, or delete the remark. A course in a remark is never read."
  }
}

// A course that couldn't be read, and its position among those that were typed, counting from 1.
pub data BadCourse { number: Int, mistake: Mistake }

table Compass | letter: Str | seconds: Azimuth {
  north       | "N"         | 0
  east        | "E"         | right_angle
  south       | "S"         | 2 * right_angle
  west        | "W"         | 3 * right_angle
}

type Angle = Int where 0 <= it <= right_angle

// A bearing as surveyors write it: an angle from north or south, toward east or west.
data Quadrant { is_south: Bool, angle: Angle, is_west: Bool }

fn Quadrant.bearing(self) -> Bearing {
  east_of_north = if @is_south { 2 * right_angle - @angle } else { @angle }
  Bearing {
    seconds: if @is_west { (full_circle - east_of_north) % full_circle } else { east_of_north },
  }
}

fn Bearing.quadrant(self) -> Quadrant {
  claim result.bearing() == self

  is_west = @seconds > 2 * right_angle
  east_of_north = if is_west { full_circle - @seconds } else { @seconds }
  is_south = east_of_north > right_angle
  Quadrant {
    is_south,
    angle: if is_south { 2 * right_angle - east_of_north } else { east_of_north },
    is_west,
  }
}

// The bearing that's nearest to an angle, which is measured clockwise from north.
pub fn Bearing.nearest(radians: F64) -> Bearing {
  seconds = (radians / tau * F64(full_circle)).round().to_int() else panic("an angle is finite")
  Bearing { seconds: seconds.floor_mod(full_circle) }
}

pub fn Bearing.radians(self) -> F64 { F64(@seconds) / F64(full_circle) * tau }

pub fn Bearing.reversed(self) -> Bearing {
  Bearing { seconds: (@seconds + 2 * right_angle) % full_circle }
}

pub Bearing is Shown {
  fn text(self) -> Text {
    Quadrant { is_south, angle, is_west } = @quadrant()
    (degrees, minutes, seconds) = (angle / 3600, angle / 60 % 60, angle % 60)
    (from, toward) = (if is_south { "S" } else { "N" }, if is_west { "W" } else { "E" })
    "{from} {degrees.zero_pad(2)}°{minutes.zero_pad(2)}'{seconds.zero_pad(2)}\" {toward}"
  }
}

pub Course is Shown {
  fn text(self) -> Text {
    chord = "{@bearing} {@distance}"
    curve = @curve else return chord
    "curve {curve.turn.name} radius {curve.radius} arc {curve.arc} chord {chord}"
  }
}

// A saved plan has its bearings as a surveyor would write them.
pub Bearing is FromText {
  fn read(text: Str) -> Bearing? {
    bearing = read_marked_bearing(text) catch _ { return none }
    bearing
  }
}

pub Course is Json

const letters = ascii_set_where(c => c is 'a'..='z')
const digits = ascii_set_where(c => c is '0'..='9')
const punctuation = ascii_set(" ,.")

// The marks that may follow degrees, minutes and seconds, including a word processor's.
const angle_marks: List<List<Text>> = [
  ["°", "º", "-"],
  ["'", "′", "’", "-"],
  ["\"", "\u{2033}", "”", "''"],
]

// Splits off a compass point such as "north", "n" or "n.", and returns the text after it.
fn cut_compass(text: Str) -> (Compass, Str)? {
  end = text.skip(0, letters)
  word = text[..end]
  point =
    try Compass.all.first_where(each => word == each.name or word.equals_no_case_ascii(each.letter))
  rest = text[end..]
  (point, (rest.strip_prefix(". ") else rest).trim_start())
}

// Decimal degrees are refused, since 45.3015 means 45°30'15" on a surveyor's calculator.
fn read_angle(text: Str) -> Angle? {
  var rest: Str = text, parts = [0, 0, 0]
  for place in 0..3 {
    end = rest.skip(0, digits)
    if end == 0 and place > 0 { break }
    number = try rest[..end].to_int()
    if number > (if place == 0 { 90 } else { 59 }) { return none }
    parts[place] = number
    rest = rest[end..].trim_start()
    if angle_marks[place].first_where(mark => rest.starts_with(mark)) is some(mark) {
      rest = rest.trim_prefix(mark).trim_start()
    }
  }

  if rest.is_empty() { Angle.of(parts[0] * 3600 + parts[1] * 60 + parts[2]) } else { none }
}

// Splits a bearing off some lower-case text, and returns the text after it.
fn cut_bearing(text: Str) -> (Bearing, Str) {
  (from, rest) = cut_compass(text.trim().trim_prefix("due ")) else fail Mistake.bad_bearing
  angle_end = rest.find_in(letters) else rest.size
  (toward, after) =
    cut_compass(rest[angle_end..]) else return (Bearing { seconds: from.seconds }, rest)
  if from is :east | :west or toward is :north | :south { fail Mistake.bad_bearing }
  angle = read_angle(rest[..angle_end]) else fail Mistake.bad_angle
  (Quadrant { is_south: from is :south, angle, is_west: toward is :west }.bearing(), after)
}

// Minutes become a prime, since an apostrophe could also be read as feet.
const angle_words: List<(Text, Text)> = [("degree", "°"), ("minute", "′"), ("second", "\u{2033}")]

// Puts marks in place of an angle's words, in some lower-case text.
fn with_angle_marks(text: Str) -> Text {
  var marked = copy text
  for (word, mark) in angle_words {
    if not marked.contains(word) { continue }
    for ending in ["s,", "s", ",", ""] { marked = marked.replace(word + ending, mark) }
  }

  marked
}

// This takes no words for an angle's marks. A plan's file is read with it, since the program never
// saves those words, and refuses a file that has them.
fn read_marked_bearing(text: Str) -> Bearing {
  lower = text.lower_ascii()
  (bearing, rest) = cut_bearing(lower)
  if not rest.is_empty() { fail Mistake.bad_bearing }
  bearing
}

// Reads a bearing that she types, which may also have words for its marks.
pub fn read_bearing(text: Str) -> Bearing {
  read_marked_bearing(with_angle_marks(text.lower_ascii()))
}

// Removes the commas between a number's thousands. It's none if they're anywhere else, as in
// 100,50, or if the number has a sign or an exponent.
pub fn plain_number(number: Str) -> Text? {
  if not number.bytes.all(byte => byte is '0'..='9' | '.' | ',') { return none }
  plain = number.replace(",", "")
  if plain == number or plain.with_commas() == number { plain } else { none }
}

// Reads a length that isn't negative, such as 1,250.5 or 1250.50 ft.
pub fn read_feet(text: Str) -> Feet? {
  number = text.trim().trim_suffix("feet").trim_suffix("ft").trim_suffix("'").trim()
  Feet.read(try plain_number(number))
}

pub fn read_distance(text: Str) -> Distance {
  feet = read_feet(text) else fail Mistake.bad_distance
  Distance.of(feet) else fail Mistake.bad_distance
}

// A distance in a course, with any punctuation around it.
fn read_course_distance(text: Str) -> Distance {
  // In E.50, the period may end an abbreviation or begin a fraction.
  if text.trim_start().starts_with(".") { fail Mistake.bad_distance }
  read_distance(text.trim_prefix(",").trim_end_chars(punctuation))
}

// A deed may have "a distance of" or "for a distance of" after a bearing.
fn without_lead_in(text: Str) -> Str {
  text.trim_start_chars(punctuation).trim_prefix("for ").strip_prefix("a distance of") else text
}

fn read_straight(text: Str) -> Course {
  marked = with_angle_marks(text)
  (bearing, rest) = cut_bearing(marked)
  Course { bearing, distance: read_course_distance(without_lead_in(rest)) }
}

// Reads some of the parcel's courses, which will follow `before`.
pub fn read_courses(text: Str, before: Course? = none) -> List<Course> {
  read_list(text, (call, previous) => read_figures(call).completed(previous else before))
}

pub fn read_straight_courses(text: Str) -> List<Course> {
  read_list(text, (_, _) => fail Mistake.not_straight)
}

// Reads one or more courses, with a semicolon, a line break or "thence" between them. `read_curve`
// is given a curve's text, and any course that was read just before it.
fn read_list(text: Str, read_curve: fn(Str, Course?) -> Course fails Mistake) -> List<Course> {
  lower = text.lower_ascii().replace("thence", ";")
  var courses = List<Course>()
  for piece in lower.split_in(ascii_set(";\r\n")) {
    if piece.is_blank() { continue }
    spaced = piece.words().list().join(" ")
    course = {
      call = without_remark(spaced)
      if call.contains("curve") { read_curve(call, courses.last()) } else { read_straight(call) }
    } catch mistake {
      fail BadCourse { number: courses.size + 1, mistake }
    }

    courses.push(course)
  }

  if courses.is_empty() { fail BadCourse { number: 1, mistake: :no_course } }
  courses
}
