// What may follow a course's last distance, and is passed over. The text is in lower case, with one
// space between words.
part of course

// Splits a call into its figures and any remark, such as "along route 9 to a stone". A remark can't
// come before the first number, so "along a curve to the right" doesn't start one there.
fn cut_remark(call: Str) -> (Str, Str) {
  number = call.find_in(digits) else return (call, "")
  opening = words_in(call[number..], :a_to_z).first_where(word => word.text is "to" | "along")
    else return (call, "")
  (call[..number + opening.start], call[number + opening.start..])
}

// The descriptions end each of the parent's calls with its number, as in "(course 2)".
fn without_course_number(call: Str) -> Str {
  unnumbered = call.trim_end_chars(punctuation).trim_suffix(")").trim_end_chars(digits)
  unnumbered.strip_suffix("(course ") else call
}

// Figures in a remark are never read, so one that may hold any is refused.
fn without_remark(call: Str) -> Str {
  (figures, remark) = cut_remark(call)
  words = spaced_words(remark)
  if may_hide_a_curve(words) { fail Mistake.curve_in_remark }
  if words.contains(" continuing ") or holds_a_course(remark) { fail Mistake.course_in_remark }
  without_course_number(figures)
}

// The words alone, each with a space on both sides, so that " arc " isn't found in "larch".
fn spaced_words(text: Str) -> Text {
  var spaced = " "
  for word in words_in(text, :all_letters) { spaced.add("{word.text} ") }
  spaced
}

const curve_words: List<Text> = [" curve ", " arc ", " radius ", " chord ", " central angle "]

// A curve that the course only runs to belongs to the next course.
const next_curve_openings: List<Text> = [" to the beginning of a curve ", " to a point on a curve "]

fn may_hide_a_curve(words: Str) -> Bool {
  only_runs_to_it =
    next_curve_openings.any(opening => words.starts_with(opening)) and not words.contains(" along ")
  curve_words.any(word => words.contains(word)) and not only_runs_to_it
}

fn holds_a_course(remark: Str) -> Bool {
  marked = with_angle_marks(remark)
  words_in(marked, :all_letters).any(word => {
    // The s in "smith's 40 acres" or "u.s. 1" isn't south.
    ends_a_name = word.gap is "'" | "’" or marked[..word.start].ends_with(" u.")
    not ends_a_name and starts_with_a_course(marked[word.start..])
  })
}

const numerals = ascii_set("0123456789,.")

// These make a number into a fraction, an angle or a name, as in "n 1/4" or "east 5th".
const number_endings: List<Text> = ["/", "-", "°", "º", "st", "nd", "rd", "th"]

// A deed may place a landmark in other units than it gives its courses in.
const units: List<Text> = ["feet", "foot", "ft", "inches", "links", "rods", "chains"]

// A bearing and distance "from" a landmark only say where the corner is.
fn starts_with_a_course(text: Str) -> Bool {
  (_, after_point) = cut_compass(text) else return false

  // In "e 200, north of the barn", the second compass point is no part of the bearing.
  after_bearing = (cut_bearing(text).1) catch _ { after_point }
  rest = without_lead_in(after_bearing).trim_start_chars(punctuation)
  number = rest[..rest.skip(0, numerals)].trim_end_chars(punctuation)
  _ = read_distance(number) catch _ { return false }
  after = rest[number.size..]
  not number_endings.any(ending => after.starts_with(ending)) and not is_from_a_landmark(after)
}

// Whether the next word, after any unit, is "from".
fn is_from_a_landmark(after_distance: Str) -> Bool {
  var words = words_in(after_distance, :a_to_z_and_digits)
  first = words.next() else return false
  next = if units.any(unit => unit == first.text) { words.next() else return false } else { first }
  next.text == "from"
}
