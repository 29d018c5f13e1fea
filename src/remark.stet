// What may follow a course's last distance, and is passed over. The text is in lower case, with one
// space between words.
part of course

// Splits a call into its figures and any remark, such as "along route 9 to a stone". A remark can't
// come before the first number, so "along a curve to the right" doesn't start one there.
fn cut_remark(call: Str) -> (Str, Str) {
  var at = call.find_in(digits) else call.size
  while call[at..].find_in(letters) is some(offset) {
    start = at + offset
    at = call.skip(start, letters)
    if call[start..at] is "to" | "along" { return (call[..start], call[start..]) }
  }

  (call, "")
}

// The descriptions end each of the parent's calls with its number, as in "(course 2)".
fn without_course_number(call: Str) -> Str {
  unnumbered = call.trim_end_chars(punctuation).trim_suffix(")").trim_end_chars(digits)
  unnumbered.strip_suffix("(course ") else call
}

fn without_remark(call: Str) -> Str {
  (figures, remark) = cut_remark(call)
  if hides_a_figure(figures, remark) { fail Mistake.figure_in_remark }
  without_course_number(figures)
}

// Whether a remark has a figure that its own course lacks. Without that figure the course would be
// read as some other curve, or as its chord, and the outline might still close.
fn hides_a_figure(figures: Str, remark: Str) -> Bool {
  if figures.contains("curve") {
    return ["arc", "chord"].any(name => not figures.contains(name) and gives_figure(remark, name))
  }

  // A curve that the course only runs to belongs to the next one.
  remark.starts_with("along")
    and remark.cut_text(" to ").0.contains("curve")
    and gives_figure(remark, "radius")
}

// What a deed puts between a figure's name and its value.
const linking_words: List<Text> = [
  "", "and", "bearing", "bears", "being", "distance", "due", "is", "length", "of", "that", "which",
]

// "an arc length of 643.50" gives an arc, and "the arc of route 9" doesn't.
fn gives_figure(remark: Str, name: Str) -> Bool {
  var is_after_name = false
  for word in remark.split_in(ascii_set(" ,:=(")) {
    if linking_words.any(each => each == word) { continue }
    is_value = word[0].is_digit() or (name == "chord" and cut_compass(word) is not none)
    if is_after_name and is_value { return true }
    is_after_name = word == name
  }

  false
}
