// What may follow a course's last distance, and is passed over. The text is in lower case, with one
// space between words.
part of course

// Splits a call into its figures and any remark, such as "along route 9 to a stone". A remark can't
// come before the first number, so "along a curve to the right" doesn't start one there.
fn cut_remark(call: Str) -> (Str, Str) {
  var at = call.find_in(digits) else call.size
  while call[at..].find_in(letters) is some(offset) {
    start = at + offset
    at = call.skip(start, letters)
    if call[start..at] is "to" | "along" { return (call[..start], call[start..]) }
  }

  (call, "")
}

// The descriptions end each of the parent's calls with its number, as in "(course 2)".
fn without_course_number(call: Str) -> Str {
  unnumbered = call.trim_end_chars(punctuation).trim_suffix(")").trim_end_chars(digits)
  unnumbered.strip_suffix("(course ") else call
}

// Figures in a remark are never read, so one that may hold any is refused.
fn without_remark(call: Str) -> Str {
  (figures, remark) = cut_remark(call)
  if may_hide_a_curve(remark) { fail Mistake.figure_in_remark }
  without_course_number(figures)
}

// The words alone, each with a space on both sides, so that " arc " isn't found in "larch".
fn spaced_words(text: Str) -> Text {
  var spaced = " "
  for char in "{text} ".chars {
    if unicode.is_letter(char) {
      spaced.push_char(char)
    } else if not spaced.ends_with(" ") {
      spaced.push(' ')
    }
  }

  spaced
}

const curve_words: List<Text> = [" curve ", " arc ", " radius ", " chord ", " central angle "]

// A curve that the course only runs to belongs to the next course.
const next_curve_openings: List<Text> = [" to the beginning of a curve ", " to a point on a curve "]

fn may_hide_a_curve(remark: Str) -> Bool {
  words = spaced_words(remark)
  only_runs_to_it =
    next_curve_openings.any(opening => words.starts_with(opening)) and not words.contains(" along ")
  curve_words.any(word => words.contains(word)) and not only_runs_to_it
}
