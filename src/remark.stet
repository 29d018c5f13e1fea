// What may follow a course's last distance, and is passed over. The text is in lower case, with one
// space between words.
part of course

// Splits a call into its figures and any remark, such as "along route 9 to a stone". A remark can't
// come before the first number, so "along a curve to the right" doesn't start one there.
fn cut_remark(call: Str) -> (Str, Str) {
  var at = call.find_in(digits) else call.size
  while call[at..].find_in(letters) is some(offset) {
    start = at + offset
    at = call.skip(start, letters)
    if call[start..at] is "to" | "along" { return (call[..start], call[start..]) }
  }

  (call, "")
}

// The descriptions end each of the parent's calls with its number, as in "(course 2)".
fn without_course_number(call: Str) -> Str {
  unnumbered = call.trim_end_chars(punctuation).trim_suffix(")").trim_end_chars(digits)
  unnumbered.strip_suffix("(course ") else call
}

fn without_remark(call: Str) -> Str { without_course_number(cut_remark(call).0) }
