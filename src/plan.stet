// All that the analyst has entered. Everything else is worked out from this.
import json { Json }
import ./course { Course }
import ./feature { Feature }
import ./line { Line }
import ./minimums { Minimums }
import ./outline { Tolerance }

pub data Plan {
  courses: List<Course> = [],
  tolerance: Tolerance = 10_000,
  features: List<Feature> = [],
  lines: List<Line> = [],
  // Until she supplies them, no lot passes or fails.
  minimums: Minimums? = none,
}

pub Plan is Json { is_saved = true }

// Puts `added` in place of the courses from `start` up to `end`. Roads and wetlands stay tied
// to the courses that they were, whatever those are numbered now.
pub fn Plan.replace_courses(edit self, start: Size, end: Size, added: [Course]) {
  require start <= end <= @courses.size

  for edit each in @features { each.renumber(start, end, added.size) }
  @courses = (copy @courses[..start]) + added + @courses[end..]
}
