// All that the analyst has entered. Everything else is worked out from this.
import ./course { Course }
import ./division { Line }
import ./outline { Tolerance }

pub data Plan { courses: List<Course> = [], tolerance: Tolerance = 10_000, lines: List<Line> = [] }

// Puts `added` in place of the courses from `start` up to `end`.
pub fn Plan.replace_courses(edit self, start: Size, end: Size, added: [Course]) {
  require start <= end <= @courses.size

  @courses = (copy @courses[..start]) + added + @courses[end..]
}
