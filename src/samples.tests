// What several files' tests start from.
import ./course { Course }
import ./geometry { origin }
import ./outline { Outline }

pub fn courses(text: Str) -> List<Course> {
  course.read_courses(text) catch _ { panic("a sample has a bad course") }
}

pub fn outline_of(text: Str, tolerance: outline.Tolerance = 10_000) -> Outline {
  Outline.new(origin, courses(text), tolerance)
}
