// Follows a description's courses, and measures how nearly they close. Only a description that
// closes within tolerance becomes an Outline, and only an Outline is measured or divided.
import math { tau }
import ./course { Bearing, Course, Curve, Feet, max_feet }
import ./geometry { Point, Ring, Segment, azimuth, heading, origin, polygon }

// The gap may be one part in this many of the perimeter.
pub type Tolerance = Int where it >= 1

// How far an outline may go from its first corner. Any line across it then fits in one course.
const max_reach = max_feet / 2

pub type FineFeet = Decimal(6)

pub data Closure { gap: FineFeet, perimeter: Feet, bearing_home: Bearing }

// The perimeter is this many times the gap. It's none if there's no gap.
pub fn Closure.precision(self) -> Int? {
  // She can tell whether it closes by comparing this figure with her tolerance.
  claim if result is some(figure) and @perimeter >= 0 {
    every tolerance: Tolerance { @closes(tolerance) == (figure >= tolerance) }
  }

  claim (result is none) == (@gap <= 0)

  if @gap <= 0 { none } else { @perimeter.units * 10_000 / @gap.units }
}

pub spec fn Closure.closes(self, tolerance: Int) -> Bool {
  @gap.units * tolerance <= @perimeter.units * 10_000
}

pub fn Closure.is_within(self, tolerance: Tolerance) -> Bool {
  claim result == @closes(tolerance)

  i128(@gap.units) * tolerance <= i128(@perimeter.units) * 10_000
}

// Completes a sentence such as "The outline …".
pub Closure is Shown {
  fn text(self) -> Text {
    precision = @precision() else return "closes exactly"
    gap = if @gap < 0.001 { "under 0.001" } else { F64(@gap).to_fixed(3).with_commas() }
    "misses by {gap} ft, or 1 in {precision.with_commas()}"
  }
}

pub fn step(course: Course) -> Point {
  heading(course.bearing.radians()).scale(F64(course.distance))
}

// The places that the courses lead to, as they're written, beginning with `start`.
pub fn follow(start: Point, courses: [Course]) -> List<Point> {
  claim result.size == courses.size + 1

  var places: List<Point> = [start], here = start
  for course in courses {
    here += step(course)
    places.push(here)
  }

  places
}

// The courses as they're written, and then a last side across the gap.
pub fn as_written(start: Point, courses: [Course]) -> Ring {
  with_curves(follow(start, courses), courses)
}

fn with_curves(take corners: List<Point>, courses: [Course]) -> Ring {
  var ring = polygon(corners)
  for index, course in courses {
    chord = geometry.side(ring, index)
    curve = chord.curved(sweep_over(course.curve else continue, chord.length()))
    if curve.arc is some(arc) { ring.arcs[index] = arc }
  }

  ring
}

// How far a curve turns to the left, between ends that are `span` apart. It keeps its radius if its
// central angle is under 120° and that radius can span them, and otherwise its central angle.
fn sweep_over(curve: Curve, span: F64) -> F64 {
  diameter = 2 * F64(curve.radius)
  keeps_radius = curve.central_angle() < tau / 3 and span <= diameter
  angle = if keeps_radius { 2 * (span / diameter).asin() } else { curve.central_angle() }
  -curve.turn.clockwise * angle
}

pub fn measure_closure(courses: [Course]) -> Closure {
  end = follow(origin, courses)[courses.size]
  Closure {
    gap: FineFeet.from_float(end.length(), :half_up) else panic("the gap is too long to hold"),
    perimeter: courses.sum(course => course.length()),
    bearing_home: Bearing.nearest(azimuth(origin - end)),
  }
}

pub type Flaw = too_few_courses | too_large | open(Closure) | crosses(Size, Size) | no_area

pub Flaw is Shown {
  fn text(self) -> Text {
    match self {
      :too_few_courses => "needs at least three courses"
      :too_large => "goes more than {max_reach.with_commas()} ft from its first corner"
      :open(closure) => {
        gap = F64(closure.gap).to_fixed(2)
        "doesn't close: it {closure}. The gap runs {closure.bearing_home} {gap}"
      }
      :crosses(first, second) => "runs into itself at courses {first + 1} and {second + 1}"
      :no_area => "encloses less than a square foot"
    }
  }
}

pub type Outline {
  // Course n starts at corner n.
  pub readonly ring: Ring,
  // As they were written, before the compass rule.
  pub readonly courses: List<Course>,
  // Of the courses as they were written.
  pub readonly closure: Closure,
  pub readonly tolerance: Tolerance,
}
  claim @closure.closes(@tolerance)

pub fn Outline.new(start: Point, courses: [Course], tolerance: Tolerance) -> Outline fails Flaw {
  claim if succeeds {
    result.closure == measure_closure(courses) and result.tolerance == tolerance
  }

  // It's called open only if its own gap is too large, and that's the gap that she's shown.
  claim if fails Flaw.open(closure) {
    closure == measure_closure(courses) and not closure.closes(tolerance)
  }

  // Unless it has too few courses or goes too far, the gap alone decides.
  claim if courses.size >= 3 and not is_too_large(as_written(start, courses)) {
    (fails Flaw.open(_)) == not measure_closure(courses).closes(tolerance)
  }

  if courses.size < 3 { fail Flaw.too_few_courses }
  written = as_written(start, courses)
  if is_too_large(written) { fail Flaw.too_large }
  closure = measure_closure(courses)
  if not closure.is_within(tolerance) { fail Flaw.open(closure) }

  ring = with_curves(by_compass_rule(written.corners, courses, closure.perimeter), courses)
  if is_too_large(ring) { fail Flaw.too_large }
  if geometry.self_crossing(ring) is some((first, second)) { fail Flaw.crosses(first, second) }
  if geometry.signed_area(ring).abs() < 1 { fail Flaw.no_area }
  Outline { ring, courses, closure, tolerance }
}

pub fn Outline.area(self) -> F64 { geometry.signed_area(@ring).abs() }

// Where the written courses put a side's chord, and where the compass rule puts the side.
pub data Adjustment { written: List<Segment>, adjusted: Segment }

// The sides in order, as they're reached from a corner. The two ways around disagree by the gap, so
// a side is written for each, nearer first, except where that would lead back to the corner itself.
pub fn Outline.adjustments(self, corner: Size) -> List<Adjustment> {
  count = @ring.corners.size
  var found = geometry.sides(@ring).map(side => Adjustment { written: [], adjusted: side })
  var ahead = @ring.corners[corner], behind = @ring.corners[corner]
  for passed in 0..count - 1 {
    (next, last) = ((corner + passed) % count, (corner + count - 1 - passed) % count)
    onward = Segment { start: ahead, end: ahead + step(@courses[next]) }
    back = Segment { start: behind - step(@courses[last]), end: behind }
    found[next].written.push(onward)
    found[last].written.push(back)
    (ahead, behind) = (onward.end, back.start)
  }

  found
}

// Where the written courses put a corner, by each way around.
pub fn written_places(adjustments: [Adjustment], corner: Size) -> List<Point> {
  var places = adjustments[corner].written.map(way => way.start)
  for way in adjustments[(corner + adjustments.size - 1) % adjustments.size].written {
    places.push_unique(way.end)
  }

  places
}

fn is_too_large(ring: Ring) -> Bool {
  geometry.sides(ring)
    .any(side => side.reach_from(ring.corners[0]) > F64(max_reach) + geometry.slack)
}

// Shares the gap among the courses, in proportion to their lengths.
fn by_compass_rule(places: [Point], courses: [Course], perimeter: Feet) -> List<Point> {
  gap = places[courses.size] - places[0]
  var corners = List<Point>(), traveled: Feet = 0
  for index, course in courses {
    corners.push(places[index] - gap.scale(F64(traveled) / F64(perimeter)))
    traveled += course.length()
  }

  corners
}
