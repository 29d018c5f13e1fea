// Courses that are circular curves.
part of course

// `clockwise` is the sign of the change in bearing.
pub table Turn | clockwise: F64 {
  left         | -1
  right        | 1
}

// What a curve has besides its chord.
pub data Curve { turn: Turn, radius: Feet, arc: Feet }

// How far a chord may be from the one that the radius and arc give. It's 0.05 ft, and a millionth
// so that a difference of just that much isn't decided by a float's last digit.
const chord_tolerance = 0.050_001

// In radians.
pub fn Curve.central_angle(self) -> F64 { F64(@arc) / F64(@radius) }

// The chord that the radius and arc give.
fn Curve.chord(self) -> F64 { 2 * F64(@radius) * (@central_angle() / 2).sin() }

// The clockwise angle from the curve's start to its chord, and from its chord to its end.
fn Curve.deflection(self) -> F64 { @turn.clockwise * @central_angle() / 2 }

fn Curve.is_full_circle(self) -> Bool { @central_angle() >= tau }

fn Curve.agrees_with(self, chord: Feet) -> Bool {
  0 < @radius <= max_feet
    and 0 < @arc <= max_feet
    and not @is_full_circle()
    and (@chord() - F64(chord)).abs() <= chord_tolerance
}

// Along the ground, which for a curve is by its arc.
pub fn Course.length(self) -> Feet { @curve?.arc else @distance }

// The direction in which the course ends, clockwise from north.
fn Course.final_radians(self) -> F64 {
  @bearing.radians() + if @curve is some(curve) { curve.deflection() } else { 0 }
}

// A curve as it's typed, perhaps without its arc or its chord.
data Figures { turn: Turn, radius: Distance, arc: Distance?, chord: Course? }

spec fn could_be_one_curve(radius: Feet, arc: Feet, chord: Feet) -> Bool {
  angle = F64(arc) / F64(radius)
  not (angle >= tau) and (2 * F64(radius) * (angle / 2).sin() - F64(chord)).abs() <= 0.050_001
}

// Works out the figure that was left out.
fn Figures.completed(self, before: Course?) -> Course fails Mistake {
  // Nothing that she typed is corrected.
  claim if succeeds {
    result.curve is some(kept)
      and kept.turn == @turn
      and kept.radius == @radius
      and (if @arc is some(typed) { kept.arc == typed })
      and (if @chord is some(typed) {
        result.bearing == typed.bearing and result.distance == typed.distance
      })
      and could_be_one_curve(kept.radius, kept.arc, result.distance)
  }

  claim if @arc is some(arc) and @chord is some(typed) {
    succeeds == could_be_one_curve(@radius, arc, typed.distance)
  }

  claim if @chord is none and before is none { fails }
  claim if @arc is none and @chord is some(typed) and typed.distance.units > 2 * @radius.units {
    fails
  }

  curve = Curve { turn: @turn, radius: @radius, arc: @arc else @shorter_arc() }
  if curve.is_full_circle() { fail Mistake.full_circle }
  chord = @chord else curve.tangent_chord(before else fail Mistake.no_course_before)
  if not curve.agrees_with(chord.distance) {
    fail Mistake.wrong_chord(chord.distance, curve.chord())
  }

  Course { ..chord, curve }
}

fn Figures.shorter_arc(self) -> Distance {
  chord = @chord else fail Mistake.bad_curve
  if chord.distance > @radius + @radius { fail Mistake.chord_too_long }
  worked_out(2 * F64(@radius) * (F64(chord.distance) / F64(@radius + @radius)).asin())
}

fn Curve.tangent_chord(self, before: Course) -> Course {
  Course {
    bearing: Bearing.nearest(before.final_radians() + @deflection()),
    distance: worked_out(@chord()),
  }
}

fn worked_out(length: F64) -> Distance {
  feet = hundredths(length)
  Distance.of(feet) else fail Mistake.out_of_range(feet)
}

// The descriptions' wording, and what's typed in its place.
const short_forms: List<(Text, Text)> = [
  ("along a curve to the", "curve"),
  ("having a radius of", "radius"),
  ("an arc length of", "arc"),
  ("a chord of", "chord"),
  ("and arc", "arc"),
  ("and chord", "chord"),
]

fn read_figures(text: Str) -> Figures {
  var short = copy text
  for (long_form, short_form) in short_forms { short = short.replace(long_form, short_form) }
  (before_chord, chord) = short.cut_text("chord")
  (before_arc, arc) = before_chord.cut_text("arc")
  (opening, some(radius)) = before_arc.cut_text("radius") else fail Mistake.bad_curve
  way = opening.trim_end_chars(punctuation).strip_prefix("curve ") else fail Mistake.bad_curve
  Figures {
    turn: Turn.from_name(way) else fail Mistake.bad_curve,
    radius: read_course_distance(radius),
    arc: arc.map(typed => read_course_distance(typed)),
    chord: chord.map(typed => read_straight(typed)),
  }
}
