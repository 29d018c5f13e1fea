// Segments that follow a circle.
part of geometry

// `sweep` is the central angle in radians, which is positive for a curve to the left.
pub data Arc { center: Point, radius: F64, sweep: F64 }

// This share of the arc. A negative one runs the other way.
pub fn Arc.scaled(self, share: F64) -> Arc { Arc { ..self, sweep: @sweep * share } }

// The area between an arc and its chord. It has the sign of `sweep`.
fn bulge_area(radius: F64, sweep: F64) -> F64 { radius * radius * (sweep - sweep.sin()) / 2 }

// The curve that has these ends and turns through `sweep`. With no chord there's no curve.
pub fn Segment.curved(self, sweep: F64) -> Segment {
  if @start == @end { return self }
  leftward = @span().length() / (2 * (sweep / 2).sin())
  center = @start.mix(@end, 0.5) + @left().scale(leftward * (sweep / 2).cos())
  Segment { ..self, arc: Arc { center, radius: leftward.abs(), sweep } }
}

// Where a point comes to as it goes around the center. This is measured from the point, since the
// center of a gentle curve is so far off that it would cost some digits.
fn Arc.carried(self, point: Point, radians: F64) -> Point {
  (sin, cos) = ((radians / 2).sin(), (radians / 2).cos())
  point + (point - @center).rotate(vec2(-sin, cos)).scale(2 * sin)
}

// How far around from `start` the radius points in a direction. It's over 1 if that's past the end.
fn Arc.fraction_toward(self, start: Point, direction: Point) -> F64 {
  spoke = start - @center
  (spoke.cross(direction) * @sweep.sign()).atan2(spoke.dot(direction)).floor_mod(tau) / @sweep.abs()
}

// No part of the segment is farther than this from its chord.
fn Segment.max_bulge(self) -> F64 {
  if @arc is some(arc) { arc.radius * arc.sweep * arc.sweep / 8 } else { 0 }
}

// The fractions between a curve's ends at which it's farthest in a direction or in the opposite
// one, in order. From each of these to the next, it only gains or only loses in that direction.
fn Segment.extremes(self, direction: Point) -> List<F64> {
  arc = @arc else return []
  [direction, origin - direction]
    .map(way => arc.fraction_toward(@start, way))
    .filter(fraction => 0 < fraction < 1)
    .sorted_by(fraction => fraction)
}

// The places at those fractions.
pub fn Segment.apexes(self, direction: Point) -> List<Point> {
  @extremes(direction).map(fraction => @at(fraction))
}

// How far from a point the segment goes.
pub fn Segment.reach_from(self, point: Point) -> F64 {
  feet = max((@start - point).length(), (@end - point).length())
  arc = @arc else return feet
  outward = arc.center - point
  if arc.fraction_toward(@start, outward) <= 1 { outward.length() + arc.radius } else { feet }
}

// Adds a curve's share of a ring's `mean_crossings`.
fn Segment.add_crossings(self, south: F64, north: F64, edit found: List<F64>) {
  arc = @arc else return
  y = (south + north) / 2
  if y < min(@start.y, @end.y) - @max_bulge() or y > max(@start.y, @end.y) + @max_bulge() { return }
  var from = @start
  for to in @apexes(due_north) + [@end] {
    if (from.y <= y) != (to.y <= y) {
      // A curve to the left runs north on the east of its center.
      found.push(
        arc.center.x + arc.mean_half_width(south, north).copysign((to.y - from.y) * arc.sweep)
      )
    }

    from = to
  }
}

// How far the circle is to either side of its center, on average between two levels.
fn Arc.mean_half_width(self, south: F64, north: F64) -> F64 {
  (low, high) = (@spoke_at(south), @spoke_at(north))
  if south == north { return low.x }
  (low.x + high.x) / 2 + bulge_area(@radius, azimuth(low) - azimuth(high)) / (north - south)
}

// From the center to the circle's east side, at a level. Its own top may be a last digit too high.
fn Arc.spoke_at(self, y: F64) -> Point {
  rise = y - @center.y
  vec2(max((@radius - rise) * (@radius + rise), 0).sqrt(), rise)
}

// The fractions between a curve's ends at which it crosses or touches a line or a circle. `offset`
// says how far to one side of that a point is. `across` is square to the line, or joins the
// centers.
//
// A curve that goes over by no more than `slack` only touches, and does so at one place.
pub fn Segment.passes(self, across: Point, offset: fn(Point) -> F64) -> List<F64> {
  stops = [0.0] + @extremes(across) + [1.0]
  signs = stops.map(stop => {
    feet = offset(@at(stop))
    if feet.abs() <= slack { 0.0 } else { feet.sign() }
  })

  var found = List<F64>()
  for index in 1..stops.size {
    (before, here) = (signs[index - 1], signs[index])
    if before * here < 0 {
      found.push(first_past(stops[index - 1], stops[index], each => offset(@at(each)) * here >= 0))
    } else if here == 0 and before != 0 and signs.get(index + 1) is some(after) and after != 0 {
      found.push(stops[index])
    }
  }

  found
}

// Narrows two fractions down to the last digit of a float.
fn first_past(from: F64, to: F64, is_past: fn(F64) -> Bool) -> F64 {
  var low = from, high = to
  while high - low > F64.epsilon() {
    middle = (low + high) / 2
    if is_past(middle) { high = middle } else { low = middle }
  }

  high
}

// The places between this curve's ends where it crosses or touches `other`.
fn Segment.places_on(self, other: Segment) -> List<Point> {
  arc = @arc else return []
  fractions = match other.arc {
    some(circle) =>
      @passes(circle.center - arc.center, point => (point - circle.center).length() - circle.radius)
    none => @passes(other.left(), point => other.left().dot(point - other.start))
  }

  fractions.map(fraction => @at(fraction)).filter(point => other.is_touching(point))
}
