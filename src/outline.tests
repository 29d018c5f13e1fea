import ./samples { courses, outline_of }

test "a rectangle closes exactly, whichever way it's turned or followed" {
  parcel =
    outline_of(each("N 300; E 400; S 300; W 400", "N 53 E 400; N 37 W 300; S 53 W 400; S 37 E 300"))
  expect "{parcel.closure}" == "closes exactly" and parcel.area().is_near(120_000, 0.000_001)
}

test "the gap is measured, with the way back to the beginning" {
  closure = measure_closure(courses("N 303; E 404; S 300; W 400"))
  expect "{closure}" == "misses by 5.000 ft, or 1 in 281"
  expect "{closure.bearing_home}" == `S 53°07'48" W`
}

test "a gap at the tolerance is accepted, and one just over it isn't" {
  text = "N 250.05; E 250; S 249.95; W 250"
  expect outline_of(text, 10_000).closure.precision() == 10_000
  expect outline_of(text, 10_001) fails Flaw.open(_)
}

test "the compass rule moves each corner by its share of the gap" {
  corners = outline_of("N 100.5; E 100; S 99.5; W 100", 100).ring.corners
  for index, y in [0.0, 100.24875, 99.99875, 0.25] { expect corners[index].y.is_near(y, 0.000_001) }
}

test "a course that's too long is never adjusted away" (extra: u8, at: u8) {
  var lengths = [50_000, 30_000, 50_000, 30_000]
  lengths[at % 4] += 17 + extra
  [north, east, south, west] = lengths.map(length => Feet.units(length))[..] else return
  expect outline_of("N {north}; E {east}; S {south}; W {west}") fails Flaw.open(_)
}

type SideLength = Int where 10_000 <= it <= 500_000
type Slip = Int where 0 <= it <= 40

// The gap is the long side of a 3-4-5 triangle, so whole hundredths of a foot give it exactly.
test "a box is open just when arithmetic says so, however it's turned" (
  depth: SideLength,
  width: SideLength,
  slip: Slip,
  turn: Bearing,
) {
  lengths = [depth + 3 * slip, width + 4 * slip, depth, width]
  typed = List.filled_by(4, side => Course {
    bearing: Bearing { seconds: (turn.seconds + side * 90 * 3600) % (360 * 3600) },
    distance: Feet.units(lengths[side]),
  })

  strictest = if slip == 0 { Int.max_value() } else { lengths.sum() / (5 * slip) }
  expect Outline.new(origin, typed, strictest).closure.gap.units == 5 * slip * 10_000
  if slip > 0 {
    expect Outline.new(origin, typed, strictest + 1) fails Flaw.open(_)
  }
}

test "an outline has to go once around some land" {
  expect outline_of("N 10; S 10") fails Flaw.too_few_courses
  expect outline_of("N 10; N 10; S 20") fails Flaw.no_area
  expect outline_of("N 20; E 10; S 10; W 20; S 10; E 10") fails Flaw.crosses(0, 3)
  expect outline_of("N 20; S 10; E 10; S 10; W 10") fails Flaw.crosses(0, 2)
  expect outline_of("N 10; E 10; N 10; E 10; S 10; W 10; S 10; W 10") fails Flaw.crosses(_, _)
  expect outline_of("N 500000; E 2; S 500000; W 2") fails Flaw.too_large
}

test "any courses give an outline or a flaw" (typed: List<Course>, tolerance: Tolerance) {
  parcel = Outline.new(origin, typed, tolerance) catch _ { return }
  expect parcel.ring.corners.size == typed.size and parcel.area() >= 1
}
