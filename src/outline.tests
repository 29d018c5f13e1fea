import ./samples { bow, courses, outline_of, saddle }

test "a rectangle closes exactly, whichever way it's turned or followed" {
  parcel =
    outline_of(each("N 300; E 400; S 300; W 400", "N 53 E 400; N 37 W 300; S 53 W 400; S 37 E 300"))
  expect "{parcel.closure}" == "closes exactly" and parcel.area().is_near(120_000, 0.000_001)
}

test "the gap is measured, with the way back to the beginning" {
  closure = measure_closure(courses("N 303; E 404; S 300; W 400"))
  expect "{closure}" == "misses by 5.000 ft, or 1 in 281"
  expect "{closure.bearing_home}" == `S 53°07'48" W`
}

test "a gap at the tolerance is accepted, and one just over it isn't" {
  text = "N 250.05; E 250; S 249.95; W 250"
  expect outline_of(text, 10_000).closure.precision() == 10_000
  expect outline_of(text, 10_001) fails Flaw.open(_)
}

test "the compass rule moves each corner by its share of the gap" {
  corners = outline_of("N 100.5; E 100; S 99.5; W 100", 100).ring.corners
  for index, y in [0.0, 100.24875, 99.99875, 0.25] { expect corners[index].y.is_near(y, 0.000_001) }
}

test "a course that's too long is never adjusted away" (extra: u8, at: u8) {
  var lengths = [50_000, 30_000, 50_000, 30_000]
  lengths[at % 4] += 17 + extra
  [north, east, south, west] = lengths.map(length => Feet.units(length))[..] else return
  expect outline_of("N {north}; E {east}; S {south}; W {west}") fails Flaw.open(_)
}

type SideLength = Int where 10_000 <= it <= 500_000
type GapScale = Int where 0 <= it <= 40

// The gap is the long side of a 3-4-5 triangle, so whole hundredths of a foot give it exactly.
test "a box is open just when arithmetic says so, however it's turned" (
  depth: SideLength,
  width: SideLength,
  scale: GapScale,
  turn: Bearing,
) {
  lengths = [depth + 3 * scale, width + 4 * scale, depth, width]
  typed = List.filled_by(4, side => Course {
    bearing: Bearing { seconds: (turn.seconds + side * 90 * 3600) % (360 * 3600) },
    distance: Feet.units(lengths[side]),
  })

  strictest = if scale == 0 { Int.max_value() } else { lengths.sum() / (5 * scale) }
  expect Outline.new(origin, typed, strictest).closure.gap.units == 5 * scale * 10_000
  if scale > 0 {
    expect Outline.new(origin, typed, strictest + 1) fails Flaw.open(_)
  }
}

test "an outline has to go once around some land" {
  expect outline_of("N 10; S 10") fails Flaw.too_few_courses
  expect outline_of("N 10; N 10; S 20") fails Flaw.no_area
  expect outline_of("N 20; E 10; S 10; W 20; S 10; E 10") fails Flaw.crosses(0, 3)
  expect outline_of("N 20; S 10; E 10; S 10; W 10") fails Flaw.crosses(0, 2)
  expect outline_of("N 10; E 10; N 10; E 10; S 10; W 10; S 10; W 10") fails Flaw.crosses(_, _)
  expect outline_of("N 500000; E 2; S 500000; W 2") fails Flaw.too_large
}

test "any courses give an outline or a flaw" (typed: List<Course>, tolerance: Tolerance) {
  // Few courses close by chance, except at the loosest tolerance.
  parcel = Outline.new(origin, typed, each(tolerance, 1)) catch _ { return }
  expect parcel.ring.corners.size == typed.size and parcel.area() >= 1
}

test "a parcel with a curve has the area of the true arc" {
  (text, area) = each(
    (bow, 280_875.0),
    (saddle, 199_125.0),
    (samples.cul_de_sac, 232_555.0),
    (samples.rounded_corner, 237_853.0),
  )
  expect outline_of(text).area().round() == area
}

test "the gap follows the chords, and the perimeter the arcs" {
  expect "{outline_of(bow).closure}" == "closes exactly"
  expect "{outline_of(samples.rounded_corner).closure}".starts_with("misses by 0.001 ft")
  expect outline_of(bow.replace("N 400", "N 400.3")) fails Flaw.open(_)
  expect measure_closure(courses(bow.replace("N 400", "N 400.3"))).precision() == 6812
}

test "a curve's share of the gap goes by its arc" {
  parcel = outline_of("N 400.1; curve right radius 500 chord E 600; S 400; W 600.1")
  expect "{parcel.closure}" == "misses by 0.141 ft, or 1 in 14,451"
  expect parcel.area().round() == 280_933
  expect geometry.side(parcel.ring, 1).span().x.is_near(600 + 0.1 * 643.5 / 2043.7, 0.000_001)
}

// The curve has a radius of 100, and the compass rule stretches its chord.
fn stretched(chord: Feet, gap: Feet) -> geometry.Arc {
  parcel = outline_of("N 400; curve right radius 100 chord E {chord}; S 400; W {chord + gap}", 1)
  parcel.ring.arcs[1]
}

test "an adjusted curve keeps its radius under 120°, and otherwise its central angle" {
  expect stretched(173.2, 1).radius.is_near(100, 1e-9)
  expect stretched(173.21, 1).sweep.is_near(-2.0945, 1e-9)
}

test "a curve whose radius can't span its adjusted ends keeps its central angle" {
  expect stretched(173.2, 200).sweep.is_near(-2.0943, 1e-9)
}

test "whether an outline runs into itself goes by its arcs" {
  expect outline_of(saddle.replace("400", each("90", "100"))) fails Flaw.crosses(1, 3)

  // The two straight courses in the south cross the curve's chord.
  arch = "N 100; curve right radius 300 chord E 600; S 100; N 45 W 424.26; S 45 W 424.26"
  expect outline_of(arch).area().is_near(111_372, 5)
}

test "whether an outline goes too far goes by its arcs" {
  far = "N 490000; curve right radius 20000 chord E 40000; S 490000; W 40000"
  expect outline_of(far) fails Flaw.too_large
  expect outline_of(far.replace("right", "left")).closure.gap == 0
}

test "curves that the compass rule shrinks to nothing enclose nothing" {
  expect outline_of("curve right radius 500 chord N 600;".repeat(3), 1) fails Flaw.no_area
}
