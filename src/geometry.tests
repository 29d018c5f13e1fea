import math { pi }
import ./samples { curved_ring }

fn straight(from: (F64, F64), to: (F64, F64)) -> Segment {
  Segment { start: vec2(from.0, from.1), end: vec2(to.0, to.1) }
}

// Its center is at (300, 0), and it rises to (300, 500).
fn bow() -> Segment { straight((0, 400), (600, 400)).curved(-2 * 0.6.asin()) }

fn is_at(point: Point, x: F64, y: F64) -> Bool { (point - vec2(x, y)).length() <= slack }

// Where two segments meet, from west to east. Each of them has to give the same places.
fn places(first: Segment, second: Segment) -> List<Text> {
  both = [(first, second), (second, first)].map(((one, other)) => {
    var found = one.meetings(other)
      .map(fraction => one.at(fraction))
      .sorted_by(point => point.x)
      .map(point => "{point.x.round_to(4) + 0} {point.y.round_to(4) + 0}")
    found.dedup()
    found
  })

  expect both[0] == both[1]
  both[0]
}

test "a curve is measured along its arc" {
  expect bow().length().is_near(643.5011, 0.0001) and is_at(bow().at(0.5), 300, 500)
  expect bow().is_touching(vec2(440.0, 480.0)) and bow().reversed().is_touching(vec2(440.0, 480.0))
  expect not bow().is_touching(each(vec2(300.0, 400.0), vec2(300.0, -500.0), vec2(700.0, 300.0)))
  expect bow().reach_from(vec2(300.0, -100.0)).is_near(600, slack)
}

test "a line crosses a curve twice, once or not at all" {
  expect places(bow(), straight((0, 480), (600, 480))) == ["160 480", "440 480"]
  expect places(bow(), straight((0, 480), (300, 480))) == ["160 480"]
  expect places(bow(), straight((-900, 400), (900, 400))) == ["0 400", "600 400"]
  expect places(bow(), straight((-900, 300), (900, 300))).is_empty()
}

test "a line that's within a hair of a curve touches it once" {
  y = 500 + each(-0.9, 0.0, 0.9) * slack
  expect places(bow(), straight((0, y), (600, y))) == ["300 500"]
}

test "two curves cross, touch or run together" {
  sag = 2 * 0.6.asin()
  expect places(bow(), straight((0, 560), (600, 560)).curved(sag)) == ["160 480", "440 480"]
  expect places(bow(), straight((0, 600), (600, 600)).curved(sag)) == ["300 500"]
  expect places(bow(), bow().part(0.5, 1)) == ["300 500", "600 400"]
}

type Degrees = Int where -359 <= it <= 359 and it != 0

test "each place on any curve is on it, and in the part that should have it" (
  degrees: Degrees,
  share: u8,
) {
  curve = straight((-7, 3), (500, 90)).curved(F64(degrees) * pi / 180)
  fraction = F64(share) / 255
  point = curve.at(fraction)
  expect curve.is_touching(point) and curve.nearest_fraction(point).is_near(fraction, 1e-9)
  expect curve.part(0.25, 0.75).is_touching(point) == (0.25 <= fraction <= 0.75)
}

test "a ring may have just two sides" {
  dome = curved_ring([(-10, 0), (10, 0)], [(0, -180)])
  (low, high) = bounds(dome)
  expect signed_area(dome).is_near(-50 * pi, slack) and is_at(low, -10, 0) and is_at(high, 10, 10)
  expect contains(dome, each(vec2(7.0, 7.0), vec2(-7.0, 7.0), inner_point(dome)))
  expect not reaches(dome, each(vec2(7.1, 7.1), vec2(0.0, -0.1), vec2(5.0, 10.0)))
}

test "a curve can run into the side before it or after it" {
  triangle = [(0, 0), (0, 100), (100, 100)]
  expect self_crossing(curved_ring(triangle, [(0, 100)])) == (0, 2)
  expect self_crossing(curved_ring(triangle, [(1, 100)])) == (1, 2)
  expect self_crossing(curved_ring(triangle, [(1, 50), (2, 50)])) == (1, 2)
}

test "a curve that leaves a corner along its neighbor doesn't run into it" {
  turns: List<(Int, Int)> = each([(2, 90)], [(1, 45), (2, 45)], [(0, -90), (1, -90), (2, -180)])
  expect self_crossing(curved_ring([(0, 0), (0, 100), (100, 100)], turns)) is none
}

test "three curves that go twice around a circle run into each other" {
  twice = curved_ring([(0, 0), (0, 100), (100, 100)], [(0, 270), (1, 270), (2, 180)])
  expect self_crossing(twice) is not none
}
