import math { pi }
import ./geometry { polygon }
import ./samples { Block, ring }

test "sides that cross at a slant are measured exactly" {
  square = polygon(ring([(0, 0), (10, 0), (10, 10), (0, 10)]))
  diamond = polygon(ring([(5, -2), (12, 5), (5, 12), (-2, 5)]))
  expect covered_area(square, [diamond]).is_near(82, 0.000_001)
  expect covered_area(square, [diamond, diamond, square]).is_near(100, 0.000_001)
  expect covered_area(square, [polygon(ring([(10, 10), (20, 10), (20, 20)]))]) == 0
}

test "the area agrees with a count of squares, however the map is turned" (
  blocks: List<Block>,
  degrees: u16,
) {
  horseshoe = ring([(0, 0), (0, 9), (3, 9), (3, 3), (6, 3), (6, 9), (9, 9), (9, 0)])
  few = blocks.first_items(6)
  var squares = 0
  for x in 0..9 {
    for y in 0..9 {
      if not (3 <= x < 6 and y >= 3) and few.any(block => block.has(x, y)) { squares += 1 }
    }
  }

  covers = few.map(block => polygon(samples.turned(block.corners(), degrees)))
  expect covered_area(polygon(samples.turned(horseshoe, degrees)), covers)
    .is_near(F64(squares), 0.000_001)
}

test "a curved lot is measured by its arc" {
  // Three quarters of a circle around the origin, with its southeast quarter left out.
  lot = samples.curved_ring([(0, 0), (10, 0), (0, -10)], [(1, 270)])
  (cover, eighths) = each(
    ([(-10, -10), (10, -10), (10, 10), (-10, 10)], 6.0),
    ([(0, 0), (20, 20), (0, 40), (-20, 20)], 2.0),
    ([(0, 0), (20, -20), (40, 0), (20, 20)], 1.0),
    ([(-10, 10), (10, 10), (10, 20), (-10, 20)], 0.0),
  )
  expect covered_area(lot, [polygon(ring(cover))]).is_near(eighths * 12.5 * pi, 0.000_001)
}
