import ./division { Division, Misfit }
import ./geometry { slack }
import ./motion { Motion }
import ./plans { laid_out }
import ./plat { Layout }
import ./samples { Slip, box_300_by_400, divided, horseshoe, line_at, saddle, tee }
import ./skylines { Skyline }
import ./target { OutOfReach, areas, stopped, total }

fn length(result: Division) -> Text { result.cuts[0].chord.length().to_fixed(1) }

test "a line that was saved a hair below two sides stops at their corners" {
  result = divided(tee, [line_at(990, 660 - each(0.000_001, 0.000_001_1, 0.005), 90)])
  expect length(result) == "660.0" and result.lots[0].sides.size == 4
}

test "a strip that can be written down is land" {
  expect length(divided(tee, [line_at(990, each(659.994, 659.99), 90)])) == "1980.0"
}

test "a line stops at a corner or a curve that it all but touches" {
  expect length(divided(horseshoe, [line_at(130.001, 30, 45)])) == "141.4"
  expect length(divided(saddle, [line_at(100, 299.997, 90)])) == "300.0"
}

test "a line may end just beyond an inward corner, at a slant" {
  end = divided(tee, [line_at(759.994, 560, 315)]).cuts[0].chord.end
  expect end.x.is_near(659.994, slack)
}

test "a whole lot can't be a sliver, though it has a square foot" {
  expect divided(box_300_by_400, [line_at(200, 0.004, 90)]) fails Misfit { line: 0 }
  expect length(divided(box_300_by_400, [line_at(200, 0.006, 90)])) == "400.0"
}

test "a long wedge is a sliver if both its sides would be given one bearing" {
  ell = "N 100; E 5000; N 100; E 5000; S 200; W 10000"
  (seconds, feet) = each((0.4, "5000.0"), (0.6, "9000.0"))
  drop = 6000 * (seconds / 3600).to_radians()
  expect length(divided(ell, [line_at(7000, 100 - drop, 90 + seconds / 3600)])) == feet
}

// Land that's under 0.005 ft wide is described as having no width. So each corner has to be farther
// than that from the lot's other sides, and no side may go back on the bearing of the one before.
fn expect_no_retracing(layout: Layout) {
  for lot in layout.division.lots {
    sides = geometry.sides(lot.ring)
    corners = sides.filter(side => side.length() > 0.001).map(side => side.start)
    expect geometry.self_crossing(geometry.polygon(corners)) is none
    for side in sides {
      for other in sides {
        if other == side or other.length() < 1 or not side.is_within(0.0049, other.start) {
          continue
        }

        expect not side.is_within(0.0049, other.end)
        expect [side.start, side.end].any(end => (end - other.start).length() < 1)
      }
    }

    for index, side in lot.sides {
      expect side.bearing.reversed() != lot.sides[(index + 1) % lot.sides.size].bearing
    }
  }
}

const hairs: List<F64> = [
  0, 0.000_000_9, 0.000_001, 0.000_001_1, 0.000_1, 0.004, 0.005, 0.006, 0.02, 1,
]

const tilts: List<F64> = [0, 0, 0, 0.001, 0.4, 1, 3, 60, 3600, 162_000]

fn either_way(choice: i8, sizes: [F64]) -> F64 {
  sizes[Int(choice).abs() % sizes.size].copysign(F64(choice))
}

test "no lot runs back over itself, wherever a line is put" (
  skyline: Skyline,
  slip: Slip,
  hair: i8,
  tilt: i8,
) {
  line = skyline.line(either_way(hair, hairs), either_way(tilt, tilts))
  for error in [0, slip] { expect_no_retracing(laid_out(skyline.plan(line, error))) }
}

test "no lot runs back over itself where a line misses corners by the last digit, or under a second" {
  (heights, size, seconds, column, slip, hair, tilt): (
    [skylines.Height; 4],
    u8,
    Int,
    u8,
    Slip,
    F64,
    F64,
  ) = each(
    ([2, 2, 3, 5], 0, 1_059_203, 2, 0, -0.000_001, 0),
    ([2, 3, 2, 2], 3, 0, 1, 5, 0, 0.4),
    ([3, 2, 2, 2], 2, 0, 0, 2, 0.004, 0.4),
  )
  skyline = Skyline {
    heights,
    size,
    up: Bearing { seconds },
    is_clockwise: false,
    column,
    level: 1,
  }

  expect_no_retracing(laid_out(skyline.plan(skyline.line(hair, tilt), slip)))
}

type Surplus = Int where -3 <= it <= 3

test "no lot runs back over itself after a target that's at or near a corner" (
  skyline: Skyline,
  slip: Slip?,
  tilt: i8,
  motion: Motion,
  surplus: Surplus,
  is_leftward: Bool,
) {
  set_time_limit(120s)
  level = laid_out(skyline.plan(skyline.line(0, either_way(tilt, tilts)), slip else 0))
  away = motion.move(level.division, 0, if is_leftward { 0.1 } else { -0.1 }) catch _ { return }
  start = level.redivided(away.lines())

  // If the area jumps over her target, she asks for the nearest one.
  var area = areas(level)[0] + surplus
  for _ in 0..2 {
    moved = stopped(start, 0, motion, total(0, area)) catch OutOfReach(missed) {
      area = missed.nearest
      continue
    }

    return expect_no_retracing(moved)
  }
}
