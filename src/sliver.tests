import ./division { Division, Misfit }
import ./samples { box_300_by_400, divided, horseshoe, line_at, saddle, tee }

fn length(result: Division) -> Text { result.cuts[0].chord.length().to_fixed(1) }

test "a line that was saved a hair below two sides stops at their corners" {
  result = divided(tee, [line_at(990, 660 - each(0.000_001, 0.000_001_1, 0.005), 90)])
  expect length(result) == "660.0" and result.lots[0].sides.size == 4
}

test "a strip that can be written down is land" {
  expect length(divided(tee, [line_at(990, each(659.994, 659.99), 90)])) == "1980.0"
}

test "a line stops at a corner or a curve that it all but touches" {
  expect length(divided(horseshoe, [line_at(130.001, 30, 45)])) == "141.4"
  expect length(divided(saddle, [line_at(100, 299.997, 90)])) == "300.0"
}

test "a line may end just beyond an inward corner, at a slant" {
  end = divided(tee, [line_at(759.994, 560, 315)]).cuts[0].chord.end
  expect end.x.is_near(659.994, slack)
}

test "a whole lot can't be a sliver, though it has a square foot" {
  expect divided(box_300_by_400, [line_at(200, 0.004, 90)]) fails Misfit { line: 0 }
  expect length(divided(box_300_by_400, [line_at(200, 0.006, 90)])) == "400.0"
}

test "a long wedge is a sliver if both its sides would be given one bearing" {
  ell = "N 100; E 5000; N 100; E 5000; S 200; W 10000"
  (seconds, feet) = each((0.4, "5000.0"), (0.6, "9000.0"))
  drop = 6000 * (seconds / 3600).to_radians()
  expect length(divided(ell, [line_at(7000, 100 - drop, 90 + seconds / 3600)])) == feet
}
