import ./feature { Feature, Traverse }
import ./line { Line }
import ./plans { laid_out, plan_of }
import ./samples { box_300_by_400, courses, horseshoe, line_at, lopsided }
import ./skylines { Skyline }

const convex = "N 10 E 400; S 75 30 E 600; S 5 W 250; S 70 W 300; N 72 42 05 W 363.07"

pub fn stopped(start: Layout, line: Size, motion: Motion, target: Target) -> Layout {
  start.redivided(stop_at(start, line, motion, target))
}

pub fn total(lot: Size, area: Size) -> Target { Target { lot, area, is_usable: false } }

pub fn areas(layout: Layout) -> List<Size> { layout.schedule.rows.map(row => row.area) }

test "a line slides to where arithmetic puts it" {
  moved =
    stopped(laid_out(plan_of(box_300_by_400, [line_at(200, 150, 0)])), 0, :slide, total(0, 43_560))
  expect areas(moved) == [43_560, 76_440]
    and moved.division.cuts[0].chord.start.x.is_near(145.2, 0.000_01)
}

type Share = Int where 2 <= it <= 230_950

test "any area of a convex parcel is reached" (area: Share, motion: Motion, is_second: Bool) {
  lot = if is_second { 1 } else { 0 }
  start = laid_out(plan_of(convex, [line_at(300, 100, 20)]))
  moved = stopped(start, 0, motion, total(lot, area))

  // Only the lines are kept, so it's what they give that matters.
  expect areas(laid_out(plan_of(convex, moved.division.lines())))[lot] == area
}

test "a lot keeps its target while the rest is divided" (second: u16) {
  start = laid_out(plan_of(lopsided, [line_at(200, 100, 10), line_at(400, 100, 33)]))
  first = stopped(start, 0, :slide, total(0, 43_560))
  both = stopped(first, 1, :slide, total(2, second + 2))
  expect areas(both)[0] == 43_560
}

test "a usable area is reached across a wetland that has none" {
  marsh = Traverse {
    corner: 0,
    tie: courses("E 100"),
    courses: courses("N 300; E 200; S 300; W 200"),
  }

  start = laid_out(
    plan_of(
      box_300_by_400,
      [line_at(50, 150, 0)],
      [Feature { name: "Marsh", shape: :wetland(marsh) }],
    )
  )
  moved = stopped(start, 0, :slide, Target { lot: 0, area: 45_000, is_usable: true })
  expect areas(moved)[0] == 105_000
}

test "a target that's too large is refused, with the most that there is" {
  start = laid_out(plan_of(box_300_by_400, [line_at(100, 150, 0), line_at(300, 150, 0)]))
  expect stop_at(start, 0, :slide, total(0, 95_000)) fails OutOfReach { nearest: 89_998 }
}

test "a target that the area jumps over is refused" {
  start = laid_out(plan_of(horseshoe, [line_at(50, 200, 90)]))
  expect stop_at(start, 0, :slide, total(0, 30_000)) fails OutOfReach { nearest: 20_000 }
  expect areas(stopped(start, 0, :slide, total(0, 55_000))) == [55_000, 15_000]
}

test "a target near the end of an arm is met in that arm" {
  start = laid_out(plan_of(samples.uneven_horseshoe, [line_at(50, 150, 90)]))
  middle = stopped(start, 0, :slide, total(0, 200)).division.cuts[0].line.through
  expect middle.x.is_near(50, 0.001) and middle.y.is_near(298, 0.001)
}

// The line comes to lie along the course that it pivots on, and a triangle is left beyond corner 6.
test "a pivot can't shrink a lot past an inward corner" {
  start = laid_out(plan_of(lopsided, [line_at(300, 100, 20)]))
  expect stop_at(start, 0, :pivot_on_start, total(0, 2)) fails OutOfReach { nearest: 563 }
}

test "a pivot on an inward corner can swing more than half a turn" {
  start = laid_out(plan_of(horseshoe, [line_at(50, 150, 315)]))
  expect areas(stopped(start, 0, :pivot_on_start, total(0, 25_000))) == [25_000, 45_000]
}

type Degrees = Int where 0 <= it < 360

test "any area that the arrows can pivot to is reached, from any corner" (
  corner: u8,
  first: Degrees,
  is_leftward: Bool,
) {
  set_time_limit(120s)
  parcel = each(samples.uneven_horseshoe, samples.spiral)
  corners = samples.outline_of(parcel).ring.corners
  radians = F64(first).to_radians()
  line = Line { through: corners[corner % corners.size] + geometry.heading(radians), radians }
  var swung = samples.divided(parcel, [line]) catch _ { return }
  start = laid_out(plan_of(parcel, [line]))

  // It swings as far as it can, a degree at a time.
  step = (if is_leftward { pi } else { -pi }) / 180
  loop {
    swung = Motion.pivot_on_start.move(swung, 0, step) catch _ { break }
  }

  area = areas(start.redivided(swung.lines()))[0]
  expect areas(stopped(start, 0, :pivot_on_start, total(0, area)))[0] == area
}

test "the largest parcel is still divided to the square foot" {
  start = laid_out(plan_of("N 10 E 350000; S 80 E 350000; S 10 W 350000; N 80 W 350000", [
    line_at(200_000, 100_000, 17),
  ]))
  moved = stopped(start, 0, each(Motion.all), total(0, 41_234_567_891))
  expect areas(moved) == [41_234_567_891, 122_500_000_000 - 41_234_567_891]
}

// The search ends on the last position before the area jumps to 35,000.
test "a target at the brink of a jump is still met when the lots are made again from the lines" {
  moved = stopped(laid_out(plan_of(horseshoe, [line_at(60, 200, 45)])), 0, :slide, total(0, 50_001))
  expect areas(laid_out(plan_of(horseshoe, moved.division.lines()))) == [50_001, 19_999]
}

// That's at the very end of the line's travel, where one more digit would leave it no lot to cross.
test "the nearest area that a refusal names can be asked for, and is kept" {
  parcel = each(box_300_by_400, horseshoe, lopsided)
  (motion, lot) = (each(Motion.all), each(0, 1))
  start = laid_out(plan_of(parcel, [line_at(60, 200, each(0.0, 20.0, 90.0, 110.0))]))
  _ = stop_at(start, 0, motion, total(lot, 0)) catch missed {
    var moved = stopped(start, 0, motion, total(lot, missed.nearest))
    for _ in 0..3 {
      moved = laid_out(plan_of(parcel, moved.division.lines()))
      expect areas(moved)[lot] == missed.nearest
    }

    return
  }

  panic("a lot was given no area")
}

type BowShare = Int where 2 <= it <= 280_873

test "any area of the bow is reached, from a line with one end or both on its curve" (
  area: BowShare,
  motion: Motion,
) {
  start = laid_out(plan_of(samples.bow, [each(line_at(300, 100, 0), line_at(300, 480, 90))]))

  // Two square feet along the south side would be a sliver.
  if area == 280_873 and motion is :slide and start.division.cuts[0].line.radians > 0 {
    expect stop_at(start, 0, motion, total(0, area)) fails OutOfReach { nearest: 280_872 }
    return
  }

  moved = stopped(start, 0, motion, total(0, area))
  expect areas(laid_out(plan_of(samples.bow, moved.division.lines()))) == [area, 280_875 - area]
}

test "the largest curves are still divided to the square foot" {
  curve = each("radius 1000000", "radius 160000 arc 920000")
  start = laid_out(plan_of("N 150000; curve right {curve} chord E 84302.73; S 150000; W 84302.73", [
    line_at(40_000, 100_000, 7),
  ]))

  // The long curve's ends are inward corners, where the area jumps, so this is between them.
  area = start.schedule.parent_area / 2 + 1_234_567
  moved = stopped(start, 0, each(Motion.all), total(0, area))
  expect areas(moved) == [area, start.schedule.parent_area - area]
}

test "a target of whole squares gives each lot the frontage of its own squares" (
  skyline: Skyline,
  motion: Motion,
  is_second: Bool,
) {
  set_time_limit(120s)
  level = laid_out(skyline.plan(skyline.line()))
  (cut, lot) = (level.division.cuts[0], if is_second { 1 } else { 0 })
  for amount in [0.1, -0.1] {
    away = motion.move(level.division, 0, amount) catch _ { continue }

    // Once it's past a notch, it may come back in another arm.
    if away.cuts[0].chord.length() > cut.chord.length() * 1.1 { continue }
    back = stopped(level.redivided(away.lines()), 0, motion, total(lot, areas(level)[lot]))
    expect back.schedule.rows == level.schedule.rows
    expect back.division.lots[lot].sides == level.division.lots[lot].sides
  }
}
