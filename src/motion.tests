import ./samples {
  RoughLine, box_300_by_400, divided, horseshoe, line_at, roughly_divided, uneven_horseshoe,
}

fn areas(result: Division) -> List<Text> { result.lots.map(lot => lot.area().to_fixed(0)) }

fn halves() -> Division { divided(box_300_by_400, [line_at(200, 150, 0)]) }

test "a line that ends on a sliding line follows it, even past its own middle" {
  start = divided(box_300_by_400, [line_at(100, 150, 0), line_at(250, 200, 90)])
  expect areas(Motion.slide.move(start, 0, -250)) == ["105000", "5000", "10000"]
}

test "a line can't slide out of its lot, or past another line" {
  start = divided(box_300_by_400, [line_at(100, 150, 0), line_at(200, 150, 0)])
  expect Motion.slide.move(start, 0, 100) fails Misfit { line: 0 }
  expect Motion.slide.move(start, 0, -150) fails Misfit { line: 1 }
  expect Motion.slide.move(start, 1, 150) fails Misfit { line: 1 }
}

test "a line doesn't push another across a notch" {
  start = divided(horseshoe, [line_at(50, 150, 90), line_at(50, 120, 90)])
  expect Motion.slide.move(start, 0, -40) fails Misfit { line: 1 }
}

test "a line doesn't slide off the end of one arm and onto another" {
  start = divided(uneven_horseshoe, [line_at(50, 295, 90)])
  expect Motion.slide.move(start, 0, 10) fails Misfit { line: 0 }
}

test "a pivot keeps one end where it is, and swings the other to the left" {
  motion = each(Motion.pivot_on_start, Motion.pivot_on_end)
  moved = motion.move(halves(), 0, pi / 4)
  expect areas(moved) == ["20000", "100000"]
  expect motion.move(halves(), 0, 1.6) fails Misfit { line: 0 }
}

test "a pivot doesn't swing over a notch that's narrower than its step" {
  tip = samples.outline_of(samples.cleft).ring.corners[3]
  start = divided(samples.cleft, [Line { through: tip + heading(0.1), radians: 0.1 }])
  expect Motion.pivot_on_start.move(start, 0, 0.2) fails Misfit { line: 0 }
}

test "a line can be moved from one corner to the next" {
  start = divided(horseshoe, [line_at(50, 50, 0)])
  first =
    Motion.slide.move_to_corner(start, 0, false, start.lots[1].ring.corners) else panic("no corner")
  expect areas(first) == ["30000", "40000"]
  expect Motion.slide.move_to_corner(halves(), 0, true, halves().lots[0].ring.corners) is none

  swung = Motion.pivot_on_end.move_to_corner(halves(), 0, true, halves().lots[0].ring.corners)
    else panic("no corner")
  expect areas(swung) == ["30000", "90000"] and swung.lots[0].ring.corners.size == 3
}

test "a line turns to a bearing, whichever way along it that's given" {
  bearing = course.read_bearing(each("N 45 E", "S 45 W"))
  expect areas(Motion.slide.turn_to(halves(), 0, bearing)) == ["60000", "60000"]
  expect areas(Motion.pivot_on_start.turn_to(halves(), 0, bearing)) == ["100000", "20000"]

  steep = Motion.pivot_on_start.move(halves(), 0, 1.2)
  expect areas(Motion.pivot_on_start.turn_to(steep, 0, bearing)) == ["100000", "20000"]
}

// Only the lines are kept in the plan, so they have to give the same lots again.
test "the lines after any move give the same lots" (
  lines: List<RoughLine>,
  motion: Motion,
  line: u8,
  amount: i8,
) {
  start = roughly_divided(horseshoe, lines)
  if start.cuts.is_empty() { return }
  distance = if motion is :slide { F64(amount) * 2.5 } else { F64(amount).to_radians() }
  moved = motion.move(start, line % start.cuts.size, distance) catch _ { return }
  expect divided(horseshoe, moved.lines()) == moved
}

test "a move can be taken back, however the parcel winds" (
  lines: List<RoughLine>,
  motion: Motion,
  amount: i8,
) {
  start = roughly_divided(each(uneven_horseshoe, samples.spiral), lines)
  distance = if motion is :slide { F64(amount) * 2.5 } else { F64(amount).to_radians() }
  for line, cut in start.cuts {
    moved = motion.move(start, line, distance) catch _ { continue }
    for index, lot in moved.with_line(line, cut.line).lots {
      expect lot.area().is_near(start.lots[index].area(), 0.001)
    }
  }
}

test "a slide gives no land to the lot that the line moves toward" (line: RoughLine, amount: i8) {
  start = roughly_divided(each(uneven_horseshoe, samples.spiral), [line])
  if start.cuts.is_empty() { return }
  moved = Motion.slide.move(start, 0, F64(amount) * 2.5) catch _ { return }
  ahead = if amount > 0 { 0 } else { 1 }
  for column in 0..15 {
    for row in 0..25 {
      place = Point { x: F64(column) * 20 + 3.14159, y: F64(row) * 20 + 7.71828 }
      if geometry.contains(moved.lots[ahead].ring, place) {
        expect geometry.contains(start.lots[ahead].ring, place)
      }
    }
  }
}

test "a pivot on any corner gives no land to the lot that the line swings toward" (
  corner: u8,
  first: Bearing,
  degrees: i8,
) {
  parcel = each(samples.cleft, samples.spiral)
  corners = samples.outline_of(parcel).ring.corners
  through = corners[corner % corners.size] + heading(first.radians())
  start = divided(parcel, [Line { through, radians: first.radians() }]) catch _ { return }
  moved = Motion.pivot_on_start.move(start, 0, F64(degrees).to_radians()) catch _ { return }
  ahead = if degrees > 0 { 0 } else { 1 }
  expect moved.lots[ahead].area() < start.lots[ahead].area() + 0.001
}

test "a move along a curve gives land only to the lot behind it, and can be taken back" (
  line: RoughLine,
  motion: Motion,
  amounts: List<i8>,
) {
  parcel = each(samples.clover, samples.keyhole)
  var here = roughly_divided(parcel, [line])
  if here.cuts.is_empty() { return }
  for amount in amounts.first_items(10) {
    distance = if motion is :slide { F64(amount) * 2.5 } else { F64(amount).to_radians() }
    moved = motion.move(here, 0, distance) catch _ { continue }
    ahead = if amount > 0 { 0 } else { 1 }
    expect moved.lots[ahead].area() < here.lots[ahead].area() + 0.001
    expect moved.with_line(0, here.cuts[0].line).lots[0].area().is_near(here.lots[0].area(), 0.001)
    expect divided(parcel, moved.lines()) == moved
    here = moved
  }
}
