// The Descriptions page, and what spans the pages. Each of the others has its own file of tests.
import ./desks {
  Desk, clear_field, desk_after, down, enter_300_by_400, enter_bog, enter_south_road, escape,
  features, left, lots, right, up,
}
import ./geometry
import ./plan { Plan }
import ./samples

test "the descriptions can be read to their end, but only for an outline that closes" {
  var desk = desk_after("{enter_300_by_400}{lots}n4")
  expect desk.press("").contains("LOT 1")
  expect desk.press("\x1b[F").contains("200.00 feet to the point of beginning")
  open = desk.press("1e{clear_field}W 399\r4")
  expect open.contains("doesn't close") and not open.contains("thence")
}

test "u undoes a change or a run of steps, and U redoes it until there's a new change" {
  var desk = desk_after("{enter_300_by_400}{lots}n{right}{right}xu")
  expect desk.areas() == [66_000, 54_000]
  _ = desk.press("u")
  expect desk.areas() == [60_000, 60_000]
  _ = desk.press("U{left}u")
  expect desk.areas() == [66_000, 54_000]
  expect desk.press("xU").contains("nothing to redo")
  expect desk.press("uuuuu").contains("nothing to undo") and desk.distances().is_empty()
}

test "a form that changes nothing leaves nothing to undo" {
  expect desk_after("{enter_300_by_400}t\ru").distances().is_empty()
}

test "any size of screen can be drawn" (columns: u8, rows: u8) {
  set_time_limit(120s)
  var desk = desk_after("aN 300; E 600; S 300; W 600\r")
  desk.session.resize((columns, rows))
  _ = desk.press("")
}

test "a warning with a very long name in it leaves room for the page" {
  var desk =
    desk_after("{enter_300_by_400}{features}r\x1b[200~{"Long ".repeat(500)}\x1b[201~\r4\r\r\r\r")
  screen = desk.press("1x")
  expect screen.contains("Long Long")
    and screen.contains("120,000 sq ft")
    and screen.contains("quit")
}

test "any roads, wetlands and lines can be shown on a parcel" (extras: Plan, page: Page) {
  entered = Plan { ..extras, courses: samples.courses(samples.horseshoe) }
  var desk = Desk.new(entered)
  desk.state.page = page
  expect desk.press("n").contains("quit")
}

const wandering_keys: List<Text> = [
  up,
  down,
  left,
  right,
  "\t",
  "n",
  "n",
  "l",
  "p",
  "+",
  "-",
  "x",
  "u",
  "U",
  "i",
  "e",
  "1",
  "2",
  "3",
  "3",
  "4",
  "t20000\r",
  "t9000 usable\r",
  "bN 45 E\r",
  "m9000\r50\r",
  "aN 50; E 10; S 50; W 10\r",
]

test "whatever keys are pressed, the lots add up and undo leads back" (choices: List<u8>) {
  set_time_limit(120s)
  var desk = desk_after("a{samples.horseshoe}\r{features}{enter_south_road}{enter_bog}{lots}")
  for choice in choices.first_items(40) {
    _ = desk.press(wandering_keys[choice % wandering_keys.size])
    if desk.state.form is not none { _ = desk.press(escape) }
    :laid_out(layout) = desk.state.plat.value else continue
    expect desk.areas().sum() == schedule.parent_area(layout.parcel)
    expect layout.division.cuts.is_empty()
      or layout.division.lots[desk.state.selected_lot].is_beside(desk.state.selected_line)
  }

  _ = desk.press("u".repeat(43))
  expect desk.state.plan.value == Plan {}
}

// A tangent curve, whose arc is this many 65,536ths of its circle.
data Bend { turn: course.Turn, radius: course.Distance, share: u16 }

test "curves of any size, however far they're adjusted, can be divided, drawn and described" (
  bends: [Bend; 3],
  choices: [u8; 6],
) {
  set_time_limit(120s)
  var desk = desk_after("t{clear_field}1\raN 10 E 100\r")
  for bend in bends {
    arc = F64(bend.radius) * (F64(bend.share) * 360 / 65_536).to_radians()
    _ = desk.press(
      "a\x1b[200~curve {bend.turn.name} radius {bend.radius} arc {arc.to_fixed(2)}\x1b[201~\r"
    )
    if desk.state.form is not none { _ = desk.press(escape) }
  }

  if desk.state.plat.value is :flawed(_) { return }
  _ = desk.press("{features}rRing Road\r1\r{desk.state.plan.courses.size}\r\r\r{lots}n")
  for choice in choices {
    _ = desk.press(["n", "\tn", "p", left, right, up, down][choice % 7])
  }

  perimeter = geometry.sides(desk.state.plat.parcel().ring).sum(side => side.length())
  expect F64(desk.frontages().sum()).is_near(perimeter, 0.0051 * F64(desk.areas().size))
  expect desk.press("4").contains("PARENT PARCEL")
}
