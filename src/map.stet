// The map of the parcel, with north at the top.
import extra/tui { Color, Frame, Style }
import ./app { App }
import ./division { letter }
import ./geometry { Point, Ring, Segment, origin }
import ./minimums { Minimums }
import ./outline
import ./plat { Layout }
import ./sketch { Sketch }

const boundary: Color = :numbered(252)
const selection: Color = :numbered(220)
const trouble: Color = :numbered(203)
const faint = Style { color: :numbered(245) }

const water: Color = :numbered(37)
const gravel: Color = :numbered(137)
const divider: Color = :numbered(117)

pub fn draw(edit frame: Frame, state: App) {
  path = course_path(state)
  places = path.corners
  var sheet = Sketch.new(frame.columns, frame.rows, path)
  draw_features(edit sheet, state)
  draw_courses(edit sheet, path, if state.page is :parcel { state.selected_course } else { none })
  if state.plat.value is :flawed(:open(_)) { draw_gap(edit sheet, places) }
  if state.page is :lots and state.plat.value is :laid_out(layout) {
    if layout.division.cuts.get(state.selected_line) is some(cut)
        and state.motion.pivot(cut) is some(pivot) {
      sheet.label(pivot, "◆", Style { color: selection })
    }

    draw_lots(edit sheet, layout, state.selected_lot, state.plan.minimums)
    draw_lines(edit sheet, layout, state.selected_line)
  } else {
    number_corners(edit sheet, Ring { ..path, corners: places[..state.plan.courses.size] })
  }

  sheet.paint(edit frame)
  if places.size > 1 {
    frame.put(0, frame.rows - 1, scale_note(sheet), Style { ..faint, background: sketch.paper })
  }
}

// A side for each course, and then one across the gap, which has no length if the outline closes.
fn course_path(state: App) -> Ring {
  parcel = state.plat.parcel() catch _ { return outline.as_written(origin, state.plan.courses) }
  Ring { ..parcel.ring, corners: parcel.ring.corners + [origin] }
}

fn draw_courses(edit sheet: Sketch, path: Ring, selected: Size?) {
  courses = geometry.sides(path)
  for course in courses[..courses.size - 1] { sheet.line(course, boundary) }
  if selected is some(index) and index + 1 < courses.size { sheet.line(courses[index], selection) }
}

// Each is placed by itself, so that one with a mistake doesn't hide the others.
fn draw_features(edit sheet: Sketch, state: App) {
  parcel = state.plat.parcel() catch _ { return }
  for index, entered in state.plan.features {
    placed = entered.place(parcel) catch _ { continue }
    is_selected = state.page is :features and index == state.selected_feature
    match placed.site {
      :wetland(wetland) => draw_ground(edit sheet, wetland.ring, '~', water, is_selected)
      :crossing_road(laid) => draw_ground(edit sheet, laid.ground(), '░', gravel, is_selected)
      :boundary_road(edge) => for stroke in edge.flat_map(segment => sheet.strokes(segment)) {
        draw_boundary_road(edit sheet, stroke, if is_selected { selection } else { gravel })
      }
    }
  }
}

fn draw_ground(edit sheet: Sketch, ground: Ring, pattern: Char, color: Color, is_selected: Bool) {
  sheet.hatch(ground, pattern, color)
  for side in geometry.sides(ground) {
    sheet.line(side, if is_selected { selection } else { color })
  }
}

// Its width isn't known, so it's a band just outside the parcel.
fn draw_boundary_road(edit sheet: Sketch, edge: Segment, color: Color) {
  for dots in [3.0, 3.7, 4.4] {
    shift = edge.left().scale(-sheet.feet(dots))
    sheet.line(Segment { start: edge.start + shift, end: edge.end + shift }, color)
  }
}

fn draw_lots(edit sheet: Sketch, layout: Layout, selected: Size, required: Minimums?) {
  for index, lot in layout.division.lots {
    is_met = required.map(least => least.are_met_by(layout.schedule.rows[index]))
    sheet.fill(lot.ring, lot_color(is_met, index == selected))
    style = Style { color: boundary, bold: true, reverse: index == selected }
    sheet.label(
      geometry.inner_point(lot.ring),
      "{index + 1}{if is_met == false { "✗" } else { "" }}",
      style,
    )
  }
}

table lot_color(is_met: Bool?, is_selected: Bool) -> Color {
  none        | false => :numbered(235)
  none        | true  => :numbered(238)
  some(true)  | false => :rgb(18, 48, 26)
  some(true)  | true  => :rgb(28, 82, 42)
  some(false) | false => :rgb(62, 22, 22)
  some(false) | true  => :rgb(104, 32, 32)
}

fn draw_lines(edit sheet: Sketch, layout: Layout, selected: Size) {
  for index, cut in layout.division.cuts {
    color = if index == selected { selection } else { divider }
    sheet.line(cut.chord, color)
    sheet.label(cut.chord.at(0.75), letter(index), Style { color, bold: index == selected })
  }
}

// The gap may be too small to see, so it's labeled too.
fn draw_gap(edit sheet: Sketch, places: [Point]) {
  gap = Segment { start: places[places.size - 1], end: places[0] }
  sheet.line(gap, trouble, is_dashed: true)
  sheet.label(gap.at(0.5) + gap.left().scale(sheet.feet(5)), "gap", Style {
    color: trouble,
    bold: true,
  })
}

// Each number goes just outside its corner.
fn number_corners(edit sheet: Sketch, ring: Ring) {
  winding = geometry.winding(ring)
  for index, corner in ring.corners {
    before = geometry.side(ring, (index + ring.corners.size - 1) % ring.corners.size)
    leftward = before.part(0.99, 1).left() + geometry.side(ring, index).part(0, 0.01).left()
    outward = leftward.scale(-winding.sign)
    sheet.label(corner + outward.scale(sheet.feet(3.5)), "{index + 1}", faint)
  }
}

fn scale_note(sheet: Sketch) -> Text {
  feet = sheet.feet(18)
  "↑N ├────────┤ {feet.to_fixed(if feet < 10 { 1 } else { 0 }).with_commas()} ft"
}
