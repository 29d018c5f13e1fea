// The Lots page: the schedule of lots, and the dividing line that's selected.
part of view

const lot_columns = [
  ui.TableColumn { title: "Lot", width: :fixed(3), align: :right },
  ui.TableColumn { title: "Sq ft", align: :right },
  ui.TableColumn { title: "Usable", align: :right },
  ui.TableColumn { title: "Frontage", align: :right },
]

fn lots_page(edit state: App) {
  plat = state.plat
  if ui.is_pressed(:char('n')) { state.attempt(app => app.add_line()) }
  if ui.is_pressed(:char('x')) { state.attempt(app => app.remove_line()) }
  if ui.is_pressed(:char('l')) { state.select_line(state.selected_line + 1) }
  if ui.is_pressed(:char('b')) { state.attempt(app => app.ask_bearing()) }
  if ui.is_pressed(:char('p')) { state.next_motion() }
  if ui.is_pressed(:char('+')) or ui.is_pressed(:char('=')) { state.change_step(1) }
  if ui.is_pressed(:char('-')) { state.change_step(-1) }
  layout = plat.layout() catch refused {
    return ui.panel("No lots", height: :fill, () => ui.text(refused.message, style: bad))
  }

  ui.panel("Lots", height: :fill, () => lot_table(edit state, layout))
  if layout.division.cuts.get(state.selected_line) is some(cut) {
    ui.panel("Line {letter(state.selected_line)}", () => line_summary(state, cut))
  }

  // The table would take these keys for itself.
  if state.form is none {
    ui.intercept_keys(event => handle_lot_key(edit state, event, layout.division.lots.size))
  }
}

fn handle_lot_key(edit state: App, event: tui.Event, lot_count: Size) -> Bool {
  match event {
    :key(:tab, :plain) => state.select_lot(state.selected_lot + 1)
    :key(:tab, :shift) => state.select_lot(state.selected_lot + lot_count - 1)
    :key(:left, _) => state.attempt(app => app.nudge_line(vec2(-1.0, 0.0)))
    :key(:right, _) => state.attempt(app => app.nudge_line(vec2(1.0, 0.0)))
    :key(:up, _) => state.attempt(app => app.nudge_line(vec2(0.0, 1.0)))
    :key(:down, _) => state.attempt(app => app.nudge_line(vec2(0.0, -1.0)))
    else => return false
  }

  true
}

fn lot_table(edit state: App, layout: Layout) {
  rows = layout.schedule.rows
  selected = ui.table_list("lots", lot_columns, rows.size, state.selected_lot, (row, column) => {
    ui.label(cell_text(row, rows[row], column).with_commas(), align: :right)
  })

  if selected != state.selected_lot { state.select_lot(selected) }
  ui.label("Together {layout.schedule.parent_area.with_commas()} sq ft, as is the parent")
}

fn cell_text(lot: Size, row: Row, column: Size) -> Text {
  match column {
    0 => "{lot + 1}"
    1 => "{row.area}"
    2 => "{row.usable}"
    else => "{row.frontage()}"
  }
}

fn line_summary(state: App, cut: Cut) {
  ui.label("{Bearing.nearest(cut.line.radians)}  {cut.chord.length().to_fixed(2).with_commas()} ft")
  if state.motion is :slide {
    ui.label("Arrows slide it {state.step.slide_title}")
  } else {
    ui.label("Arrows pivot it {state.step.pivot_title} about ◆")
  }
}
