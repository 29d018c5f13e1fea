// The Lots page: the schedule of lots, and the dividing line that's selected.
part of view

const lot_columns = [
  ui.TableColumn { title: "Lot", width: :fixed(3), align: :right },
  ui.TableColumn { title: "Sq ft", align: :right },
  ui.TableColumn { title: "Usable", align: :right },
  ui.TableColumn { title: "Frontage", align: :right },
  ui.TableColumn { title: "", width: :fixed(1) },
]

fn lots_page(edit state: App) {
  if ui.is_pressed(:char('n')) { state.attempt(app => app.add_line()) }
  if ui.is_pressed(:char('x')) { state.attempt(app => app.remove_line()) }
  if ui.is_pressed(:char('l')) { state.select_line(state.selected_line + 1) }
  if ui.is_pressed(:char('b')) { state.attempt(app => app.ask_bearing()) }
  if ui.is_pressed(:char('t')) { state.attempt(app => app.ask_target()) }
  if ui.is_pressed(:char('m')) { state.ask_minimums() }
  if ui.is_pressed(:char('p')) { state.next_motion() }
  if ui.is_pressed(:char('+')) or ui.is_pressed(:char('=')) { state.change_step(1) }
  if ui.is_pressed(:char('-')) { state.change_step(-1) }

  plat = copy state.plat
  layout = plat.layout() catch refused {
    return ui.panel("No lots", height: :fill, () => ui.text(refused.message, style: bad))
  }

  ui.panel("Lots", height: :fill, () => lot_table(edit state, layout))
  row = layout.schedule.rows[state.selected_lot]
  ui.panel(
    "Lot {state.selected_lot + 1}: {area.in_acres(row.area)}",
    () => lot_summary(row, state.plan.minimums),
  )
  if layout.division.cuts.get(state.selected_line) is some(cut) {
    ui.panel("Line {letter(state.selected_line)}", () => line_summary(state, cut))
  }

  // The table would take these keys for itself.
  if state.form is none {
    ui.intercept_keys(event => handle_lot_key(edit state, event, layout.division.lots.size))
  }
}

fn handle_lot_key(edit state: App, event: tui.Event, lot_count: Size) -> Bool {
  match event {
    :key(:tab, :plain) => state.select_lot(state.selected_lot + 1)
    :key(:tab, :shift) => state.select_lot(state.selected_lot + lot_count - 1)
    :key(:left, _) => state.attempt(app => app.nudge_line(vec2(-1.0, 0.0)))
    :key(:right, _) => state.attempt(app => app.nudge_line(vec2(1.0, 0.0)))
    :key(:up, _) => state.attempt(app => app.nudge_line(vec2(0.0, 1.0)))
    :key(:down, _) => state.attempt(app => app.nudge_line(vec2(0.0, -1.0)))
    else => return false
  }

  true
}

fn lot_table(edit state: App, layout: Layout) {
  (rows, required) = (layout.schedule.rows, state.plan.minimums)
  selected = ui.table_list("lots", lot_columns, rows.size, state.selected_lot, (row, column) => {
    (text, is_short) = lot_cell(row, rows[row], column, required)
    ui.label(text, style: if is_short { bad } else { Style {} }, align: :right)
  })

  if selected != state.selected_lot { state.select_lot(selected) }
  ui.label("Total {layout.schedule.parent_area.with_commas()} sq ft, as the parent")
  if required is some(least) {
    ui.label("Needs {least.usable.with_commas()} usable, {least.frontage} frontage", style: muted)
  }
}

// A cell's text, and whether it shows something that's short of a minimum.
fn lot_cell(lot: Size, row: Row, column: Size, required: Minimums?) -> (Text, Bool) {
  claim if column == 1 { result.0 == row.area.with_commas() }
  claim if column == 2 {
    result.0 == row.usable.with_commas()
      and result.1 == (required is some(least) and row.usable < least.usable)
  }

  claim if column == 3 {
    result.0 == row.frontage().text().with_commas()
      and result.1 == (required is some(least) and row.frontage() < least.frontage)
  }

  claim if column == 4 {
    (result.0 == "✓") == (required is some(least) and least.are_met_by(row))
      and (result.0 == "✗") == (required is some(least) and not least.are_met_by(row))
  }

  lacks = required.map(least => least.shortfall(row))
  match column {
    0 => ("{lot + 1}", false)
    1 => (row.area.with_commas(), false)
    2 => (row.usable.with_commas(), lacks is some(short) and short.usable > 0)
    3 => (row.frontage().text().with_commas(), lacks is some(short) and short.frontage > 0)
    else => {
      least = required else return ("", false)
      if least.are_met_by(row) { ("✓", false) } else { ("✗", true) }
    }
  }
}

fn lot_summary(row: Row, required: Minimums?) {
  least = required else return ui.text("Press m to supply the minimums.", style: muted)
  ui.text("It {least.verdict(row)}.", style: if least.are_met_by(row) { good } else { bad })
}

fn line_summary(state: App, cut: Cut) {
  ui.label("{Bearing.nearest(cut.line.radians)}  {cut.chord.length().to_fixed(2).with_commas()} ft")
  if state.motion is :slide {
    ui.label("Arrows slide it {state.step.slide_title}")
  } else {
    ui.label("Arrows pivot it {state.step.pivot_title} about ◆")
  }
}
