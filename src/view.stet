// What the screen shows, and what each key does.
part features_page, lots_page, parcel_page

import vectors { vec2 }
import extra/term_ui as ui
import extra/tui { Run, Style }
import ./app { App, Page }
import ./area
import ./course { Bearing, Course }
import ./description
import ./division { Cut, letter }
import ./feature { Feature, Shape }
import ./form { Field }
import ./map
import ./minimums { Minimums }
import ./outline { Closure }
import ./overlap
import ./plat { Layout }
import ./refusal { Refusal }
import ./schedule { Row }

const muted = Style { dim: true }
const good = Style { color: :green }
const bad = Style { color: :red, bold: true }

table page_title(page: Page) -> Str {
  :parcel       => "Parcel"
  :features     => "Roads and wetlands"
  :lots         => "Lots"
  :descriptions => "Descriptions"
}

// Each entry is a key, a space and what it does.
table page_keys(page: Page) -> Str {
  :parcel       => "a add, i insert, e edit, x remove, t tolerance"
  :features     => "r boundary road, c crossing road, w wetland, e edit, x remove"
  :lots         => "n new line, ←↑↓→ move, p slide or pivot, +/- step, t target area, b bearing, m minimums, Tab next lot, l next line, x remove"
  :descriptions => "↑↓ scroll, w write to a file"
}

// This runs again after every key, so change the state only inside a handler, such as
// `if ui.is_pressed(…)`. `write` saves the descriptions, and returns the name of their file.
pub fn show(edit state: App, write: fn(Str) -> Text fails Refusal) {
  ui.intercept_keys(_ => {
    state.warning.clear()
    state.news.clear()
    false
  })

  page_tabs(edit state)
  match state.page {
    :parcel => beside_map(edit state, (edit same) => parcel_page(edit same))
    :features => beside_map(edit state, (edit same) => features_page(edit same))
    :lots => beside_map(edit state, (edit same) => lots_page(edit same))
    :descriptions => descriptions_page(edit state, write)
  }

  if state.save_problem is some(problem) { ui.text("Not saved: {problem}", style: bad) }
  if not state.warning.is_empty() {
    // It may quote a name of any length.
    ui.column(height: :at_most(2), () => ui.text(state.warning, style: bad))
  }

  if not state.news.is_empty() { ui.text(state.news, style: good) }
  key_help("{page_keys(state.page)}, u undo, U redo, q quit")
  if ui.is_pressed(:char('u')) { state.attempt(app => app.undo()) }
  if ui.is_pressed(:char('U')) { state.attempt(app => app.redo()) }
  if ui.is_pressed(:char('q')) { ui.quit() }
  form_dialog(edit state)
}

fn beside_map(edit state: App, sidebar: fn(edit App)) {
  ui.row(height: :fill, () => {
    ui.canvas((edit frame) => map.draw(edit frame, state))
    ui.column(width: :fixed(sidebar_width(state)), () => sidebar(edit state))
  })
}

fn descriptions_page(edit state: App, write: fn(Str) -> Text fails Refusal) {
  if ui.is_pressed(:char('w')) {
    state.attempt(app => {
      text = description.lines(app.plan.value, app.plat.layout()).join("\n") + "\n"
      app.news = "The descriptions are in {write(text)}."
    })
  }

  ui.panel("Descriptions", height: :fill, () => {
    layout = state.plat.layout() catch refused { return ui.text(refused.message, style: bad) }
    lines = description.lines(state.plan.value, layout)
    ui.scroll_list("descriptions", lines.size, index => ui.text(lines[index]))
  })
}

// It's wider for a parcel whose areas have many digits.
fn sidebar_width(state: App) -> Size {
  digits = schedule.parent_area(state.plat.parcel()).with_commas().size catch _ { 0 }
  12 + 3 * max(digits, 10)
}

fn page_tabs(edit state: App) {
  var runs = List<Run>()
  for index, page in Page.all {
    if ui.is_pressed(:char(Char(u8(index) + '1'))) { state.page = page }
    runs.push(Run {
      text: " {index + 1} {page_title(page)} ",
      style: Style { reverse: page == state.page },
    })
  }

  ui.styled_text(runs, wraps: false)
}

// No-break spaces keep each entry on one row.
fn key_help(entries: Str) {
  var runs = List<Run>()
  for entry in entries.split_text(", ") {
    (key, some(action)) = entry.cut(' ') else panic("a key's help has no action")
    runs.push(Run { text: key, style: Style { bold: true } })
    runs.push(Run { text: " {action}".replace(" ", "\u{a0}") + "  ", style: muted })
  }

  ui.styled_text(runs)
}

// Enter moves on to the next field, and submits the form from the last.
fn form_dialog(edit state: App) {
  edit form = state.form else return
  var is_submitted = false, is_canceled = false
  (title, field_count) = (form.title, form.fields.size)
  ui.dialog(title, title, width: :fixed(72), () => {
    for index in 0..field_count {
      if not field_row(index, edit form.fields[index]) { continue }
      if index + 1 < field_count { ui.focus("field {index + 1}") } else { is_submitted = true }
    }

    ui.text(form.hint, style: muted)
    if not form.error.is_empty() { ui.text(form.error, style: bad) }
    ui.label("Enter goes on, and Esc cancels.", style: muted)
    if ui.is_pressed(:escape) { is_canceled = true }
  })

  if is_submitted { state.submit() }
  if is_canceled { state.form = none }
}

// Returns true when Enter is pressed in the field.
fn field_row(index: Size, edit field: Field) -> Bool {
  var is_entered = false
  ui.row(() => {
    ui.label(field.label, width: :fixed(13))

    // With more than one row, a pasted description keeps its line breaks.
    is_entered = ui.text_input("field {index}", edit field.value, field.example, max_rows: 6)
  })

  is_entered
}
