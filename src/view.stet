// What the screen shows, and what each key does.
import extra/term_ui as ui
import extra/tui { Style }
import ./app { App }
import ./form { Field }
import ./map

const sidebar_width = 40
const muted = Style { dim: true }
const good = Style { color: :green }
const bad = Style { color: :red, bold: true }

const course_columns = [
  ui.TableColumn { title: "No.", width: :fixed(4), align: :right },
  ui.TableColumn { title: "Bearing", width: :fixed(14) },
  ui.TableColumn { title: "Feet", width: :fixed(12), align: :right },
]

// This runs again after every key or timer, so change the state only inside a handler, such as
// `if ui.is_pressed(…)`.
pub fn show(edit state: App) {
  parcel_page(edit state)
  if ui.is_pressed(:char('q'), help: "quit") { ui.quit() }
  ui.key_help()
  form_dialog(edit state)
}

fn parcel_page(edit state: App) {
  ui.row(height: :fill, () => {
    ui.canvas((edit frame) => map.draw(edit frame, state))
    ui.column(width: :fixed(sidebar_width), () => {
      ui.panel("Courses", height: :fill, () => course_table(edit state))
      ui.panel("Closure", () => closure_summary(state))
    })
  })

  if ui.is_pressed(:char('a'), help: "add") { state.add_courses() }
  if ui.is_pressed(:char('i'), help: "insert") { state.insert_courses() }
  if ui.is_pressed(:char('e'), help: "edit") { state.change_course() }
  if ui.is_pressed(:char('x'), help: "remove") { state.remove_course() }
  if ui.is_pressed(:char('t'), help: "tolerance") { state.ask_tolerance() }
}

fn closure_summary(state: App) {
  ui.label("Tolerance: 1 in {state.plan.tolerance.with_commas()}")
  match state.plat.value {
    :flawed(flaw) => {
      ui.text("The outline {flaw}.", style: if flaw is :too_few_courses { muted } else { bad })
      if flaw is :open(_) { ui.text("Nothing has been corrected.") }
    }
    :closed(parcel) => {
      ui.text("The outline {parcel.closure}.", style: good)
      if parcel.closure.gap > 0 { ui.text("The compass rule has closed the gap.") }
      ui.label("Area: {parcel.area().to_fixed(0).with_commas()} sq ft")
    }
  }
}

fn course_table(edit state: App) {
  courses = state.plan.courses
  if courses.is_empty() {
    return ui.text("Press a to enter the survey's first course.")
  }

  state.selected_course = ui.table_list(
    "courses",
    course_columns,
    courses.size,
    state.selected_course,
    (row, column) => match column {
      0 => ui.label("{row + 1}", align: :right)
      1 => ui.label("{courses[row].bearing}")
      else => ui.label(courses[row].distance.text().with_commas(), align: :right)
    },
  )
}

// Enter moves on to the next field, and submits the form from the last.
fn form_dialog(edit state: App) {
  edit form = state.form else return
  var is_submitted = false, is_canceled = false
  (title, field_count) = (form.title, form.fields.size)
  ui.dialog(title, title, width: :fixed(72), () => {
    for index in 0..field_count {
      if not field_row(index, edit form.fields[index]) { continue }
      if index + 1 < field_count { ui.focus("field {index + 1}") } else { is_submitted = true }
    }

    ui.text(form.hint, style: muted)
    if not form.error.is_empty() { ui.text(form.error, style: bad) }
    ui.label("Enter goes on, and Esc cancels.", style: muted)
    if ui.is_pressed(:escape) { is_canceled = true }
  })

  if is_submitted { state.submit() }
  if is_canceled { state.form = none }
}

// Returns true when Enter is pressed in the field.
fn field_row(index: Size, edit field: Field) -> Bool {
  var is_entered = false
  ui.row(() => {
    ui.label(field.label, width: :fixed(13))

    // With more than one row, a pasted description keeps its line breaks.
    is_entered = ui.text_input("field {index}", edit field.value, field.example, max_rows: 6)
  })

  is_entered
}
