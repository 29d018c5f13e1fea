// The Parcel page: the courses, and how nearly they close.
part of view

const course_columns = [
  ui.TableColumn { title: "No.", width: :fixed(4), align: :right },
  ui.TableColumn { title: "Bearing", width: :fixed(14) },
  ui.TableColumn { title: "Feet", width: :fixed(12), align: :right },
]

fn parcel_page(edit state: App) {
  ui.panel("Courses", height: :fill, () => course_table(edit state))
  ui.panel("Closure", () => closure_summary(state))
  if ui.is_pressed(:char('a')) { state.add_courses() }
  if ui.is_pressed(:char('i')) { state.insert_courses() }
  if ui.is_pressed(:char('e')) { state.change_course() }
  if ui.is_pressed(:char('x')) { state.attempt(app => app.remove_course()) }
  if ui.is_pressed(:char('t')) { state.ask_tolerance() }
}

fn closure_summary(state: App) {
  ui.label("Tolerance: 1 in {state.plan.tolerance.with_commas()}")
  if state.plat.value is :flawed(flaw) {
    ui.text("The outline {flaw}.", style: if flaw is :too_few_courses { muted } else { bad })
    if flaw is :open(_) { ui.text("Nothing has been corrected.") }
  }

  parcel = state.plat.parcel() catch _ { return }
  closure_note(parcel.closure)
  ui.label("Area: {schedule.parent_area(parcel).with_commas()} sq ft")
}

fn closure_note(closure: Closure) {
  ui.text("The outline {closure}.", style: good)
  if closure.gap > 0 { ui.text("The compass rule has closed the gap.") }
}

fn course_table(edit state: App) {
  courses = state.plan.courses
  if courses.is_empty() {
    return ui.text("Press a to enter the survey's first course.")
  }

  state.selected_course = ui.table_list(
    "courses",
    course_columns,
    courses.size,
    state.selected_course,
    (row, column) => match column {
      0 => ui.label("{row + 1}", align: :right)
      1 => ui.label("{courses[row].bearing}")
      else => ui.label(courses[row].distance.text().with_commas(), align: :right)
    },
  )
}
