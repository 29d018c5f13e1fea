// The Parcel page: the courses, and how nearly they close.
part of view

const course_columns = [
  ui.TableColumn { title: "No.", width: :fixed(4), align: :right },
  ui.TableColumn { title: "Bearing", width: :fixed(14) },
  ui.TableColumn { title: "Feet", width: :fixed(12), align: :right },
  ui.TableColumn { title: "", width: :fixed(6) },
]

fn parcel_page(edit state: App) {
  ui.panel("Courses", height: :fill, () => course_table(edit state))
  ui.panel("Closure", () => closure_summary(state))
  if ui.is_pressed(:char('a')) { state.add_courses() }
  if ui.is_pressed(:char('i')) { state.insert_courses() }
  if ui.is_pressed(:char('e')) { state.change_course() }
  if ui.is_pressed(:char('x')) { state.attempt(app => app.remove_course()) }
  if ui.is_pressed(:char('t')) { state.ask_tolerance() }
}

fn closure_summary(state: App) {
  ui.label("Tolerance: 1 in {state.plan.tolerance.with_commas()}")
  if state.plat.value is :flawed(flaw) {
    ui.text("The outline {flaw}.", style: if flaw is :too_few_courses { muted } else { bad })
    if flaw is :open(_) { ui.text("Nothing has been corrected.") }
  }

  parcel = state.plat.parcel() catch _ { return }
  closure_note(parcel.closure)
  ui.label("Area: {schedule.parent_area(parcel).with_commas()} sq ft")
}

fn closure_note(closure: Closure) {
  ui.text("The outline {closure}.", style: good)
  if closure.gap > 0 { ui.text("The compass rule has closed the gap.") }
}

fn course_table(edit state: App) {
  courses = state.plan.courses
  if courses.is_empty() {
    return ui.text("Press a to enter the survey's first course.")
  }

  state.selected_course = ui.table_list(
    "courses",
    course_columns,
    courses.size,
    state.selected_course,
    (row, column) => for cells in listing(row, courses[row]) {
      ui.label(cells[column], align: course_columns[column].align)
    },
  )
}

// A course's lines in the table.
fn listing(position: Size, course: Course) -> List<[Text; 4]> {
  (number, bearing) = ("{position + 1}", "{course.bearing}")
  feet = course.distance.text().with_commas()
  curve = course.curve else return [[number, bearing, feet, ""]]
  [
    [number, "curve {curve.turn.name}", curve.radius.text().with_commas(), "radius"],
    ["", "", curve.arc.text().with_commas(), "arc"],
    ["", bearing, feet, "chord"],
  ]
}
