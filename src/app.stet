// The state of the interface, and what the analyst can do to it. There are no ports here.
import ./form { Form }
import ./plan { Plan }

pub data App { plan: Plan = Plan {}, selected_course: Size = 0, form: Form? = none }

// Opens the form for courses that go after the selected one.
pub fn App.add_courses(edit self) {
  @form = form.insert_courses(min(@selected_course + 1, @plan.courses.size))
}

// Opens the form for courses that go before the selected one.
pub fn App.insert_courses(edit self) { @form = form.insert_courses(@selected_course) }

pub fn App.change_course(edit self) {
  current = @plan.courses.get(@selected_course) else return
  @form = form.change_course(@selected_course, current)
}

pub fn App.remove_course(edit self) {
  if @selected_course >= @plan.courses.size { return }
  @plan.replace_courses(@selected_course, @selected_course + 1, [])
}

// Carries out the open form. If that's refused, the form stays open and says why.
pub fn App.submit(edit self) {
  filled = @form else return
  @carry_out(filled) catch refused {
    @form = Form { ..filled, error: refused.message }
    return
  }

  @form = none
}

fn App.carry_out(edit self, filled: Form) {
  match filled.purpose {
    :insert_courses(position) => {
      added = filled.fields[0].courses()
      @plan.replace_courses(position, position, added)
      @selected_course = position + added.size - 1
    }
    :change_course(position) => {
      @plan.replace_courses(position, position + 1, filled.fields[0].courses())
    }
  }
}
