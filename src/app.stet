// The state of the interface, and what the analyst can do to it. There are no ports here.
part feature_actions, lot_actions

import ./course { Bearing }
import ./division { Division, Misfit, letter }
import ./feature { Feature }
import ./form { FeatureKind, Form }
import ./frontage
import ./geometry { Point, Segment }
import ./junction
import ./motion { Motion }
import ./plan { Plan }
import ./plat { Plat }
import ./refusal { Refusal, refusal }
import ./target { Target }

pub type Page = parcel | features | lots | descriptions

// The state is copied at each key, so its large parts are shared.
pub type App {
  pub readonly plan: Frozen<Plan>,
  pub readonly plat: Frozen<Plat>,
  past: List<Frozen<Plan>> = [],
  undone: List<Frozen<Plan>> = [],
  // The line that the last change moved with an arrow key, if it did.
  nudged_line: Size? = none,
  pub page: Page = :parcel,
  pub selected_course: Size = 0,
  pub selected_feature: Size = 0,
  pub readonly selected_lot: Size = 0,
  pub readonly selected_line: Size = 0,
  pub readonly motion: Motion = :slide,
  pub readonly step: Step = :coarse,
  pub form: Form? = none,
  // Why the last key did nothing.
  pub warning: Text = "",
  // What the last key did, if that can't be seen.
  pub news: Text = "",
  // Why the plan isn't in its file. This stays until a save works.
  pub save_problem: Text? = none,
}
  // What's shown is never out of date, so the next run shows the same from the saved plan.
  claim Plat.new(@plan.value) returns _ and identical(@plat.value, Plat.new(@plan.value))

pub fn App.new(take start: Plan) -> App {
  App { plat: Frozen.of(Plat.new(start)), plan: Frozen.of(start) }
}

// Every change to the plan goes through here. If `change` fails, the plan stays as it was.
fn App.revise<E>(edit self, change: fn(edit Plan) fails E) {
  var revised = copy @plan.value
  change(edit revised)
  if revised != @plan.value {
    @past.push(@plan)
    @undone.clear()
  }

  @adopt(Frozen.of(revised))
}

fn App.adopt(edit self, take current: Frozen<Plan>) {
  @plat = Frozen.of(Plat.new(current.value))
  @plan = current
  @nudged_line = none
  @selected_course = min(@selected_course, max(@plan.courses.size - 1, 0))
  @selected_feature = min(@selected_feature, max(@plan.features.size - 1, 0))
  @select_line(@selected_line)
}

pub fn App.undo(edit self) {
  earlier = @past.pop() else fail refusal("There's nothing to undo.")
  @undone.push(@plan)
  @adopt(earlier)
}

pub fn App.redo(edit self) {
  later = @undone.pop() else fail refusal("There's nothing to redo.")
  @past.push(@plan)
  @adopt(later)
}

// Runs an action, and shows the reason if it's refused.
pub fn App.attempt(edit self, action: fn(edit App) fails Refusal) {
  action(edit self) catch refused { @warning = refused.message }
}

// Opens the form for courses that go after the selected one.
pub fn App.add_courses(edit self) {
  @form = form.insert_courses(min(@selected_course + 1, @plan.courses.size))
}

// Opens the form for courses that go before the selected one.
pub fn App.insert_courses(edit self) { @form = form.insert_courses(@selected_course) }

pub fn App.change_course(edit self) {
  current = @plan.courses.get(@selected_course) else return
  @form = form.change_course(@selected_course, current)
}

pub fn App.remove_course(edit self) {
  position = @selected_course
  if position >= @plan.courses.size { return }
  @revise(draft => draft.replace_courses(position, position + 1, []))
}

pub fn App.ask_tolerance(edit self) { @form = form.tolerance(@plan.tolerance) }

// Carries out the open form. If that's refused, the form stays open and says why.
pub fn App.submit(edit self) {
  // A form that's refused changes nothing else: not the plan, the lots or what can be undone.
  claim if @form is not none { identical(self, App { ..old self, form: @form }) }

  // The form for a target closes only if the lot is now shown with the area that she typed.
  claim if old @form is some(asked) and asked.purpose is :target and @form is none {
    @shows_target(asked.target(old @selected_lot))
  }

  filled = @form else return
  @carry_out(filled) catch refused {
    @form = Form { ..filled, error: refused.message }
    return
  }

  @form = none
}

fn App.carry_out(edit self, filled: Form) {
  match filled.purpose {
    :insert_courses(position) => {
      added = filled.fields[0].courses(@plan.courses[..position])
      @revise(draft => draft.replace_courses(position, position, added))
      @selected_course = position + added.size - 1
    }
    :change_course(position) => {
      added = filled.fields[0].courses(@plan.courses[..position])
      @revise(draft => draft.replace_courses(position, position + 1, added))
    }
    :bearing => @turn_line(filled.fields[0].bearing())
    :feature(kind, position) => @put_feature(position, filled.feature(kind))
    :minimums => @revise(draft => draft.minimums = filled.minimums())
    :target => @stop_line_at(filled.target(@selected_lot))
    :tolerance => @revise(draft => draft.tolerance = filled.fields[0].count())
  }
}
