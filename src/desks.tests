// Runs the program's screen with no terminal, for the tests that press its keys.
import extra/term_ui as ui
import ./app { App }
import ./course
import ./description
import ./plan { Plan }
import ./plans { calls_in }
import ./samples
import ./view

pub const up = "\x1b[A"
pub const down = "\x1b[B"
pub const left = "\x1b[D"
pub const right = "\x1b[C"
pub const shift_tab = "\x1b[Z"
pub const escape = "\x1b"
pub const clear_field = "\x15"

// These choose a page.
pub const features = "2"
pub const lots = "3"

pub const enter_300_by_400 = "aN 300; E 400; S 300; W 400\r"
pub const enter_400_by_600 = "a{samples.box_400_by_600}\r"
pub const enter_bow = "a{samples.bow}\r"
pub const enter_south_road = "rMill Road\r4\r\r\r\r"
pub const enter_north_road = "rMill Road\r2\r\r\r\r"
pub const enter_bog = "wBog\r1\rN 100; E 150\rN 100; E 200; S 100; W 200\r"

pub data Desk { state: App, session: ui.Session }

// Opens a plan on a screen that's 80 columns wide.
pub fn Desk.new(entered: Plan, rows: Size = 24) -> Desk {
  Desk { state: App.new(entered), session: ui.Session.new((80, rows)) }
}

// Starts with an empty plan, and types these keys.
pub fn desk_after(keys: Str) -> Desk {
  var desk = Desk.new(Plan {})
  _ = desk.press(keys)
  desk
}

// Types the keys, and returns the text on the screen.
pub fn Desk.press(edit self, keys: Str) -> Text {
  @session.send_keys(keys)
  frame = @session.render((edit provider) => with ui.View = edit provider {
    view.show(edit @state, _ => "nowhere")
  })

  frame.text()
}

pub fn Desk.distances(self) -> List<Text> { @state.plan.courses.map(course => "{course.distance}") }

pub fn Desk.areas(self) -> List<Int> {
  @state.plat.layout().schedule.rows.map(row => Int(row.area))
}

pub fn Desk.usable(self) -> List<Int> {
  @state.plat.layout().schedule.rows.map(row => Int(row.usable))
}

pub fn Desk.frontages(self) -> List<course.Feet> {
  @state.plat.layout().schedule.rows.map(row => row.frontage())
}

pub fn Desk.descriptions(self) -> Text {
  description.lines(@state.plan.value, @state.plat.layout()).join("\n")
}

// A new plan, with the calls from one part of the descriptions pasted in.
pub fn desk_with_calls(part: Str) -> Desk {
  desk_after("a\x1b[200~{calls_in(part).join("\r")}\x1b[201~\r")
}

pub fn one_line(screen: Str) -> Text { screen.replace("│", " ").words().list().join(" ") }
