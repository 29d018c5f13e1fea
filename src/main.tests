// These tests run the real main on a fake terminal. Time is simulated, so waiting takes no time.
import sockets { FakeSignals }
import system { FakeDisk, FakeEnv, FakeLog, FakeStdin, FakeStdout }
import tasks
import unix { FakeTerminal }
import ./desks { enter_300_by_400, enter_400_by_600, right }
import ./plan { Plan }
import ./plans { with_road }
import ./samples { leaning }

with Env = FakeEnv { vars: Map(), arguments: ["farm.json"] },
  Fs, Disk, FileInfo, FileControl = FakeDisk.new(),
  Log = FakeLog.new(),
  Signals = FakeSignals.new(),
  Stdin = FakeStdin { input: [], stays_open: true },
  Stdout, Console = FakeStdout.new(),
  Terminal = FakeTerminal.new()

fn saved_plan() -> Plan { PlanFile.open("farm.json").saved.value }

test "the README's example runs as it's shown" {
  run_as_written()
  bog = "wCedar Bog\r1\rN 70 E 150\rN 20 E 120; S 70 E 150; S 20 W 120; N 70 W 150\r"
  Stdin.after(1s, "a{samples.lopsided}\r2rMill Road\r2\r\r\r\r{bog}")
  Stdin.after(2s, "3m1 acre\r150\rnt2 acres usable\r4wq")
  expect main() == 0
  text = io.read_text("farm-descriptions.txt")
  for figures in [
    "100,159 square feet (2.299 acres), of which 87,120 are usable.\nFrontage: 268.91",
    "128,234 square feet (2.943 acres), of which 123,273 are usable.\nFrontage: 331.09",
  ] {
    expect text.contains("Area: {figures} feet on Mill Road.\nPASSES")
  }
}

test "q saves the plan and puts the terminal back, and the next run carries on" {
  // If the q were lost, the program would rightly keep running.
  run_as_written()
  Stdin.after(1s, "{enter_300_by_400}3npt43,561\rq")
  expect main() == 0 and Terminal.mode is :normal
  expect saved_plan().courses.size == 4

  Stdout.out.clear()
  Stdin.after(1s, "3")
  Stdin.after(2s, "q")
  expect main() == 0 and Stdout.out.contains("43,561") and Stdout.out.contains("76,439")
}

test "a road that's taken to meet the parcel is saved as it was typed, and measured so again" {
  run_as_written()
  tie = "N 10 E {each("25.39", "25.38")}; W 100"
  Stdin.after(1s, "a{leaning}\r2cMill Road\r2\r{tie}\rE 800\r50\rq")
  expect main() == 0 and saved_plan() == with_road(leaning, 2, tie, "E 800")

  Stdin.after(1s, "4w")
  Stdin.after(2s, "q")
  expect main() == 0
  text = io.read_text("farm-descriptions.txt")
  expect text.contains("Mill Road was taken to meet the parcel, being within 0.05 ft.")
  expect text.contains("Frontage: 600.00 feet on Mill Road.")
}

test "a plan with a curve gives the same descriptions when it's opened again" {
  run_as_written()
  Stdin.after(1s, "a{samples.bow}\r2rMill Road\r2\r\r\r\r3nt100,000\r4w")
  Stdin.after(2s, "q")
  expect main() == 0 and saved_plan().courses == samples.courses(samples.bow)
  first = io.read_text("farm-descriptions.txt")
  io.remove("farm-descriptions.txt")

  Stdin.after(1s, "4w")
  Stdin.after(2s, "q")
  expect main() == 0 and io.read_text("farm-descriptions.txt") == first
  expect first.contains("an arc length of 240.15 feet")
}

test "a plan that was saved before there were curves opens, and is saved in the same way" {
  contents = `{"courses":[{"bearing":"N 10°00'00\" E","distance":400.00}],"tolerance":10000,"features":[],"lines":[]}`
  Fs.files["farm.json"] = copy contents.bytes
  expect json.encode(saved_plan()) == contents
}

test "Ctrl-C isn't a success, but the work is saved" {
  run_as_written()
  Stdin.after(1s, "{enter_300_by_400}\x03")
  expect main() == 130 and saved_plan().courses.size == 4
}

test "after SIGTERM the terminal is put back and the work is saved" {
  run_as_written()  // If the signal were lost, the program would rightly keep running.
  Stdin.after(1s, enter_300_by_400)
  Signals.after(1100ms, :term)
  _ = main()
  expect Terminal.mode is :normal and Signals.exit_signal == :term
  expect saved_plan().courses.size == 4
}

test "the work is saved as she goes, and not just when she quits" {
  run_as_written()
  Stdin.after(1s, enter_300_by_400)
  Stdin.after(5s, "q")
  _ = tasks.map([true, false], 2, is_program => if is_program {
    expect main() == 0
  } else {
    _ = tasks.sleep(2s)
    expect saved_plan().courses.size == 4
  })
}

test "it says so if there's no terminal" {
  Terminal.attached = false
  expect main() == 1 and Log.lines.any(line => line.contains("can't use the terminal"))
}

test "a file that isn't a plan is left as it is" {
  contents = each(
    "notes",
    `{"name":"some other program's file"}`,
    `{"tolerance":0}`,
    `{"lines":[{"through":{"x":1,"y":1},"radians":"NaN"}]}`,
    `{"courses":[{"bearing":"N 45 degrees E","distance":5}]}`,
    `{"courses":[{"bearing":"due north","distance":-5}]}`,
    `{"courses":[{"bearing":"E","distance":600,"curve":{"turn":"right","radius":500,"arc":650}}]}`,
    `{"features":[{"name":"Bog","shape":{"wetland":{"corner":0,"tie":[],"courses":[{"bearing":"E","distance":600,"curve":{"turn":"right","radius":500,"arc":643.5}}]}}}]}`,
  )
  Fs.files["farm.json"] = copy contents.bytes
  expect main() == 1 and Log.lines.any(line => line.contains("isn't a plan"))
  expect io.read_text("farm.json") == contents
}

test "a plan that can't be saved says so on the screen, and is printed at the end" {
  run_as_written()
  Fs.free_bytes = 0
  Stdin.after(1s, enter_300_by_400)
  Stdin.after(2s, "q")
  expect main() == 1
  expect Stdout.out.contains("Not saved") and Stdout.out.contains(`"distance":400.00`)
}

test "a save that failed is tried again, even if the plan is as it was last saved" {
  var state = State { app: App.new(Plan {}), file: PlanFile.open("farm.json") }
  Fs.free_bytes = 0
  state.save()
  expect state.is_unsaved()
  Fs.free_bytes = 1_000_000
  state.save()
  expect not state.is_unsaved()
}

test "any plan that a file can hold reads back, and can be shown" (entered: Plan, page: app.Page) {
  saved = json.decode<Plan>(json.encode(entered))
  expect saved == entered
  var state = App.new(saved), session = ui.Session.new((80, 24))
  state.page = page
  _ = session.render((edit provider) => with ui.View = edit provider {
    view.show(edit state, _ => "nowhere")
  })
}

test "w writes the descriptions, to a file that's named after the plan" {
  run_as_written()
  Stdin.after(1s, "{enter_300_by_400}3n4w")
  Stdin.after(2s, "q")
  expect main() == 0 and Stdout.out.contains("farm-descriptions.txt")
  expect io.read_text("farm-descriptions.txt").count("Area: 60,000 square feet") == 2
}

test "--out names the descriptions' file, which changes only at w" {
  run_as_written()
  Env.arguments = ["farm.json", "--out", "lots.txt"]
  Stdin.after(1s, "{enter_400_by_600}3n4wq")
  expect main() == 0 and not io.exists("farm-descriptions.txt")
  first = io.read_text("lots.txt")
  expect first.count("Area: 120,000 square feet") == 2

  Stdin.after(1s, "3{right}q")
  expect main() == 0 and io.read_text("lots.txt") == first

  Stdin.after(1s, "4wq")
  expect main() == 0
  second = io.read_text("lots.txt")
  expect second.contains("Area: 124,000 square") and second.contains("Area: 116,000 square")
}

test "nothing is written for an outline that doesn't close" {
  run_as_written()
  Stdin.after(1s, "aN 300; E 400; S 300; W 399\r4wq")
  expect main() == 0 and not io.exists("farm-descriptions.txt")
}

test "the descriptions aren't written over the plan" {
  run_as_written()
  Env.arguments = ["farm.json", "--out", "./farm.json"]
  Stdin.after(1s, "{enter_300_by_400}4")
  Stdin.after(2s, "w")
  Stdin.after(3s, "q")
  expect main() == 0 and Stdout.out.contains("Not written") and saved_plan().courses.size == 4
}

test "the descriptions don't take the place of a plan that hasn't been saved yet" {
  run_as_written()
  Env.arguments = ["farm.json", "--out", each("farm.json", "./farm.json")]
  Stdin.after(1s, "{enter_300_by_400}4w")
  Stdin.after(2s, "q")
  expect main() == 0 and Stdout.out.contains("Not written") and saved_plan().courses.size == 4
}
