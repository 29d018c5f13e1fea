import sim
import system { FakeDisk, FakeLog }
import tasks

with Fs, Disk, FileInfo, FileControl = FakeDisk.new(), Log = FakeLog.new()

fn plan_with(tolerance: Int) -> Frozen<Plan> { Frozen.of(Plan { tolerance }) }

fn saved_tolerance() -> Int { PlanFile.open("farm.json").saved.tolerance }

// Returns false if the save is refused.
fn try_to_save(edit file: PlanFile, tolerance: Int) -> Bool {
  file.save(plan_with(tolerance)) catch _ { return false }
  true
}

test "of two copies that save at once, one is kept and the other is told" {
  opened = PlanFile.open("farm.json")
  are_saved = tasks.map([1, 2], 2, tolerance => {
    var file = copy opened
    try_to_save(edit file, tolerance)
  })

  expect are_saved[0] != are_saved[1]
  expect saved_tolerance() == if are_saved[0] { 1 } else { 2 }
}

test "a failing disk leaves a whole plan, and saving works again afterward" {
  var file = PlanFile.open("farm.json"), confirmed = 1
  file.save(plan_with(1))
  simulate(
    () => for tolerance in 2..=3 {
      if try_to_save(edit file, tolerance) { confirmed = tolerance }
    }
  )

  expect confirmed <= saved_tolerance() <= 3
  file.save(plan_with(4))
  Disk.restart(Sim.below(9))
  expect saved_tolerance() == 4
}
