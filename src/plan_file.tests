import random
import sim
import system { FakeDisk }
import tasks
import ./geometry { Dimensions }

with Fs, Disk, FileInfo, FileControl = FakeDisk.new()

fn square_plan(side: Int) -> Plan { Plan.starter(Dimensions { width: side, height: side }) }

fn on_disk() -> Plan? { open("plan.json").1 }

test "a file that someone else has changed is replaced only at the second try" {
  var mine = PlanFile.new("plan.json"), theirs = PlanFile.new("plan.json")
  theirs.save(square_plan(100))
  expect mine.save(square_plan(200)) fails :changed_elsewhere
  expect on_disk() == square_plan(100) and not mine.holds(square_plan(200))

  mine.save(square_plan(200))
  mine.save(square_plan(300))
  expect on_disk() == square_plan(300) and mine.holds(square_plan(300))
}

test "of several editors who save at once, just one is told that it worked" {
  winners = tasks
    .map([100, 200, 300], side => {
      var file = PlanFile.new("plan.json")
      file.save(square_plan(side)) catch :changed_elsewhere { return 0 }
      side
    })
    .filter(side => side > 0)
  expect winners.size == 1 and on_disk() == square_plan(winners[0])
}

test "whatever fails during a save, the file has the old plan or the new one" {
  var file = PlanFile.new("plan.json")
  file.save(square_plan(100))
  simulate(() => file.save(square_plan(200)) catch _ {})
  Disk.restart(Sim.below(9))
  expect on_disk() == square_plan(200)
    or (on_disk() == square_plan(100) and not file.holds(square_plan(200)))
}

test "a save that failed can be tried again" {
  var file = PlanFile.new("plan.json")
  file.save(square_plan(100))
  simulate(() => file.save(square_plan(200)) catch _ {})
  file.save(square_plan(200))
  Disk.restart(Sim.below(9))
  expect on_disk() == square_plan(200)
}

test "a failed save that reached the file isn't taken for someone else's" {
  var file = PlanFile.new("plan.json")
  file.save(square_plan(100))

  // The new file is synced and put in place, and then its folder can't be synced.
  Fs.syncs_before_failure = 1
  expect file.save(square_plan(200)) fails :failed(_)
  expect on_disk() == square_plan(200)

  Fs.syncs_before_failure = none
  expect not file.look_again() and not file.holds(square_plan(100))
  file.save(square_plan(300))
  expect on_disk() == square_plan(300)
}

test "someone else's save isn't taken for one of mine that failed before it wrote anything" {
  var mine = PlanFile.new("plan.json")
  mine.save(square_plan(100))
  Fs.denied = ["plan.json"]
  expect mine.save(square_plan(200)) fails :failed(_)
  Fs.denied = []

  io.save("plan.json", plan_json.encode(square_plan(200)))
  expect mine.look_again()
  expect mine.save(square_plan(300)) fails :changed_elsewhere
}

test "each change by someone else gets its own refusal" {
  var mine = PlanFile.new("plan.json")
  mine.save(square_plan(100))
  for theirs in ["first", "second"] {
    io.save("plan.json", theirs)
    expect mine.save(square_plan(100)) fails :changed_elsewhere
    expect io.read_text("plan.json") == theirs and not mine.holds(square_plan(100))
  }
}

test "a file whose coordinates are out of date doesn't count as saved" {
  io.save("plan.json", plan_json.encode(square_plan(100)).replace("100", "200"))
  (file, some(current)) = open("plan.json") else panic("it's missing")
  expect current == square_plan(200) and not file.holds(current)
}

test "only a missing file starts a new plan" {
  expect on_disk() is none

  io.make_folders("folder.json")
  expect open("folder.json") fails Unreadable { .. }

  io.save("plan.json", plan_json.encode(square_plan(100)).replace("Wide banner", ""))
  expect on_disk() fails Unreadable {
    reason: "plan.json isn't a valid plan: A name can't be blank.",
  }
}

test "whichever saves fail, one is refused just if someone else's change would be lost unseen" (
  seed: u64,
) {
  var rng = random.new(seed), mine = PlanFile.new("plan.json"), has_unseen_change = false
  for step in 0..20 {
    if rng.below(5) == 0 {
      io.save("plan.json", "theirs {step}")
      has_unseen_change = true
    }

    before = copy Fs.files.get("plan.json")
    current = square_plan(100 + rng.below(4))
    has_fault = rng.below(3) > 0
    if has_fault { Fs.failing_calls = [rng.below(40)] }
    var failure: SaveFailure? = none
    _ = mine.save(current) catch e { failure = e }
    Fs.failing_calls = []

    if has_unseen_change {
      expect failure is not none and Fs.files.get("plan.json") == before
    }

    match failure {
      none => expect on_disk() == current
      some(:changed_elsewhere) => expect replace(edit has_unseen_change, false)
      some(:failed(_)) => expect has_fault
    }
  }
}
