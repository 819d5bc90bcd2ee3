import tasks
import ./fake_duties { FakeDuties, Fate }
import ./levels { Doubt }

with Duties = FakeDuties { files: Map.of_pairs([("a", 30), ("b", 40), ("c", 50)]) }

const changes: List<Change> = [
  Change { file: "a", before: Level.written(30), duty: 35 },
  Change { file: "b", before: Level.written(40), duty: 100 },
  Change { file: "c", before: Level.written(50), duty: 45 },
]

fn apply_with(fates: List<Fate>, wanted: [Change] = changes) -> Settled {
  Duties.fates = fates
  apply(grants.fake_folder(), wanted)
}

// Checks a result against what the files really hold.
fn expect_true_of_files(settled: Settled) {
  held = Duties.files.values()
  if settled.outcome is :applied { expect held == [35, 100, 45] }
  if settled.outcome is :rolled_back { expect held == [30, 40, 50] }
  expect settled.problems.is_empty() == (settled.outcome is :applied)
  for at, change in changes {
    expect settled.levels[at].low() <= held[at] <= settled.levels[at].high()
    if settled.outcome is not :applied and held[at] != change.before.high() {
      expect settled.problems.any(each => each is :not_restored(file, _) and file == change.file)
    }
  }
}

test "when every write works, every fan has its new duty" {
  settled = apply_with([])
  expect settled.outcome == :applied and Duties.write.calls.size == 3
  expect_true_of_files(settled)
}

test "one failed write, wherever it comes, leaves every fan as it was" {
  at = each(0..3)
  settled = apply_with(
    List.filled(at, Fate.works) + [each(Fate.refused, :lands_unsynced, :lost, :lands_unconfirmed)]
  )
  expect settled.outcome == :rolled_back
  expect settled.levels == changes.map(change => change.before)
  expect settled.problems is [:write_failed(file, _)] and file == changes[at].file
  expect_true_of_files(settled)
}

test "a fan that can't be restored is named, and the others are still restored" {
  settled = apply_with([:works, :works, :refused, :refused])
  expect settled.outcome == :partly_applied
  expect settled.problems == [:write_failed("c", :denied), :not_restored("a", :denied)]
  expect settled.levels == [Level.written(35), Level.written(40), Level.written(50)]
  expect_true_of_files(settled)
}

test "a fan that was written with the duty it had needs no restoring" {
  steady = Change { file: "a", before: Level.written(30), duty: 30 }
  expect apply_with([:works, :refused, :refused], [steady, changes[1]]).outcome == :rolled_back
}

test "a fan whose duty was in doubt goes back to the faster one" {
  doubtful = Change { file: "a", before: :in_doubt(Doubt { low: 30, high: 100 }), duty: 90 }
  expect apply_with([:works, :refused], [doubtful, changes[1]]).levels[0] == Level.written(100)
  expect Duties.files["a"] == 100
}

test "whichever writes and restores fail, the result is true of the files" {
  fates = List.filled_by(6, _ => each(Fate.all))
  expect_true_of_files(apply_with(fates))
}

type SlowDuties {}

SlowDuties is Duties {
  fn write(self, root: grants.Writable, file: Str, duty: Duty) -> Duties.write {
    if tasks.sleep(100ms) is not :woke { return :canceled }
    Duties.write(root, file, duty)
  }
}

test "a deadline that passes between writes doesn't stop the rollback" {
  deadline = each(0ms, 50ms, 150ms, 250ms)
  settled = with Duties = (SlowDuties {}) {
    tasks.limit_waits(deadline, () => apply(grants.fake_folder(), changes))
  }

  expect settled.outcome == :rolled_back
  expect_true_of_files(settled)
}
