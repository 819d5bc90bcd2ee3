// Runs a controller on a disk whose saves hang or fail, though its files can still be looked up.
import system { FakeDisk }
import tasks
import ./fancurve { Controller, Duty, Fan, Report }
import ./tests/helpers/fixtures { Weather, fan }
import ./tests/helpers/slow_disks { SlowSyncs }
import ./tests/helpers/trees { duties, start, tick_at }

with Fs, Disk = FakeDisk.new()

const fans: List<Fan> = [fan("front", ["cpu"]), fan("rear", ["cpu"])]

// Takes this long whatever the deadline, as a call that blocks the thread does.
fn block_for(delay: Duration) { _ = tasks.uncanceled(forever, () => tasks.sleep(delay)) }

test "a fan doesn't jump after a tick that began long past its deadline" {
  var controller = start(fans)
  _ = tasks.limit_waits(1s, () => {
    block_for(7s)
    tick_at(edit controller, 50)
  })

  expect duties(fans) == [50, 50]
  _ = tick_at(edit controller, 50)
  expect duties(fans) == [50, 50]
}

test "a fan doesn't jump after a save that hung past the tick's deadline" {
  var controller = start(fans)
  _ = with Disk = (SlowSyncs { delay: 1m }) {
    tasks.limit_waits(1s, () => tick_at(edit controller, none))
  }

  expect duties(fans) == [50, 50]
  _ = tick_at(edit controller, 50)
  expect duties(fans) == [50, 50]
}

test "a fan doesn't jump after a restore that reached its file but couldn't be synced" {
  var controller = start(fans)
  Fs.denied.push("rear")
  Fs.syncs_before_failure = 3  // Each save syncs its new file, and then the folder.
  _ = tick_at(edit controller, none)
  expect duties(fans) == [50, 50]

  Fs.denied.clear()
  Fs.syncs_before_failure = none
  _ = tick_at(edit controller, 50)
  expect duties(fans) == [50, 50]
}

test "a rollback has 5 s after a deadline, and a tick that's uncanceled isn't cut short" {
  var controller = start(fans)
  with Disk = (SlowSyncs { delay: 1m }) {
    // The deadline comes while the rear fan is being saved.
    report = tasks.limit_waits(150s, () => tick_at(edit controller, 90))
    expect report.problems == [:write_failed("rear", :busy), :not_restored("front", :busy)]
    expect duties(fans) == [60, 50]

    _ = tasks.limit_waits(150s, () => tasks.uncanceled(10m, () => tick_at(edit controller, 90)))
    expect duties(fans) == [70, 60]
  }
}

table Span | length: Duration {
  instant  | 0s
  brief    | 400ms
  long     | 3s
  endless  | 1m
}

type Countdown = Int where 0 <= it <= 12

// What goes wrong in one tick.
data Trouble {
  weather: Weather,
  deadline: Span,
  late_by: Span,
  sync_time: Span,
  failing_changes: List<Countdown> where it.size <= 3,
}

type Troubles = List<Trouble> where it.size <= 4

fn tick_in(edit controller: Controller, trouble: Trouble) -> Report {
  Fs.failing_changes = trouble.failing_changes.map(count => Int(count))
  with Disk = (SlowSyncs { delay: trouble.sync_time.length }) {
    tasks.limit_waits(trouble.deadline.length, () => {
      block_for(trouble.late_by.length)
      tick_at(edit controller, trouble.weather.temperature)
    })
  }
}

test "however saves fail or run late, each duty is known and no fan jumps" (troubles: Troubles) {
  var controller = start(fans)

  // A file has no newline until the controller writes it.
  for each in fans { Fs.write_file(each.file, "50") }
  for trouble in troubles {
    before = duties(fans)
    report = tick_in(edit controller, trouble)
    for at, held in duties(fans) {
      was_written = Fs.files[fans[at].file].ends_with("\n")
      expect report.fans[at].written == if was_written { Duty.of(held) } else { none }
      expect (held - before[at]).abs() <= 10 or (trouble.weather is :garbled and held == 100)
      if report.outcome is :rolled_back { expect held == before[at] }
    }
  }
}
