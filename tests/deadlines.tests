// Ticks that have a deadline, on a tree whose reads hang.
import fancurve { Controller, Report }
import system { At }
import tasks
import ./bench { duties, start }

with fancurve

// Each of these files takes this long to read.
type SlowReads { delays: Map<Text, Duration> }

SlowReads is Fs {
  forward begin, prefetch, stat_path, write, list, list_with_stat, rename, remove, mkdir
  forward mkdir_above

  fn read(self, at: At, max_bytes: Int) -> Fs.read {
    if @delays.get(name_of(at)) is some(delay) and tasks.sleep(delay) is not :woke {
      return :canceled
    }

    Fs.read(at, max_bytes)
  }
}

fn name_of(at: At) -> Text {
  :path(path) = at else panic("a sensor is read by its path")
  path.display().cut_last('/').1 else path.display()
}

fn hanging(files: [Text]) -> SlowReads { SlowReads { delays: Map.of(files, file => (file, 1h)) } }

// Returns the report, and how long the tick took.
fn tick_within(deadline: Duration, edit controller: Controller) -> (Report, Duration) {
  began = Clock.now()
  report = tasks.limit_waits(deadline, () => controller.tick())
  (report, Clock.now() - began)
}

test "a hung sensor sends its fan to full speed within the deadline, and another fan speeds up" {
  var controller = start(2)
  for duty in [60, 70] {
    (report, took) = with Fs = hanging(["b"]) { tick_within(2s, edit controller) }
    expect report.outcome == :applied and 1s <= took < 1.2s
    expect report.problems == [:unreadable("b", :busy)]
    expect duties(2) == [fancurve.Duty(duty), 100]
  }
}

test "a sensor that's listed after a hung one has no time left, and counts as unreadable" {
  var controller = start(2)
  (report, _) = with Fs = hanging(["a"]) { tick_within(2s, edit controller) }
  expect report.outcome == :applied and duties(2) == [100, 100]
  expect report.problems == [:unreadable("a", :busy), :unreadable("b", :canceled)]
}

test "a tick applies within its deadline though every read hangs" {
  var controller = start(3)
  (report, _) = with Fs = hanging(["a", "b", "c"]) { tick_within(2s, edit controller) }
  expect report.outcome == :applied and duties(3) == [100, 100, 100]
  expect report.problems is [:unreadable("a", _), :unreadable("b", _), :unreadable("c", _)]
}
