// Ticks that have a deadline, on a tree whose reads or writes hang.
import fancurve { Controller, Fan, Report, Sensor }
import sim { Sim }
import system { At, OpenFile }
import tasks
import ./helpers/fixtures { fan_a, fan_b, fan_c }
import ./helpers/trees { duties, start }

with fancurve

const fans: List<Fan> = [fan_a, fan_b, fan_c]

// Each of these files takes this long to read. The first look at any file blocks for `first_look`.
type SlowReads { delays: Map<Text, Duration>, first_look: Duration = 0s }

SlowReads is Fs {
  forward begin, prefetch, write, list, list_with_stat, rename, remove, mkdir, mkdir_above

  fn stat_path(edit self, at: At) -> Fs.stat_path {
    Sim.delay(replace(edit @first_look, 0s).ms())
    Fs.stat_path(at)
  }

  fn read(self, at: At, max_bytes: Int) -> Fs.read {
    if @delays.get(name_of(at)) is some(delay) and tasks.sleep(delay) is not :woke {
      return :canceled
    }

    Fs.read(at, max_bytes)
  }
}

fn name_of(at: At) -> Text {
  :path(path) = at else panic("a sensor is read by its path")
  path.display().cut_last('/').1 else path.display()
}

fn hanging(files: [Text]) -> SlowReads { SlowReads { delays: Map.of(files, file => (file, 1h)) } }

// Returns the report, and how long the tick took.
fn tick_within(deadline: Duration, edit controller: Controller) -> (Report, Duration) {
  began = Clock.now()
  report = tasks.limit_waits(deadline, () => controller.tick())
  (report, Clock.now() - began)
}

test "a hung sensor sends its fan to full speed within the deadline, and another fan speeds up" {
  var controller = start(fans[..2], temperature: 95)
  for duty in [60, 70] {
    (report, took) = with Fs = hanging(["b"]) { tick_within(2s, edit controller) }
    expect report.outcome == :applied and 1s <= took < 1.2s
    expect report.problems == [:unreadable("b", :busy)]
    expect duties(fans[..2]) == [fancurve.Duty(duty), 100]
  }
}

test "a sensor that's listed after a hung one has no time left, and counts as unreadable" {
  var controller = start(fans[..2], temperature: 95)
  (report, _) = with Fs = hanging(["a"]) { tick_within(2s, edit controller) }
  expect report.outcome == :applied and duties(fans[..2]) == [100, 100]
  expect report.problems == [:unreadable("a", :busy), :unreadable("b", :canceled)]
}

test "a tick applies within its deadline though every read hangs" {
  var controller = start(fans, temperature: 95)
  (report, _) = with Fs = hanging(["a", "b", "c"]) { tick_within(2s, edit controller) }
  expect report.outcome == :applied and duties(fans) == [100, 100, 100]
  expect report.problems is [:unreadable("a", _), :unreadable("b", _), :unreadable("c", _)]
}

// These are chosen so that no read ends just as its time does.
table ReadTime | length: Duration {
  quick        | 0s
  slow         | 310ms
  slower       | 2130ms
  hung         | 1h
}

table Limit | length: Duration {
  short     | 1s
  medium    | 3s
  long      | 20s
}

data Probe { read_time: ReadTime, max_age: Limit }

test "however reads hang, they get half of a tick's time and no more, and the tick applies" (
  probes: [Probe; 3],
  deadline: Limit,
  is_slow_to_start: Bool,
) {
  sim.set_max_delay(0ms)
  _ = start(fans, temperature: 95)
  sensors = List.filled_by(3, at => Sensor {
    file: fans[at].watches[0],
    max_age: probes[at].max_age.length,
  })

  var controller = Controller(fancurve.fake_root(), sensors, fans)
  tree = SlowReads {
    delays: Map.of_pairs(List.filled_by(3, at => (sensors[at].file, probes[at].read_time.length))),
    first_look: if is_slow_to_start { 400ms } else { 0s },
  }

  half = deadline.length / 2
  var waited = tree.first_look
  (report, took) = with Fs = (copy tree) { tick_within(deadline.length, edit controller) }
  expect report.outcome == :applied and took <= half

  for at, probe in probes {
    reading = report.readings[sensors[at].file]
    waited += min(probe.read_time.length, probe.max_age.length)
    if waited > half or probe.read_time.length > probe.max_age.length {
      expect reading is :unreadable(_)
    } else if took < probe.max_age.length {
      expect reading == :fresh(95)
    }

    expect duties(fans)[at] == if reading is :fresh(_) { 60 } else { 100 }
  }

  // No read is cut short early, and none is waited for past its max_age, though it may be repeated.
  expect min(waited, half) <= took <= 2 * waited
}

test "with no deadline, each hung read still gets its sensor's max_age" {
  var controller = start(fans, temperature: 95)
  began = Clock.now()
  report = with Fs = hanging(["a", "b", "c"]) { controller.tick() }
  expect report.outcome == :applied and 30s <= Clock.now() - began < 30.2s
}

test "a tick that's canceled while a read hangs changes no fan" {
  var controller = start(fans[..2], temperature: 95)
  with Fs = hanging(["b"]) {
    (report, _) = tasks.race(() => tick_within(2s, edit controller).0, () => tasks.sleep(500ms))
    expect report.problems == [:unreadable("b", :canceled), :write_failed("A", :canceled)]
  }

  expect duties(fans[..2]) == [50, 50]
}

// One sync hangs, after this many have worked.
type HungSync { syncs_before: Int }

HungSync is Disk {
  forward open, open_like, open_to_change, open_above, save_target, draft, draft_in_turn, draft_like
  forward create_to_replace, publish, copy_range, read_at, read_at_yielding, write_at, sync, resize
  forward reserve, truncate_and_reopen, size, stat_file, lock, is_locked, sync_parent, unlink
  forward keep_open, free_space, close, real_path

  fn sync_yielding(edit self, file: OpenFile, whole: Bool) -> Disk.sync_yielding {
    @syncs_before -= 1
    if @syncs_before == -1 and tasks.sleep(1h) is not :woke { return :canceled }
    Disk.sync_yielding(file, whole)
  }
}

test "a write that hangs is reported at the deadline, and the tick rolls back" {
  var controller = start(fans, temperature: 95)
  fancurve.set_contents("b", "ERR\n")

  // A save syncs its new file before the rename, and the folder after it.
  (report, took) = with Disk = (HungSync { syncs_before: 2 }) { tick_within(2s, edit controller) }
  expect report.outcome == :rolled_back and 2s <= took < 2.2s
  expect report.problems == [:garbled("b"), :write_failed("B", :busy)]
  expect duties(fans) == [50, 50, 50]
  expect report.fans.map(fan => fan.written) == [50, none, none]
}
