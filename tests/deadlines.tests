// Ticks that have a deadline, on a tree whose reads or writes hang.
import fancurve { Controller, Fan, Report, Sensor }
import sim
import tasks
import ./helpers/fixtures { fan_a, fan_b, fan_c }
import ./helpers/slow_disks { SlowReads, SlowSyncs, hung_reads }
import ./helpers/trees { duties, duty_in, start }

with fancurve

const fans: List<Fan> = [fan_a, fan_b, fan_c]

// Returns the report, and how long the tick took.
fn tick_within(deadline: Duration, edit controller: Controller) -> (Report, Duration) {
  began = Clock.now()
  report = tasks.limit_waits(deadline, () => controller.tick())
  (report, Clock.now() - began)
}

test "a hung sensor sends its fan to full speed within the deadline, and another fan speeds up" {
  var controller = start(fans[..2], temperature: 95)
  for duty in [60, 70] {
    (report, took) = with Fs = hung_reads(["b"]) { tick_within(2s, edit controller) }
    expect report.outcome == :applied and 1s <= took < 1.2s
    expect report.problems == [:unreadable("b", :busy)]
    expect duties(fans[..2]) == [fancurve.Duty(duty), 100]
  }
}

test "a sensor that's listed after a hung one has no time left, and counts as unreadable" {
  var controller = start(fans[..2], temperature: 95)
  (report, _) = with Fs = hung_reads(["a"]) { tick_within(2s, edit controller) }
  expect report.outcome == :applied and duties(fans[..2]) == [100, 100]
  expect report.problems == [:unreadable("a", :busy), :unreadable("b", :canceled)]
}

test "a tick applies within its deadline though every read hangs" {
  var controller = start(fans, temperature: 95)
  (report, _) = with Fs = hung_reads(["a", "b", "c"]) { tick_within(2s, edit controller) }
  expect report.outcome == :applied and duties(fans) == [100, 100, 100]
  expect report.problems is [:unreadable("a", _), :unreadable("b", _), :unreadable("c", _)]
}

test "a hung read sends a pinned fan to full speed, and then it steps back toward its pin" {
  var controller = start([fan_a, fan_b], temperature: 45)
  controller.pin("A", 40)
  _ = controller.tick()
  expect duty_in("A") == 40

  (hung, _) = with Fs = hung_reads(["a"]) { tick_within(2s, edit controller) }
  expect hung.outcome == :applied and duty_in("A") == 100
  expect hung.fans[0].reason.set_by == :bad_sensor("a")

  after = controller.tick().fans[0]
  expect duty_in("A") == 90 and after.target == 40 and after.reason.set_by == :pin
}

test "a zone forgets its held temperature if a hung read leaves no time for its sensor" {
  var controller = start([fan_a, Fan { ..fan_b, margin: 5 }], temperature: 45)
  fancurve.set_temperature("b", 60)
  expect controller.tick().fans[1].target == 80 and duty_in("B") == 60

  (hung, _) = with Fs = hung_reads(["a"]) { tick_within(2s, edit controller) }
  expect hung.readings["b"] is :unreadable(_) and duty_in("B") == 100

  fancurve.set_temperature("b", 57)
  after = controller.tick().fans[1]
  expect after.reason.set_by == :zone(0, "b", 57) and after.target == 74 and duty_in("B") == 90
}

// These are chosen so that no read ends just as its time does.
table ReadTime | length: Duration {
  quick        | 0s
  slow         | 310ms
  slower       | 2130ms
  hung         | 1h
}

table Limit | length: Duration {
  short     | 1s
  medium    | 3s
  long      | 20s
}

data Probe { read_time: ReadTime, max_age: Limit }

test "however reads hang, they get half of a tick's time and no more, and the tick applies" (
  probes: [Probe; 3],
  deadline: Limit,
  is_slow_to_start: Bool,
) {
  sim.set_max_delay(0ms)
  _ = start(fans, temperature: 95)
  sensors = List.filled_by(3, at => Sensor {
    file: fans[at].watches[0],
    max_age: probes[at].max_age.length,
  })

  var controller = Controller(fancurve.fake_root(), sensors, fans)
  tree = SlowReads {
    delays: Map.of_pairs(List.filled_by(3, at => (sensors[at].file, probes[at].read_time.length))),
    first_look: if is_slow_to_start { 400ms } else { 0s },
  }

  half = deadline.length / 2
  var waited = tree.first_look
  (report, took) = with Fs = (copy tree) { tick_within(deadline.length, edit controller) }
  expect report.outcome == :applied and took <= half

  for at, probe in probes {
    reading = report.readings[sensors[at].file]
    waited += min(probe.read_time.length, probe.max_age.length)
    if waited > half or probe.read_time.length > probe.max_age.length {
      expect reading is :unreadable(_)
    } else if took < probe.max_age.length {
      expect reading == :fresh(95)
    }

    expect duties(fans)[at] == if reading is :fresh(_) { 60 } else { 100 }
  }

  // No read is cut short early, and none is waited for past its max_age, though it may be repeated.
  expect min(waited, half) <= took <= 2 * waited
}

test "with no deadline, each hung read still gets its sensor's max_age" {
  var controller = start(fans, temperature: 95)
  began = Clock.now()
  report = with Fs = hung_reads(["a", "b", "c"]) { controller.tick() }
  expect report.outcome == :applied and 30s <= Clock.now() - began < 30.2s
}

test "a tick that's canceled while a read hangs changes no fan" {
  var controller = start(fans[..2], temperature: 95)
  with Fs = hung_reads(["b"]) {
    (report, _) = tasks.race(() => tick_within(2s, edit controller).0, () => tasks.sleep(500ms))
    expect report.problems == [:unreadable("b", :canceled), :write_failed("A", :canceled)]
  }

  expect duties(fans[..2]) == [50, 50]
}

test "a write that hangs is reported at the deadline, and the tick rolls back" {
  var controller = start(fans, temperature: 95)
  fancurve.set_contents("b", "ERR\n")

  // The third sync is that of B's new file, before its rename.
  disk = SlowSyncs { delay: 1h, only: 3 }
  (report, took) = with Disk = (copy disk) { tick_within(2s, edit controller) }
  expect report.outcome == :rolled_back and 2s <= took < 2.2s
  expect report.problems == [:garbled("b"), :write_failed("B", :busy)]
  expect duties(fans) == [50, 50, 50]
  expect report.fans.map(fan => fan.written) == [50, none, none]
}
