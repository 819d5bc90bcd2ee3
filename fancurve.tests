import system { FakeDisk }
import tasks
import ./tests/helpers/fixtures { fan, sensor }
import ./tests/helpers/slow_disks { SlowReads, name_of }
import ./tests/helpers/trees { duties, start }

with Fs, Disk = FakeDisk.new()

const fans: List<Fan> = [fan("front", ["cpu"]), fan("rear", ["cpu", "gpu"])]

test "a tick reports its readings, targets and written duties" {
  var controller = start(fans, unwatched: ["room"])
  Fs.write_file("cpu", "44.5\n")
  Fs.write_file("gpu", "83\n")
  by_cpu = Reason { set_by: :zone(0, "cpu", 44.5), is_delayed: false }
  by_gpu = Reason { set_by: :zone(0, "gpu", 83), is_delayed: false }
  expect controller.tick() == Report {
    outcome: :applied,
    readings: Map.of_pairs([("cpu", :fresh(44.5)), ("gpu", :fresh(83)), ("room", :fresh(50))]),
    fans: [
      FanReport { file: "front", target: 45, written: 45, reason: by_cpu },
      FanReport { file: "rear", target: 83, written: 60, reason: by_gpu },
    ],
    problems: [],
  }

  expect duties(fans) == [45, 60]
}

test "a fan goes to full speed when its sensor goes stale, and steps down when it's back" {
  var controller = start(fans, unwatched: ["room"])
  _ = tasks.sleep(11s)
  for file in ["cpu", "room"] { Fs.write_file(file, "50\n") }
  expect controller.tick().problems is [:stale("gpu", _)]
  expect duties(fans) == [50, 100]

  Fs.write_file("gpu", "50\n")
  for rear in [90, 80, 70, 60, 50, 50] {
    expect controller.tick().problems.is_empty()
    expect duties(fans) == [50, Duty(rear)]
  }
}

test "a bad sensor that no fan watches is only reported" {
  var controller = start(fans, unwatched: ["room"])
  Fs.write_file("room", "warm\n")
  expect controller.tick().problems == [:garbled("room")]
  expect duties(fans) == [50, 50]
}

test "a tick that's rolled back doesn't count as a step" {
  var controller = start(fans, unwatched: ["room"])
  Fs.write_file("cpu", "90\n")
  Fs.denied.push("rear")
  for _ in 0..3 {
    report = controller.tick()
    expect report.outcome == :rolled_back and report.problems == [:write_failed("rear", :denied)]
    expect report.fans.map(each => (each.target, each.written)) == [(90, 50), (90, none)]
    expect duties(fans) == [50, 50]
  }

  Fs.denied.clear()
  expect controller.tick().outcome == :applied
  expect duties(fans) == [60, 60]
}

test "a fan is taken to start at full speed, unless it's told otherwise" {
  _ = start(fans)
  front = Fan { file: "front", watches: ["cpu"], curve: fan("", []).curve, floor: 20, step: 10 }
  var controller = Controller(grants.fake_folder(), [sensor("cpu")], [front])
  expect controller.tick().fans[0].written == 90
}

test "a tick with no sensors or fans does nothing" {
  var controller = Controller(grants.fake_folder(), [], [])
  expect controller.tick() == Report { outcome: :applied, readings: Map(), fans: [], problems: [] }
}

test "a tick reads the sensor files alone, and changes nothing but the duty files" {
  var controller = start(fans, unwatched: ["room"])
  Fs.write_file("cpu", "90\n")
  Fs.write_file("notes", "not the controller's\n")
  var expected = copy Fs.files
  for file in ["front", "rear"] { expected[file] = copy "60\n".bytes }

  _ = controller.tick()
  expect Fs.files == expected

  // Each sensor is read by its name, and then opened and read. That accounts for every read.
  sensors: List<Text> = ["cpu", "gpu", "room"]
  expect Fs.read.calls.map(call => name_of(call.args.at)) == sensors
  expect Disk.open.calls.map(call => name_of(call.args.at)) == sensors
  expect Disk.open.calls.all(call => call.args.mode is :read)
  expect Disk.read_at_yielding.calls.size == 3 and Disk.read_at.calls.is_empty()
}

test "a tick that's canceled between its writes rolls back" {
  var controller = start(fans, unwatched: ["room"])
  Fs.write_file("cpu", "90\n")
  (report, _) = tasks.race(
    () => controller.tick(),
    () => {
      while Fs.files["front"] == "50\n" { _ = tasks.sleep(0s) }
    },
  )

  expect report.outcome == :rolled_back and report.problems == [:write_failed("rear", :canceled)]
  expect duties(fans) == [50, 50]
}

test "a power cut at any point in a tick leaves each file with its old duty or its new one" {
  var controller = start(fans, unwatched: ["room"])
  Fs.write_file("cpu", "90\n")
  _ = controller.tick()
  changes_in_a_tick = Fs.changes_tried

  Disk.power_loss_after = each(0..=changes_in_a_tick)
  report = controller.tick()
  Disk.restart(each(0..8))
  expect duties(fans).all(duty => duty == 60 or duty == 70)
  if report.outcome is :applied { expect duties(fans) == [70, 70] }
}

test "a fan isn't slowed by a reading that went stale while another sensor was read" {
  var controller = start(fans, unwatched: ["room"])
  for file in ["cpu", "gpu"] { Fs.write_file(file, "30\n") }
  _ = tasks.sleep(5s)
  Fs.write_file("room", "21\n")
  report = with Fs = (SlowReads { delays: Map.of_pairs([("room", 8s)]) }) { controller.tick() }
  expect duties(fans) == [100, 100]
  expect report.problems is [:stale("cpu", _), :stale("gpu", _)]
}
