// Pinning and releasing a fan, as an importer sees them.
import fancurve { Cause, Celsius, Duty, Fan, FanReport, Reason, UnknownFan }
import ./helpers/fixtures { Warmth, cpu_fan }
import ./helpers/trees { duties_at, start, tick_at }

with fancurve

fn undelayed(target: Duty, written: Duty?, set_by: Cause) -> FanReport {
  FanReport { file: "fan", target, written, reason: Reason { set_by, is_delayed: false } }
}

test "a fan stays at its pin whatever its zone asks for, until it's released" {
  var controller = start([cpu_fan])
  expect duties_at(edit controller, [60]) == [70]

  controller.pin("fan", 50)
  expect fancurve.duty_of("fan") == 70
  for cpu in [60, 70, 40] {
    expect tick_at(edit controller, Celsius(cpu)).fans[0] == undelayed(50, 50, :pin)
    expect fancurve.duty_of("fan") == 50
  }

  controller.release("fan")
  expect fancurve.duty_of("fan") == 50
  expect tick_at(edit controller, 40).fans[0] == undelayed(30, 30, :zone(0, "cpu", 40))
  expect fancurve.duty_of("fan") == 30
}

test "pinning again replaces the pin, and releasing again does nothing" {
  var controller = start([cpu_fan])
  controller.pin("fan", 90)
  controller.pin("fan", 45)
  expect duties_at(edit controller, [60]) == [45]

  controller.pin("fan", 100)
  expect duties_at(edit controller, [60]) == [100]

  controller.release("fan")
  controller.release("fan")
  expect duties_at(edit controller, [60]) == [70]
}

test "a pinned fan's zones go on following their readings" {
  var controller = start([Fan { ..cpu_fan, margin: 5 }])
  controller.pin("fan", 50)
  expect duties_at(edit controller, [60, 68, 65]) == [50, 50, 50]

  controller.release("fan")
  expect tick_at(edit controller, 64).fans[0] == undelayed(94, 94, :zone(0, "cpu", 68))
}

test "a delay doesn't keep a fan from slowing to its pin, and starts afresh after it" {
  var controller = start([Fan { ..cpu_fan, delay: 2 }])
  expect duties_at(edit controller, [50]) == [70]

  controller.pin("fan", 60)
  expect tick_at(edit controller, 50).fans[0] == undelayed(60, 60, :pin)

  controller.release("fan")
  expect duties_at(edit controller, [50, 50, 50]) == [60, 60, 40]
}

test "pinning one fan leaves another alone" {
  var controller = start([Fan { ..cpu_fan, file: "front" }, Fan { ..cpu_fan, file: "rear" }])
  controller.pin("rear", 30)
  for (cpu, front) in [(60, 70), (50, 40)] {
    _ = tick_at(edit controller, Celsius(cpu))
    expect fancurve.duty_of("front") == Duty(front) and fancurve.duty_of("rear") == 30
  }
}

test "a pin lasts through a tick that fails" {
  var controller = start([cpu_fan])
  controller.pin("fan", 50)
  fancurve.break_file("fan")
  report = tick_at(edit controller, 60)
  expect report.outcome == :rolled_back and report.fans[0] == undelayed(50, none, :pin)

  fancurve.mend_file("fan")
  expect duties_at(edit controller, [60]) == [50]
}

test "a name that isn't a fan's file is refused, and changes nothing" {
  var controller = start([cpu_fan])
  name = each("nobody", "cpu", "./fan", "")
  expect controller.pin(name, 50) fails UnknownFan { file } and file == name
  expect controller.release(name) fails UnknownFan { file } and file == name
  expect tick_at(edit controller, 60).fans[0] == undelayed(70, 70, :zone(0, "cpu", 60))
}

test "the refusal prints as a sentence" {
  error = UnknownFan { file: "nobody" }
  expect "{error}" == "\"nobody\" isn't one of the fans"
}

test "a bad sensor sends a pinned fan to full speed, and then it steps back to its pin" {
  var controller = start([Fan { ..cpu_fan, step: 20, delay: 2 }])
  controller.pin("fan", 50)
  expect duties_at(edit controller, [60]) == [50]
  expect tick_at(edit controller, none).fans[0] == undelayed(100, 100, :bad_sensor("cpu"))
  expect duties_at(edit controller, [60, 60, 60, 60]) == [80, 60, 50, 50]
}

test "a fan steps to its pin, and steps away when it's released" {
  var controller = start([Fan { ..cpu_fan, step: 10 }])
  controller.pin("fan", 45)
  expect tick_at(edit controller, 70).fans[0] == undelayed(45, 60, :pin)
  expect duties_at(edit controller, [70, 70, 70]) == [50, 45, 45]

  controller.release("fan")
  expect duties_at(edit controller, [70, 70]) == [55, 65]
}

test "a pin below the floor holds the fan at its floor, with no delay" {
  var controller = start([Fan { ..cpu_fan, delay: 2 }])
  controller.pin("fan", Duty(each(0, 24)))
  expect tick_at(edit controller, 70).fans[0] == undelayed(25, 25, :floor)
}

test "a pin that no tick applied leaves the count as it was" {
  var controller = start([Fan { ..cpu_fan, delay: 2 }])
  expect duties_at(edit controller, [50]) == [70]

  controller.pin("fan", 60)
  if each(false, true) {
    fancurve.break_file("fan")
    expect tick_at(edit controller, 50).outcome == :rolled_back
    fancurve.mend_file("fan")
  }

  controller.release("fan")
  expect duties_at(edit controller, [50, 50]) == [70, 40]
}

test "a new controller has none of an earlier one's pins" {
  var earlier = start([cpu_fan])
  earlier.pin("fan", 50)
  expect duties_at(edit earlier, [60]) == [50]

  var controller = start([cpu_fan])
  expect duties_at(edit controller, [60]) == [70]
}

// Each tick's pin and reading.
type Run = List<(Duty?, Warmth?)> where it.size <= 10

test "however one fan is pinned, another does just what it does with no pins" (run: Run) {
  other = Fan { ..cpu_fan, step: 10, margin: 3, delay: 2 }
  var controller = start([Fan { ..other, file: "pinned" }, other])
  var unpinned = start([Fan { ..other, file: "twin" }])
  for (pin, cpu) in run {
    if pin is some(duty) { controller.pin("pinned", duty) } else { controller.release("pinned") }
    report = tick_at(edit controller, cpu.map(degrees => Celsius(degrees)))
    expect report.fans[1] == FanReport { ..unpinned.tick().fans[0], file: "fan" }
  }
}
