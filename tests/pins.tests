// Pinning and releasing a fan, as an importer sees them.
import fancurve {
  Cause, Celsius, Controller, Curve, Duty, Fan, FanReport, Reason, Report, Sensor, UnknownFan,
}

with fancurve

const plain: Fan = Fan {
  file: "fan",
  watches: ["cpu"],
  curve: Curve([(30, 20), (50, 40), (70, 100)]),
  floor: 25,
  step: 100,
  initial_duty: 70,
}

fn start(fans: [Fan]) -> Controller {
  for fan in fans { fancurve.set_duty(fan.file, fan.initial_duty) }
  Controller(fancurve.fake_root(), [Sensor { file: "cpu", max_age: 10s }], fans)
}

// The sensor is garbled if it's given none.
fn tick(edit controller: Controller, cpu: Celsius?) -> Report {
  match cpu {
    some(temperature) => fancurve.set_temperature("cpu", temperature)
    none => fancurve.set_contents("cpu", "ERR\n")
  }

  controller.tick()
}

// Runs a tick for each reading, and returns the duty that each leaves in the fan's file.
fn duties_at(edit controller: Controller, readings: [Celsius?]) -> List<Duty?> {
  readings.map(cpu => {
    _ = tick(edit controller, cpu)
    fancurve.duty_of("fan")
  })
}

fn undelayed(target: Duty, written: Duty, set_by: Cause) -> FanReport {
  FanReport { file: "fan", target, written, reason: Reason { set_by, is_delayed: false } }
}

test "a fan stays at its pin whatever its zone asks for, until it's released" {
  var controller = start([plain])
  expect duties_at(edit controller, [60]) == [70]

  controller.pin("fan", 50)
  expect fancurve.duty_of("fan") == 70
  for cpu in [60, 70, 40] {
    expect tick(edit controller, Celsius(cpu)).fans[0] == undelayed(50, 50, :pin)
    expect fancurve.duty_of("fan") == 50
  }

  controller.release("fan")
  expect fancurve.duty_of("fan") == 50
  expect tick(edit controller, 40).fans[0] == undelayed(30, 30, :zone(0, "cpu", 40))
  expect fancurve.duty_of("fan") == 30
}

test "pinning again replaces the pin, and releasing again does nothing" {
  var controller = start([plain])
  controller.pin("fan", 90)
  controller.pin("fan", 45)
  expect duties_at(edit controller, [60]) == [45]

  controller.pin("fan", 100)
  expect duties_at(edit controller, [60]) == [100]

  controller.release("fan")
  controller.release("fan")
  expect duties_at(edit controller, [60]) == [70]
}

test "a pinned fan's zones go on following their readings" {
  var controller = start([Fan { ..plain, margin: 5 }])
  controller.pin("fan", 50)
  expect duties_at(edit controller, [60, 68, 65]) == [50, 50, 50]

  controller.release("fan")
  expect tick(edit controller, 64).fans[0] == undelayed(94, 94, :zone(0, "cpu", 68))
}

test "a delay doesn't keep a fan from slowing to its pin, and starts afresh after it" {
  var controller = start([Fan { ..plain, delay: 2 }])
  expect duties_at(edit controller, [50]) == [70]

  controller.pin("fan", 60)
  expect tick(edit controller, 50).fans[0] == undelayed(60, 60, :pin)

  controller.release("fan")
  expect duties_at(edit controller, [50, 50, 50]) == [60, 60, 40]
}

test "pinning one fan leaves another alone" {
  var controller = start([Fan { ..plain, file: "front" }, Fan { ..plain, file: "rear" }])
  controller.pin("rear", 30)
  for (cpu, front) in [(60, 70), (50, 40)] {
    _ = tick(edit controller, Celsius(cpu))
    expect fancurve.duty_of("front") == Duty(front) and fancurve.duty_of("rear") == 30
  }
}

test "a pin lasts through a tick that fails" {
  var controller = start([plain])
  controller.pin("fan", 50)
  fancurve.break_file("fan")
  report = tick(edit controller, 60)
  expect report.outcome == :rolled_back and report.fans[0] == undelayed(50, 70, :pin)

  fancurve.mend_file("fan")
  expect duties_at(edit controller, [60]) == [50]
}

test "a name that isn't a fan's file is refused, and changes nothing" {
  var controller = start([plain])
  name = each("nobody", "cpu", "./fan", "")
  expect controller.pin(name, 50) fails UnknownFan { file } and file == name
  expect controller.release(name) fails UnknownFan { file } and file == name
  expect tick(edit controller, 60).fans[0] == undelayed(70, 70, :zone(0, "cpu", 60))
}

test "the refusal prints as a sentence" {
  error = UnknownFan { file: "nobody" }
  expect "{error}" == "\"nobody\" isn't one of the fans"
}
