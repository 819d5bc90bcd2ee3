// What the report says is written, before the controller has written every fan.
import fancurve { Controller, Duty, Fan, Outcome }
import io
import ./helpers/fixtures { fan_a, fan_b, fan_c, sensor }
import ./helpers/trees { start }

with fancurve

fn tick(edit controller: Controller) -> (Outcome, List<Duty?>) {
  report = controller.tick()
  (report.outcome, report.fans.map(fan => fan.written))
}

test "after a restart, a fan has no written duty until the controller has put one in its file" {
  fans = [fan_a, fan_b, fan_c].map(fan => Fan { ..fan, initial_duty: 100 })
  sensors = [sensor("a"), sensor("b"), sensor("c")]
  for each in sensors { fancurve.set_temperature(each.file, 30) }
  for file in ["A", "C"] { fancurve.set_duty(file, 30) }
  var controller = Controller(fancurve.fake_root(), sensors, fans)
  for _ in 0..2 {
    expect tick(edit controller) == (:rolled_back, [100, none, none])
    expect fans.map(fan => fancurve.duty_of(fan.file)) == [100, none, 30]
  }

  fancurve.set_duty("B", 30)
  expect tick(edit controller) == (:applied, [90, 90, 90])

  io.remove("A")
  expect tick(edit controller) == (:rolled_back, [90, 90, 90])
}

test "a first tick that rolls back reports a delay, but doesn't count toward it" {
  var controller = start([fan_a, Fan { ..fan_b, delay: 1 }], temperature: 45)
  fancurve.set_temperature("b", 30)
  io.remove("A")
  failed = controller.tick()
  expect failed.outcome == :rolled_back and failed.fans[1].reason.is_delayed
  expect failed.fans[1].target == 20 and failed.fans[1].written is none

  fancurve.set_duty("A", 50)
  delayed = controller.tick().fans[1]
  expect delayed.reason.is_delayed and delayed.written == 50

  slowed = controller.tick().fans[1]
  expect not slowed.reason.is_delayed and slowed.written == 40
}
