// What the report says is written, before the controller has written every fan.
import fancurve { Controller, Duty, Fan, Outcome }
import io
import ./bench { duties, fans, sensors }

with fancurve

fn tick(edit controller: Controller) -> (Outcome, List<Duty?>) {
  report = controller.tick()
  (report.outcome, report.fans.map(fan => fan.written))
}

test "after a restart, a fan has no written duty until the controller has put one in its file" {
  for sensor in sensors { fancurve.set_temperature(sensor.file, 30) }
  for file in ["A", "C"] { fancurve.set_duty(file, 30) }
  var controller =
    Controller(fancurve.fake_root(), sensors, fans.map(fan => Fan { ..fan, initial_duty: 100 }))
  for _ in 0..2 {
    expect tick(edit controller) == (:rolled_back, [100, none, none])
    expect duties(3) == [100, none, 30]
  }

  fancurve.set_duty("B", 30)
  expect tick(edit controller) == (:applied, [90, 90, 90])

  io.remove("A")
  expect tick(edit controller) == (:rolled_back, [90, 90, 90])
}
