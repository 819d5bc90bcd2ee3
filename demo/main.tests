import system { FakeEnv, FakeLog, FakeStdout }
import ../tests/helpers/slow_disks { SlowSyncs }

test "the demo steps its fans down from full speed" with fancurve {
  fancurve.set_temperature("tree/sensors/cpu", 60)
  fancurve.set_temperature("tree/sensors/inlet", 22.5)
  fancurve.set_duty("tree/fans/front", 100)
  fancurve.set_duty("tree/fans/rear", 100)
  fancurve.set_duty("tree/fans/side", 100)

  var env = FakeEnv.new(), stdout = FakeStdout.new()
  env.arguments = ["tree", "2"]
  code = with Env = env, Console = edit stdout, Log = FakeLog.new() { main() }
  expect code == 0

  by_cpu = "the target was set by zone 0, held at 60 degrees, whose hottest sensor is sensors/cpu"
  expect stdout.out.utf8_lossy().lines() == [
    "applied: fans/front 90 (target 25), fans/rear 80 (target 70), fans/side 100 (target 70)",
    "  fans/front: the target was set by the floor",
    "  fans/rear: {by_cpu}",
    "  fans/side: {by_cpu}, and the delay kept the fan from slowing",
    "applied: fans/front 80 (target 25), fans/rear 70 (target 70), fans/side 90 (target 70)",
    "  fans/front: the target was set by the floor",
    "  fans/rear: {by_cpu}",
    "  fans/side: {by_cpu}",
  ]

  expect fancurve.duty_of("tree/fans/rear") == 70
}

test "the demo reports a write that hangs" with fancurve {
  for sensor in sensors { fancurve.set_temperature("tree/{sensor.file}", 40) }
  for fan in fans { fancurve.set_duty("tree/{fan.file}", 100) }

  var env = FakeEnv.new(), stdout = FakeStdout.new()
  env.arguments = ["tree", "1"]
  with Env = env, Console = edit stdout, Log = FakeLog.new(), Disk = (SlowSyncs { delay: 1h }) {
    expect main() == 0
  }

  expect stdout.out.starts_with("problem: the fan fans/front can't be written: it's busy\n")
}
