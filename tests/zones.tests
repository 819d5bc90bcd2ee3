// Zones, margins and delays, as an importer sees them.
import fancurve {
  Cause, Celsius, Controller, Curve, Delay, Fan, FanReport, Margin, Reason, Report, Sensor, Zone,
}

with fancurve

const one_zone: Fan = Fan {
  file: "fan",
  watches: ["cpu"],
  curve: Curve([(30, 20), (50, 40), (70, 100)]),
  floor: 25,
  step: 100,
  initial_duty: 70,
}

const inlet_zone: Zone = Zone { watches: ["inlet"], curve: Curve([(20, 20), (40, 100)]) }
const two_zones: Fan = Fan { ..one_zone, extra_zones: [inlet_zone] }

fn start(fan: Fan) -> Controller {
  fancurve.set_duty(fan.file, fan.initial_duty)
  sensors = ["cpu", "inlet"].map(file => Sensor { file, max_age: 10s })
  Controller(fancurve.fake_root(), sensors, [fan])
}

// A sensor that's given none is garbled.
fn tick(edit controller: Controller, cpu: Celsius?, inlet: Celsius? = 20) -> Report {
  for (file, reading) in [("cpu", cpu), ("inlet", inlet)] {
    match reading {
      some(temperature) => fancurve.set_temperature(file, temperature)
      none => fancurve.set_contents(file, "ERR\n")
    }
  }

  controller.tick()
}

fn duty() -> Int {
  fancurve.duty_of("fan") else panic("the fan's file holds no duty")
}

test "the zone that asks for most sets the target, unless the floor is higher" {
  var controller = start(two_zones)
  ticks: List<(Celsius, Celsius, Int, Cause)> = [
    (45, 20, 35, :zone(0, "cpu", 45)),
    (45, 35, 80, :zone(1, "inlet", 35)),
    (50, 25, 40, :zone(0, "cpu", 50)),
    (30, 20, 25, :floor),
    (35, 20, 25, :zone(0, "cpu", 35)),
  ]

  for (cpu, inlet, expected, cause) in ticks {
    expect tick(edit controller, cpu, inlet).fans[0].reason.set_by == cause
    expect duty() == expected
  }
}

test "a bad sensor in a further zone means full speed at once" {
  var controller = start(Fan { ..two_zones, step: 1 })
  _ = tick(edit controller, 30, none)
  expect duty() == 100
}

fn with_zone_watching(watches: List<Text>) -> Fan {
  Fan { ..one_zone, extra_zones: [Zone { ..inlet_zone, watches }] }
}

test "a zone has to watch some of the listed sensors" {
  expect start(with_zone_watching([])) fails :watches_nothing("fan")
  expect start(with_zone_watching(["gpu"])) fails :unknown_sensor("gpu")
  expect start(with_zone_watching(["inlet", "fan"])) fails :unknown_sensor("fan")
}

test "a sensor may be in several zones, and is read no more often for that" {
  var controller = start(with_zone_watching(["cpu"]))
  _ = tick(edit controller, 35)
  expect duty() == 80
  expect Fs.read.calls.size == 2
}

test "a held temperature rises at once, and falls only past the margin" {
  var controller = start(Fan { ..one_zone, margin: 2 })
  ticks: List<(Celsius, Celsius, Int)> = [
    (60, 60, 70),
    (61, 61, 73),
    (59, 61, 73),
    (60.5, 61, 73),
    (58, 60, 70),
    (50, 52, 46),
    (62, 62, 76),
  ]

  for (cpu, held, expected) in ticks {
    expect tick(edit controller, cpu).fans[0].reason.set_by == :zone(0, "cpu", held)
    expect duty() == expected
  }
}

test "a margin stops a fan from hunting while its sensor wobbles" {
  var controller = start(Fan { ..one_zone, margin: 2 })
  for _ in 0..5 {
    for cpu in [61, 59, 60] {
      _ = tick(edit controller, Celsius(cpu))
      expect duty() == 73
    }
  }
}

test "a zone with a bad sensor starts afresh, and the others go on following their readings" {
  extra_zones = [Zone { ..inlet_zone, margin: 5 }]
  var controller = start(Fan { ..one_zone, margin: 5, extra_zones })
  ticks: List<(Celsius, Celsius?, Int, Cause)> = [
    (60, 35, 80, :zone(1, "inlet", 35)),
    (66, none, 100, :bad_sensor("inlet")),
    (62, 22, 88, :zone(0, "cpu", 66)),
    (30, 22, 28, :zone(1, "inlet", 22)),
  ]

  for (cpu, inlet, expected, cause) in ticks {
    expect tick(edit controller, cpu, inlet).fans[0].reason.set_by == cause
    expect duty() == expected
  }
}

test "a margin costs no cooling on a curve that falls" {
  var controller = start(Fan { ..one_zone, curve: Curve([(30, 80), (50, 40)]), margin: 10 })
  _ = tick(edit controller, 50)
  expect duty() == 40
  expect tick(edit controller, 45).fans[0].reason.set_by == :zone(0, "cpu", 50)
  expect duty() == 50
}

test "a delay keeps a fan from slowing, and starts again after a tick that wouldn't slow it" {
  var controller = start(Fan { ..one_zone, step: 10, delay: 2 })
  ticks: List<(Celsius, Int, Int, Bool)> = [
    (50, 40, 70, true),
    (50, 40, 70, true),
    (60, 70, 70, false),
    (50, 40, 70, true),
    (50, 40, 70, true),
    (50, 40, 60, false),
    (50, 40, 50, false),
    (50, 40, 40, false),
    (70, 100, 50, false),
  ]

  for (cpu, target, expected, is_delayed) in ticks {
    report = tick(edit controller, cpu).fans[0]
    expect report.target == target and report.reason.is_delayed == is_delayed
    expect duty() == expected
  }
}

test "a delay keeps a fan at full speed while its sensor comes and goes" {
  var controller = start(Fan { ..one_zone, step: 10, delay: 2 })
  readings: List<Celsius?> = [none, 50, 50, none, 50, 50, 50]
  duties = readings.map(cpu => {
    _ = tick(edit controller, cpu)
    duty()
  })

  expect duties == [100, 100, 100, 100, 100, 100, 90]
}

fn broken_tick(edit controller: Controller, cpu: Celsius?) -> FanReport {
  fancurve.break_file("fan")
  report = tick(edit controller, cpu)
  fancurve.mend_file("fan")
  expect report.outcome == :rolled_back
  report.fans[0]
}

test "a tick that fails changes no held temperature or count, and reports what it aimed for" {
  var controller = start(Fan { ..one_zone, margin: 5, delay: 1 })
  _ = tick(edit controller, 60)
  expect duty() == 70

  hot = broken_tick(edit controller, 70)
  expect hot.target == 100 and hot.reason.set_by == :zone(0, "cpu", 70)
  expect tick(edit controller, 58).fans[0].reason.set_by == :zone(0, "cpu", 60)
  expect duty() == 70

  reason = Reason { set_by: :zone(0, "cpu", 45), is_delayed: true }
  delayed = FanReport { file: "fan", target: 35, written: 70, reason }
  expect broken_tick(edit controller, 40) == delayed
  expect tick(edit controller, 40).fans[0] == delayed
  expect duty() == 70

  _ = tick(edit controller, 40)
  expect duty() == 35
}

test "a bad sensor in a tick that fails doesn't make its zone forget, or reset the count" {
  var controller = start(Fan { ..one_zone, margin: 5, delay: 1 })
  expect tick(edit controller, 50).fans[0].reason.is_delayed
  expect broken_tick(edit controller, none).reason.set_by == :bad_sensor("cpu")
  expect tick(edit controller, 48).fans[0].reason.set_by == :zone(0, "cpu", 50)
  expect duty() == 40
}

test "neither a margin nor a delay can be negative" {
  expect Delay.of(-1) is none and Delay.of(0) is not none
  expect Margin.of(fancurve.Degrees.units(-1)) is none
  expect Margin.of(fancurve.Degrees.units(0)) is not none
}

type Warmth = Int where 25 <= it <= 75
type Slack = Int where 0 <= it <= 12
type Readings = List<(Warmth, Warmth?)> where it.size <= 10

data Tuning { duties: [fancurve.Duty; 3], step: fancurve.Step, margins: [Slack; 2], delay: Slack }

test "a fan is never slower than a twin with no margins or delay" (tuning: Tuning, run: Readings) {
  curve = Curve([(30, tuning.duties[0]), (50, tuning.duties[1]), (70, tuning.duties[2])])
  zone = Zone { watches: ["inlet"], curve }
  twin = Fan { ..one_zone, file: "twin", curve, step: tuning.step, extra_zones: [zone] }
  tuned = Fan {
    ..twin,
    file: "fan",
    margin: Margin(tuning.margins[0]),
    extra_zones: [Zone { ..zone, margin: Margin(tuning.margins[1]) }],
    delay: tuning.delay,
  }

  var controller = start(tuned), plain = start(twin)
  for (cpu, inlet) in run {
    _ = tick(edit controller, Celsius(cpu), inlet.map(degrees => Celsius(degrees)))
    expect plain.tick().fans[0].written is some(least) and duty() >= least
  }
}
