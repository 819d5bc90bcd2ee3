// Zones, margins and delays, as an importer sees them.
import fancurve { Cause, Celsius, Controller, Curve, Delay, Fan, FanReport, Margin, Reason, Zone }
import ./helpers/fixtures { Warmth, cpu_fan, sensor }
import ./helpers/trees { duties_at, duty_in, start, tick_at }

with fancurve

const inlet_zone: Zone = Zone { watches: ["inlet"], curve: Curve([(20, 20), (40, 100)]) }
const two_zones: Fan = Fan { ..cpu_fan, extra_zones: [inlet_zone] }

test "the zone that asks for most sets the target, unless the floor is higher" {
  var controller = start([two_zones])
  ticks: List<(Celsius, Celsius, Int, Cause)> = [
    (45, 20, 35, :zone(0, "cpu", 45)),
    (45, 35, 80, :zone(1, "inlet", 35)),
    (50, 25, 40, :zone(0, "cpu", 50)),
    (30, 20, 25, :floor),
    (35, 20, 25, :zone(0, "cpu", 35)),
  ]

  for (cpu, inlet, expected, cause) in ticks {
    expect tick_at(edit controller, cpu, inlet).fans[0].reason.set_by == cause
    expect duty_in("fan") == expected
  }
}

test "a bad sensor in a further zone means full speed at once" {
  var controller = start([Fan { ..two_zones, step: 1 }])
  _ = tick_at(edit controller, 30, none)
  expect duty_in("fan") == 100
}

fn with_zone_watching(watches: List<Text>) -> Fan {
  Fan { ..cpu_fan, extra_zones: [Zone { ..inlet_zone, watches }] }
}

test "a zone has to watch some of the listed sensors" {
  (watches, error): (List<Text>, fancurve.LayoutError) = each(
    ([], :watches_nothing("fan")),
    (["gpu"], :unknown_sensor("gpu")),
    (["inlet", "fan"], :unknown_sensor("fan")),
  )

  sensors = [sensor("cpu"), sensor("inlet")]
  expect Controller(fancurve.fake_root(), sensors, [with_zone_watching(watches)]) fails found
    and found == error
}

test "a sensor may be in several zones, and is read no more often for that" {
  var controller = start([with_zone_watching(["cpu"])], unwatched: ["inlet"])
  _ = tick_at(edit controller, 35)
  expect duty_in("fan") == 80
  expect Fs.read.calls.size == 2
}

test "a held temperature rises at once, and falls only past the margin" {
  var controller = start([Fan { ..cpu_fan, margin: 2 }])
  ticks: List<(Celsius, Celsius, Int)> = [
    (60, 60, 70),
    (61, 61, 73),
    (59, 61, 73),
    (60.5, 61, 73),
    (58, 60, 70),
    (50, 52, 46),
    (62, 62, 76),
  ]

  for (cpu, held, expected) in ticks {
    expect tick_at(edit controller, cpu).fans[0].reason.set_by == :zone(0, "cpu", held)
    expect duty_in("fan") == expected
  }
}

test "a margin stops a fan from hunting while its sensor wobbles" {
  var controller = start([Fan { ..cpu_fan, margin: 2 }])
  for _ in 0..5 {
    for cpu in [61, 59, 60] {
      _ = tick_at(edit controller, Celsius(cpu))
      expect duty_in("fan") == 73
    }
  }
}

test "a zone with a bad sensor starts afresh, and the others go on following their readings" {
  extra_zones = [Zone { ..inlet_zone, margin: 5 }]
  var controller = start([Fan { ..cpu_fan, margin: 5, extra_zones }])
  ticks: List<(Celsius, Celsius?, Int, Cause)> = [
    (60, 35, 80, :zone(1, "inlet", 35)),
    (66, none, 100, :bad_sensor("inlet")),
    (62, 22, 88, :zone(0, "cpu", 66)),
    (30, 22, 28, :zone(1, "inlet", 22)),
  ]

  for (cpu, inlet, expected, cause) in ticks {
    expect tick_at(edit controller, cpu, inlet).fans[0].reason.set_by == cause
    expect duty_in("fan") == expected
  }
}

test "a margin costs no cooling on a curve that falls" {
  var controller = start([Fan { ..cpu_fan, curve: Curve([(30, 80), (50, 40)]), margin: 10 }])
  _ = tick_at(edit controller, 50)
  expect duty_in("fan") == 40
  expect tick_at(edit controller, 45).fans[0].reason.set_by == :zone(0, "cpu", 50)
  expect duty_in("fan") == 50
}

test "a delay keeps a fan from slowing, and starts again after a tick that wouldn't slow it" {
  var controller = start([Fan { ..cpu_fan, step: 10, delay: 2 }])
  ticks: List<(Celsius, Int, Int, Bool)> = [
    (50, 40, 70, true),
    (50, 40, 70, true),
    (60, 70, 70, false),
    (50, 40, 70, true),
    (50, 40, 70, true),
    (50, 40, 60, false),
    (50, 40, 50, false),
    (50, 40, 40, false),
    (70, 100, 50, false),
  ]

  for (cpu, target, expected, is_delayed) in ticks {
    report = tick_at(edit controller, cpu).fans[0]
    expect report.target == target and report.reason.is_delayed == is_delayed
    expect duty_in("fan") == expected
  }
}

test "a delay keeps a fan at full speed while its sensor comes and goes" {
  var controller = start([Fan { ..cpu_fan, step: 10, delay: 2 }])
  duties = duties_at(edit controller, [none, 50, 50, none, 50, 50, 50])
  expect duties == [100, 100, 100, 100, 100, 100, 90]
}

fn broken_tick(edit controller: Controller, cpu: Celsius?) -> FanReport {
  fancurve.break_file("fan")
  report = tick_at(edit controller, cpu)
  fancurve.mend_file("fan")
  expect report.outcome == :rolled_back
  report.fans[0]
}

test "a tick that fails changes no held temperature or count, and reports what it aimed for" {
  var controller = start([Fan { ..cpu_fan, margin: 5, delay: 1 }])
  _ = tick_at(edit controller, 60)
  expect duty_in("fan") == 70

  hot = broken_tick(edit controller, 70)
  expect hot.target == 100 and hot.reason.set_by == :zone(0, "cpu", 70)
  expect tick_at(edit controller, 58).fans[0].reason.set_by == :zone(0, "cpu", 60)
  expect duty_in("fan") == 70

  reason = Reason { set_by: :zone(0, "cpu", 45), is_delayed: true }
  delayed = FanReport { file: "fan", target: 35, written: 70, reason }
  expect broken_tick(edit controller, 40) == delayed
  expect tick_at(edit controller, 40).fans[0] == delayed
  expect duty_in("fan") == 70

  _ = tick_at(edit controller, 40)
  expect duty_in("fan") == 35
}

test "a bad sensor in a tick that fails doesn't make its zone forget, or reset the count" {
  var controller = start([Fan { ..cpu_fan, margin: 5, delay: 1 }])
  expect tick_at(edit controller, 50).fans[0].reason.is_delayed
  expect broken_tick(edit controller, none).reason.set_by == :bad_sensor("cpu")
  expect tick_at(edit controller, 48).fans[0].reason.set_by == :zone(0, "cpu", 50)
  expect duty_in("fan") == 40
}

test "neither a margin nor a delay can be negative" {
  expect Delay.of(-1) is none and Delay.of(0) is not none
  expect Margin.of(fancurve.Degrees.units(-1)) is none
  expect Margin.of(fancurve.Degrees.units(0)) is not none
}

type Slack = Int where 0 <= it <= 12
type Readings = List<(Warmth, Warmth?)> where it.size <= 10

data Tuning { duties: [fancurve.Duty; 3], step: fancurve.Step, margins: [Slack; 2], delay: Slack }

test "a fan is never slower than a twin with no margins or delay" (tuning: Tuning, run: Readings) {
  curve = Curve([(30, tuning.duties[0]), (50, tuning.duties[1]), (70, tuning.duties[2])])
  zone = Zone { watches: ["inlet"], curve }
  twin = Fan { ..cpu_fan, file: "twin", curve, step: tuning.step, extra_zones: [zone] }
  tuned = Fan {
    ..twin,
    file: "fan",
    margin: Margin(tuning.margins[0]),
    extra_zones: [Zone { ..zone, margin: Margin(tuning.margins[1]) }],
    delay: tuning.delay,
  }

  var controller = start([tuned]), plain = start([twin])
  for (cpu, inlet) in run {
    _ = tick_at(edit controller, Celsius(cpu), inlet.map(degrees => Celsius(degrees)))
    expect plain.tick().fans[0].written is some(least) and duty_in("fan") >= least
  }
}
