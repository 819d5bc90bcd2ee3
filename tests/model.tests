// These tests see only what an importer does, and run on the fake tree that the package ships.
import fancurve { Cause, Celsius, Controller, Curve, Duty, Fan, Reason, Sensor, Zone }
import tasks

with fancurve

type Probe = cpu | gpu | inlet
type Position = front | rear | side | top
type WholeDegrees = Int where -10 <= it <= 110

type Event =
  | measure(Probe, WholeDegrees)
  | garble(Probe)
  | unplug(Probe)
  | jam(Position)
  | pin(Position, Duty)
  | release(Position)
  | repair
  | wait

type Events = List<Event> where it.size <= 24

// Each sensor's max_age, in seconds.
const max_ages: Map<Text, Int> = Map.of_pairs([("cpu", 10), ("gpu", 6), ("inlet", 14)])

const rising: Curve = Curve([(30, 10), (70, 100)])
const falling: Curve = Curve([(0, 80), (60, 20)])

const fans: List<Fan> = [
  fan("front", ["cpu"], floor: 0, step: 1),
  fan("rear", ["cpu", "gpu"], floor: 25, step: 7),
  fan("side", ["inlet", "gpu"], floor: 50, step: 100),
  Fan {
    ..fan("top", ["gpu"], floor: 40, step: 15),
    margin: 8,
    extra_zones: [
      Zone { watches: ["inlet"], curve: falling, margin: 20 },
      Zone { watches: ["gpu", "cpu"], curve: rising, margin: 3 },
    ],
    delay: 2,
  },
]

fn fan(file: Str, watches: List<Text>, floor: Duty, step: fancurve.Step) -> Fan {
  Fan { file, watches, curve: rising, floor, step, initial_duty: 50 }
}

fn start() -> Controller {
  for probe in Probe.all { fancurve.set_temperature(probe.name, 45) }
  for each in fans { fancurve.set_duty(each.file, 50) }
  sensors =
    max_ages.map((file, seconds) => Sensor { file, max_age: Duration.from_seconds(seconds) })
  Controller(fancurve.fake_root(), sensors, fans)
}

fn duties() -> List<Int> {
  fans.map(each => Int(fancurve.duty_of(each.file) else panic("{each.file} holds no duty")))
}

fn zones_of(fan: Fan) -> List<Zone> {
  [Zone { watches: fan.watches, curve: fan.curve, margin: fan.margin }] + fan.extra_zones
}

fn watched_by(fan: Fan) -> List<Text> { zones_of(fan).flat_map(zone => zone.watches) }

// Each of these curves has two points.
fn duty_on(curve: Curve, degrees: Int) -> Int {
  (cold, hot) = (curve.points[0].0.to_int(:down), curve.points[1].0.to_int(:down))
  (first, last) = (curve.points[0].1, curve.points[1].1)
  var duty = 0
  while (duty - first) * (hot - cold) < (degrees.clamp(cold, hot) - cold) * (last - first) {
    duty += 1
  }

  duty
}

// The spec's rules, written out slowly. A sensor has no entry in `degrees` if it's garbled.
data Model {
  degrees: Map<Text, Int> = Map.of_pairs([("cpu", 45), ("gpu", 45), ("inlet", 45)]),
  seconds_old: Map<Text, Int> = Map.of_pairs([("cpu", 0), ("gpu", 0), ("inlet", 0)]),
  broken: Set<Text> = Set(),
  duties: List<Int> = [50, 50, 50, 50],
  was_written: List<Bool> = [false, false, false, false],
  held: Map<(Text, Int), Int> = Map(),  // by fan and zone
  counts: List<Int> = [0, 0, 0, 0],
  pins: Map<Text, Int> = Map(),
}

fn Model.is_usable(self, sensor: Str) -> Bool {
  @degrees.has(sensor) and @seconds_old[sensor] <= max_ages[sensor] and not @broken.has(sensor)
}

// Moves the zone's held temperature, and returns what it asks for if its sensors are good.
fn Model.follow(edit self, file: Text, number: Int, zone: Zone) -> (Int, Cause)? {
  if not zone.watches.all(sensor => @is_usable(sensor)) {
    _ = @held.swap_remove((file, number))
    return none
  }

  sensor = zone.watches.sorted_by(sensor => -@degrees[sensor])[0]
  hottest = @degrees[sensor]
  margin = zone.margin.to_int(:down)
  var held = @held.get((file, number)) else hottest
  if hottest > held { held = hottest }
  if held - hottest > margin { held = hottest + margin }
  @held[(file, number)] = held

  duty = max(duty_on(zone.curve, held), duty_on(zone.curve, hottest))
  (duty, Cause.zone(number, sensor, Celsius(held)))
}

fn Model.target(edit self, of: Fan) -> (Int, Cause) {
  var candidates = List<(Int, Cause)>()
  for number, zone in zones_of(of) {
    if @follow(of.file, number, zone) is some(asked) { candidates.push(asked) }
  }

  for sensor in watched_by(of) {
    if not @is_usable(sensor) { return (100, :bad_sensor(sensor)) }
  }

  if @pins.get(of.file) is some(pin) { candidates = [(pin, :pin)] }
  candidates.push((of.floor, :floor))
  candidates.sorted_by(((duty, _)) => -duty)[0]
}

// Returns the outcome, and each fan's target and reason.
fn Model.tick(edit self) -> (fancurve.Outcome, List<(Int, Reason)>) {
  var next = copy self, aims = List<(Int, Reason)>()
  for at, each in fans {
    (target, set_by) = next.target(each)
    next.counts[at] = if target < @duties[at] { @counts[at] + 1 } else { 0 }
    if @pins.has(each.file) { next.counts[at] = 0 }
    is_delayed = 1 <= next.counts[at] <= each.delay
    aims.push((target, Reason { set_by, is_delayed }))

    if is_delayed { continue }
    if set_by is :bad_sensor(_) { next.duties[at] = 100 }
    for _ in 0..each.step { next.duties[at] += (target - next.duties[at]).sign() }
  }

  // The fans before a broken one are written, and then restored.
  first_broken = fans.find_where(each => @broken.has(each.file))
  if first_broken is none { self = next }
  for at in 0..(first_broken else fans.size) { @was_written[at] = true }
  (if first_broken is none { :applied } else { :rolled_back }, aims)
}

// Makes the same thing happen to the model, and to the tree or the controller.
fn happen(event: Event, edit model: Model, edit controller: Controller) {
  match event {
    :measure(probe, degrees) => {
      fancurve.set_temperature(probe.name, Celsius(degrees))
      model.degrees[probe.name] = degrees
      model.seconds_old[probe.name] = 0
    }
    :garble(probe) => {
      fancurve.set_contents(probe.name, "ERR\n")
      _ = model.degrees.swap_remove(probe.name)
    }
    :unplug(probe) => if model.broken.add(probe.name) { fancurve.break_file(probe.name) }
    :jam(position) => if model.broken.add(position.name) { fancurve.break_file(position.name) }
    :pin(position, duty) => {
      controller.pin(position.name, duty)
      model.pins[position.name] = duty
    }
    :release(position) => {
      controller.release(position.name)
      _ = model.pins.swap_remove(position.name)
    }
    :repair => {
      for file in model.broken { fancurve.mend_file(file) }
      model.broken.clear()
    }
    :wait => {
      _ = tasks.sleep(4s)
      for probe in Probe.all { model.seconds_old[probe.name] += 4 }
    }
  }
}

test "the controller agrees with a plain model, with a tick after each event" (events: Events) {
  var controller = start(), model = Model {}
  for event in events {
    happen(event, edit model, edit controller)
    report = controller.tick()
    (outcome, aims) = model.tick()
    expect report.outcome == outcome
    expect duties() == model.duties
    for at in 0..fans.size {
      expect (report.fans[at].target, report.fans[at].reason) == aims[at]
      expect report.fans[at].written
        == if model.was_written[at] { Duty.of(model.duties[at]) } else { none }
    }

    bad_sensors = Probe.all.count(probe => not model.is_usable(probe.name))
    expect report.problems.size == bad_sensors + if report.outcome is :applied { 0 } else { 1 }
  }
}

test "whatever the disk does, no fan is harmed and the report is true" {
  var controller = start()
  fancurve.set_temperature("cpu", 65)
  fancurve.set_temperature("inlet", 20)
  simulate(() => {
    var in_doubt = fans.map(_ => false), may_owe_a_jump = fans.map(_ => false)
    for _ in 0..2 {
      before = duties()
      report = controller.tick()
      after = duties()
      for at, each in fans {
        change = after[at] - before[at]
        has_bad_sensor = watched_by(each).any(sensor => report.readings[sensor] is not :fresh(_))
        expect after[at] >= each.floor and change >= -each.step
        expect change <= each.step or has_bad_sensor or may_owe_a_jump[at]
        if has_bad_sensor and report.outcome is :applied { expect after[at] == 100 }
        if report.fans[at].written is some(duty) { expect duty == after[at] }

        // Once a write and its restore have both gone unanswered, nothing says which duty the file
        // has, and the faster one counts as the previous duty.
        if report.outcome is :rolled_back { expect change == 0 or (in_doubt[at] and change > 0) }
        is_named = report.problems.any(one => one is :not_restored(file, _) and file == each.file)
        in_doubt[at] = report.fans[at].written is none and (in_doubt[at] or is_named)
        may_owe_a_jump[at] = in_doubt[at] and has_bad_sensor
      }
    }
  })
}
