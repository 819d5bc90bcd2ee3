// These tests see only what an importer does, and run on the fake tree that the package ships.
import fancurve { Controller, Curve, Duty, Fan, Sensor }
import tasks

with fancurve

type Probe = cpu | gpu | inlet
type Position = front | rear | side
type WholeDegrees = Int where -10 <= it <= 110

type Event =
  | measure(Probe, WholeDegrees)
  | garble(Probe)
  | unplug(Probe)
  | jam(Position)
  | repair
  | wait

type Events = List<Event> where it.size <= 24

// Each sensor's max_age, in seconds.
const max_ages: Map<Text, Int> = Map.of_pairs([("cpu", 10), ("gpu", 6), ("inlet", 14)])

// Every fan's curve runs from 10% at 30 degrees to 100% at 70.
const fans: List<Fan> = [
  fan("front", ["cpu"], floor: 0, step: 1),
  fan("rear", ["cpu", "gpu"], floor: 25, step: 7),
  fan("side", ["inlet", "gpu"], floor: 50, step: 100),
]

fn fan(file: Str, watches: List<Text>, floor: Duty, step: fancurve.Step) -> Fan {
  Fan { file, watches, curve: Curve([(30, 10), (70, 100)]), floor, step, initial_duty: 50 }
}

fn start() -> Controller {
  for probe in Probe.all { fancurve.set_temperature(probe.name, 45) }
  for each in fans { fancurve.set_duty(each.file, 50) }
  sensors =
    max_ages.map((file, seconds) => Sensor { file, max_age: Duration.from_seconds(seconds) })
  Controller(fancurve.fake_root(), sensors, fans)
}

fn duties() -> List<Int> {
  fans.map(each => Int(fancurve.duty_of(each.file) else panic("{each.file} holds no duty")))
}

// The spec's rules, written out slowly. A sensor has no entry in `degrees` if it's garbled.
data Model {
  degrees: Map<Text, Int> = Map.of_pairs([("cpu", 45), ("gpu", 45), ("inlet", 45)]),
  seconds_old: Map<Text, Int> = Map.of_pairs([("cpu", 0), ("gpu", 0), ("inlet", 0)]),
  broken: Set<Text> = Set(),
  duties: List<Int> = [50, 50, 50],
}

fn Model.is_usable(self, sensor: Str) -> Bool {
  @degrees.has(sensor) and @seconds_old[sensor] <= max_ages[sensor] and not @broken.has(sensor)
}

fn Model.target(self, of: Fan) -> Int {
  if not of.watches.all(sensor => @is_usable(sensor)) { return 100 }
  var target: Int = max(of.floor, 10)
  for sensor in of.watches {
    while target < 100 and (target - 10) * 40 < (@degrees[sensor] - 30) * 90 { target += 1 }
  }

  target
}

// Returns whether the tick applied.
fn Model.tick(edit self) -> Bool {
  if fans.any(each => @broken.has(each.file)) { return false }
  for at, each in fans {
    target = @target(each)
    if not each.watches.all(sensor => @is_usable(sensor)) { @duties[at] = 100 }
    for _ in 0..each.step { @duties[at] += (target - @duties[at]).sign() }
  }

  true
}

// Makes the same thing happen to the model and to the tree.
fn happen(event: Event, edit model: Model) {
  match event {
    :measure(probe, degrees) => {
      fancurve.set_temperature(probe.name, fancurve.Celsius(degrees))
      model.degrees[probe.name] = degrees
      model.seconds_old[probe.name] = 0
    }
    :garble(probe) => {
      fancurve.set_contents(probe.name, "ERR\n")
      _ = model.degrees.swap_remove(probe.name)
    }
    :unplug(probe) => if model.broken.add(probe.name) { fancurve.break_file(probe.name) }
    :jam(position) => if model.broken.add(position.name) { fancurve.break_file(position.name) }
    :repair => {
      for file in model.broken { fancurve.mend_file(file) }
      model.broken.clear()
    }
    :wait => {
      _ = tasks.sleep(4s)
      for probe in Probe.all { model.seconds_old[probe.name] += 4 }
    }
  }
}

test "the controller agrees with a plain model, with a tick after each event" (events: Events) {
  var controller = start(), model = Model {}
  for event in events {
    happen(event, edit model)
    report = controller.tick()
    expect report.outcome == if model.tick() { :applied } else { :rolled_back }
    expect duties() == model.duties
    for at, each in fans {
      expect report.fans[at].target == model.target(each)
      expect report.fans[at].written is some(duty) and duty == model.duties[at]
    }

    bad_sensors = Probe.all.count(probe => not model.is_usable(probe.name))
    expect report.problems.size == bad_sensors + if report.outcome is :applied { 0 } else { 1 }
  }
}

test "whatever the disk does, no fan is harmed and the report is true" {
  var controller = start()
  fancurve.set_temperature("cpu", 65)
  fancurve.set_temperature("inlet", 20)
  simulate(() => {
    var in_doubt = fans.map(_ => false), may_owe_a_jump = fans.map(_ => false)
    for _ in 0..2 {
      before = duties()
      report = controller.tick()
      after = duties()
      for at, each in fans {
        change = after[at] - before[at]
        is_blind = each.watches.any(sensor => report.readings[sensor] is not :fresh(_))
        expect after[at] >= each.floor and change >= -each.step
        expect change <= each.step or is_blind or may_owe_a_jump[at]
        if is_blind and report.outcome is :applied { expect after[at] == 100 }
        if report.fans[at].written is some(duty) { expect duty == after[at] }

        // Once a write and its restore have both gone unanswered, nothing says which duty the file
        // has, and the faster one counts as the previous duty.
        if report.outcome is :rolled_back { expect change == 0 or (in_doubt[at] and change > 0) }
        in_doubt[at] = report.fans[at].written is none
        may_owe_a_jump[at] = in_doubt[at] and is_blind
      }
    }
  })
}
