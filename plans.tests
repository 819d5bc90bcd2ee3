import ./layouts { Zone }
import ./levels { Doubt, Level }
import ./tests/helpers/fixtures { fan }

// The fan has a floor of 20 and a step of 10, and its curve gives one percent for each degree.
// Returns its target and its duty.
fn plan_for(level: Level, cpu: Reading, gpu: Reading, pin: Duty? = none) -> (Duty, Duty) {
  readings = Map<Text, Reading>.of_pairs([("cpu", cpu), ("gpu", gpu), ("unwatched", :garbled)])
  watcher = fan("fan", ["cpu", "gpu"])
  planned = plan(watcher, FanState { pin, level, history: History(watcher) }, readings)
  (planned.target, planned.duty)
}

test "the hottest watched sensor sets the target" {
  expect plan_for(Level.written(50), :fresh(55), :fresh(30)) == (55, 55)
  expect plan_for(Level.written(50), :fresh(30), :fresh(45)) == (45, 45)
  expect plan_for(Level.written(50), :fresh(50), :fresh(50)) == (50, 50)
}

test "a distant target is approached one step at a time, even if it's full speed" {
  expect plan_for(Level.written(50), :fresh(120), :fresh(0)) == (100, 60)
  expect plan_for(Level.written(50), :fresh(25), :fresh(0)) == (25, 40)
}

test "a cold fan stops slowing at its floor" {
  expect plan_for(Level.written(24), :fresh(-5), :fresh(3)) == (20, 20)
}

test "one bad sensor means full speed at once" {
  bad: Reading = each(:stale(20, 1m), :garbled, :unreadable(:missing))
  expect plan_for(Level.written(20), :fresh(20), bad) == (100, 100)
  expect plan_for(Level.written(20), bad, :fresh(20)) == (100, 100)
}

test "a fan that may be at either of two duties stays within a step of both" {
  expect plan_for(:in_doubt(Doubt { low: 50, high: 56 }), :fresh(90), :fresh(0)).1 == 60
  expect plan_for(:in_doubt(Doubt { low: 50, high: 56 }), :fresh(20), :fresh(0)).1 == 46
}

test "a fan that may be at full speed steps down from there" {
  expect plan_for(:in_doubt(Doubt { low: 30, high: 100 }), :fresh(30), :fresh(0)).1 == 90
}

// Zone 0 watches b and then a, zone 1 watches d and then c, and zone 2 watches e. The floor is 20.
fn cause_of(a: Reading, b: Reading, c: Reading, d: Reading, e: Reading) -> Cause {
  first = fan("fan", ["b", "a"])
  extra_zones = [
    Zone { watches: ["d", "c"], curve: first.curve },
    Zone { watches: ["e"], curve: first.curve },
  ]

  readings = Map<Text, Reading>.of_pairs([("a", a), ("b", b), ("c", c), ("d", d), ("e", e)])
  zoned = Fan { ..first, extra_zones }
  plan(zoned, FanState(zoned), readings).reason.set_by
}

test cause_of {
  :fresh(50), :fresh(50), :fresh(50), :fresh(50), :fresh(50) => :zone(0, "b", 50)
  :fresh(51), :fresh(50), :fresh(50), :fresh(50), :fresh(50) => :zone(0, "a", 51)
  :fresh(30), :fresh(30), :fresh(50), :fresh(50), :fresh(50) => :zone(1, "d", 50)
  :fresh(10), :fresh(10), :fresh(10), :fresh(10), :fresh(20) => :zone(2, "e", 20)
  :fresh(19), :fresh(19), :fresh(19), :fresh(19), :fresh(19) => :floor
  :garbled, :garbled, :garbled, :garbled, :garbled           => :bad_sensor("b")
  :garbled, :fresh(50), :garbled, :garbled, :garbled         => :bad_sensor("a")
  :fresh(100), :fresh(50), :garbled, :stale(9, 1m), :garbled => :bad_sensor("d")
}

// The fan has a delay of 2, and has counted one tick.
fn delayed_plan(level: Level, cpu: Celsius, pin: Duty? = none) -> Plan {
  readings = Map<Text, Reading>.of_pairs([("cpu", :fresh(cpu))])
  history = History { held: [none], ticks_below: 1 }
  plan(Fan { ..fan("fan", ["cpu"]), delay: 2 }, FanState { pin, level, history }, readings)
}

test "a fan whose duty is in doubt isn't delayed, and the tick counts by its higher duty" {
  (cpu, duty, ticks_below) = each((20, 46, 2), (53, 53, 2), (56, 56, 0))
  planned = delayed_plan(:in_doubt(Doubt { low: 50, high: 56 }), Celsius(cpu))
  expect planned.duty == duty and not planned.reason.is_delayed
  expect planned.history.ticks_below == ticks_below
}

test "a pin sets the target whatever the zones ask for, and is approached a step at a time" {
  cpu: Reading = each(:fresh(0), :fresh(50), :fresh(120))
  expect plan_for(Level.written(50), cpu, :fresh(0), pin: 45) == (45, 45)
  expect plan_for(Level.written(50), cpu, :fresh(0), pin: 100) == (100, 60)
  expect plan_for(Level.written(50), cpu, :fresh(0), pin: 20) == (20, 40)
}

test "a pinned fan that may be at either of two duties stays within a step of both" {
  expect plan_for(:in_doubt(Doubt { low: 50, high: 56 }), :fresh(50), :fresh(0), pin: 90).1 == 60
  expect plan_for(:in_doubt(Doubt { low: 50, high: 56 }), :fresh(50), :fresh(0), pin: 20).1 == 46
}

test "one bad sensor means full speed at once, even for a pinned fan" {
  bad: Reading = each(:stale(20, 1m), :garbled, :unreadable(:missing))
  expect plan_for(Level.written(20), :fresh(20), bad, pin: Duty(each(0, 20, 50))) == (100, 100)
}

test "the floor sets the target just if the pin is below it" {
  (pin, cause) = each((0, Cause.floor), (19, Cause.floor), (20, Cause.pin))
  planned = delayed_plan(Level.written(24), 90, Duty(pin))
  expect planned.target == 20 and planned.duty == 20 and planned.reason.set_by == cause
}

test "a pinned fan isn't delayed, and its count is reset while its zone goes on" {
  planned = delayed_plan(Level.written(50), 30, pin: Duty(each(0, 40)))
  expect planned.duty == 40 and not planned.reason.is_delayed
  expect planned.history == History { held: [30], ticks_below: 0 }
}
