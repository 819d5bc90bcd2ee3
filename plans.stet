// Decides what duty a fan gets in one tick.
import ./curves { Celsius, Duty, full_speed }
import ./fan_states { FanState, History }
import ./layouts { Delay, Fan, Step, Zone, has_no_empty_zone }
import ./levels { Level }
import ./readings { Reading }
import ./reports { Cause, Reason }
import ./zones { Demand, Request, demand_of, has_bad_sensor, is_hottest }

// `duty` is what to write in this tick, on the way to `target`. `history` is what to keep if the
// tick applies.
pub data Plan { target: Duty, duty: Duty, reason: Reason, history: History }

// Whether a sensor in any of the fan's zones is stale, garbled or unreadable.
pub spec fn watches_bad_sensor(fan: Fan, readings: Map<Text, Reading>) -> Bool {
  any zone in fan.zones() { has_bad_sensor(zone, readings) }
}

pub fn plan(fan: Fan, state: FanState, readings: Map<Text, Reading>) -> Plan {
  proved require has_no_empty_zone(fan), fan.floor <= state.level.low(), state.history.fits(fan)

  spec pin = state.pin
  spec level = state.level
  spec history = state.history

  claim result.history.fits(fan)
  claim fan.floor <= result.duty and fan.floor <= result.target
  claim if watches_bad_sensor(fan, readings) { result.target == 100 and result.duty == 100 }

  // Each zone keeps its own held temperature, whatever the others or a pin ask for.
  claim every number, zone in fan.zones() {
    match demand_of(zone, history.held[number], readings) {
      :bad_sensor(_) => result.history.held[number] is none
      :asks(request) => result.history.held[number] == request.held
    }
  }

  // The target is the most that the floor and the pin ask for, or the floor and the zones if
  // there's no pin. The reason names what set it.
  claim (result.reason.set_by is :bad_sensor(_)) == watches_bad_sensor(fan, readings)
  claim is_set_by(
    result.reason.set_by,
    result.target,
    demands_of(fan, history, readings),
    fan.floor,
    pin,
  )

  claim if pin is some(pinned) and not watches_bad_sensor(fan, readings) {
    result.target == max(fan.floor, pinned)
  }

  // Whatever is held, only a pin gives a zone less than its curve does for its hottest reading.
  claim every zone in fan.zones() {
    every temperature: Celsius {
      if pin is none and is_hottest(temperature, zone, readings) {
        result.target >= zone.curve.duty_at(temperature)
      }
    }
  }

  // A fan with one zone, no margin and no pin just follows its curve.
  claim if pin is none and fan.extra_zones.is_empty() and fan.margin == 0 {
    every temperature: Celsius {
      if is_hottest(temperature, fan.zones()[0], readings) {
        result.target == max(fan.floor, fan.curve.duty_at(temperature))
      }
    }
  }

  // It keeps its duty in the first `delay` ticks that would slow it, unless that duty is in doubt
  // or it's pinned.
  claim result.history.ticks_below
    == if pin is none and result.target < level.high() {
      min(history.ticks_below + 1, fan.delay)
    } else {
      0
    }

  claim result.reason.is_delayed
    == (pin is none
      and level is not :in_doubt(_)
      and result.target < level.low()
      and history.ticks_below < fan.delay)
  claim if result.reason.is_delayed { result.duty == level.low() }
  claim result.reason.is_delayed or result.duty <= max(result.target, level.high() - fan.step)

  // Otherwise it goes all the way to the target, or else a whole step toward it.
  claim if not watches_bad_sensor(fan, readings)
      and not result.reason.is_delayed
      and level is not :in_doubt(_) {
    result.duty == level.low() + (result.target - level.low()).clamp(-fan.step, fan.step)
  }

  // Whatever the file really holds, the fan never slows by more than a step. Nor does it speed up
  // by more, if any duty could avoid both.
  claim result.duty >= level.high() - fan.step
  claim if not watches_bad_sensor(fan, readings) and level.high() - level.low() <= 2 * fan.step {
    result.duty <= level.low() + fan.step
  }

  // A fan that's too slow for its target is never slowed further.
  claim result.duty >= min(result.target, level.low())

  demands = demands_of(fan, state.history, readings)
  (target, set_by) = choose_target(demands, fan.floor, state.pin)
  (is_delayed, ticks_below) = count_delay(fan.delay, state, target)
  duty = if set_by is :bad_sensor(_) {
    full_speed
  } else if is_delayed {
    state.level.high()
  } else {
    step_toward(target, state.level, fan.step)
  }

  held = demands.map(demand => demand.held())
  Plan {
    target,
    duty,
    reason: Reason { set_by, is_delayed },
    history: History { held, ticks_below },
  }
}

// Returns whether the delay keeps the fan from slowing in this tick, and the fan's new count.
fn count_delay(delay: Delay, state: FanState, target: Duty) -> (Bool, Delay) {
  if state.pin is not none or target >= state.level.high() { return (false, 0) }
  if state.history.ticks_below >= delay { return (false, delay) }

  // A fan whose duty is in doubt has no one duty to keep, but the tick still counts.
  (state.level is not :in_doubt(_), state.history.ticks_below + 1)
}

// Stays within a step of every duty that the file may hold. If none can, it errs toward cooling.
fn step_toward(target: Duty, level: Level, step: Step) -> Duty {
  max(min(target, level.low() + step), level.high() - step)
}

fn demands_of(fan: Fan, history: History, readings: Map<Text, Reading>) -> List<Demand> {
  proved require has_no_empty_zone(fan), history.fits(fan)

  claim result.size == fan.zones().size
  claim every number, zone in fan.zones() {
    result[number] == demand_of(zone, history.held[number], readings)
  }

  zones = fan.zones()
  List.filled_by(zones.size, at => demand_of(zones[at], history.held[at], readings))
}

// The first bad sensor comes before all else, and a pin takes the place of the zones. A pin or a
// zone wins a tie with the floor, and a zone wins one with a later zone.
spec fn is_set_by(cause: Cause, target: Duty, demands: [Demand], floor: Duty, pin: Duty?) -> Bool {
  match cause {
    :bad_sensor(file) => target == 100 and any number, demand in demands {
      demand == :bad_sensor(file) and every earlier in 0..number { demands[earlier] is :asks(_) }
    }
    :zone(number, hottest_sensor, held) => pin is none
      and number < demands.size
      and demands[number] == :asks(Request { duty: target, hottest_sensor, held })
      and floor <= target
      and every other, demand in demands {
        demand is :asks(request)
          and (request.duty < target or (request.duty == target and number <= other))
      }
    :floor => target == floor and match pin {
      none => every demand in demands { demand is :asks(request) and request.duty < floor }
      some(pinned) => pinned < floor and every demand in demands { demand is :asks(_) }
    }
    :pin => pin == target and floor <= target and every demand in demands { demand is :asks(_) }
  }
}

fn choose_target(demands: [Demand], floor: Duty, pin: Duty?) -> (Duty, Cause) {
  claim is_set_by(result.1, result.0, demands, floor, pin)

  var target = floor, set_by = Cause.floor
  for number, demand in demands {
    match demand {
      :bad_sensor(file) => return (full_speed, :bad_sensor(file))
      :asks(request) => if request.duty > target or (request.duty == target and set_by is :floor) {
        target = request.duty
        set_by = :zone(number, request.hottest_sensor, request.held)
      }
    }
  }

  match pin {
    none => (target, set_by)
    some(pinned) if pinned < floor => (floor, :floor)
    some(pinned) => (pinned, :pin)
  }
}

spec fn without_margins_or_delay(fan: Fan) -> Fan {
  extra_zones = fan.extra_zones.map(zone => Zone { ..zone, margin: 0 })
  Fan { ..fan, margin: 0, extra_zones, delay: 0 }
}

// This holds whatever either fan has held or counted so far.
pub proof fn margins_and_delays_cost_no_cooling(
  fan: Fan,
  state: FanState,
  plain_state: FanState,
  readings: Map<Text, Reading>,
) {
  require has_no_empty_zone(fan), fan.floor <= state.level.low()
  require state.history.fits(fan), plain_state.history.fits(fan)
  require plain_state.pin == state.pin, plain_state.level == state.level

  claim plan(fan, state, readings).duty
    >= plan(without_margins_or_delay(fan), plain_state, readings).duty

  // The zone that sets the plain target holds its hottest reading, and asks for no less with a
  // margin.
  plain = without_margins_or_delay(fan)
  plainly = plan(plain, plain_state, readings)
  zones = fan.zones()
  plain_zones = plain.zones()
  prove every number, zone in zones { identical(plain_zones[number], Zone { ..zone, margin: 0 }) }
  if plainly.reason.set_by is :zone(number, sensor, held) {
    prove demand_of(plain_zones[number], plain_state.history.held[number], readings)
      == :asks(Request { duty: plainly.target, hottest_sensor: sensor, held })
  }
}
