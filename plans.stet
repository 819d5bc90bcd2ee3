// Decides what duty a fan gets in one tick.
import ./curves { Celsius, Duty, full_speed }
import ./layouts { Fan }
import ./sensors { Reading }

// What a duty file holds, as far as we know. The two ends differ only after a write that may or may
// not have taken effect.
pub data Level { low: Duty, high: Duty } where low <= high

pub fn Level.exactly(duty: Duty) -> Level { Level { low: duty, high: duty } }

pub fn Level.known(self) -> Duty? {
  if @low == @high { @low } else { none }
}

// `duty` is what to write in this tick, on the way to `target`.
pub data Plan { target: Duty, duty: Duty }

// Whether a sensor that the fan watches is stale or unreadable.
pub spec fn is_blind(fan: Fan, readings: Map<Text, Reading>) -> Bool {
  any file in fan.watches { readings.get(file) is not some(:fresh(_)) }
}

pub spec fn is_hottest(temperature: Celsius, fan: Fan, readings: Map<Text, Reading>) -> Bool {
  (any file in fan.watches { readings.get(file) == :fresh(temperature) })
    and every file in fan.watches {
      readings.get(file) is some(:fresh(other)) and other <= temperature
    }
}

pub fn plan(fan: Fan, level: Level, readings: Map<Text, Reading>) -> Plan {
  proved require fan.watches.size > 0, fan.floor <= level.low

  claim fan.floor <= result.duty and fan.floor <= result.target
  claim if is_blind(fan, readings) { result.target == 100 and result.duty == 100 }

  claim every temperature: Celsius {
    if is_hottest(temperature, fan, readings) {
      result.target == max(fan.floor, fan.curve.duty_at(temperature))
    }
  }

  // It goes all the way to the target, or else a whole step toward it.
  claim if not is_blind(fan, readings) and level.low == level.high {
    result.duty == level.low + (result.target - level.low).clamp(-fan.step, fan.step)
  }

  // Whatever the file really holds, the fan never slows by more than a step. Nor does it speed up
  // by more, if any duty could avoid both.
  claim result.duty >= level.high - fan.step
  claim if not is_blind(fan, readings) and level.high - level.low <= 2 * fan.step {
    result.duty <= level.low + fan.step
  }

  // A fan that's too slow for its temperature is never slowed further.
  claim result.duty >= min(result.target, level.low)

  temperature = hottest(fan, readings) else return Plan { target: full_speed, duty: full_speed }
  target = max(fan.floor, fan.curve.duty_at(temperature))
  Plan { target, duty: max(min(target, level.low + fan.step), level.high - fan.step) }
}

// Returns none unless all of the fan's sensors are fresh, since any other could be the hottest.
fn hottest(fan: Fan, readings: Map<Text, Reading>) -> Celsius? {
  proved require fan.watches.size > 0

  claim (result is none) == is_blind(fan, readings)
  claim if result is some(temperature) { is_hottest(temperature, fan, readings) }

  var highest = try fresh_temperature(readings, fan.watches[0])
  for file in fan.watches {
    highest = max(highest, try fresh_temperature(readings, file))
  }

  highest
}

fn fresh_temperature(readings: Map<Text, Reading>, file: Str) -> Celsius? {
  if readings.get(file) is some(:fresh(temperature)) { temperature } else { none }
}
