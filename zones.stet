// Works out what one zone asks of its fan.
import ./curves { Celsius, Degrees, Duty }
import ./layouts { Margin, Zone }
import ./readings { Reading }

pub type Demand =
  | bad_sensor(Text)  // the first of its sensors that's stale, garbled or unreadable
  | asks(Request)

pub data Request { duty: Duty, hottest_sensor: Text, held: Celsius }

// Returns the temperature to hold until the next tick. A zone with a bad sensor forgets it.
pub fn Demand.held(self) -> Celsius? {
  if self is :asks(request) { request.held } else { none }
}

pub spec fn has_bad_sensor(zone: Zone, readings: Map<Text, Reading>) -> Bool {
  any file in zone.watches { readings.get(file) is not some(:fresh(_)) }
}

pub spec fn is_hottest(temperature: Celsius, zone: Zone, readings: Map<Text, Reading>) -> Bool {
  (any file in zone.watches { readings.get(file) == :fresh(temperature) })
    and every file in zone.watches {
      readings.get(file) is some(:fresh(other)) and other <= temperature
    }
}

// The sensor is bad, and those that the zone lists before it are good.
spec fn is_first_bad(sensor: Str, zone: Zone, readings: Map<Text, Reading>) -> Bool {
  readings.get(sensor) is not some(:fresh(_)) and any at, file in zone.watches {
    file == sensor and every i in 0..at { readings.get(zone.watches[i]) is some(:fresh(_)) }
  }
}

// The sensor has the zone's hottest reading, and none that's listed before it has the same.
spec fn is_first_hottest(sensor: Str, zone: Zone, readings: Map<Text, Reading>) -> Bool {
  readings.get(sensor) is some(:fresh(temperature))
    and is_hottest(temperature, zone, readings)
    and is_first_with_its_reading(sensor, zone, readings)
}

spec fn is_first_with_its_reading(sensor: Str, zone: Zone, readings: Map<Text, Reading>) -> Bool {
  any at, file in zone.watches {
    file == sensor and every i in 0..at { readings.get(zone.watches[i]) != readings.get(sensor) }
  }
}

// A zone only asks for a duty if all of its sensors are fresh, since a bad one could be the
// hottest.
pub fn demand_of(zone: Zone, was_held: Celsius?, readings: Map<Text, Reading>) -> Demand {
  proved require zone.watches.size > 0

  claim (result is :bad_sensor(_)) == has_bad_sensor(zone, readings)
  claim match result {
    :bad_sensor(sensor) => is_first_bad(sensor, zone, readings)
    :asks(request) => is_first_hottest(request.hottest_sensor, zone, readings)
  }

  claim every temperature: Celsius {
    if is_hottest(temperature, zone, readings) {
      result is :asks(request)
        and request.held == hold(was_held, temperature, zone.margin)
        and request.duty == max(zone.curve.duty_at(request.held), zone.curve.duty_at(temperature))
    }
  }

  var hottest_sensor = zone.watches[0]
  var hottest = fresh_temperature(readings, hottest_sensor) else return :bad_sensor(hottest_sensor)
  for at, file in zone.watches {
    invariant readings.get(hottest_sensor) == :fresh(hottest)
    invariant is_first_with_its_reading(hottest_sensor, zone, readings)
    invariant every i in 0..at {
      readings.get(zone.watches[i]) is some(:fresh(other)) and other <= hottest
    }

    temperature = fresh_temperature(readings, file) else return :bad_sensor(file)
    if temperature > hottest {
      hottest_sensor = file
      hottest = temperature
    }
  }

  // A curve may fall, so the held temperature alone could ask for less than the reading does.
  held = hold(was_held, hottest, zone.margin)
  duty = max(zone.curve.duty_at(held), zone.curve.duty_at(hottest))
  :asks(Request { duty, hottest_sensor, held })
}

// Returns the new held temperature, which is never below the reading or more than the margin above.
fn hold(was_held: Celsius?, hottest: Celsius, margin: Margin) -> Celsius {
  claim match was_held {
    none => result == hottest
    some(held) if hottest > held => result == hottest
    some(held) if held.units - hottest.units > margin.units =>
      result.units == hottest.units + margin.units
    some(held) => result == held
  }

  claim 0 <= result.units - hottest.units <= margin.units

  held = was_held else return hottest
  if hottest > held { return hottest }

  // A sum that's too large for a temperature is above any that's held.
  limit = Degrees(hottest).checked_add(margin) else return held
  min(held, limit)
}

fn fresh_temperature(readings: Map<Text, Reading>, file: Str) -> Celsius? {
  if readings.get(file) is some(:fresh(temperature)) { temperature } else { none }
}
