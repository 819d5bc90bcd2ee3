// Works out what one zone asks of its fan.
import ./curves { Celsius, Duty }
import ./layouts { Zone }
import ./sensors { Reading }

pub type Demand =
  | blind(Text)  // the first of its sensors that's stale or unreadable
  | asks(Request)

pub data Request { duty: Duty, hottest_sensor: Text, held: Celsius }

pub spec fn has_bad_sensor(zone: Zone, readings: Map<Text, Reading>) -> Bool {
  any file in zone.watches { readings.get(file) is not some(:fresh(_)) }
}

pub spec fn is_hottest(temperature: Celsius, zone: Zone, readings: Map<Text, Reading>) -> Bool {
  (any file in zone.watches { readings.get(file) == :fresh(temperature) })
    and every file in zone.watches {
      readings.get(file) is some(:fresh(other)) and other <= temperature
    }
}

// A zone is blind unless all of its sensors are fresh, since any other could be the hottest.
pub fn demand_of(zone: Zone, readings: Map<Text, Reading>) -> Demand {
  proved require zone.watches.size > 0

  claim (result is :blind(_)) == has_bad_sensor(zone, readings)
  claim every temperature: Celsius {
    if is_hottest(temperature, zone, readings) {
      result is :asks(request) and request.duty == zone.curve.duty_at(temperature)
    }
  }

  var hottest_sensor = zone.watches[0]
  var hottest = fresh_temperature(readings, hottest_sensor) else return :blind(hottest_sensor)
  for file in zone.watches {
    temperature = fresh_temperature(readings, file) else return :blind(file)
    if temperature > hottest {
      hottest_sensor = file
      hottest = temperature
    }
  }

  :asks(Request { duty: zone.curve.duty_at(hottest), hottest_sensor, held: hottest })
}

fn fresh_temperature(readings: Map<Text, Reading>, file: Str) -> Celsius? {
  if readings.get(file) is some(:fresh(temperature)) { temperature } else { none }
}
