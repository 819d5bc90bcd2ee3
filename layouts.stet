// Says which files in a tree are sensors, which are fans, and how each fan is driven.
import ./curves { Curve, Degrees, Duty, full_speed }

// The most that a duty may change in one tick.
pub type Step = Int where 1 <= it <= 100

// How far a zone's hottest reading may fall before its held temperature follows.
pub type Margin = Degrees where it >= 0

// How many ticks a fan waits before it begins to slow.
pub type Delay = Int where it >= 0

// A file is named by its path below the tree's root, as in "rack1/inlet".
pub data Sensor {
  file: Text,
  max_age: Duration,  // The reading is stale once the file is older than this.
}

// Some sensors, and the curve that the hottest of them is judged by.
pub data Zone {
  watches: List<Text>,  // the files of its sensors
  curve: Curve,
  margin: Margin = 0,
}

// Its own `watches`, `curve` and `margin` are its zone 0.
pub data Fan {
  file: Text,
  watches: List<Text>,  // the files of its sensors
  curve: Curve,
  floor: Duty,
  step: Step,
  // The duty before the first tick. Duty files are never read, so it's taken to be full speed
  // unless it's given.
  initial_duty: Duty = full_speed,
  margin: Margin = 0,
  extra_zones: List<Zone> = [],  // numbered from 1
  delay: Delay = 0,
}

// Returns all of the fan's zones, with each at its number.
pub fn Fan.zones(self) -> List<Zone> {
  claim result.size == 1 + @extra_zones.size
  claim identical(result[0], Zone { watches: @watches, curve: @curve, margin: @margin })
  claim every at, zone in @extra_zones { identical(result[at + 1], zone) }

  [Zone { watches: @watches, curve: @curve, margin: @margin }] + @extra_zones
}

pub spec fn has_no_empty_zone(fan: Fan) -> Bool {
  fan.watches.size > 0 and every zone in fan.extra_zones { zone.watches.size > 0 }
}

// Sensors and fans that are known to fit together.
pub type Layout { pub readonly sensors: List<Sensor>, pub readonly fans: List<Fan> }
  claim has_distinct_sensors(@sensors)
  claim every i, fan in @fans {
    every j in 0..i { @fans[j].file != fan.file }
  }
  claim every fan in @fans { not is_sensor(@sensors, fan.file) }
  claim every fan in @fans { has_no_empty_zone(fan) and fan.floor <= fan.initial_duty }

// Each case holds the file of the sensor or the fan that's at fault.
pub type LayoutError =
  | bad_path(Text)
  | listed_twice(Text)
  | no_max_age(Text)
  | watches_nothing(Text)
  | unknown_sensor(Text)
  | starts_below_floor(Text)

pub LayoutError is Shown {
  fn text(self) -> Text {
    match self {
      :bad_path(file) => "\"{file}\" isn't a plain path below the root, such as rack1/inlet"
      :listed_twice(file) => "{file} is listed twice among the sensors and fans"
      :no_max_age(file) => "the sensor {file} needs a max_age above zero"
      :watches_nothing(file) => "the fan {file} has a zone that watches no sensor"
      :unknown_sensor(file) => "a fan watches {file}, which isn't one of the sensors"
      :starts_below_floor(file) => "the fan {file} has an initial_duty below its floor"
    }
  }
}

pub fn Layout.new(sensors: [Sensor], fans: [Fan]) -> Layout fails LayoutError {
  claim succeeds == fit_together(sensors, fans)
  claim if succeeds {
    identical(result.sensors, sensors) and identical(result.fans, fans)
  }

  for at, sensor in sensors {
    if not is_plain_path(sensor.file) { fail :bad_path(sensor.file) }
    if is_sensor(sensors[..at], sensor.file) { fail :listed_twice(sensor.file) }
    if sensor.max_age <= 0s { fail :no_max_age(sensor.file) }
  }

  for at, fan in fans {
    if not is_plain_path(fan.file) { fail :bad_path(fan.file) }
    if is_sensor(sensors, fan.file) or fans[..at].any(other => other.file == fan.file) {
      fail :listed_twice(fan.file)
    }

    for zone in fan.zones() {
      if zone.watches.is_empty() { fail :watches_nothing(fan.file) }
      for file in zone.watches {
        if not is_sensor(sensors, file) { fail :unknown_sensor(file) }
      }
    }

    if fan.initial_duty < fan.floor { fail :starts_below_floor(fan.file) }
  }

  Layout { sensors: copy sensors, fans: copy fans }
}

pub spec fn fit_together(sensors: [Sensor], fans: [Fan]) -> Bool {
  has_distinct_sensors(sensors)
    and (every sensor in sensors { is_plain_path(sensor.file) and sensor.max_age > 0s })
    and every at, fan in fans {
      is_plain_path(fan.file)
        and not is_sensor(sensors, fan.file)
        and (every other in 0..at { fans[other].file != fan.file })
        and has_no_empty_zone(fan)
        and (every zone in fan.zones() {
          every file in zone.watches { is_sensor(sensors, file) }
        })
        and fan.floor <= fan.initial_duty
    }
}

pub spec fn has_distinct_sensors(sensors: [Sensor]) -> Bool {
  every i, sensor in sensors {
    every j in 0..i { sensors[j].file != sensor.file }
  }
}

pub fn is_sensor(sensors: [Sensor], file: Str) -> Bool {
  claim result == any sensor in sensors { sensor.file == file }

  sensors.any(sensor => sensor.file == file)
}

// Files are told apart by their paths, so each may have only one spelling. Otherwise a fan at
// "./inlet" could overwrite the sensor at "inlet".
fn is_plain_path(path: Str) -> Bool {
  not path.has(0) and path.split('/').all(name => name != "" and name != "." and name != "..")
}
