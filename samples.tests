// Sensors and fans for the other tests to start from.
import ./curves { Curve }
import ./layouts { Fan, Sensor }

pub fn sensor(file: Str) -> Sensor { Sensor { file, max_age: 10s } }

// Its curve gives a duty of one percent for each degree, and it starts at 50.
pub fn fan(file: Str, watches: List<Text>) -> Fan {
  Fan { file, watches, curve: Curve([(0, 0), (100, 100)]), floor: 20, step: 10, initial_duty: 50 }
}
