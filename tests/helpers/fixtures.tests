// Sensors, fans and temperatures for the other tests to start from.
import fancurve { Celsius, Curve, Fan, Sensor }

pub fn sensor(file: Str) -> Sensor { Sensor { file, max_age: 10s } }

const one_percent_a_degree: Curve = Curve([(0, 0), (100, 100)])

// It starts at 50, with a floor of 20 and a step of 10.
pub fn fan(file: Str, watches: List<Text>, curve: Curve = one_percent_a_degree) -> Fan {
  Fan { file, watches, curve, floor: 20, step: 10, initial_duty: 50 }
}

// It reaches any target in one tick.
pub const cpu_fan: Fan = Fan {
  file: "fan",
  watches: ["cpu"],
  curve: Curve([(30, 20), (50, 40), (70, 100)]),
  floor: 25,
  step: 100,
  initial_duty: 70,
}

const steep: Curve = Curve([(30, 20), (70, 100)])

// Each watches a sensor of its own.
pub const fan_a: Fan = fan("A", ["a"], steep)
pub const fan_b: Fan = fan("B", ["b"], steep)
pub const fan_c: Fan = fan("C", ["c"], steep)

// Whole degrees, from below the start of `cpu_fan`'s curve to above its end.
pub type Warmth = Int where 25 <= it <= 75

pub table Weather | temperature: Celsius? {
  cold            | 0
  mild            | 54
  hot             | 100
  garbled         | none
}

// What a sensor's file holds. It's garbled if there's no temperature.
pub fn contents_for(temperature: Celsius?) -> Text {
  if temperature is some(degrees) { "{degrees}\n" } else { "ERR\n" }
}
