// Fans A, B and C, which watch the sensors a, b and c, on the fake tree.
import fancurve { Controller, Curve, Duty, Fan, Sensor }

pub const sensors: List<Sensor> = [sensor("a"), sensor("b"), sensor("c")]
pub const fans: List<Fan> = [fan("A", "a"), fan("B", "b"), fan("C", "c")]

fn sensor(file: Str) -> Sensor { Sensor { file, max_age: 10s } }

fn fan(file: Str, sensor_file: Str) -> Fan {
  curve = Curve([(30, 20), (70, 100)]) catch e { panic("{e}") }
  Fan { file, watches: [sensor_file], curve, floor: 20, step: 10, initial_duty: 50 }
}

// Makes the files of the first `count` fans, which hold 50, and their sensors, which hold 95.
pub fn start(count: Size) -> Controller {
  for at in 0..count {
    fancurve.set_temperature(sensors[at].file, 95)
    fancurve.set_duty(fans[at].file, 50)
  }

  Controller(fancurve.fake_root(), sensors[..count], fans[..count])
}

// What the files of the first `count` fans hold.
pub fn duties(count: Size) -> List<Duty?> { fans[..count].map(each => fancurve.duty_of(each.file)) }
