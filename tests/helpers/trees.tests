// Sets up a controller on the fake tree, and looks at what its ticks leave there.
import fancurve { Celsius, Controller, Duty, Fan, Report }
import ./fixtures { contents_for, sensor }

with fancurve

// The sensors are those that the fans watch, in order, and then the unwatched ones. Each sensor's
// file holds the temperature, and each fan's holds its initial duty.
pub fn start(fans: [Fan], temperature: Celsius = 50, unwatched: [Text] = []) -> Controller {
  var files = Set.of(fans.flat_map(fan => fan.zones().flat_map(zone => zone.watches)))
  files.extend(unwatched)
  for file in files { fancurve.set_temperature(file, temperature) }
  for fan in fans { fancurve.set_duty(fan.file, fan.initial_duty) }
  Controller(fancurve.fake_root(), files.map(file => sensor(file)), fans)
}

// Rewrites the sensors cpu and inlet, and runs a tick. One that's given none is garbled.
pub fn tick_at(edit controller: Controller, cpu: Celsius?, inlet: Celsius? = 20) -> Report {
  fancurve.set_contents("cpu", contents_for(cpu))
  fancurve.set_contents("inlet", contents_for(inlet))
  controller.tick()
}

pub fn duty_in(file: Str) -> Duty { fancurve.duty_of(file) else panic("{file} holds no duty") }

pub fn duties(fans: [Fan]) -> List<Duty> { fans.map(fan => duty_in(fan.file)) }

// Runs a tick for each reading of cpu, and returns the duty that each leaves in `cpu_fan`'s file.
pub fn duties_at(edit controller: Controller, readings: [Celsius?]) -> List<Duty> {
  readings.map(cpu => {
    _ = tick_at(edit controller, cpu)
    duty_in("fan")
  })
}
