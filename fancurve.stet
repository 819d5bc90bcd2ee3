// Reads the temperature files in a sensor tree, and writes its fans' duty files.
//
//     var controller = Controller(grants.writable("./tree"), sensors, fans)
//     report = tasks.limit_waits(2s, () => controller.tick())

pub module

must not panic

import grants
import io
import tasks
import ./aliases { find_refusals }
import ./curves
import ./duties { Duties, DutyFiles }
import ./fan_states { FanState, states_fit }
import ./layouts { Layout, fit_together, is_sensor }
import ./readings
import ./reports
import ./sensor_files { SensorFiles, Sensors }
import ./ticks { run_tick }

pub type Sensor = layouts.Sensor
pub type Fan = layouts.Fan
pub type Zone = layouts.Zone
pub type Step = layouts.Step
pub type Margin = layouts.Margin
pub type Delay = layouts.Delay
pub type LayoutError = layouts.LayoutError

pub type Curve = curves.Curve
pub type CurveError = curves.CurveError
pub type Celsius = curves.Celsius
pub type Degrees = curves.Degrees
pub type Duty = curves.Duty

pub type Report = reports.Report
pub type FanReport = reports.FanReport
pub type Reason = reports.Reason
pub type Cause = reports.Cause
pub type Outcome = reports.Outcome
pub type Problem = reports.Problem
pub type Reading = readings.Reading

// The name that was given to `pin` or `release`, which isn't the file of any of the fans.
pub data UnknownFan { file: Text }

pub UnknownFan is Shown {
  fn text(self) -> Text { "\"{@file}\" isn't one of the fans" }
}

pub unique type Controller { root: grants.Writable, layout: Layout, states: List<FanState> }
  claim states_fit(@layout.fans, @states)

// Checks that the sensors and fans fit together. It doesn't touch any file.
pub fn Controller.new(take root: grants.Writable, sensors: [Sensor], fans: [Fan]) -> Controller
    fails LayoutError {
  claim succeeds == fit_together(sensors, fans)
  claim if succeeds {
    identical(result.layout.sensors, sensors) and identical(result.layout.fans, fans)
  }

  // Each fan starts at its initial duty, with no pin, and has held and counted nothing.
  claim if succeeds {
    every at, state in result.states {
      state.pin is none
        and state.level == :assumed(fans[at].initial_duty)
        and state.history.ticks_below == 0
        and every held in state.history.held { held is none }
    }
  }

  layout = Layout(sensors, fans)
  states = layout.fans.map(fan => FanState(fan))
  Controller { root, layout, states }
}

// From the next tick until it's released, the fan's target is `duty`, whatever its zones ask for.
// Its step and its floor still apply, and a bad sensor still sends it to full speed.
pub fn Controller.pin(edit self, file: Str, duty: Duty) fails UnknownFan uses nothing {
  claim succeeds == any fan in @layout.fans { fan.file == file }
  claim @has_only_changed_pin(old self, file, duty)

  @states[@position_of(file)].pin = duty
}

// Hands the fan back to its zones from the next tick. It does nothing if the fan isn't pinned.
pub fn Controller.release(edit self, file: Str) fails UnknownFan uses nothing {
  claim succeeds == any fan in @layout.fans { fan.file == file }
  claim @has_only_changed_pin(old self, file, none)

  @states[@position_of(file)].pin = none
}

// The fan with this file, if there is one, has this pin. All else is as it was before.
spec fn Controller.has_only_changed_pin(self, before: Controller, file: Str, pin: Duty?) -> Bool {
  identical(self, Controller { ..before, states: @states }) and every at, fan in @layout.fans {
    was = before.states[at]
    @states[at] == if fan.file == file { FanState { ..was, pin } } else { was }
  }
}

fn Controller.position_of(self, file: Str) -> Size fails UnknownFan {
  @layout.fans.find_where(fan => fan.file == file) else fail UnknownFan { file }
}

// Reads every sensor, and moves every fan toward its target. It never fails, so that a control loop
// keeps going. Whatever went wrong is in the report. If it has a deadline, its reads end once half
// of its time has gone. Nothing but that deadline limits a write.
pub fn Controller.tick(edit self) -> Report uses Clock, files, tasks {
  // It's one call of `run_tick`, on the state that the last one left, and its report is passed on.
  claim run_tick.calls.size == 1
  claim before run_tick(_, layout, states, _) {
    identical(layout, (old self).layout) and states == (old self).states
  }

  claim every run_tick(_, _, states, _) returned report {
    states == @states and identical(report, result)
  }

  claim identical(@layout, old @layout)
  claim every at, state in @states { state.pin == (old @states)[at].pin }

  // What reaches the disk is the reads of sensor files, and the saves of duty files that were
  // cleared.
  claim never uses files except [
    grants.Readable.stat,
    grants.Readable.read,
    grants.Writable.open,
    io.File.stat,
    io.File.read_all,
    grants.Writable.save,
  ]
  claim before grants.Writable.open(_, file, mode, _) {
    is_sensor((old self).layout.sensors, file) and mode is :read
  }

  claim before grants.Readable.read(_, file, _) { is_sensor((old self).layout.sensors, file) }
  claim before grants.Writable.save(_, file, _) {
    (any fan in (old self).layout.fans { fan.file == file })
      and last find_refusals returned refusals
      and not refusals.has(file)
  }

  claim before find_refusals(_, layout) { identical(layout, (old self).layout) }

  // Half of the time is kept for the writes, so that a hung read can't keep a fan from full speed.
  // It's measured first because looking the files up can be slow too, and that has to come out of
  // the reads' half.
  time_to_write = tasks.deadline_left() / 2
  refusals = find_refusals(@root.readable, @layout)
  time_to_read = tasks.deadline_left() - time_to_write
  with Sensors = (SensorFiles {}), Duties = (DutyFiles { refusals }) {
    run_tick(edit @root, @layout, edit @states, time_to_read)
  }
}
