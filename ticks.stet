// Runs a tick: reads the sensors, plans each fan's duty, and writes the duties.
import grants
import tasks
import ./duties { Duties }
import ./fan_states { FanState, is_jump_in_doubt, states_fit }
import ./layouts { Layout, is_sensor }
import ./plans { plan, watches_bad_sensor }
import ./reports {
  FanReport, Report, agrees_with, is_true_sensor_problem, names_bad_sensors, sensor_problems,
}
import ./sensor_files { Sensors }
import ./sensors { read_sensors, was_read_as }
import ./writes {
  Change, all_writes_worked, apply, covers_file, has_grounds_for, has_previous_duty,
  is_named_not_restored, is_true_write_problem, restore_failed, was_canceled, was_left_at,
}

// A sensor that hasn't been read within `time_to_read` counts as unreadable.
pub fn run_tick(
  edit root: grants.Writable,
  layout: Layout,
  edit states: List<FanState>,
  time_to_read: Duration,
) -> Report {
  proved require states_fit(layout.fans, states)

  claim states_fit(layout.fans, states)

  // Only sensor files are read, and only duty files are written.
  claim never uses files except [Sensors.read, Duties.write]
  claim before Sensors.read(_, file) { is_sensor(layout.sensors, file) }
  claim before Duties.write(_, file, _) { not is_sensor(layout.sensors, file) }

  // The report has each sensor's true reading, and no others.
  claim every sensor in layout.sensors {
    result.readings.has(sensor.file) and was_read_as(sensor, result.readings[sensor.file])
  }

  claim every file, _ in result.readings { is_sensor(layout.sensors, file) }

  // Not even a tick that fails takes a fan below its floor, or slows it by more than its step.
  claim before Duties.write(_, file, duty) {
    any at, fan in layout.fans {
      fan.file == file and duty >= fan.floor and duty >= (old states)[at].level.high() - fan.step
    }
  }

  // Nor does it speed a fan up by more than its step, unless one of the fan's sensors has just
  // been found bad, or an earlier jump to full speed may still be in its file.
  claim before Duties.write(_, file, duty) {
    last read_sensors returned readings and every at, fan in layout.fans {
      previous = (old states)[at].level
      fan.file != file
        or duty <= previous.low() + fan.step
        or (duty == 100 and watches_bad_sensor(fan, readings))
        or (is_jump_in_doubt(fan, previous) and (duty == 100 or duty == 100 - fan.step))
    }
  }

  // That second exception only ever comes from the first, in a tick that couldn't be undone.
  claim every at, fan in layout.fans {
    if is_jump_in_doubt(fan, states[at].level)
        and not is_jump_in_doubt(fan, (old states)[at].level) {
      result.outcome is :partly_applied and watches_bad_sensor(fan, result.readings)
    }
  }

  // A tick applies if it can, and then each fan has the duty that was planned and reported. No
  // fan's plan depends on another's pin.
  claim (result.outcome is :applied) == (all_writes_worked() and not was_canceled())
  claim result.fans.size == layout.fans.size
  claim every at, fan in layout.fans {
    planned = plan(fan, (old states)[at], result.readings)
    result.fans[at].file == fan.file
      and result.fans[at].target == planned.target
      and result.fans[at].reason == planned.reason
      and if result.outcome is :applied {
        was_left_at(fan.file, planned.duty)
          and result.fans[at].written == planned.duty
          and states[at].level == :written(planned.duty)
          and states[at].history == planned.history
      }
  }

  // No tick changes a pin, and one that doesn't apply leaves every history as it was.
  claim every at, state in states {
    state.pin == (old states)[at].pin
      and (result.outcome is :applied or state.history == (old states)[at].history)
  }

  // A fan with a bad sensor is left at full speed, even if it's pinned.
  claim if result.outcome is :applied {
    every fan in layout.fans {
      if watches_bad_sensor(fan, result.readings) { was_left_at(fan.file, 100) }
    }
  }

  // After a rollback each fan has its previous duty, and the next tick steps from there.
  claim if result.outcome is :rolled_back {
    every at, fan in layout.fans {
      previous = (old states)[at].level
      has_previous_duty(fan.file, previous.high())
        and (states[at].level == previous or states[at].level == :written(previous.high()))
    }
  }

  // Whatever fails, the levels stay true of the files, so the next tick steps from the right
  // duties. They say no more than the writes showed.
  claim every at, fan in layout.fans {
    covers_file(states[at].level, fan.file, (old states)[at].level)
  }

  claim every at, fan in layout.fans {
    has_grounds_for(states[at].level, fan.file, (old states)[at].level)
  }

  // The report gives each duty that the controller wrote and that isn't in doubt, and no other. It
  // names each fan that wasn't restored.
  claim every at, _ in layout.fans {
    match result.fans[at].written {
      some(duty) => states[at].level == :written(duty)
      none => states[at].level is :assumed(_) | :in_doubt(_)
    }
  }

  claim if result.outcome is not :applied {
    every at, fan in layout.fans {
      has_previous_duty(fan.file, (old states)[at].level.high())
        or is_named_not_restored(result.problems, fan.file)
    }
  }

  // The problems name each bad sensor, and none is made up. A rollback works if its writes do.
  claim names_bad_sensors(result.problems, result.readings)
  claim every problem in result.problems {
    is_true_sensor_problem(problem, result.readings) or is_true_write_problem(problem)
  }

  claim agrees_with(result.outcome, result.problems)
  claim every at, fan in layout.fans {
    if is_named_not_restored(result.problems, fan.file) {
      restore_failed(fan.file, (old states)[at].level.high())
    }
  }

  fans = layout.fans
  readings = tasks.limit_waits(time_to_read, () => read_sensors(edit root, layout.sensors))
  plans = List.filled_by(fans.size, at => plan(fans[at], states[at], readings))
  changes = List.filled_by(fans.size, at => Change {
    file: fans[at].file,
    before: states[at].level,
    duty: plans[at].duty,
  })

  settled = apply(root, changes)
  for at, edit state in states {
    state.level = settled.levels[at]
    if settled.outcome is :applied { state.history = plans[at].history }
  }

  Report {
    outcome: settled.outcome,
    readings,
    fans: List.filled_by(fans.size, at => FanReport {
      file: fans[at].file,
      target: plans[at].target,
      written: if states[at].level is :written(duty) { duty } else { none },
      reason: plans[at].reason,
    }),
    problems: sensor_problems(readings) + settled.problems,
  }
}
