// Runs a tick: reads the sensors, plans each fan's duty, and writes the duties.
import grants
import tasks
import ./curves { Duty }
import ./duties { Duties }
import ./layouts { Fan, Layout, is_sensor }
import ./levels { Level }
import ./plans { History, is_blind, plan }
import ./reports {
  FanReport, Report, agrees_with, is_true_of_readings, names_bad_sensors, sensor_problems,
}
import ./sensor_files { Sensors }
import ./sensors { read_sensors, was_read_as }
import ./writes {
  Change, all_writes_worked, apply, covers_file, has_previous_duty, has_unconfirmed_write,
  is_named_not_restored, is_true_of_puts, is_true_of_writes, restore_failed, was_canceled,
  was_left_at,
}

// There's a level for each fan, and none of them is below its fan's floor. Only a jump to full
// speed leaves more than a step in doubt.
pub spec fn levels_fit(fans: [Fan], levels: [Level]) -> Bool {
  levels.size == fans.size and every at, fan in fans {
    fan.floor <= levels[at].low()
      and if is_jump_in_doubt(fan, levels[at]) { levels[at].high() == 100 }
  }
}

pub spec fn histories_fit(fans: [Fan], histories: [History]) -> Bool {
  histories.size == fans.size and every at, fan in fans { histories[at].fits(fan) }
}

// The duties that the fan's file may hold are more than a step apart.
pub spec fn is_jump_in_doubt(fan: Fan, level: Level) -> Bool {
  level.high() - level.low() > fan.step
}

// A sensor that hasn't been read within `time_to_read` counts as unreadable.
pub fn run_tick(
  edit root: grants.Writable,
  layout: Layout,
  pins: [Duty?],
  edit levels: List<Level>,
  edit histories: List<History>,
  time_to_read: Duration,
) -> Report {
  proved require levels_fit(layout.fans, levels), histories_fit(layout.fans, histories)
  proved require pins.size == layout.fans.size

  claim levels_fit(layout.fans, levels) and histories_fit(layout.fans, histories)

  // Only sensor files are read, and only duty files are written.
  claim never uses files except [Sensors.read, Duties.write]
  claim before Sensors.read(_, file) { is_sensor(layout.sensors, file) }
  claim before Duties.write(_, file, _) { not is_sensor(layout.sensors, file) }

  // The report has each sensor's true reading, and no others.
  claim every sensor in layout.sensors {
    result.readings.has(sensor.file) and was_read_as(sensor, result.readings[sensor.file])
  }

  claim every file, _ in result.readings { is_sensor(layout.sensors, file) }

  // Not even a tick that fails takes a fan below its floor, or slows it by more than its step.
  claim before Duties.write(_, file, duty) {
    any at, fan in layout.fans {
      fan.file == file and duty >= fan.floor and duty >= (old levels)[at].high() - fan.step
    }
  }

  // Nor does it speed a fan up by more than its step, unless one of the fan's sensors has just
  // been found bad, or an earlier jump to full speed may still be in its file.
  claim before Duties.write(_, file, duty) {
    last read_sensors returned readings and every at, fan in layout.fans {
      previous = (old levels)[at]
      fan.file != file
        or duty <= previous.low() + fan.step
        or (duty == 100 and is_blind(fan, readings))
        or (is_jump_in_doubt(fan, previous) and (duty == 100 or duty == 100 - fan.step))
    }
  }

  // That second exception only ever comes from the first, in a tick that couldn't be undone.
  claim every at, fan in layout.fans {
    if is_jump_in_doubt(fan, levels[at]) and not is_jump_in_doubt(fan, (old levels)[at]) {
      result.outcome is :partly_applied and is_blind(fan, result.readings)
    }
  }

  // A tick applies if it can, and then each fan has the duty that was planned and reported. No
  // fan's plan depends on another's pin.
  claim (result.outcome is :applied) == (all_writes_worked() and not was_canceled())
  claim result.fans.size == layout.fans.size
  claim every at, fan in layout.fans {
    planned = plan(fan, pins[at], (old levels)[at], (old histories)[at], result.readings)
    result.fans[at].file == fan.file
      and result.fans[at].target == planned.target
      and result.fans[at].reason == planned.reason
      and if result.outcome is :applied {
        was_left_at(fan.file, planned.duty)
          and result.fans[at].written == planned.duty
          and levels[at] == Level.written(planned.duty)
          and histories[at] == planned.history
      }
  }

  // One that doesn't apply leaves every history as it was.
  claim result.outcome is :applied or histories == old histories

  // A fan with a stale or unreadable sensor is left at full speed, even if it's pinned.
  claim if result.outcome is :applied {
    every fan in layout.fans {
      if is_blind(fan, result.readings) { was_left_at(fan.file, 100) }
    }
  }

  // After a rollback each fan has its previous duty, and the next tick steps from there.
  claim if result.outcome is :rolled_back {
    every at, fan in layout.fans {
      previous = (old levels)[at]
      has_previous_duty(fan.file, previous.high())
        and (levels[at] == previous or levels[at] == Level.written(previous.high()))
    }
  }

  // Whatever fails, the levels stay true of the files, so the next tick steps from the right
  // duties. Only a write that went unconfirmed adds a doubt.
  claim every at, fan in layout.fans { covers_file(levels[at], fan.file, (old levels)[at]) }
  claim every at, fan in layout.fans {
    levels[at] is not :in_doubt(_)
      or levels[at] == (old levels)[at]
      or has_unconfirmed_write(fan.file)
  }

  // The report gives each duty that the controller wrote and that isn't in doubt, and no other. It
  // names each fan that wasn't restored.
  claim every at, fan in layout.fans { is_true_of_puts(levels[at], fan.file, (old levels)[at]) }
  claim every at, _ in layout.fans {
    match result.fans[at].written {
      some(duty) => levels[at] == :written(duty)
      none => levels[at] is :assumed(_) | :in_doubt(_)
    }
  }

  claim if result.outcome is not :applied {
    every at, fan in layout.fans {
      has_previous_duty(fan.file, (old levels)[at].high())
        or is_named_not_restored(result.problems, fan.file)
    }
  }

  // The problems name each bad sensor, and none is made up. A rollback works if its writes do.
  claim names_bad_sensors(result.problems, result.readings)
  claim every problem in result.problems {
    is_true_of_readings(problem, result.readings) or is_true_of_writes(problem)
  }

  claim agrees_with(result.outcome, result.problems)
  claim every at, fan in layout.fans {
    if is_named_not_restored(result.problems, fan.file) {
      restore_failed(fan.file, (old levels)[at].high())
    }
  }

  fans = layout.fans
  readings = tasks.limit_waits(time_to_read, () => read_sensors(edit root, layout.sensors))
  plans =
    List.filled_by(fans.size, at => plan(fans[at], pins[at], levels[at], histories[at], readings))
  changes = List.filled_by(fans.size, at => Change {
    file: fans[at].file,
    before: levels[at],
    duty: plans[at].duty,
  })

  settled = apply(root, changes)
  levels = settled.levels
  if settled.outcome is :applied { histories = plans.map(planned => planned.history) }

  Report {
    outcome: settled.outcome,
    readings,
    fans: List.filled_by(fans.size, at => FanReport {
      file: fans[at].file,
      target: plans[at].target,
      written: if levels[at] is :written(duty) { duty } else { none },
      reason: plans[at].reason,
    }),
    problems: sensor_problems(readings) + settled.problems,
  }
}
