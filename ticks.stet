// Runs a tick: reads the sensors, plans each fan's duty, and writes the duties.
import grants
import ./layouts { Fan, Layout }
import ./plans { Level, plan }
import ./reports { FanReport, Report, sensor_problems }
import ./sensors { read_all }
import ./writes { Change, apply }

// There's a level for each fan, and none of them is below its fan's floor.
pub spec fn levels_fit(fans: [Fan], levels: [Level]) -> Bool {
  levels.size == fans.size and every at, fan in fans { fan.floor <= levels[at].low }
}

pub fn run_tick(root: grants.Writable, layout: Layout, edit levels: List<Level>) -> Report {
  proved require levels_fit(layout.fans, levels)

  claim levels_fit(layout.fans, levels)

  fans = layout.fans
  readings = read_all(root.readable, layout.sensors)
  plans = List.filled_by(fans.size, at => plan(fans[at], levels[at], readings))
  changes = List.filled_by(fans.size, at => Change {
    file: fans[at].file,
    before: levels[at],
    duty: plans[at].duty,
  })

  settled = apply(root, changes)
  levels = settled.levels

  Report {
    outcome: settled.outcome,
    readings,
    fans: List.filled_by(fans.size, at => FanReport {
      file: fans[at].file,
      target: plans[at].target,
      written: levels[at].known(),
    }),
    problems: sensor_problems(readings) + settled.problems,
  }
}
