// demo ROOT TICKS
//
// Drives three fans in the tree at ROOT, with a tick each second, and prints what it does.
import fancurve { Controller, Curve, Fan, Report, Sensor, Zone }
import grants
import io
import tasks

const sensors: List<Sensor> = [
  Sensor { file: "sensors/cpu", max_age: 1m },
  Sensor { file: "sensors/inlet", max_age: 5m },
]

const curve: Curve = Curve([(30, 20), (50, 40), (70, 100)])

// What's mild for a CPU is an emergency at the inlet.
const inlet_curve: Curve = Curve([(20, 20), (40, 100)])

const fans: List<Fan> = [
  Fan { file: "fans/front", watches: ["sensors/inlet"], curve, floor: 25, step: 10 },
  Fan {
    file: "fans/rear",
    watches: ["sensors/cpu"],
    curve,
    margin: 2,
    extra_zones: [Zone { watches: ["sensors/inlet"], curve: inlet_curve, margin: 0.5 }],
    floor: 25,
    step: 20,
  },
  Fan { file: "fans/side", watches: ["sensors/cpu"], curve, floor: 25, step: 10, delay: 1 },
]

fn print_report(report: Report) {
  for problem in report.problems { Console.print("problem: {problem}") }

  duties = report.fans.map(fan => match fan.written {
    some(duty) => "{fan.file} {duty} (target {fan.target})"
    none => "{fan.file} unknown (target {fan.target})"
  })

  Console.print("{report.outcome}: {duties.join(", ")}")
  for fan in report.fans { Console.print("  {fan.file}: {fan.reason}") }
}

fn main() -> u8 {
  [root, count] = Env.args() else return io.report(2, "usage: demo ROOT TICKS")
  ticks = count.to_int() else return io.report(2, "demo: TICKS has to be a number")

  var controller = Controller(grants.writable("{root}"), sensors, fans)
  for tick in 0..ticks {
    if tick > 0 and tasks.sleep(1s) is not :woke { break }
    print_report(tasks.limit_waits(10s, () => controller.tick()))
  }

  0
}
