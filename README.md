# fancurve
A Stet package for fan controllers whose sensors and fans are files in a folder. Each tick reads the
sensor files, works out each fan's target from the hottest sensor that it watches, steps toward that
target, and writes the duty files. A fan with a stale or unreadable sensor goes to full speed at
once. If a write fails, the fans already written are restored.

## Using it
Add it with `stet add DIR lab/fancurve`, where DIR is this folder. In your package.stet, put
`may use files, Clock, tasks` below its entry, and `may edit tree` among your program's limits. The
package can only reach the folder that you hand it.

```stet
import grants
import tasks
import lab/fancurve { Controller, Curve, Fan, Sensor }

fn new_controller(take root: grants.Writable) -> Controller {
  cpu = Sensor { file: "sensors/cpu", max_age: 10s }
  rear = Fan {
    file: "fans/rear",
    watches: ["sensors/cpu"],
    curve: Curve([(30, 20), (50, 40), (70, 100)]),  // degrees and duty
    floor: 25,
    step: 10,
    initial_duty: 100,
  }

  Controller(root, [cpu], [rear])
}

fn main() {
  var controller = new_controller(grants.writable("./tree"))
  while tasks.sleep(2s) is :woke {
    for problem in controller.tick().problems { Log.line("{problem}") }
  }
}
```

- **A sensor file** holds degrees Celsius, such as `41.5`. It's stale once it hasn't been written for
  `max_age`, so rewrite it even if the temperature is the same. Write it by a rename, so that a tick
  never sees half a number. Linux's hwmon files have other units and no useful dates, so don't point
  at them directly.
- **A duty file** gets a whole percentage and a newline. It has to exist already. Each tick replaces
  it by a rename from a hidden file, so the controller needs to write in its folder too.
- **Each fan needs a file of its own.** Two paths can lead to one file, through a linked folder or on
  a disk that ignores case. So each tick begins by comparing the files, and if a duty file is also a
  sensor's or another fan's, its write fails with `:link` and the tick rolls back. That misses a link
  that's made during the tick, and a sensor that can't be looked up at that moment.
- **A curve** is straight between its points and level beyond its ends, and rounds up.
- **`initial_duty`** is what the fan runs at before the first tick, and is 100 if you leave it out.
  Duty files are never read, so the step limit holds only if this is right and nothing else writes
  them.

`Curve` and `Controller` fail if what they're given doesn't fit together. `tick` never fails, and
returns a report:

| Field | What it has |
|-|-|
| `outcome` | `:applied`, `:rolled_back`, or `:partly_applied` if a restore failed too |
| `readings` | For each sensor's file, `:fresh(temperature)`, `:stale(temperature, age)`, `:garbled` or `:unreadable(reason)` |
| `fans` | Each fan's `file`, its `target`, and the duty that's `written` there now. That's none if a failed write left it in doubt |
| `problems` | Each bad sensor, failed write and failed restore. They print as sentences |

**Watch the problems.** A tick is all or nothing, so while one duty file can't be written, no fan
changes, not even to full speed.

## Testing your controller
A test that says `with fancurve` gets a fake tree, whose helpers are in fancurve.fakes.

```stet
test "the fan goes to full speed when its sensor stops" with fancurve {
  fancurve.set_temperature("sensors/cpu", 35)
  fancurve.set_duty("fans/rear", 100)
  var controller = new_controller(fancurve.fake_root())
  expect controller.tick().fans[0].written == 90

  _ = tasks.sleep(11s)
  expect controller.tick().problems is [:stale("sensors/cpu", _)]
  expect fancurve.duty_of("fans/rear") == 100

  fancurve.break_file("fans/rear")
  expect controller.tick().outcome == :rolled_back
}
```

## The demo
demo/main.stet drives two fans, for as many ticks as you ask.

```sh
stet build demo/main.stet -o tmp/demo
mkdir -p tmp/tree/sensors tmp/tree/fans
echo 60 >tmp/tree/sensors/cpu
echo 22.5 >tmp/tree/sensors/inlet
echo 100 | tee tmp/tree/fans/front >tmp/tree/fans/rear
tmp/demo tmp/tree 3
```

## What's proved
These hold for any sensors, fans and readings, and whichever reads and writes fail.
- If a fan's sensors are all fresh, its target is what its curve gives for the hottest, or its floor
  if that's higher. A tick that applies moves it there, or a whole step toward there, unless an
  earlier failed restore left its duty in doubt.
- A tick that applies leaves a fan at 100 if it watches a sensor that's reported as stale, garbled or
  unreadable.
- No write, even in a tick that fails, is below the fan's floor, above 100, or more than a step below
  the duty that the controller had for it when the tick began.
- A tick applies exactly when all of its writes work, and the report then has the duties that were
  written. If it says `:rolled_back`, each fan either wasn't changed or was given its previous duty
  back.
- A tick asks to read only the listed sensor files and to write only the listed duty files, and no
  path is listed as both.
- The package's own code never panics.

The proofs stop at the requests to read and write a file. These are only tested, against a plain
model, on a simulated disk that fails, and on real files:
- reading a file and its date, parsing its temperature, and timing it by the clock
- writing a duty file, and telling whether a failed write changed it
- that a rollback succeeds whenever its writes do, even after a cancel or a deadline
- the report's problems, and its `written` duties after a tick that fails
- starting from `initial_duty`, and which sensors and fans `Controller` refuses
