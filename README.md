# fancurve
fancurve is a Stet package for writing the fan controller of a small server room or a lab bench, where
a tree of files holds each sensor's latest temperature and each fan's duty, which is a percentage of
its full speed. You give it the tree's root, and a curve for each fan that maps temperature to duty.

Your program then calls `tick` every few seconds. A tick reads the sensors, works out each fan's target
from the hottest sensor that it watches, and moves the fan's duty one step toward that target. A fan
with a bad sensor, which is one that's stale, garbled or unreadable, goes to full speed at once. If a
write fails, the fans that were already written get their previous duties back.

## Running a controller
Start in an empty folder, with `FANCURVE` set to the path of this package's folder. These commands make
a package.stet that lets your program edit a folder named tree, add the package, and grant it what it
needs. It can only reach the folder that your program hands it.

```sh
cat >package.stet <<'END'
stet 55

limits src/main.stet
  may edit tree
END
stet add "$FANCURVE" lab/fancurve
echo '  may use files, Clock, tasks' >>package.stet
mkdir src
```

Save this program as src/main.stet. It stops after seven ticks, where a real one would keep going.

```stet
import grants
import tasks
import lab/fancurve { Controller, Curve, Fan, Sensor }

fn new_controller(take root: grants.Writable) -> Controller {
  cpu = Sensor { file: "sensors/cpu", max_age: 10s }
  rear = Fan {
    file: "fans/rear",
    watches: ["sensors/cpu"],
    curve: Curve([(30, 20), (50, 40), (70, 100)]),  // degrees and duty
    floor: 25,
    step: 10,
    initial_duty: 100,
  }

  Controller(root, [cpu], [rear])
}

fn main() {
  var controller = new_controller(grants.writable("./tree"))
  for _ in 0..7 {
    // Without a deadline, a write that hangs would hold up every fan, and nothing would say so.
    report = tasks.limit_waits(2s, () => controller.tick())
    for problem in report.problems { Log.line("{problem}") }
    for fan in report.fans {
      if fan.written is some(duty) { Console.print("{fan.file} {duty} (target {fan.target})") }
    }

    if tasks.sleep(2s) is not :woke { break }
  }
}
```

Build it, make the tree, and run it. The loop in the background stands in for a sensor, which has to
keep writing its file.

```sh
stet build -o controller
mkdir -p tree/sensors tree/fans
echo 100 >tree/fans/rear
measure() { echo 45 >tree/sensors/new && mv tree/sensors/new tree/sensors/cpu; }
measure
for second in $(seq 12); do sleep 1; measure; done &
./controller
```

At 45 degrees the curve asks for 35, so the fan steps down to that, and tree/fans/rear ends up at 35.

```text
fans/rear 90 (target 35)
fans/rear 80 (target 35)
fans/rear 70 (target 35)
fans/rear 60 (target 35)
fans/rear 50 (target 35)
fans/rear 40 (target 35)
fans/rear 35 (target 35)
```

### The report
`tick` never fails. It returns a report, and whatever went wrong is in that report's problems.

| Field | What it has |
|-|-|
| `outcome` | This is `:applied`, `:rolled_back`, or `:partly_applied` if a restore failed too. |
| `readings` | Each sensor's file has one of `:fresh(temperature)`, `:stale(temperature, age)`, `:garbled` and `:unreadable(reason)`. |
| `fans` | Each fan has its `file`, its `target`, the `reason` for that, and the duty that's `written` there now. That's none until this controller has put a duty in the file, which a restore does too, and while a failed write leaves it in doubt. |
| `problems` | There's one for each bad sensor, failed write and failed restore. They print as sentences. |

### Sensors and fans
`Curve` and `Controller` fail if what they're given doesn't fit together, as NOTES.md sets out.

- **A sensor file** holds degrees Celsius, such as `41.5`. It's stale once it hasn't been written for
  `max_age`, so rewrite it even if the temperature is the same. Write it by a rename, so that a tick
  never sees half a number. Linux's hwmon files have other units and no useful dates, so don't point
  at them directly.
- **A duty file** gets a whole percentage and a newline. It has to exist already. Each tick replaces
  it by a rename from a hidden file, so the controller needs to write in its folder too.
- **A curve** is straight between its points and level beyond its ends, and rounds up.
- **`floor`** is the lowest duty that the fan is given, and **`step`** is the most that its duty
  changes in one tick, unless a sensor is bad.
- **`initial_duty`** is what the fan runs at before the first tick, and is 100 if you leave it out.

## Limits
### Writing duties
- **One broken duty file holds back every fan.** A tick is all or nothing, so while one file can't be
  written, no fan changes, not even to full speed. Watch the report's problems.
- **Ctrl-C and SIGTERM don't cancel a tick,** so like a kill they can leave only some fans changed.
  Each duty file then has its old duty or its new one, and nothing restores them.
- **A fan driver has to open its duty file afresh,** since each tick replaces it. One that keeps the
  file open goes on reading the old duty.
- **Duty files are never read.** So the step limit holds only if `initial_duty` is right, even after a
  restart, and nothing else writes them.

### Slow disks
- **A tick's deadline is the only limit on a write,** so give each tick one. Without it, a write that
  hangs holds up every fan, even from full speed, and nothing reports the wait. With it, the tick rolls
  back at the deadline and names the fan. Allow at least twice what your disk needs to write every
  fan, or a hung read can leave too little time for that.
- **A tick with a deadline reads for at most half of the time that it began with.** A sensor that
  hasn't been read by then counts as unreadable, and the tick goes on to write. Sensors are read in
  turn, so a hung one can use up the time of those after it, whose fans then go to full speed too. A
  read is given up sooner if it takes its sensor's `max_age`.
- **With no deadline, the waits for hung reads add up,** and no fan is written until all of them have
  ended. So three hung sensors with a `max_age` of a minute keep every fan waiting for three minutes,
  even one that should go to full speed. A reading that went stale meanwhile is read again, and that
  read can hang too.
- **A tick that's canceled, or misses a deadline, has 5 s to roll back,** so on a slow disk some fans
  can be left `:not_restored`. If your disk may need longer to write every fan, keep the tick from
  being cut short, with `tasks.uncanceled(10m, () => controller.tick())`.
- **A file system that blocks the whole thread,** as a dead network mount can, holds up the tick
  whatever its deadline.

### Dates
- **A dead sensor that's dated in the future is fresh for twice its `max_age`,** as the clock passes
  its date. It's stale while its date is more than `max_age` ahead, and again once it's that old.
- **Under a limited root, a temperature can be judged by another file's date.** Normally both come
  from one open file, even if the sensor is replaced during the read. A root that you've limited by
  `restrict_to` or `with_max_file_size` is accepted, but can't open files, so there the sensor is read
  twice by its name. That can be fooled by a file that's swapped out and back during both reads, and a
  file that's replaced faster than it can be read twice counts as unreadable.

### Links
- **Each fan needs a file of its own.** Two paths can lead to one file, through a link or on a disk
  that ignores case. So each tick begins by comparing the files, and if a duty file is also a sensor's
  or another fan's, its write fails with `:link` and the tick rolls back. That misses a link that's
  made during the tick, and a sensor that can't be looked up at that moment, so a sensor can be
  overwritten with no problem reported. It also misses a sensor that's a symbolic link to a duty file.
  That sensor is unreadable, but the file is written.
- **A sensor that's swapped for a symbolic link during its read can be read through that link.** With
  a swap every 2 ms, 47 of 18,606 ticks reported an unlisted file's temperature as fresh.

## Zones, margins and delays
45 degrees is mild for a CPU and an emergency at an inlet, so a fan can have a zone for each. Its own
`watches`, `curve` and `margin` are its zone 0, and its `extra_zones` are numbered from 1. Its target
is the most that any zone asks for, or its floor if that's higher. Import `Zone`, and list every
zone's sensors in the `Controller`.

```stet
const rear: Fan = Fan {
  file: "fans/rear",
  watches: ["sensors/cpu"],
  curve: Curve([(30, 20), (50, 40), (70, 100)]),
  margin: 2,
  extra_zones: [
    Zone { watches: ["sensors/inlet"], curve: Curve([(20, 20), (40, 100)]), margin: 0.5 },
  ],
  floor: 25,
  step: 10,
  delay: 3,
}
```

A margin and a delay both stop a fan from hunting. Each is 0 by default, and can't be negative.

- **A margin** is in degrees. A zone holds the highest reading that it has had, and lets that fall
  only enough to stay within the margin of its hottest sensor. So while the CPU wobbles between 59
  and 61, zone 0 above goes on asking for the duty at 61.
- **A delay** is in ticks. The fan above keeps its duty for 3 ticks in a row whose target is lower,
  and steps down from the fourth. Speeding up is never delayed.

Each fan's `reason` in the report has two fields. `is_delayed` says whether the delay kept it from
slowing, and `set_by` is `:bad_sensor(file)`, `:zone(number, hottest_sensor, held_temperature)`,
`:floor` or `:pin`. In a tick that fails, they say what it aimed for. `"{fan.reason}"` is a sentence,
such as:

> the target was set by zone 0, held at 61 degrees, whose hottest sensor is sensors/cpu, and the
> delay kept the fan from slowing

NOTES.md says how ties are settled, and which ticks count toward a delay.

## Pinning a fan
To measure a bench's noise, or to listen for a worn bearing, pin a fan at a duty between ticks. Name
it by its file.

```stet
fn listen_to_rear_fan(edit controller: Controller) {
  controller.pin("fans/rear", 50)
  for _ in 0..30 {
    report = tasks.limit_waits(2s, () => controller.tick())
    for problem in report.problems { Log.line("{problem}") }
    if tasks.sleep(2s) is not :woke { break }
  }

  controller.release("fans/rear")
}
```

**A low pin lets things heat up.** A pinned fan doesn't speed up however hot its sensors read, and a
pin never runs out. Watch the readings, and release the fan when you're done.

- Neither call touches a file, so keep ticking. From the next tick the fan's target is its pin, and
  its reason says "the target was set by the pin". Its delay doesn't apply.
- **Its step still applies,** so wait until `written` is the target before you measure.
- **Its floor still applies.** With a lower pin, the target is the floor, and `set_by` is `:floor`.
- **A bad sensor still sends it to full speed.** It steps back to its pin once the sensor is good.
- Its zones go on following their readings, and it carries on from there once it's released.
- Pinning it again replaces its pin, and releasing a fan that isn't pinned does nothing. Both calls
  fail with `UnknownFan { file }` if the name isn't one of the fans.

## Testing your controller
A test that says `with fancurve` gets a fake tree, whose helpers are in fancurve.fakes.

```stet
test "the fan goes to full speed when its sensor stops" with fancurve {
  fancurve.set_temperature("sensors/cpu", 35)
  fancurve.set_duty("fans/rear", 100)
  var controller = new_controller(fancurve.fake_root())
  expect controller.tick().fans[0].written == 90

  _ = tasks.sleep(11s)
  expect controller.tick().problems is [:stale("sensors/cpu", _)]
  expect fancurve.duty_of("fans/rear") == 100

  fancurve.break_file("fans/rear")
  expect controller.tick().outcome == :rolled_back
}
```

## The demo
demo/main.stet drives three fans, for as many ticks as you ask, and says what set each target. The
rear fan has two zones with margins, and the side fan has a delay.

```sh
stet build demo/main.stet -o tmp/demo
mkdir -p tmp/tree/sensors tmp/tree/fans
echo 60 >tmp/tree/sensors/cpu
echo 22.5 >tmp/tree/sensors/inlet
echo 100 | tee tmp/tree/fans/front tmp/tree/fans/rear >tmp/tree/fans/side
tmp/demo tmp/tree 3
```

## What's proved
The compiler proves these rules for any sensors, fans, pins and readings, over any number of ticks, and
whichever reads and writes fail. The rules on what a duty file holds rest on two things that aren't
proved:
- **The file starts at `initial_duty`, and nothing else writes it.** Otherwise a fan can jump by more
  than its step, and a rollback can give it a duty that it never had. `written` doesn't depend on how
  the file started, but is wrong once something else writes it.
- **After a save fails, the package can tell whether the file changed.** That's only tested, and it
  decides which fans are restored, what `written` says and where the next step starts. If the package
  finds that it can't tell, the fan's duty is *in doubt*: it may be the old one or the new one.

**Readings**
- The report has a reading for each listed sensor, from the latest read of its file. If that read
  worked, the reading is fresh exactly when the file held a temperature and was dated within the
  sensor's `max_age` of the present. That's judged once all of the tick's reads have ended.
- The temperature and the date come from one open file, which had that date both before and after it
  was read. If opening it failed, they come from two reads by name that agree, and the name had that
  date before and after each.

**Duties**
- If a fan's sensors are all fresh, each zone asks for the higher of its curve's duties at its held
  temperature and at its hottest reading. The target is the fan's pin if it has one, or else the
  most that any zone asks for. If the floor is higher, the target is the floor.
- A tick that applies moves such a fan to its target, or a whole step toward it, unless it's delayed
  or its duty is in doubt.
- A tick that applies leaves a fan at 100 if a sensor in any of its zones is stale, garbled or
  unreadable, even if it's pinned.
- No write, even in a tick that fails, is below the fan's floor or above 100.
- No write is more than a step from the duty that the fan began the tick with, with two exceptions,
  both upward. A fan with a bad sensor may get 100. And if a failed restore leaves that jump in doubt,
  a later tick may treat the fan as being at 100, even if it never got there.

**Zones, margins and delays**
- From the same duty, pin and readings, a fan gets at least the duty that it would get with no margins
  and no delay, whatever it has held or counted so far.
- In a tick that applies, each zone's held temperature rises and falls as described above, and starts
  or is forgotten as NOTES.md says, whatever the fan's other zones do, and whether or not it's
  pinned. It ends up no lower than the hottest reading, and at most the margin above it.
- A fan is delayed just in the first `delay` ticks in a row whose target is below its duty, and then
  keeps that duty. It's never delayed while it's pinned or its duty is in doubt, and a tick that
  applies while it's pinned resets its count.
- A tick that doesn't apply leaves every held temperature and every count as it was.
- The report says whether each fan was delayed, and names the bad sensor, the zone, the floor or
  the pin that set its target, with ties settled as NOTES.md says.

**Pins**
- `pin` and `release` set or clear the named fan's pin, change nothing else, and touch no file. They
  fail just if the name isn't a fan's file, and then change nothing.
- A new controller has no pins, and no tick changes one, even if it fails.
- A fan's target, and the duty that it gets in a tick that applies, are worked out from the readings
  and its own pin, duty, held temperatures and count. No other fan's pin comes into it.

**Failed writes**
- A tick applies exactly when all of its writes work, and it isn't found to be canceled before one.
- If it doesn't, each fan either wasn't changed, or was given its previous duty back, or is named as
  `:not_restored`. Where the previous duty was in doubt, that means the higher one. A fan is only
  named if its restore was tried and failed, and the outcome is `:partly_applied` just if one is.
- `written` is the duty that the controller last put in the file, by a write or a restore. It's none
  just until one of those is known to have reached the file, and while the duty is in doubt.
- The problems name each bad sensor, and a failed write if there was one. Each matches a bad reading,
  or a write that failed or was canceled. Whether it gives the right cause, such as a missing file, is
  only tested.

**Files**
- A tick reads only the listed sensor paths, and opens them only to read. It saves only to the listed
  duty paths, and otherwise only looks files up. No path is listed as both. Where a path leads isn't
  proved, and the limits on links say how that can go wrong.
- It doesn't save to a duty file that it couldn't look up as it began, or found to be the same file
  as a sensor or another fan. That check can miss a link, and then a sensor can be overwritten.
- What it saves is the duty as a whole number, and a newline.
- `Controller` accepts exactly the sensors and fans that NOTES.md says fit together.
- The package's own code never panics.

## What's only tested
The proofs stop at the standard library's calls to look up, read and save a file, and at the clock.
They assume that a save which has failed doesn't replace the file afterward, and they say nothing of
how long a tick takes.

Tests run against a plain model, on a simulated disk that fails, and on real files. They alone check
these things:
- A temperature is parsed correctly, and a path that isn't plain is recognized.
- A good sensor file does get read, and a good duty file does get written.
- One slow sensor doesn't make a good one look stale.
- A sensor that's being replaced gets its own date. Under a root that isn't limited, renaming fresh
  readings into place never makes it count as bad.
- A link, a pipe or an oversized file is refused, and a read that hangs is given up.
- A duty isn't left in doubt as long as its file can be looked up.
- A cancel or a deadline is noticed, and the reads end when half of a tick's time has gone.
- Looking files up shows which are the same, even while a sensor is being replaced.
- A rollback's writes get through for 5 s after a cancel or a deadline.
- A power cut leaves each duty file with its old duty or its new one.
- The problems come in order, and problems, reasons and errors are worded as they should be. `Curve`
  and `Controller` fail with the right error, and `UnknownFan` has the name that was given.

The ranges of a duty, a step, a temperature, a margin and a delay are checked at run time, where your
code makes one from a number that the compiler can't bound.
