# Reviews

## 2027-01-07, at b3d169b: no bug found

### What was tried
All of it ran on real files, through a caller that imports the package, unless it says otherwise.
- 48,000 ticks over 600 random setups, against a model written for this review. They had zones, ties,
  falling curves, the largest margins and delays, pins, bad sensors and missing duty files. Every
  target, reason and duty agreed.
- 2,752 runs with system calls made to fail, and 3,000 ticks with a deadline at a random moment.
  `written` always matched the file or was none, and only a fan whose duty was in doubt broke its step.
- Odd sensor contents, names and dates, linked folders, hard links, locked files, a root that's
  replaced, three controllers in one folder, and 100 kills while ticking.
- 40,000 ticks while the sensor was being replaced, with no false problem and no leak.
- README.md's examples, and the fake tree from an importer's tests.
- 2,000 fans that each watch 2,000 sensors: 7 s to set up, and 0.2 s a tick on a disk in memory.

### Gaps that could hurt, for the owner to decide
Each of these was seen, and none breaks a rule as NOTES.md words it. The step is 10 throughout.
1. **After a restart, `written` can be a duty that the file never had.** Three fans are at 30, with the
   default `initial_duty`, and the second one's file is missing. The tick is `:rolled_back`, with
   `written` 100 for all three. The first fan really went to 100, and the third is still at 30.
   You've accepted the jump, but NOTES.md doesn't mention the wrong report.
2. **A slow save has no time limit, and isn't reported.** With one sync taking 15 s, and a `max_age` of
   1 s, the tick slowed every fan from 50 to 40 on a reading that was by then 15 s old. It was
   `:applied`, with no problem. A save that hangs would hold up every later fan until the caller's own
   deadline, and README.md warns only of hung reads.
3. **A sensor file that's cut short is believed.** `8`, with no newline, left from `85`, is a fresh 8
   degrees, and the fans slowed from 50 to 40. README.md tells writers to use a rename.
4. **A low pin holds at any temperature.** At 120 degrees, a fan pinned at 0 stayed at its floor of 25,
   with no problem reported. The ticket asks for this, and README.md warns of it.

You've already settled these, and they still behave as NOTES.md says:
- One missing duty file kept a fan at 50 though its sensor was garbled.
- A fan that was at 100, with an `initial_duty` of 30, dropped to 40 at 70 degrees.
- With a duty file that's also a sensor through a linked folder, one failed look-up let the tick
  overwrite the reading 90 with the duty 60, and report no problem.
- Three hung sensors with a `max_age` of 10 s held up the tick for 30 s, on the simulated disk.
- With syncs of 2 s, a missed deadline left one fan `:not_restored`.
- After a jump to full speed that was left in doubt, a fan could rise by more than its step.

## 2027-01-07, at 8cf0415: two bugs found

### Bugs, worst first
**1. A stale reading is taken as fresh if its file is renamed into place during a tick.**
- *Input.* Set up the demo as README.md shows. Keep replacing `sensors/cpu` by a rename, as README.md
  advises, in turn with `10` dated a day ago and `90` dated now. Meanwhile run `tmp/demo tmp/tree 1`
  over and over. A user could meet this with a writer that keeps dates, such as a mirror that falls
  back to an old copy. It takes a file that's already stale when it arrives, at just the wrong moment.
- *Right answer.* The rear and side fans get a target of 100 in every tick, since the sensor is either
  a fresh 90 or a stale 10. No file ever held a fresh 10. SPEC.md sends a fan with a stale sensor to
  full speed at once, as does rule 1 of NOTES.md, and rule 6 says that the report tells the truth.
- *What it did.* In 44 of 2,000 runs it slowed the rear fan, and reported no problem:
  `applied: fans/front 90 (target 25), fans/rear 80 (target 28), fans/side 100 (target 25)`.
  Through a caller that imports the package, 377 of 20,000 ticks reported `:fresh(10)`, and 19 did
  with 2 ms between renames. The next tick sees that it's stale. The reverse happens too: 416 of those
  ticks reported the fresh 90 as a day old.
- README.md's "What's proved" says that a reading is fresh exactly when the file held a temperature
  and was dated within `max_age`, which isn't so here.

**2. The fake tree loses track of a path that begins with `./` or `../`.** This only affects tests.
- *Input.* In an importer's test `with fancurve`, use the root `./tree`, as README.md's `main` does.
  Call `set_temperature("./tree/sensors/cpu", 80)` and `set_duty("./tree/fans/rear", 50)`, and tick.
  Then do the same with `../tree`, and call `break_file("../tree/fans/rear")` before the tick.
- *Right answer.* `duty_of` gives the duty that was written, since fancurve.fakes says that it's none
  only "if the file is missing or doesn't hold a duty". The tick with the broken file rolls back.
  That file's example has no `./`, but it rules out neither spelling, and `set_duty` takes both.
- *What it did.* The first tick applied, and wrote 60. `duty_of("./tree/fans/rear")` was 50 before it
  and none after it, though `duty_of("tree/fans/rear")` was 60. With `../tree`, `break_file` did
  nothing, so the tick applied with no problem, and `duty_of` was none.

### Gaps that could hurt, for the owner to decide
Each of these was seen, and none breaks a rule as NOTES.md words it.
1. **With a deadline on the tick, one hung sensor keeps every fan from full speed.** The deadline was
   2 s and `max_age` 10 s, and another process held a lease on one sensor's file, as a file server
   can. All four ticks rolled back, and the fans stayed at 50, though the other sensor held 95.
   README.md doesn't say that a deadline has to outlast the waits for hung reads.
2. **An ordinary stop doesn't roll back.** In a loop like README.md's, with 20 fans and no pause, 27 of
   30 SIGTERMs and 30 of 30 Ctrl-Cs left only some of the fans changed. NOTES.md says this of a kill,
   but README.md says that a canceled tick rolls back, and not that these signals don't cancel it.
3. **A dead sensor that's dated in the future comes back to life,** as it would after the clock is set
   back. It was stale until the clock neared its date, and then fresh for twice its `max_age`. In that
   time the fan stepped from 100 to 60, with no problem reported.
4. **A fan driver that keeps its duty file open, or has a hard link to it, never sees a new duty.** It
   went on reading 50 after a tick that applied and wrote 60. README.md mentions the rename, but not
   that a driver has to open the file afresh.
5. **The last review's slow save needs no bad disk.** A lease on one duty file held up every fan's jump
   to full speed for 45 s, and the wait wasn't reported.

### What else was tried, and worked
- On real files: absolute, relative and self-pointing links to folders, a dozen spellings of the
  root, 255-byte names and deep paths, immutable and append-only files, and a duty file's owner and
  attributes.
- A link, a pipe or a folder at the name of a save's hidden file. No sensor was overwritten.
- A sensor that's removed or swapped for a pipe during its read, and a duty file that's removed or
  swapped for a link or a folder during its save. None hung or overwrote a sensor. A duty file that's
  removed just then is made again, and `written` can be wrong for one that's swapped.
- A deadline while a save waits on a lease, a rollback of 5,000 fans (3 s), and a fan folder with
  100,000 other files.
- On the simulated disk: write-only and read-only files and folders, `simulate`, 20,000 ticks with no
  pause, a 400-day wait, and the fake's helpers with absolute roots and with names that look alike.
- `stet release` of README.md's program and test, with just the grants that it lists.
