# Notes

## Open questions about the spec
**Should a limited root be refused?** A root that's limited by `restrict_to` or `with_max_file_size`
can't open files, so rule 10 can't be made certain there. Its sensors are read twice by name, which
is fooled if a file is swapped out and back during both reads, as two files that trade places every
few microseconds are. Counting all of its sensors as bad would close that gap, but would hold every
fan at full speed for good, so it isn't done.

## Rules that must always hold
1. In a tick that applies, a fan with a stale or unreadable sensor in any zone goes to full speed,
   even if it's pinned.
2. Otherwise a fan moves toward its target, unless its delay keeps it from slowing. That's its pin if
   it has one, or else the highest duty that any of its zones asks for, and its floor if that's
   higher. It never moves by more than its step.
3. No fan is ever set below its floor or above 100, even by a pin.
4. A tick changes all the fans or none. If a write fails, the fans already written get their
   previous duties back, and one that can't is named in the report.
5. Only sensor files are read, and only duty files are written. A duty file that's found to be a
   sensor or another fan, under any name, isn't written.
6. The report tells the truth about what was read, what was written and what went wrong. It never
   gives a written duty that the controller didn't write.
7. Margins and delays never cost cooling. From the same duty, pin and readings, a fan gets at least
   the duty that it would get without them.
8. Pinning one fan changes no other fan's target or duty.
9. Hung reads alone never make a tick miss its deadline, unless they block the whole program.
10. A reading is fresh only if that very temperature was dated within its maximum age.

## Other rules
### Zones, margins and delays
- A zone is some sensors, a curve and a margin. A fan's own are its zone 0, and its further zones are
  numbered from 1. A sensor may be in several zones, and is read no more often for that.
- Each zone of each fan keeps a held temperature, which starts as its hottest reading. It rises to
  any hottest reading that's above it. If that's more than the margin below it, it falls to the
  reading plus the margin. Otherwise it stays.
- A zone asks for the higher of its curve's duties at the held temperature and at the hottest reading.
- A zone with a bad sensor forgets its held temperature, and starts afresh once all its sensors are
  good. The fan's other zones go on following their readings.
- A fan counts the ticks in a row in which it isn't pinned, and its target is below the duty that it
  began the tick with. With a delay of N, it keeps its duty in the first N of those, and steps down in
  each later one. Any other tick resets the count.
- Speeding up is never delayed, and nor is a fan whose duty is in doubt. Such a tick still counts if
  the target is below the higher of the duties that the fan may have.
- A tick that doesn't apply, even one that's partly applied, leaves every held temperature and every
  count as it was. Its report gives the target, the reason and the delay that it aimed for.
- The report names what set each target. That's the first bad sensor, by zone and then in the zone's
  order. Otherwise, for a fan with no pin, it's the zone that asks for most, with its hottest sensor
  and its held temperature, or the floor if that's above what every zone asks for. Ties go to the
  lowest zone, and to the sensor that it lists first.

### Pins
- A fan is pinned and released by its file, spelled as it was listed. Any other name is refused, with
  an error that names it, and changes nothing.
- Pinning and releasing touch no file, and take effect in the next tick. A pin lasts until it's
  replaced or released, even through a bad sensor or a tick that fails. Releasing a fan that isn't
  pinned does nothing. A new controller has no pins.
- A pinned fan whose sensors are good has its pin as its target, set by the pin. If the pin is below
  the floor, its target is the floor, set by the floor, whatever its zones ask for.
- A pinned fan is never delayed, and a tick that applies while it's pinned resets its count. A pin
  that's released before such a tick leaves the count as it was.
- A pinned fan's zones go on following their readings, so once it's released it carries on from their
  held temperatures.

### Starting and failing
- Duty files are never read. The first tick steps from each `initial_duty`, and restores it if it
  fails. So with the default of 100, a fan that was at 30 before a restart goes to 90 with a step of
  10, or to 100 in a tick that's reported as rolled back.
- A fan that hasn't been written yet has no `written` duty, but isn't in doubt. It's stepped, delayed
  and restored from its `initial_duty`.
- One broken duty file holds back every fan, even from full speed. The fans that are listed before it
  are written and restored in each tick.
- If a restore fails, the other fans are still restored. If looking its file up doesn't show which
  duty it has, the duty is in doubt. The higher of the two then counts as its previous duty, and the
  next one is within a step of both. If they're more than two steps apart, which takes a jump to full
  speed, the fan steps down from 100, so one that was really at 50 can go to 90.
- A cancel or a deadline stops a tick that has begun to write. It has 5 s to roll back, so on a slow
  disk some fans can be left `:not_restored`.
- A sensor that can't be looked up holds back no fan, though a duty file might be that sensor under a
  second name. So in a tree that's wrongly linked, or linked during a tick, a sensor can be
  overwritten with no problem reported. A sensor that's a symbolic link to a duty file is reported as
  unreadable, but that file is written.

### Files and setting up
- A sensor file has degrees Celsius, a duty file has a whole percentage, and a reading's age is that
  of its file.
- A reading that's exactly `max_age` old is fresh. One that's dated more than `max_age` in the future
  is stale.
- Sensors are read in turn, and judged together before the first write. One whose reading went stale
  while the others were read is read once more. If those reads are slow too, a good sensor can count
  as stale.
- A read that's still waiting after the sensor's `max_age`, or once half of the time to the tick's
  deadline has gone, is given up, and counts as `:unreadable(:busy)`. One that had no time left to
  begin, even a second read, counts as `:unreadable(:canceled)`. A file system that blocks the whole
  thread, as a dead network mount can, still holds up the tick.
- A sensor that's written over during its read is read again, and after 10 such tries in a row it
  counts as `:unreadable(:changed)`. Under a limited root, so is one that's replaced by a rename.
- Temperatures are rounded to a thousandth of a degree. One below absolute zero is garbled, and a
  sensor file of more than 4,096 bytes is unreadable.
- A sensor or duty file has to be a regular file, and not a link, a pipe or a device. A link to a
  folder is followed as long as it stays below the root.
- Only listed sensors are read. One that no fan watches is still read and reported.
- Every duty file is written in each tick that applies, even if its duty is the same.
- A rollback also restores the fan whose write failed, if that write may have taken effect.
- A write or a restore that reaches its file but can't be synced counts as failed. The report's
  `written` is still the duty that's in the file.
- If the process is killed in a tick, each duty file has its old duty or its new one, and nothing
  restores them.
- A curve's temperatures have to rise, but its duties needn't. A step is from 1 to 100. A margin
  is in degrees, to a thousandth, and a delay is in whole ticks. Both are 0 by default, and neither
  can be negative.
- `Controller` refuses a path that's listed twice or isn't plain (such as `./a`, `/a` or `a/../b`), a
  `max_age` that isn't above zero, a zone that watches nothing or an unlisted sensor, and an
  `initial_duty` below the floor.
- Two names are one file if they have the same device and inode, so a hard link counts too. Two
  sensors may be one file.
- A duty file that can't be looked up as a tick begins, or that changes while the files are being
  compared, isn't written in that tick, which rolls back.
