# Notes

## Rules that must always hold
1. In a tick that applies, a fan with a bad sensor in any zone goes to full speed, even if it's
   pinned. A sensor is bad if it's stale, garbled or unreadable.
2. Otherwise a fan moves toward its target, unless its delay keeps it from slowing. The target is its
   pin if it has one, or else the highest duty that any of its zones asks for, and its floor if that's
   higher. It never moves by more than its step.
3. No fan is ever set below its floor or above 100, even by a pin.
4. A tick that runs to its end changes all the fans or none. If a write fails, the fans already
   written get their previous duties back, and one that can't is named in the report.
5. Only sensor files are read, and only duty files are written. A duty file that's found to be a
   sensor or another fan, under any name, isn't written. README.md's limits say which links get past
   this.
6. The report tells the truth about what was read, what was written and what went wrong. It never
   gives a written duty that the controller didn't write.
7. Margins and delays never cost cooling. From the same duty, pin and readings, a fan gets at least
   the duty that it would get without them.
8. Pinning one fan changes no other fan's target or duty.
9. Hung reads alone never make a tick miss its deadline, unless they block the whole program.
10. A reading is fresh only if that very temperature was dated within its maximum age. The one limit
    on this is a root that's limited by `restrict_to` or `with_max_file_size`. Such a root isn't
    refused, but its sensors are read twice by name, and a file that's swapped out and back during
    both reads can be given another file's date.

## Other rules
These are the ones that neither SPEC.md nor README.md gives.

### Setting up
- `Controller` refuses a path that's listed twice or isn't plain (such as `./a`, `/a` or `a/../b`), a
  `max_age` that isn't above zero, a zone that watches nothing or an unlisted sensor, and an
  `initial_duty` below the floor.
- A curve's temperatures have to rise, but its duties needn't. A step is from 1 to 100, and a margin
  is given to a thousandth of a degree.
- `pin` and `release` take a fan's file only as it was spelled when it was listed.

### Files
- A sensor or duty file has to be a regular file, and not a link, a pipe or a device. A link to a
  folder is followed as long as it stays below the root.
- Two names are one file if they have the same device and inode, so a hard link counts too. Two
  sensors may be one file.
- A duty file that changes while the files are being compared isn't written, and the tick rolls back.
  A sensor that can't be looked up then holds back no fan.

### Readings
- A sensor that no fan watches is still read and reported. One that's in several zones is read no
  more often for that.
- Temperatures are rounded to a thousandth of a degree. One below absolute zero is garbled, and a
  sensor file of more than 4,096 bytes is unreadable.
- A reading that's exactly `max_age` old is fresh.
- A sensor whose reading went stale while the others were read is read only once more. If those reads
  are slow too, a good sensor can count as stale.
- A read that's given up counts as `:unreadable(:busy)`. One that had no time left to begin, even a
  second read, counts as `:unreadable(:canceled)`.
- A sensor that's written over during its read is read again, and after 10 such tries in a row it
  counts as `:unreadable(:changed)`. Under a limited root, so is one that's replaced by a rename.

### Zones and delays
- Each zone of each fan has its own held temperature, which starts as its hottest reading. A zone with
  a bad sensor forgets it, and starts afresh once all its sensors are good.
- A tick counts toward a fan's delay if the fan isn't pinned, and its target is below the duty that it
  began the tick with. If that duty is in doubt, the higher one is used. Any other tick that applies
  resets the count, so a pin that's released before such a tick leaves the count as it was.
- Of several bad sensors, the report names the first, by zone and then in the zone's order. A zone or
  a pin wins a tie with the floor. Other ties go to the lowest zone, and to the sensor that it lists
  first.

### Writing and failing
- Duty files are written in the order that they're listed, in every tick, even if the duty is the
  same. So the fans that are listed before a broken one are written and restored in each tick.
- A rollback also restores the fan whose write failed, if that write may have taken effect. If one
  restore fails, the other fans are still restored.
- A write or a restore that reaches its file but can't be synced counts as failed, though `written`
  gives its duty.
- A fan that hasn't been written yet isn't in doubt. It's stepped, delayed and restored from its
  `initial_duty`. So with the default of 100, a fan that was at 30 before a restart goes to 90 with a
  step of 10, or to 100 in a tick that's reported as rolled back.
- If a fan's duty is in doubt, its next one is within a step of both duties that it may have. If
  they're more than two steps apart, which takes a jump to full speed, the fan steps down from 100, so
  one that was really at 50 can go to 90.
