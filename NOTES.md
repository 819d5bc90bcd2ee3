# Notes

## Open questions about the spec
- **What is a fan's duty before the first tick?** Only sensor files may be read, so the package
  can't look. Each fan has an `initial_duty`, which is 100 unless the caller gives another. The
  first tick steps from it, and a first tick that fails restores it. So after a restart, a fan that
  was at 30 goes to 90 with a step of 10, or to 100 in a tick that's reported as rolled back. Reading
  each duty file once would prevent that, if the spec allowed it.
- **Should one broken duty file hold back the other fans?** The spec says all or nothing, so it
  does, even when another fan should go to full speed. No fan changes until the file is mended, and
  each report says so. The fans that are listed before it are written and restored in each tick.
  Leaving fans at full speed would be safer for the hardware, but is a partial tick.
- **How long may one sensor hold up the fans?** A read is given that sensor's `max_age`, and nothing
  is written until all of the reads have ended. So a sensor with a `max_age` of an hour can keep
  another's fan from full speed for an hour, if its read hangs. A shorter limit would prevent that,
  but would call a slow sensor unreadable.
- **What if a restore fails too?** The spec doesn't say. The other fans are still restored, and the
  report names each fan that wasn't. Looking the file up usually shows which duty it has. If that
  fails as well, the higher of the two counts as its previous duty, and the next one is within a step
  of both. If they're more than two steps apart, which takes a jump to full speed, the fan steps down
  from 100. So a fan that was really at 50 can go to 90, which breaks its step. Reading the duty file
  would settle it, if the spec allowed that.
- **Should a sensor that can't be looked up hold back the fans?** A duty file might be that sensor
  under a second name, and the tick can't tell. It writes anyway, since that sensor's fans have to go
  to full speed. So a tree that's wrongly linked can still have a sensor overwritten in such a tick,
  and if the read then works, the report has no problem. The same goes for a folder that's linked
  during a tick. A sensor that's a symbolic link to a duty file is reported as unreadable, but that
  file is written. Holding back would prevent all but the link that's made during a tick, and would
  let one bad sensor stop every fan.
- **Should a cancel stop a tick that has begun to write?** It does, and the tick rolls back. But a
  package only gets 5 s after a cancel or a deadline, so on a slow disk some fans can be left
  `:not_restored`. Only the caller can allow longer, as README.md says.
- **What do the files hold, and when is a reading stale?** The spec doesn't say. A sensor file has
  degrees Celsius, a duty file has a whole percentage, and a reading's age is that of its file.

## Rules that must always hold
1. A fan that watches a stale or unreadable sensor goes to full speed at once.
2. Otherwise a fan moves toward what its curve gives for the hottest sensor that it watches, and
   never by more than its step in one tick.
3. No fan is ever set below its floor or above 100.
4. A tick changes all the fans or none. If a write fails, the fans already written get their
   previous duties back, and one that can't is named in the report.
5. Only sensor files are read, and only duty files are written. A duty file that's found to be a
   sensor or another fan, under any name, isn't written.
6. The report tells the truth about what was read, what was written and what went wrong.

## Other rules
- A reading that's exactly `max_age` old is fresh. One that's dated more than `max_age` in the future
  is stale.
- Sensors are read in turn, and judged together before the first write. One whose reading went stale
  while the others were read is read once more. If those reads are slow too, a good sensor can count
  as stale.
- A read that's still waiting after the sensor's `max_age` is given up, and counts as unreadable.
  A file system that blocks the whole thread, as a dead network mount can, still holds up the tick.
- Temperatures are rounded to a thousandth of a degree. One below absolute zero is garbled, and a
  sensor file of more than 4,096 bytes is unreadable.
- A sensor or duty file has to be a regular file, and not a link, a pipe or a device. A link to a
  folder is followed as long as it stays below the root.
- Only listed sensors are read. One that no fan watches is still read and reported.
- Every duty file is written in each tick that applies, even if its duty is the same.
- A rollback also restores the fan whose write failed, if that write may have taken effect.
- A write or a restore that reaches its file but can't be synced counts as failed. The report's
  `written` is still the duty that's in the file.
- If the process is killed in a tick, each duty file has its old duty or its new one, and nothing
  restores them.
- A curve's temperatures have to rise, but its duties needn't. A step is from 1 to 100.
- `Controller` refuses a path that's listed twice or isn't plain (such as `./a`, `/a` or `a/../b`), a
  `max_age` that isn't above zero, a fan that watches nothing or an unlisted sensor, and an
  `initial_duty` below the floor.
- Two names are one file if they have the same device and inode, so a hard link counts too. Two
  sensors may be one file.
- A duty file that can't be looked up as a tick begins, or that changes while the files are being
  compared, isn't written in that tick, which rolls back.
