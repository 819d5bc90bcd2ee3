# Reviews

## 2027-01-07, at b3d169b: no bug found

### What was tried
All of it ran on real files, through a caller that imports the package, unless it says otherwise.
- 48,000 ticks over 600 random setups, against a model written for this review. They had zones, ties,
  falling curves, the largest margins and delays, pins, bad sensors and missing duty files. Every
  target, reason and duty agreed.
- 2,752 runs with system calls made to fail, and 3,000 ticks with a deadline at a random moment.
  `written` always matched the file or was none, and only a fan whose duty was in doubt broke its step.
- Odd sensor contents, names and dates, linked folders, hard links, locked files, a root that's
  replaced, three controllers in one folder, and 100 kills while ticking.
- 40,000 ticks while the sensor was being replaced, with no false problem and no leak.
- README.md's examples, and the fake tree from an importer's tests.
- 2,000 fans that each watch 2,000 sensors: 7 s to set up, and 0.2 s a tick on a disk in memory.

### Gaps that could hurt, for the owner to decide
Each of these was seen, and none breaks a rule as NOTES.md words it. The step is 10 throughout.
1. **After a restart, `written` can be a duty that the file never had.** Three fans are at 30, with the
   default `initial_duty`, and the second one's file is missing. The tick is `:rolled_back`, with
   `written` 100 for all three. The first fan really went to 100, and the third is still at 30.
   You've accepted the jump, but NOTES.md doesn't mention the wrong report.
2. **A slow save has no time limit, and isn't reported.** With one sync taking 15 s, and a `max_age` of
   1 s, the tick slowed every fan from 50 to 40 on a reading that was by then 15 s old. It was
   `:applied`, with no problem. A save that hangs would hold up every later fan until the caller's own
   deadline, and README.md warns only of hung reads.
3. **A sensor file that's cut short is believed.** `8`, with no newline, left from `85`, is a fresh 8
   degrees, and the fans slowed from 50 to 40. README.md tells writers to use a rename.
4. **A low pin holds at any temperature.** At 120 degrees, a fan pinned at 0 stayed at its floor of 25,
   with no problem reported. The ticket asks for this, and README.md warns of it.

You've already settled these, and they still behave as NOTES.md says:
- One missing duty file kept a fan at 50 though its sensor was garbled.
- A fan that was at 100, with an `initial_duty` of 30, dropped to 40 at 70 degrees.
- With a duty file that's also a sensor through a linked folder, one failed look-up let the tick
  overwrite the reading 90 with the duty 60, and report no problem.
- Three hung sensors with a `max_age` of 10 s held up the tick for 30 s, on the simulated disk.
- With syncs of 2 s, a missed deadline left one fan `:not_restored`.
- After a jump to full speed that was left in doubt, a fan could rise by more than its step.
