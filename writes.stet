// Makes a tick's writes take effect together, or not at all.
import grants
import system { FsError }
import ./curves { Duty }
import ./duties { Duties }
import ./plans { Level }
import ./reports { Outcome, Problem }

pub data Change { file: Text, before: Level, duty: Duty }

// `levels` says what the file of each change holds in the end.
pub data Settled { outcome: Outcome, levels: List<Level>, problems: List<Problem> }

// Writes that are under way. Only the files of the first `touched` changes may have been altered.
unique type Pending { levels: List<Level>, touched: Size } must finish

pub fn apply(root: grants.Writable, changes: [Change]) -> Settled {
  claim result.levels.size == changes.size

  // No file is left lower than both the duty that it had and the one that it was given.
  claim every at, change in changes { result.levels[at].low >= min(change.before.low, change.duty) }

  var pending = Pending { levels: changes.map(change => change.before), touched: 0 }
  for at, change in changes {
    answer = Duties.write(root, change.file, change.duty)
    pending.levels[at] = level_after(change.before, change.duty, answer)
    if answer is not :refused(_) { pending.touched = at + 1 }
    if failure_of(answer) is some(reason) {
      return roll_back(take pending, root, changes, :write_failed(change.file, reason))
    }
  }

  commit(take pending)
}

fn commit(take pending: Pending) -> Settled {
  Pending { levels, .. } = take pending
  Settled { outcome: :applied, levels, problems: [] }
}

// The file whose write failed comes last, so that it can't hold up the others if it hangs.
fn roll_back(
  take pending: Pending,
  root: grants.Writable,
  changes: [Change],
  cause: Problem,
) -> Settled {
  proved require pending.touched <= changes.size, pending.levels.size == changes.size

  Pending { levels, touched } = take pending
  var settled = Settled { outcome: :rolled_back, levels, problems: [cause] }
  for at, change in changes[..touched] {
    // If the previous duty was in doubt, the faster one is the safe one to go back to.
    previous = change.before.high
    if settled.levels[at] == Level.exactly(previous) { continue }

    // This has to run even if a cancel or a deadline is what made the write fail.
    answer = as_cleanup(() => Duties.write(root, change.file, previous))
    settled.levels[at] = level_after(settled.levels[at], previous, answer)
    if failure_of(answer) is some(reason) {
      settled.outcome = :partly_applied
      settled.problems.push(:not_restored(change.file, reason))
    }
  }

  settled
}

fn level_after(before: Level, duty: Duty, answer: Duties.write) -> Level {
  match answer {
    :done => Level.exactly(duty)
    :refused(_) => before
    :unconfirmed(_) | :timed_out | :canceled | :malformed => Level {
      low: min(before.low, duty),
      high: max(before.high, duty),
    }
  }
}

fn failure_of(answer: Duties.write) -> FsError? {
  match answer {
    :done => none
    :refused(reason) | :unconfirmed(reason) => reason
    :timed_out => :busy
    :canceled => :canceled
    :malformed => :other
  }
}
