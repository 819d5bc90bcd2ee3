// Makes a tick's writes take effect together, or not at all.
part write_specs

import grants
import system { FsError }
import tasks
import ./curves { Duty }
import ./duties { Duties }
import ./levels { Level }
import ./reports { Outcome, Problem, agrees_with }

pub data Change { file: Text, before: Level, duty: Duty }

// `levels` says what the file of each change holds in the end.
pub data Settled { outcome: Outcome, levels: List<Level>, problems: List<Problem> }

// Writes that are under way. Only the files of the first `touched` changes may have been altered.
unique type Pending { levels: List<Level>, touched: Size } must finish

// Writes each change in turn. If one fails, those before it are rolled back.
pub fn apply(root: grants.Writable, changes: [Change]) -> Settled {
  proved require has_distinct_files(changes)

  // A file is only given its new duty or its previous one.
  claim before Duties.write(_, file, duty) {
    any change in changes {
      change.file == file and (duty == change.duty or duty == change.before.high())
    }
  }

  // All or nothing.
  claim (result.outcome is :applied) == (all_writes_worked() and not was_canceled())
  claim result.levels.size == changes.size
  claim if result.outcome is :applied {
    every at, change in changes {
      was_left_at(change.file, change.duty) and result.levels[at] == :written(change.duty)
    }
  }

  claim if result.outcome is :rolled_back {
    every at, change in changes {
      has_previous_duty(change.file, change.before.high())
        and (result.levels[at] == change.before
          or result.levels[at] == :written(change.before.high()))
    }
  }

  // Whatever fails, the levels are true of the files, and say no more than the writes showed.
  claim every at, change in changes { covers_file(result.levels[at], change.file, change.before) }
  claim every at, change in changes {
    has_grounds_for(result.levels[at], change.file, change.before)
  }

  // A tick that fails names each fan that it may have left at another duty.
  claim if result.outcome is not :applied {
    every change in changes {
      has_previous_duty(change.file, change.before.high())
        or is_named_not_restored(result.problems, change.file)
    }
  }

  // The problems are true, and the outcome agrees with them.
  claim every problem in result.problems { is_true_write_problem(problem) }
  claim agrees_with(result.outcome, result.problems)
  claim names_only_failed_restores(result.problems, changes)

  // The last two aren't rules, but steps that `run_tick` needs to prove the floor and the step. No
  // file is left lower than both the duty that it had and the one that it was given.
  claim every at, change in changes {
    result.levels[at].low() >= min(change.before.low(), change.duty)
  }

  // The most that it may hold is one of those two, and a doubt never leaves out the one it had.
  claim every at, change in changes {
    level = result.levels[at]
    (level.high() == change.before.high() or level.high() == change.duty)
      and if level is :in_doubt(_) { level.high() >= change.before.high() }
  }

  var pending = Pending { levels: changes.map(change => change.before), touched: 0 }
  for at, change in changes {
    invariant pending.touched == at and pending.levels.size == changes.size and all_writes_worked()
    invariant not was_canceled()
    invariant every i in 0..at {
      was_left_at(changes[i].file, changes[i].duty)
        and pending.levels[i] == :written(changes[i].duty)
    }

    invariant every Duties.write(_, file, duty) returned _ {
      any i in 0..at { changes[i].file == file and changes[i].duty == duty }
    }

    // A write that's tried now would fail without saying that it never began.
    if is_canceled() {
      return roll_back(take pending, root, changes, :write_failed(change.file, :canceled))
    }

    answer = Duties.write(root, change.file, change.duty)
    pending.levels[at] = level_after(change.before, change.duty, answer)
    if answer is not :refused(_) { pending.touched = at + 1 }
    if failure_of(answer) is some(reason) {
      return roll_back(take pending, root, changes, :write_failed(change.file, reason))
    }
  }

  commit(take pending)
}

// Claims can ask about the calls of this, but not about those of `tasks.is_canceled`.
fn is_canceled() -> Bool { tasks.is_canceled() }

fn commit(take pending: Pending) -> Settled {
  Pending { levels, .. } = take pending
  Settled { outcome: :applied, levels, problems: [] }
}

// The file whose write failed comes last, so that it can't hold up the others if it hangs. The
// rules are `apply`'s claims, and the ones here are just the steps that their proof needs.
fn roll_back(
  take pending: Pending,
  root: grants.Writable,
  changes: [Change],
  cause: Problem,
) -> Settled {
  proved require pending.touched <= changes.size, pending.levels.size == changes.size
  proved require has_distinct_files(changes), cause is :write_failed(_, _)

  claim before Duties.write(_, file, duty) {
    any change in changes { change.file == file and duty == change.before.high() }
  }

  claim result.outcome is not :applied and result.levels.size == changes.size
  claim (result.outcome is :rolled_back) == all_writes_worked()

  // Each file that may have been altered gets one try at a restore, and the others get none.
  claim every at, change in changes {
    had = (old pending).levels[at]
    if at < (old pending).touched and not had.is_only(change.before.high()) {
      was_restore_tried(change, had, result.levels[at], result.problems)
    } else {
      Duties.write(file: change.file) never called and result.levels[at] == had
    }
  }

  claim agrees_with(result.outcome, result.problems)
  claim every problem in result.problems { problem == cause or is_true_write_problem(problem) }
  claim names_only_failed_restores(result.problems, changes)

  Pending { levels, touched } = take pending
  var settled = Settled { outcome: :rolled_back, levels, problems: [cause] }
  for at, change in changes[..touched] {
    // If the previous duty was in doubt, the faster one is the safe one to go back to.
    previous = change.before.high()
    if settled.levels[at].is_only(previous) { continue }

    // This has to run even if a cancel or a deadline is what made the write fail.
    answer = as_cleanup(() => Duties.write(root, change.file, previous))
    settled.levels[at] = level_after(settled.levels[at], previous, answer)
    if failure_of(answer) is some(reason) {
      settled.outcome = :partly_applied
      settled.problems.push(:not_restored(change.file, reason))
    }
  }

  settled
}

fn level_after(before: Level, duty: Duty, answer: Duties.write) -> Level {
  match answer {
    :done | :unsynced(_) => :written(duty)
    :refused(_) => before
    :unconfirmed(_) | :timed_out | :canceled | :malformed => before.widened_to(duty)
  }
}

fn failure_of(answer: Duties.write) -> FsError? {
  claim (result is none) == (answer is :done)
  claim if answer is :refused(reason) | :unsynced(reason) | :unconfirmed(reason) {
    result == reason
  }

  match answer {
    :done => none
    :refused(reason) | :unsynced(reason) | :unconfirmed(reason) => reason
    :timed_out => :busy
    :canceled => :canceled
    :malformed => :other
  }
}
