// The terms that claims use for a tick's writes. None of this runs.
part of writes

spec fn has_distinct_files(changes: [Change]) -> Bool {
  every i, change in changes {
    every j in 0..i { changes[j].file != change.file }
  }
}

pub spec fn all_writes_worked() -> Bool {
  every Duties.write(_, _, _) returned answer { answer is :done }
}

// The tick was found to be canceled, or past its deadline.
pub spec fn was_canceled() -> Bool { is_canceled() returned true }

// The latest write to the file was of this duty, and it worked.
pub spec fn was_left_at(file: Str, duty: Duty) -> Bool {
  last Duties.write(file: file, duty: written) returned :done and written == duty
}

// Either no write can have given the file another duty, or it was put back afterward.
pub spec fn has_previous_duty(file: Str, previous: Duty) -> Bool {
  was_left_at(file, previous)
    or every Duties.write(_, written_file, duty) returned answer {
      written_file != file or duty == previous or answer is :refused(_)
    }
}

// The level covers every duty that the writes so far may have left in the file, given that `before`
// covered what it held at first. A write that's refused changes nothing.
pub spec fn covers_file(level: Level, file: Str, before: Level) -> Bool {
  covers_writes = every Duties.write(_, written_file, duty) returned answer {
    written_file != file or answer is :refused(_) or level.low() <= duty <= level.high()
  }

  covers_before = level.low() <= before.low() and before.high() <= level.high()
  is_last_written = last Duties.write(file: file, duty: written) returned answer
    and did_replace(answer)
    and level.low() == written
    and level.high() == written

  is_last_written or (covers_writes and (covers_before or was_replaced(file)))
}

// Only a write changes a level. It's assumed until the file is replaced, it's written just with a
// duty that replaced the file's, and only an unconfirmed write puts it in doubt.
pub spec fn has_grounds_for(level: Level, file: Str, before: Level) -> Bool {
  match level {
    :assumed(_) => level == before and not was_replaced(file)
    :written(duty) => level == before or was_replaced_with(file, duty)
    :in_doubt(_) => level == before or has_unconfirmed_write(file)
  }
}

// The write is known to have replaced the file's duty, whether or not that was synced.
spec fn did_replace(answer: Duties.write) -> Bool { answer is :done | :unsynced(_) }

spec fn was_replaced(file: Str) -> Bool {
  any Duties.write(_, written_file, _) returned answer {
    written_file == file and did_replace(answer)
  }
}

spec fn was_replaced_with(file: Str, duty: Duty) -> Bool {
  any Duties.write(_, written_file, written) returned answer {
    written_file == file and written == duty and did_replace(answer)
  }
}

// A write to the file failed without saying whether it took effect.
spec fn has_unconfirmed_write(file: Str) -> Bool {
  any Duties.write(_, written_file, _) returned answer {
    written_file == file and not did_replace(answer) and answer is not :refused(_)
  }
}

pub spec fn is_named_not_restored(problems: [Problem], file: Str) -> Bool {
  any problem in problems { problem is :not_restored(named, _) and named == file }
}

// The problem is about a fan, and a write to its file did fail for that reason, or wasn't begun
// because of a cancel.
pub spec fn is_true_write_problem(problem: Problem) -> Bool {
  did_fail = (problem is :write_failed(file, reason) | :not_restored(file, reason))
    and any Duties.write(_, written_file, _) returned answer {
      written_file == file and failure_of(answer) == reason
    }

  did_fail or (problem is :write_failed(_, :canceled) and was_canceled())
}

// The latest write to the file was of its previous duty, and it failed.
pub spec fn restore_failed(file: Str, previous: Duty) -> Bool {
  last Duties.write(file: file, duty: written) returned answer
    and written == previous
    and answer is not :done
}

spec fn names_only_failed_restores(problems: [Problem], changes: [Change]) -> Bool {
  every change in changes {
    if is_named_not_restored(problems, change.file) {
      restore_failed(change.file, change.before.high())
    }
  }
}

// The file was written with its previous duty, which took its level from `had` to `level`. If that
// failed, the problems say so.
spec fn was_restore_tried(change: Change, had: Level, level: Level, problems: [Problem]) -> Bool {
  last Duties.write(file: change.file, duty: duty) returned answer
    and duty == change.before.high()
    and level == level_after(had, duty, answer)
    and (answer is :done or is_named_not_restored(problems, change.file))
    and every Duties.write(_, file, written) returned other {
      file != change.file or (written == duty and other == answer)
    }
}
