// Wrappers that make the fake disk's reads or saves slow, or hang.
import sim { Sim }
import system { At, OpenFile }
import tasks

// Each of these files takes this long to read. The first look at any file blocks for `first_look`.
pub data SlowReads { delays: Map<Text, Duration>, first_look: Duration = 0s }

pub SlowReads is Fs {
  forward begin, prefetch, write, list, list_with_stat, rename, remove, mkdir, mkdir_above

  fn stat_path(edit self, at: At) -> Fs.stat_path {
    Sim.delay(replace(edit @first_look, 0s).ms())
    Fs.stat_path(at)
  }

  fn read(self, at: At, max_bytes: Int) -> Fs.read {
    if @delays.get(name_of(at)) is some(delay) and tasks.sleep(delay) is not :woke {
      return :canceled
    }

    Fs.read(at, max_bytes)
  }
}

pub fn hung_reads(files: [Text]) -> SlowReads {
  SlowReads { delays: Map.of(files, file => (file, 1h)) }
}

// Returns the last name in a path that the fake disk was given.
pub fn name_of(at: At) -> Text {
  :path(path) = at else panic("a sensor is read by its path")
  path.display().cut_last('/').1 else path.display()
}

// Each sync takes this long. A save makes two: its new file's before the rename, and the folder's
// after it.
pub data SlowSyncs {
  delay: Duration,
  only: Int? = none,  // the number of the one sync that's slow, counting from 1
  count: Int = 0,
}

pub SlowSyncs is Disk {
  forward open, open_like, open_to_change, open_above, save_target, draft, draft_in_turn, draft_like
  forward create_to_replace, publish, copy_range, read_at, read_at_yielding, write_at, sync, resize
  forward reserve, truncate_and_reopen, size, stat_file, lock, is_locked, sync_parent, unlink
  forward keep_open, free_space, close, real_path

  fn sync_yielding(edit self, file: OpenFile, whole: Bool) -> Disk.sync_yielding {
    @count += 1
    is_slow = @only is none or @only == @count
    if is_slow and tasks.sleep(@delay) is not :woke { return :canceled }
    Disk.sync_yielding(file, whole)
  }
}
