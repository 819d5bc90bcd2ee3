// Gets a sensor file's contents with their own date, though the file may be changing.
import grants
import io
import system { FsError, Stat }
import ./file_kinds { why_not_regular }

pub data Sample { contents: List<u8>, modified: Moment }

// The caller sets the time limit, since each sensor has its own. Marking this `reads root` would
// make every importer trust the package, instead of just granting it a folder. It changes nothing,
// but opening a file takes `edit`.
pub port Sensors {
  read(edit root: grants.Writable, file: Str) within forever -> ok(Sample) | failed(FsError)
}

// Far more than one number needs. It keeps a runaway file from filling the controller's memory.
const max_sensor_bytes = 4096

// A file that changes during this many tries in a row counts as unreadable.
const max_tries = 10

pub data SensorFiles {}

pub SensorFiles is Sensors {
  fn read(self, edit root: grants.Writable, file: Str) -> Sensors.read {
    // It reads this file and no other, and the sample is what it found there.
    claim never uses files except [sample_of]
    claim before sample_of(_, name) { name == file }
    claim if result is :ok(sample) { sample_of returned some(sample) }

    for _ in 0..max_tries {
      found = sample_of(edit root, file) catch e {
        return :failed(match e {
          io.Error(error) => error.reason
          FsError(reason) => reason
        })
      }

      if found is some(sample) { return :ok(sample) }
    }

    :failed(:changed)
  }
}

// Returns a file's contents with their own date, or none if it changed during the read.
fn sample_of(edit root: grants.Writable, file: Str) -> Sample? {
  claim never uses files except [read_by_name, read_opened, grants.Writable.open]
  claim before read_by_name(_, name) { name == file }
  claim before grants.Writable.open(_, name, mode, _) { name == file and mode is :read }
  claim before read_opened(opened) { grants.Writable.open returned opened }

  // Looks by name are only trusted if the file couldn't be opened, and two reads agree.
  claim if succeeds and result is some(sample) {
    read_opened returned some(sample)
      or (grants.Writable.open failed
        and read_by_name.calls.size == 2
        and every read_by_name(_, _) returned found { found == sample })
  }

  // Opening a file isn't a wait, so one that hangs would block the whole program. This finds out
  // first, while other tasks run.
  by_name = read_by_name(root.readable, file)

  // A name can lead to another file and back between two looks, but an open file stays the same.
  opened = root.open(file, :read, none) catch io.Error { reason: :denied, .. } {
    // A root that's limited to some names or sizes can't open files. To fool two reads, a file has
    // to be swapped out and back during each.
    return if read_by_name(root.readable, file) == by_name { by_name } else { none }
  }

  read_opened(opened)
}

// Returns none unless the file looks the same after the read as before it.
fn read_opened(opened: io.File) -> Sample? {
  claim never uses files except [io.File.stat, io.File.read_all]
  claim before io.File.stat(looked_at) { identical(looked_at, opened) }
  claim before io.File.read_all(read_from, _) {
    identical(read_from, opened) and io.File.stat returned _
  }

  claim if succeeds and result is some(sample) {
    (any io.File.read_all(_, _) returned contents { contents == sample.contents })
      and (after io.File.read_all(_, _) returned _ { io.File.stat returned _ })
      and every io.File.stat(_) returned seen { seen.modified.moment() == sample.modified }
  }

  stat = regular(opened.stat())
  contents = opened.read_all(max_sensor_bytes)
  if opened.stat() == stat { Sample { contents, modified: stat.modified.moment() } } else { none }
}

// Returns none unless the name leads to the same file after the read as before it.
fn read_by_name(root: grants.Readable, file: Str) -> Sample? {
  claim never uses files except [grants.Readable.stat, grants.Readable.read]
  claim before grants.Readable.stat(_, name) { name == file }
  claim before grants.Readable.read(_, name, _) { name == file and grants.Readable.stat returned _ }
  claim if succeeds and result is some(sample) {
    (any grants.Readable.read(_, _, _) returned contents { contents == sample.contents })
      and (after grants.Readable.read(_, _, _) returned _ { grants.Readable.stat returned _ })
      and every grants.Readable.stat(_, _) returned found {
        found is some(seen) and seen.modified.moment() == sample.modified
      }
  }

  stat = regular(root.stat(file) else fail FsError.missing)
  contents = root.read(file, max_sensor_bytes) catch io.Error { reason: :changed, .. } {
    return none
  }

  if root.stat(file) == stat { Sample { contents, modified: stat.modified.moment() } } else { none }
}

fn regular(stat: Stat) -> Stat {
  if why_not_regular(stat.kind) is some(reason) { fail reason }
  stat
}
