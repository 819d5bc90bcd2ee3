// Writes duty files.
import grants
import system { FsError }
import ./curves { Duty }
import ./file_kinds { why_not_regular }

// After `refused` the file is as it was. After `unsynced` it has the new duty, which a power cut
// might undo. After `unconfirmed` it has the old duty or the new one.
// Marking this `writes root` would make every importer trust the package.
pub port Duties {
  write(root: grants.Writable, file: Str, duty: Duty) keeps within forever
    -> done | refused(FsError) | unsynced(FsError) | unconfirmed(FsError)
}

// It refuses each file in `refusals`, for the reason that's given there.
pub data DutyFiles { refusals: Map<Text, FsError> = Map() }

pub DutyFiles is Duties {
  fn write(self, root: grants.Writable, file: Str, duty: Duty) -> Duties.write {
    // It saves this duty in this file and nothing else, and it's only done if the save worked.
    claim never uses files except [grants.Readable.stat, grants.Writable.save]
    claim before grants.Writable.save(_, name, contents) {
      name == file and contents == duty_line(duty).bytes and not @refusals.has(file)
    }

    claim (result is :done) == grants.Writable.save returned _

    // A doubt can make a fan jump later, so there's none if a look at the file can settle it.
    claim if result is :unconfirmed(_) { grants.Readable.stat failed or was_meddled_with() }

    if @refusals.get(file) is some(reason) { return :refused(reason) }

    // A missing file isn't created, or a mistyped name would seem to work and drive no fan.
    found = root.readable.stat(file) catch e { return :refused(e.reason) }
    before = found else return :refused(:missing)
    if why_not_regular(before.kind) is some(reason) { return :refused(reason) }

    root.save(file, duty_line(duty)) catch e {
      // A save can fail before or after its rename. Even one that timed out won't rename later,
      // since only its syncs go on without it.
      looked = root.readable.stat(file) catch _ { return :unconfirmed(e.reason) }
      after = looked else return :unconfirmed(e.reason)
      if after == before { return :refused(e.reason) }
      return if after.is_same_file(before) { :unconfirmed(e.reason) } else { :unsynced(e.reason) }
    }

    :done
  }
}

// The file was removed or changed in place, which a save doesn't do.
spec fn was_meddled_with() -> Bool {
  any grants.Readable.stat(_, _) returned one {
    one is none or any grants.Readable.stat(_, _) returned other {
      one is some(a) and other is some(b) and a != b and a.is_same_file(b)
    }
  }
}

fn duty_line(duty: Duty) -> Text {
  claim result.strip_suffix("\n") is some(number) and number.to_int() == duty

  "{duty}\n"
}
