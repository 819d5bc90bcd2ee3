#!/bin/sh
# Copies README.md's first example into a program of its own, and runs it on a disk that hangs.
set -e

work=$(mktemp -d)
trap 'rm -rf "$work"' EXIT

cp ./*.stet fancurve.fakes "$work"
mkdir "$work/example"
awk '/^```/ { fences += 1; next } fences == 1' README.md |
  sed 's|^import lab/fancurve|import fancurve|' >"$work/example/main.stet"
cd "$work"

cat >example/main.tests <<'END'
import system { FakeLog, OpenFile }

type HungDisk {}

HungDisk is Disk {
  forward open, open_like, open_to_change, open_above, save_target, draft, draft_in_turn, draft_like
  forward create_to_replace, publish, copy_range, read_at, read_at_yielding, write_at, sync, resize
  forward reserve, truncate_and_reopen, size, stat_file, lock, is_locked, sync_parent, unlink
  forward keep_open, free_space, close, real_path

  fn sync_yielding(self, _file: OpenFile, _whole: Bool) -> Disk.sync_yielding {
    _ = tasks.sleep(1h)
    :canceled
  }
}

test "someone who copies the example hears of a hung write while it still hangs" with fancurve {
  fancurve.set_temperature("./tree/sensors/cpu", 50)
  fancurve.set_duty("./tree/fans/rear", 100)
  with Log = FakeLog.new(), Disk = (HungDisk {}) {
    (heard, _) = tasks.race(
      () => {
        _ = tasks.sleep(15s)
        Log.lines
      },
      () => { expect main() succeeds },
    )

    expect heard.any(line => line.contains("the fan fans/rear can't be written: it's busy"))
  }
}
END

stet test example/main.tests
