#!/bin/sh
# Runs the program of README.md's first example on a simulated disk that hangs.
set -e

work=$(mktemp -d)
trap 'rm -rf "$work"' EXIT

cp ./*.stet fancurve.fakes "$work"
mkdir "$work/example"
cp tests/helpers/slow_disks.tests "$work/example"
awk '/^```/ { fences += 1; next } fences == 3' README.md |
  sed 's|^import lab/fancurve|import fancurve|' >"$work/example/main.stet"
cd "$work"

cat >example/main.tests <<'END'
import system { FakeLog, FakeStdout }
import ./slow_disks { SlowSyncs }

test "someone who copies the example hears of a hung write while it still hangs" with fancurve {
  fancurve.set_temperature("./tree/sensors/cpu", 50)
  fancurve.set_duty("./tree/fans/rear", 100)
  with Console = FakeStdout.new(), Log = FakeLog.new(), Disk = (SlowSyncs { delay: 1h }) {
    (_, heard) = tasks.race(
      () => { expect main() succeeds },
      () => {
        _ = tasks.sleep(15s)
        Log.lines
      },
    )

    expect heard.any(line => line.contains("the fan fans/rear can't be written: it's busy"))
  }
}
END

stet test example/main.tests
