import file_details
import system { FakeDisk }
import ./sensor_files { Sample, SensorFiles }
import ./tests/helpers/fixtures { sensor }

with Fs, Disk, FileInfo, FileControl = FakeDisk.new()

fn readings_of(sensors: [Sensor]) -> Map<Text, Reading> {
  var root = grants.fake_folder()
  read_sensors(edit root, sensors)
}

fn read_file(file: Str) -> Reading {
  with Sensors = (SensorFiles {}) { readings_of([sensor(file)])[file] }
}

test "a file that isn't written again goes stale" {
  Fs.write_file("cpu", "41.5\n")
  expect read_file("cpu") == :fresh(41.5)
  _ = tasks.sleep(11s)
  expect read_file("cpu") is :stale(41.5, _)
  Fs.write_file("cpu", "41.5\n")
  expect read_file("cpu") == :fresh(41.5)
}

test "each sensor is judged by its own max_age, in either order" {
  for file in ["quick", "slow"] { Fs.write_file(file, "40\n") }
  _ = tasks.sleep(30s)
  quick = Sensor { file: "quick", max_age: 10s }
  slow = Sensor { file: "slow", max_age: 1m }
  sensors: List<Sensor> = each([quick, slow], [slow, quick])
  readings = with Sensors = (SensorFiles {}) { readings_of(sensors) }
  expect readings["quick"] is :stale(40, _) and readings["slow"] == :fresh(40)
}

test "a file that can't be used says why" {
  Fs.write_file("rack/garbled", [0xff, 0])
  Fs.write_file("huge", "4".repeat(4097))
  Fs.write_file("locked", "40")
  Fs.denied.push("locked")
  expect read_file("rack/garbled") == :garbled
  expect read_file("huge") == :unreadable(:too_large)
  expect read_file("locked") == :unreadable(:denied)
  expect read_file("rack") == :unreadable(:is_folder)
  expect read_file("absent") == :unreadable(:missing)
}

test "a file may have 4,096 bytes" {
  Fs.write_file("padded", "40".pad_end(4096))
  expect read_file("padded") == :fresh(40)
}

test "a link isn't read, since its date isn't that of its temperature" {
  Fs.write_file("real", "40")
  file_details.make_symlink("real", "linked")
  expect read_file("linked") == :unreadable(:link)
}

type OneHangs {}

OneHangs is Sensors {
  fn read(self, edit _root: grants.Writable, file: Str) -> Sensors.read {
    if file.starts_with("hung") and tasks.sleep(1h) is not :woke { return :canceled }
    :ok(Sample { contents: copy "40".bytes, modified: Clock.now() })
  }
}

test "a read that hangs is given up, and the others still happen" with Sensors = OneHangs {} {
  started = Clock.now()
  readings = readings_of([sensor("hung"), sensor("cpu")])
  expect readings["hung"] == :unreadable(:busy) and readings["cpu"] == :fresh(40)
  expect Clock.now() - started < 11s
}

test "a read that hangs is given its own sensor's max_age" with Sensors = OneHangs {} {
  started = Clock.now()
  _ = readings_of([sensor("cpu"), Sensor { file: "hung", max_age: 1m }])
  expect 1m <= Clock.now() - started < 61s
}

test "the waits for hung reads add up" with Sensors = OneHangs {} {
  started = Clock.now()
  _ = readings_of(List.filled_by(3, at => sensor("hung{at}")))
  expect 30s <= Clock.now() - started < 31s
}

type Seconds = Int where 0 <= it <= 12

// A live probe's file is always this old. A dead one's is this old when the reads begin.
data Probe { age: Seconds, is_live: Bool, read_time: Seconds? }

type Probes = List<Probe> where it.size <= 4

// Each probe's file is named for its position.
type SlowProbes { probes: Probes, began: Moment }

fn SlowProbes.last_written(self, at: Int) -> Moment {
  probe = @probes[at]
  since = if probe.is_live { Clock.now() } else { @began }
  since - Duration.from_seconds(probe.age) - 500ms
}

SlowProbes is Sensors {
  fn read(self, edit _root: grants.Writable, file: Str) -> Sensors.read {
    at = file.to_int() else panic("{file} isn't a probe")
    sample = Sample { contents: copy "40".bytes, modified: @last_written(at) }
    if @probes[at].read_time is some(seconds) {
      if tasks.sleep(Duration.from_seconds(seconds)) is not :woke { return :canceled }
    }

    :ok(sample)
  }
}

test "however slow the reads, a reading is fresh only if it still is at the end" (probes: Probes) {
  tree = SlowProbes { probes, began: Clock.now() }
  sensors = List.filled_by(probes.size, at => sensor("{at}"))
  readings = with Sensors = (copy tree) { readings_of(sensors) }
  for at, probe in probes {
    is_recent = Clock.now() - tree.last_written(at) <= 10s
    is_fresh = readings["{at}"] is :fresh(_)
    if is_fresh { expect is_recent }

    // Nor is a good sensor blamed for the time that one other took.
    slow_probes = probes.count(other => other.read_time is not none)
    if is_recent and probe.read_time is none and slow_probes <= 1 { expect is_fresh }
  }
}

test "a file is read again only if its reading went stale during the reads" {
  probes = [
    Probe { age: 5, is_live: true, read_time: none },
    Probe { age: 12, is_live: false, read_time: none },
    Probe { age: 0, is_live: true, read_time: 8 },
  ]

  with Sensors = (SlowProbes { probes, began: Clock.now() }) {
    readings = readings_of([sensor("0"), sensor("1"), sensor("2")])
    expect readings.values() is [:fresh(_), :stale(_, _), :fresh(_)]
    expect Sensors.read.calls.map(call => call.args.file) == ["0", "1", "2", "0"]
  }
}
