// Reads sensor files, and decides whether each reading can be trusted.
import grants
import system { FsError }
import tasks
import ./curves { Celsius, Degrees }
import ./file_kinds { why_not_regular }
import ./layouts { Sensor, is_sensor }

pub type Reading =
  | fresh(Celsius)
  | stale(Celsius, Duration)  // with its age, which is negative if it's dated in the future
  | garbled                   // The file doesn't hold a temperature.
  | unreadable(FsError)

pub data Sample { contents: List<u8>, modified: Moment }

// The caller sets the time limit, since each sensor has its own. Marking this `reads root` would
// make every importer trust the package, instead of just granting it a folder.
pub port Sensors {
  read(root: grants.Readable, file: Str) readonly within forever -> ok(Sample) | failed(FsError)
}

// Reads each sensor once, and returns the readings by file.
pub fn read_all(root: grants.Readable, sensors: [Sensor]) -> Map<Text, Reading> {
  claim before Sensors.read(_, file) { is_sensor(sensors, file) }
  claim every sensor in sensors { result.has(sensor.file) }
  claim Sensors.read.calls.size == sensors.size

  // A reading is only called fresh if its file was read, and held that temperature.
  claim every file, reading in result {
    if reading is :fresh(temperature) {
      any Sensors.read(_, read_file) returned :ok(sample) {
        read_file == file and parse_temperature(sample.contents) == temperature
      }
    }
  }

  var readings = Map<Text, Reading>()
  for sensor in sensors { readings[sensor.file] = read_one(root, sensor) }

  readings
}

fn read_one(root: grants.Readable, sensor: Sensor) -> Reading {
  // An answer that took longer would be stale anyway, and the fans shouldn't wait for it.
  match tasks.limit_waits(sensor.max_age, () => Sensors.read(root, sensor.file)) {
    :ok(sample) => judge(sample, sensor.max_age, Clock.now())
    :failed(reason) => :unreadable(reason)
    :timed_out => :unreadable(:busy)
    :canceled => :unreadable(:canceled)
    :malformed => :unreadable(:other)
  }
}

// A date in the future gets the same allowance as one in the past. Clocks can differ a little, but
// a dead sensor mustn't look fresh for hours because the clock was set back.
fn judge(sample: Sample, max_age: Duration, now: Moment) -> Reading {
  spec parsed = parse_temperature(sample.contents)

  claim (result is :fresh(_))
    == (parsed is not none and (now.micros() - sample.modified.micros()).abs() <= max_age.micros())
  claim if result is :fresh(temperature) { parsed == temperature }

  temperature = parse_temperature(sample.contents) else return :garbled
  age = now - sample.modified
  if age.abs() <= max_age { :fresh(temperature) } else { :stale(temperature, age) }
}

// It goes through a float because scripts often print one in full, as in 41.300000000000004.
fn parse_temperature(contents: [u8]) -> Celsius? {
  degrees = try contents.trim().to_float()
  Celsius.of(try Degrees.from_float(degrees, :half_even))
}

// Far more than one number needs. It keeps a runaway file from filling the controller's memory.
const max_sensor_bytes = 4096

pub data SensorFiles {}

pub SensorFiles is Sensors {
  fn read(self, root: grants.Readable, file: Str) -> Sensors.read {
    // The date is taken first, so if the file changes in between, the reading only looks older.
    found = root.stat(file) catch e { return :failed(e.reason) }
    stat = found else return :failed(:missing)
    if why_not_regular(stat.kind) is some(reason) { return :failed(reason) }
    contents = root.read(file, max_sensor_bytes) catch e { return :failed(e.reason) }
    :ok(Sample { contents, modified: stat.modified.moment() })
  }
}
