// Reads sensor files, and decides whether each reading can be trusted.
import grants
import io
import system { FsError, Stat }
import tasks
import ./curves { Celsius, Degrees }
import ./file_kinds { why_not_regular }
import ./layouts { Sensor, has_distinct_sensors, is_sensor }

pub type Reading =
  | fresh(Celsius)
  | stale(Celsius, Duration)  // with its age, which is negative if it's dated in the future
  | garbled                   // The file doesn't hold a temperature.
  | unreadable(FsError)

pub data Sample { contents: List<u8>, modified: Moment }

// The caller sets the time limit, since each sensor has its own. Marking this `reads root` would
// make every importer trust the package, instead of just granting it a folder. It changes nothing,
// but opening a file takes `edit`.
pub port Sensors {
  read(edit root: grants.Writable, file: Str) within forever -> ok(Sample) | failed(FsError)
}

// The reading is the right one for this sample at this time.
spec fn is_reading_of(reading: Reading, sample: Sample, max_age: Duration, now: Moment) -> Bool {
  parsed = parse_temperature(sample.contents)
  micros_old = now.micros() - sample.modified.micros()
  is_recent = -max_age.micros() <= micros_old <= max_age.micros()
  match reading {
    :fresh(temperature) => parsed == temperature and is_recent
    :stale(temperature, age) =>
      parsed == temperature and not is_recent and age.micros() == micros_old
    :garbled => parsed is none
    :unreadable(_) => false
  }
}

// The reading says what came of the latest read of the sensor's file. Its age is judged by that
// sensor's own `max_age`, at a time after all of the reads, however long the others took.
pub spec fn was_read_as(sensor: Sensor, reading: Reading) -> Bool {
  last Sensors.read(file: sensor.file) returned answer and match answer {
    :ok(sample) => after Sensors.read(_, _) returned _ {
      any Clock.now() returned now { is_reading_of(reading, sample, sensor.max_age, now) }
    }
    :failed(reason) => reading == :unreadable(reason)
    else => reading is :unreadable(_)
  }
}

// Returns the readings by file, as they stand once all of the reads have ended.
pub fn read_all(edit root: grants.Writable, sensors: [Sensor]) -> Map<Text, Reading> {
  proved require has_distinct_sensors(sensors)

  claim before Sensors.read(_, file) { is_sensor(sensors, file) }
  claim every sensor in sensors { result.has(sensor.file) }
  claim every sensor in sensors { was_read_as(sensor, result[sensor.file]) }
  claim every file, _ in result { is_sensor(sensors, file) }
  claim Sensors.read.calls.size <= 2 * sensors.size

  // A reading is only called fresh if its file was read, and held that temperature.
  claim every file, reading in result {
    if reading is :fresh(temperature) {
      any Sensors.read(_, read_file) returned :ok(sample) {
        read_file == file and parse_temperature(sample.contents) == temperature
      }
    }
  }

  var attempts = List<Attempt>()
  for at, sensor in sensors {
    invariant attempts.size == at and every i in 0..at { is_latest(sensors[i], attempts[i]) }

    attempts.push(read_one(edit root, sensor))
  }

  // A sample can go stale while a later sensor is read, though its own has written a newer one.
  first_pass_ended = Clock.now()
  for at, sensor in sensors {
    invariant attempts.size == sensors.size
    invariant every i in 0..sensors.size { is_latest(sensors[i], attempts[i]) }

    if has_expired(attempts[at], sensor.max_age, first_pass_ended) {
      attempts[at] = read_one(edit root, sensor)
    }
  }

  now = Clock.now()
  var readings = Map<Text, Reading>()
  for at, sensor in sensors {
    invariant every i in 0..at {
      readings.get(sensors[i].file) == reading_of(attempts[i], sensors[i].max_age, now)
    }

    readings[sensor.file] = reading_of(attempts[at], sensor.max_age, now)
  }

  readings
}

// One read of a sensor's file.
data Attempt { answer: Sensors.read, ended: Moment }

spec fn is_latest(sensor: Sensor, attempt: Attempt) -> Bool {
  last Sensors.read(file: sensor.file) returned answer and answer == attempt.answer
}

fn read_one(edit root: grants.Writable, sensor: Sensor) -> Attempt {
  // An answer that took longer would be stale anyway, and the fans shouldn't wait for it.
  answer = tasks.limit_waits(sensor.max_age, () => Sensors.read(edit root, sensor.file))
  Attempt { answer, ended: Clock.now() }
}

// Whether it was fresh when it was read, and isn't any more.
fn has_expired(attempt: Attempt, max_age: Duration, now: Moment) -> Bool {
  reading_of(attempt, max_age, attempt.ended) is :fresh(_)
    and reading_of(attempt, max_age, now) is not :fresh(_)
}

fn reading_of(attempt: Attempt, max_age: Duration, now: Moment) -> Reading {
  match attempt.answer {
    :ok(sample) => judge(sample, max_age, now)
    :failed(reason) => :unreadable(reason)
    :timed_out => :unreadable(:busy)
    :canceled => :unreadable(:canceled)
    :malformed => :unreadable(:other)
  }
}

// A date in the future gets the same allowance as one in the past. Clocks can differ a little, but
// a dead sensor mustn't look fresh for hours because the clock was set back.
fn judge(sample: Sample, max_age: Duration, now: Moment) -> Reading {
  spec parsed = parse_temperature(sample.contents)

  claim (result is :fresh(_))
    == (parsed is not none and (now.micros() - sample.modified.micros()).abs() <= max_age.micros())
  claim if result is :fresh(temperature) { parsed == temperature }
  claim is_reading_of(result, sample, max_age, now)

  temperature = parse_temperature(sample.contents) else return :garbled
  age = now - sample.modified
  if age.abs() <= max_age { :fresh(temperature) } else { :stale(temperature, age) }
}

// It goes through a float because scripts often print one in full, as in 41.300000000000004.
fn parse_temperature(contents: [u8]) -> Celsius? {
  degrees = try contents.trim().to_float()
  Celsius.of(try Degrees.from_float(degrees, :half_even))
}

// Far more than one number needs. It keeps a runaway file from filling the controller's memory.
const max_sensor_bytes = 4096

// A file that changes during this many tries in a row counts as unreadable.
const max_tries = 10

pub data SensorFiles {}

pub SensorFiles is Sensors {
  fn read(self, edit root: grants.Writable, file: Str) -> Sensors.read {
    // It reads this file and no other, and the sample is what it found there.
    claim never uses files except [sample_of]
    claim before sample_of(_, name) { name == file }
    claim if result is :ok(sample) { sample_of returned some(sample) }

    for _ in 0..max_tries {
      found = sample_of(edit root, file) catch e {
        return :failed(match e {
          io.Error(error) => error.reason
          FsError(reason) => reason
        })
      }

      if found is some(sample) { return :ok(sample) }
    }

    :failed(:changed)
  }
}

// Returns a file's contents with their own date, or none if it changed during the read.
fn sample_of(edit root: grants.Writable, file: Str) -> Sample? {
  claim never uses files except [read_by_name, read_opened, grants.Writable.open]
  claim before read_by_name(_, name) { name == file }
  claim before grants.Writable.open(_, name, mode, _) { name == file and mode is :read }
  claim before read_opened(opened) { grants.Writable.open returned opened }

  // Looks by name are only trusted if the file couldn't be opened, and two reads agree.
  claim if succeeds and result is some(sample) {
    read_opened returned some(sample)
      or (grants.Writable.open failed
        and read_by_name.calls.size == 2
        and every read_by_name(_, _) returned found { found == sample })
  }

  // Opening a file isn't a wait, so one that hangs would block the whole program. This finds out
  // first, while other tasks run.
  by_name = read_by_name(root.readable, file)

  // A name can lead to another file and back between two looks, but an open file stays the same.
  opened = root.open(file, :read, none) catch io.Error { reason: :denied, .. } {
    // A root that's limited to some names or sizes can't open files. To fool two reads, a file has
    // to be swapped out and back during each.
    return if read_by_name(root.readable, file) == by_name { by_name } else { none }
  }

  read_opened(opened)
}

// Returns none unless the file looks the same after the read as before it.
fn read_opened(opened: io.File) -> Sample? {
  claim never uses files except [io.File.stat, io.File.read_all]
  claim before io.File.stat(looked_at) { identical(looked_at, opened) }
  claim before io.File.read_all(read_from, _) {
    identical(read_from, opened) and io.File.stat returned _
  }

  claim if succeeds and result is some(sample) {
    (any io.File.read_all(_, _) returned contents { contents == sample.contents })
      and (after io.File.read_all(_, _) returned _ { io.File.stat returned _ })
      and every io.File.stat(_) returned seen { seen.modified.moment() == sample.modified }
  }

  stat = regular(opened.stat())
  contents = opened.read_all(max_sensor_bytes)
  if opened.stat() == stat { Sample { contents, modified: stat.modified.moment() } } else { none }
}

// Returns none unless the name leads to the same file after the read as before it.
fn read_by_name(root: grants.Readable, file: Str) -> Sample? {
  claim never uses files except [grants.Readable.stat, grants.Readable.read]
  claim before grants.Readable.stat(_, name) { name == file }
  claim before grants.Readable.read(_, name, _) { name == file and grants.Readable.stat returned _ }
  claim if succeeds and result is some(sample) {
    (any grants.Readable.read(_, _, _) returned contents { contents == sample.contents })
      and (after grants.Readable.read(_, _, _) returned _ { grants.Readable.stat returned _ })
      and every grants.Readable.stat(_, _) returned found {
        found is some(seen) and seen.modified.moment() == sample.modified
      }
  }

  stat = regular(root.stat(file) else fail FsError.missing)
  contents = root.read(file, max_sensor_bytes) catch io.Error { reason: :changed, .. } {
    return none
  }

  if root.stat(file) == stat { Sample { contents, modified: stat.modified.moment() } } else { none }
}

fn regular(stat: Stat) -> Stat {
  if why_not_regular(stat.kind) is some(reason) { fail reason }
  stat
}
