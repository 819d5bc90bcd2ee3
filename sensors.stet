// Decides when each sensor is read in a tick, and how long its read may take.
import grants
import tasks
import ./layouts { Sensor, has_distinct_sensors, is_sensor }
import ./readings { Reading, is_reading_of, judge_sample }
import ./sensor_files { Sensors }

// The reading says what came of the latest read of the sensor's file. Its age is judged by that
// sensor's own `max_age`, at a time after all of the reads, however long the others took.
pub spec fn was_read_as(sensor: Sensor, reading: Reading) -> Bool {
  last Sensors.read(file: sensor.file) returned answer and match answer {
    :ok(sample) => after Sensors.read(_, _) returned _ {
      any Clock.now() returned now { is_reading_of(reading, sample, sensor.max_age, now) }
    }
    :failed(reason) => reading == :unreadable(reason)
    else => reading is :unreadable(_)
  }
}

// Returns the readings by file, as they stand once all of the reads have ended.
pub fn read_sensors(edit root: grants.Writable, sensors: [Sensor]) -> Map<Text, Reading> {
  proved require has_distinct_sensors(sensors)

  claim before Sensors.read(_, file) { is_sensor(sensors, file) }
  claim every sensor in sensors { result.has(sensor.file) }
  claim every sensor in sensors { was_read_as(sensor, result[sensor.file]) }
  claim every file, _ in result { is_sensor(sensors, file) }
  claim Sensors.read.calls.size <= 2 * sensors.size

  var attempts = List<Attempt>()
  for at, sensor in sensors {
    invariant attempts.size == at and every i in 0..at { is_latest(sensors[i], attempts[i]) }

    attempts.push(attempt_read(edit root, sensor))
  }

  // A sample can go stale while a later sensor is read, though its own has written a newer one.
  first_pass_ended = Clock.now()
  for at, sensor in sensors {
    invariant attempts.size == sensors.size
    invariant every i in 0..sensors.size { is_latest(sensors[i], attempts[i]) }

    if has_expired(attempts[at], sensor.max_age, first_pass_ended) {
      attempts[at] = attempt_read(edit root, sensor)
    }
  }

  now = Clock.now()
  var readings = Map<Text, Reading>()
  for at, sensor in sensors {
    invariant every i in 0..at {
      readings.get(sensors[i].file) == reading_of(attempts[i], sensors[i].max_age, now)
    }

    readings[sensor.file] = reading_of(attempts[at], sensor.max_age, now)
  }

  readings
}

// One read of a sensor's file.
data Attempt { answer: Sensors.read, ended: Moment }

spec fn is_latest(sensor: Sensor, attempt: Attempt) -> Bool {
  last Sensors.read(file: sensor.file) returned answer and answer == attempt.answer
}

fn attempt_read(edit root: grants.Writable, sensor: Sensor) -> Attempt {
  // An answer that took longer would be stale anyway, and the fans shouldn't wait for it.
  answer = tasks.limit_waits(sensor.max_age, () => Sensors.read(edit root, sensor.file))
  Attempt { answer, ended: Clock.now() }
}

// Whether it was fresh when it was read, and isn't any more.
fn has_expired(attempt: Attempt, max_age: Duration, now: Moment) -> Bool {
  reading_of(attempt, max_age, attempt.ended) is :fresh(_)
    and reading_of(attempt, max_age, now) is not :fresh(_)
}

fn reading_of(attempt: Attempt, max_age: Duration, now: Moment) -> Reading {
  match attempt.answer {
    :ok(sample) => judge_sample(sample, max_age, now)
    :failed(reason) => :unreadable(reason)
    :timed_out => :unreadable(:busy)
    :canceled => :unreadable(:canceled)
    :malformed => :unreadable(:other)
  }
}
