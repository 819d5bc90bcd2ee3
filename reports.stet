// What a tick tells its caller.
import system { FsError }
import ./curves { Celsius, Duty }
import ./readings { Reading }

pub data Report {
  outcome: Outcome,
  readings: Map<Text, Reading>,  // by file, in the order that the sensors were listed
  fans: List<FanReport>,         // in the order that they were listed
  problems: List<Problem>,       // empty if all is well
}

pub data FanReport {
  file: Text,
  target: Duty,
  // What its file is left with, which after a rollback is the previous duty. It's none until the
  // controller has put a duty there, and while a failed write leaves that in doubt.
  written: Duty?,
  reason: Reason,
}

// Why a tick aimed for the duty that it did, whether or not it applied.
pub data Reason {
  set_by: Cause,
  is_delayed: Bool,  // Its delay kept the fan from slowing.
}

// What set a fan's target.
pub type Cause =
  | bad_sensor(Text)
  | zone(Size, Text, Celsius)  // its number, its hottest sensor and its held temperature
  | floor
  | pin

pub Reason is Shown {
  fn text(self) -> Text {
    delay = if @is_delayed { ", and the delay kept the fan from slowing" } else { "" }
    "the target was set by {@set_by}{delay}"
  }
}

pub Cause is Shown {
  fn text(self) -> Text {
    match self {
      :bad_sensor(file) => "the bad sensor {file}"
      :zone(number, file, held) => {
        degrees = held.text().without_trailing_zeros()
        "zone {number}, held at {degrees} degrees, whose hottest sensor is {file}"
      }
      :floor => "the floor"
      :pin => "the pin"
    }
  }
}

pub type Outcome =
  | applied         // Every fan has its new duty.
  | rolled_back     // A write failed, and every fan has its previous duty.
  | partly_applied  // A write failed, and so did restoring each fan that's named `not_restored`.

// Each case begins with the file that it's about.
pub type Problem =
  | stale(Text, Duration)
  | garbled(Text)
  | unreadable(Text, FsError)
  | write_failed(Text, FsError)
  | not_restored(Text, FsError)

pub Problem is Shown {
  fn text(self) -> Text {
    match self {
      :stale(file, age) if age < 0s => "the sensor {file} is dated {-age} in the future"
      :stale(file, age) => "the sensor {file} was last written {age} ago"
      :garbled(file) => "the sensor {file} doesn't hold a temperature"
      :unreadable(file, reason) => "the sensor {file} can't be read: {reason}"
      :write_failed(file, :link) =>
        "the fan {file} can't be written: it's a link, or the same file as a sensor or another fan"
      :write_failed(file, reason) => "the fan {file} can't be written: {reason}"
      :not_restored(file, reason) => "the fan {file} may not be at its previous duty: {reason}"
    }
  }
}

// A tick that fails names a failed write, and it's partly applied just if it names a failed
// restore.
pub spec fn agrees_with(outcome: Outcome, problems: [Problem]) -> Bool {
  (outcome is not :applied) == (any problem in problems { problem is :write_failed(_, _) })
    and (outcome is :partly_applied) == any problem in problems { problem is :not_restored(_, _) }
}

// The problem is about a sensor, and agrees with its reading.
pub spec fn is_true_sensor_problem(problem: Problem, readings: Map<Text, Reading>) -> Bool {
  match problem {
    :stale(file, age) => readings.get(file) is some(:stale(_, found)) and found == age
    :garbled(file) => readings.get(file) == :garbled
    :unreadable(file, reason) => readings.get(file) == :unreadable(reason)
    :write_failed(_, _) | :not_restored(_, _) => false
  }
}

pub spec fn names_bad_sensors(problems: [Problem], readings: Map<Text, Reading>) -> Bool {
  every file, reading in readings {
    match reading {
      :fresh(_) => true
      :stale(_, age) => problems.has(:stale(file, age))
      :garbled => problems.has(:garbled(file))
      :unreadable(reason) => problems.has(:unreadable(file, reason))
    }
  }
}

// Returns a problem for each reading that isn't fresh.
pub fn sensor_problems(readings: Map<Text, Reading>) -> List<Problem> {
  claim names_bad_sensors(result, readings)
  claim every problem in result { is_true_sensor_problem(problem, readings) }

  readings.filter_map((file, reading) => match reading {
    :fresh(_) => none
    :stale(_, age) => Problem.stale(file, age)
    :garbled => Problem.garbled(file)
    :unreadable(reason) => Problem.unreadable(file, reason)
  })
}
