// Decides what temperature a sensor's file holds, and whether it can be trusted.
import system { FsError }
import ./curves { Celsius, Degrees }
import ./sensor_files { Sample }

// A sensor is bad if its reading is anything but fresh.
pub type Reading =
  | fresh(Celsius)
  | stale(Celsius, Duration)  // with its age, which is negative if it's dated in the future
  | garbled                   // The file doesn't hold a temperature.
  | unreadable(FsError)

// The reading is the right one for this sample at this time.
pub spec fn is_reading_of(
  reading: Reading,
  sample: Sample,
  max_age: Duration,
  now: Moment,
) -> Bool {
  parsed = parse_temperature(sample.contents)
  micros_old = now.micros() - sample.modified.micros()
  is_recent = -max_age.micros() <= micros_old <= max_age.micros()
  match reading {
    :fresh(temperature) => parsed == temperature and is_recent
    :stale(temperature, age) =>
      parsed == temperature and not is_recent and age.micros() == micros_old
    :garbled => parsed is none
    :unreadable(_) => false
  }
}

// A date in the future gets the same allowance as one in the past. Clocks can differ a little, but
// a dead sensor mustn't look fresh for hours because the clock was set back.
pub fn judge_sample(sample: Sample, max_age: Duration, now: Moment) -> Reading {
  claim is_reading_of(result, sample, max_age, now)

  temperature = parse_temperature(sample.contents) else return :garbled
  age = now - sample.modified
  if age.abs() <= max_age { :fresh(temperature) } else { :stale(temperature, age) }
}

// It goes through a float because scripts often print one in full, as in 41.300000000000004.
fn parse_temperature(contents: [u8]) -> Celsius? {
  degrees = try contents.trim().to_float()
  Celsius.of(try Degrees.from_float(degrees, :half_even))
}
