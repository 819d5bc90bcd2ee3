// What the controller knows of a duty file, which it never reads.
import ./curves { Duty }

pub type Level =
  | assumed(Duty)    // No write has reached the file, so it's taken to hold the initial duty.
  | written(Duty)    // The controller left this duty in the file.
  | in_doubt(Doubt)  // A write failed without showing whether it took effect.

// The least and the most that the file may hold.
pub data Doubt { low: Duty, high: Duty } where low < high

// Returns the least that the file may hold.
pub fn Level.low(self) -> Duty {
  match self {
    :assumed(duty) | :written(duty) => duty
    :in_doubt(doubt) => doubt.low
  }
}

// Returns the most that the file may hold.
pub fn Level.high(self) -> Duty {
  match self {
    :assumed(duty) | :written(duty) => duty
    :in_doubt(doubt) => doubt.high
  }
}

pub fn Level.is_only(self, duty: Duty) -> Bool { @low() == duty and @high() == duty }

// Returns the level of a file that may or may not have been given this duty.
pub fn Level.widened_to(self, duty: Duty) -> Level {
  if @is_only(duty) { return self }
  :in_doubt(Doubt { low: min(@low(), duty), high: max(@high(), duty) })
}
