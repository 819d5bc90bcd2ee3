// What a tick tells its caller.
import system { FsError }

pub type Outcome =
  | applied         // Every fan has its new duty.
  | rolled_back     // A write failed, and every fan has its previous duty.
  | partly_applied  // A write failed, and so did restoring each fan that's named `not_restored`.

// Each case begins with the file that it's about.
pub type Problem = write_failed(Text, FsError) | not_restored(Text, FsError)

pub Problem is Shown {
  fn text(self) -> Text {
    match self {
      :write_failed(file, reason) => "the fan {file} can't be written: {reason}"
      :not_restored(file, reason) => "the fan {file} may not be at its previous duty: {reason}"
    }
  }
}
