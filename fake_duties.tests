// Duty files whose writes fail as a test tells them to.
import grants
import ./curves { Duty }
import ./duties { Duties }

// A write works, is refused, fails after taking effect, or fails in a way that hides whether it
// took effect.
pub type Fate = works | refused | lands_unsynced | lost | lands_unconfirmed

// Each write meets the next of `fates`, and works once they've run out.
pub shared data FakeDuties { files: Map<Text, Duty>, fates: List<Fate> = [] }

pub FakeDuties is Duties {
  fn write(edit self, _root: grants.Writable, file: Str, duty: Duty) -> Duties.write {
    fate: Fate = if @fates.is_empty() { :works } else { @fates.remove(0) }
    if fate is :works | :lands_unsynced | :lands_unconfirmed { @files[file] = duty }
    match fate {
      :works => :done
      :refused => :refused(:denied)
      :lands_unsynced => :unsynced(:other)
      :lost | :lands_unconfirmed => :unconfirmed(:other)
    }
  }
}
