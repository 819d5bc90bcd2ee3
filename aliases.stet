// Finds the duty files that are another listed file under a second name. Different paths can lead
// to one file through a linked folder, or on a disk that ignores case.
import grants
import system { FsError, Stat }
import ./layouts { Layout }

type Sighting = found(Stat) | failed(FsError)

// A sensor that can't be looked up holds back no fan, since its fans have to go to full speed.
spec fn is_same_file(one: Sighting, other: Sighting) -> Bool {
  one is :found(a) and other is :found(b) and a.device == b.device and a.inode == b.inode
}

spec fn was_told_apart(file: Str, from: Sighting) -> Bool {
  any look(_, looked_at) returned seen { looked_at == file and not is_same_file(from, seen) }
}

// Returns the reason for each duty file that mustn't be written. Links can change, so this is for
// one tick.
pub fn find_refusals(root: grants.Readable, layout: Layout) -> Map<Text, FsError> {
  // A duty file is only cleared if it was seen, and was no other listed file that was seen.
  claim every fan in layout.fans {
    result.has(fan.file) or any look(_, file) returned seen {
      file == fan.file
        and seen is :found(_)
        and every sensor in layout.sensors { was_told_apart(sensor.file, seen) }
        and every other in layout.fans { other.file == file or was_told_apart(other.file, seen) }
    }
  }

  // A sensor file is replaced often, and its two names could seem to be two files if that happened
  // between the looks at them. So each duty file is looked at both before and after the sensors.
  duty_files = layout.fans.map(fan => fan.file)
  first = look_at_all(root, duty_files)
  sensors = look_at_all(root, layout.sensors.map(sensor => sensor.file))
  again = look_at_all(root, duty_files)

  var refusals = Map<Text, FsError>()
  reasons = reasons_to_refuse(first, sensors, again)
  for at, refusal in reasons {
    invariant every i in 0..at { reasons[i] is none or refusals.has(layout.fans[i].file) }

    if refusal is some(reason) { refusals[layout.fans[at].file] = reason }
  }

  prove every at, fan in layout.fans {
    if reasons[at] is none {
      (every sensor in layout.sensors { was_told_apart(sensor.file, first[at]) })
        and every other in layout.fans {
          other.file == fan.file or was_told_apart(other.file, first[at])
        }
    }
  }

  refusals
}

fn look_at_all(root: grants.Readable, files: [Text]) -> List<Sighting> {
  claim result.size == files.size
  claim every at, wanted in files {
    any look(_, file) returned seen { file == wanted and seen == result[at] }
  }

  files.map(file => look(root, file))
}

fn look(root: grants.Readable, file: Str) -> Sighting {
  claim before grants.Readable.stat(_, name) { name == file }
  claim (result is :found(_)) == grants.Readable.stat returned some(_)
  claim if result is :found(seen) { grants.Readable.stat returned some(seen) }

  stat = root.stat(file) catch e { return :failed(e.reason) }
  :found(stat else return :failed(:missing))
}

// Returns why each fan mustn't be written, or none if it may be.
fn reasons_to_refuse(fans: [Sighting], sensors: [Sighting], again: [Sighting]) -> List<FsError?> {
  proved require again.size == fans.size

  claim result.size == fans.size
  claim every at, fan in fans {
    (result[at] is none)
      == (fan is :found(_)
        and again[at] == fan
        and every sensor in sensors { not is_same_file(fan, sensor) }
        and every i, other in fans { i == at or not is_same_file(fan, other) })
  }

  sensor_files = Set.of(sensors.filter_map(identity))
  repeated = seen_twice(fans)
  List.filled_by(fans.size, at => match (fans[at], again[at]) {
    (:failed(reason), _) | (_, :failed(reason)) => reason
    _ if identity(fans[at]) is some(file) and (sensor_files.has(file) or repeated.has(file)) =>
      :link
    else => if fans[at] == again[at] { none } else { :changed }
  })
}

// A file's device and inode.
type Identity = (Int, Int)

fn identity(sighting: Sighting) -> Identity? {
  if sighting is :found(stat) { (stat.device, stat.inode) } else { none }
}

fn seen_twice(sightings: [Sighting]) -> Set<Identity> {
  claim every file: Identity {
    result.has(file) == is_seen_twice(file, sightings, sightings.size)
  }

  var seen = Set<Identity>(), repeated = Set<Identity>()
  for at, sighting in sightings {
    invariant every file: Identity {
      seen.has(file) == any i in 0..at { identity(sightings[i]) == file }
    }

    invariant every file: Identity { repeated.has(file) == is_seen_twice(file, sightings, at) }

    if identity(sighting) is some(file) and not seen.add(file) { repeated.add(file) }
  }

  repeated
}

spec fn is_seen_twice(file: Identity, sightings: [Sighting], end: Int) -> Bool {
  any i, later in sightings {
    i < end and identity(later) == file and any j in 0..i { identity(sightings[j]) == file }
  }
}
