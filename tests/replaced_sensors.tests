// Sensor files that are replaced while a tick reads them.
import fancurve { Controller, Report }
import file_details
import grants
import system { At, FakeDisk, FileAccess, FileTime, OpenFile, OpenMode }
import tasks
import ./helpers/fixtures { fan_a, sensor }

with Fs, Disk, FileInfo, FileControl = FakeDisk.new()

// Whatever writes the sensor's file.
port Writer {
  take_turn()
}

// Gives the writer a turn before each call that looks at, opens or reads any file.
type Interrupted {}

Interrupted is Fs {
  forward begin, prefetch, write, list, list_with_stat, rename, remove, mkdir, mkdir_above

  fn stat_path(self, at: At) -> Fs.stat_path {
    Writer.take_turn()
    Fs.stat_path(at)
  }

  fn read(self, at: At, max_bytes: Int) -> Fs.read {
    Writer.take_turn()
    Fs.read(at, max_bytes)
  }
}

Interrupted is Disk {
  forward open_like, open_to_change, open_above, save_target, draft, draft_in_turn, draft_like
  forward create_to_replace, publish, copy_range, read_at, write_at, sync, sync_yielding, resize
  forward reserve, truncate_and_reopen, size, lock, is_locked, sync_parent, unlink, keep_open
  forward free_space, close, real_path

  fn open(self, at: At, mode: OpenMode, access: FileAccess) -> Disk.open {
    Writer.take_turn()
    Disk.open(at, mode, access)
  }

  fn stat_file(self, file: OpenFile) -> Disk.stat_file {
    Writer.take_turn()
    Disk.stat_file(file)
  }

  fn read_at_yielding(self, file: OpenFile, at: Int, edit into: [u8]) -> Disk.read_at_yielding {
    Writer.take_turn()
    Disk.read_at_yielding(file, at, edit into)
  }
}

table Version | contents: Str | age: Duration {
  fresh_90    | "90\n"        | 0s
  fresh_10    | "10\n"        | 0s
  stale_10    | "10\n"        | 24h
}

fn write_version(version: Version, file: Str) {
  Fs.write_file(file, version.contents)
  date = FileTime.of(Clock.now() - version.age)
  file_details.set_times("./{file}", date, date) catch e { panic("can't date {file}: {e}") }
}

// Renames a version into place on each turn that's listed. One that comes back is the very same
// file, so no look at it can show that it was away.
type Renamer { current: Version, by_turn: Map<Int, Version>, turn: Int = 0 }

Renamer is Writer {
  fn take_turn(edit self) {
    if @by_turn.get(@turn) is some(version) {
      _ = Fs.rename(:path("a"), :path("./{@current.name}"))
      _ = Fs.rename(:path("./{version.name}"), :path("a"))
      @current = version
    }

    @turn += 1
  }
}

// A tick has read its sensor by then, unless it had to try again.
const last_turn = 20

// A caller may limit what the package can do with its root.
type Root = whole | some_names | small_files

fn start(root: Root) -> Controller {
  Fs.write_file("A", "50\n")
  folder = match root {
    :whole => grants.fake_folder()
    :some_names => grants.fake_folder().restrict_to(["a", "A"])
    :small_files => grants.fake_folder().with_max_file_size(100)
  }

  Controller(folder, [sensor("a")], [fan_a])
}

fn interrupted_tick(edit controller: Controller) -> Report {
  with Fs, Disk = (Interrupted {}) { controller.tick() }
}

fn tick_with(first: Version, renames: [(Int, Version)], root: Root) -> Report {
  for version in Version.all {
    write_version(version, if version == first { "a" } else { version.name })
  }

  var controller = start(root)
  with Writer = (Renamer { current: first, by_turn: Map.of_pairs(renames) }) {
    interrupted_tick(edit controller)
  }
}

fn expect_fresh_90_or_stale_10(report: Report) {
  expect report.readings["a"] is :fresh(90) | :stale(10, _) | :unreadable(_)
  expect report.fans[0].target == 100
}

test "a sensor that's replaced at any point of its read is judged by its own date" {
  (first, second) = each((Version.fresh_90, Version.stale_10), (Version.stale_10, Version.fresh_90))
  expect_fresh_90_or_stale_10(tick_with(first, [(each(0..last_turn), second)], each(Root.all)))
}

test "a sensor that's replaced and then put back is judged by its own date" {
  (first, second) = each((Version.fresh_90, Version.stale_10), (Version.stale_10, Version.fresh_90))
  there = each(0..last_turn)
  back = each(there + 1..=last_turn)
  expect_fresh_90_or_stale_10(tick_with(first, [(there, second), (back, first)], each(Root.all)))
}

test "one fresh reading that replaces another during the read is no problem" {
  (first, second) = each((Version.fresh_10, Version.fresh_90), (Version.fresh_90, Version.fresh_10))
  report = tick_with(first, [(each(0..last_turn), second)], each(Root.all))
  expect report.readings["a"] is :fresh(10) | :fresh(90) and report.problems.is_empty()
}

test "however often a sensor is renamed, its reading is one file's, with that file's date" (
  are_stale: [Bool; last_turn],
) {
  renames = List.filled_by(
    last_turn,
    turn => (turn, if are_stale[turn] { Version.stale_10 } else { Version.fresh_90 }),
  )
  expect tick_with(:fresh_90, renames, :whole).readings["a"] is :fresh(90) | :stale(10, _)
}

// Writes over the sensor's file, and then sets its date, on each turn that's listed.
type Overwriter { by_turn: Map<Int, Version>, turn: Int = 0 }

Overwriter is Writer {
  fn take_turn(edit self) {
    if @by_turn.get(@turn) is some(version) { write_version(version, "a") }
    @turn += 1
  }
}

fn tick_overwriting(first: Version, writes: [(Int, Version)]) -> Report {
  write_version(first, "a")
  var controller = start(each(Root.all))
  with Writer = (Overwriter { by_turn: Map.of_pairs(writes) }) { interrupted_tick(edit controller) }
}

test "a sensor that's written over during its read is judged by its own date" {
  (first, second) = each((Version.fresh_90, Version.stale_10), (Version.stale_10, Version.fresh_90))
  report = tick_overwriting(first, [(each(0..last_turn), second)])
  expect report.readings["a"] is :fresh(90) | :stale(10, _)
}

test "a sensor that's written over too often to tell its date counts as bad" {
  writes = List.filled_by(
    1000,
    turn => (turn, if turn % 2 == 0 { Version.fresh_10 } else { Version.fresh_90 }),
  )
  report = tick_overwriting(:fresh_10, writes)
  expect report.problems == [:unreadable("a", :changed)] and report.fans[0].target == 100
}

test "a read that the system gives up, because the file kept changing, is tried again" {
  write_version(:fresh_90, "a")
  var controller = start(each(Root.all))
  Fs.read.answer_next(:failed(:changed))
  expect controller.tick().readings["a"] == :fresh(90)
}

// On the fake disk, a read takes about as long as that.
test "a sensor that's renamed into place every 2 ms is fresh in every tick" {
  write_version(:fresh_90, "a")
  var controller = start(:whole)
  tasks.cancel_when(
    () => {
      for _ in 0..50 { expect controller.tick().readings["a"] == :fresh(90) }
    },
    () => {
      while tasks.sleep(2ms) is :woke {
        write_version(:fresh_90, "next")
        _ = Fs.rename(:path("next"), :path("a"))
      }
    },
  )
}
