import file_details
import io
import system { At, FakeDisk }
import ./fancurve { Controller }
import ./tests/helpers/fixtures { fan, sensor }

with Fs, Disk, FileInfo, FileControl = FakeDisk.new()

// Makes a tree whose folder g is a link to its folder s. Every file holds 50, but for the hot
// "cpu".
fn start(sensors: [Text], fans: [Text]) -> Controller {
  for file in ["s/a", "s/b", "other/a"] { Fs.write_file(file, "50\n") }
  Fs.write_file("cpu", "90\n")
  file_details.make_symlink("s", "g") catch e { panic("can't make the link: {e}") }
  Controller(
    grants.fake_folder(),
    [sensor("cpu")] + sensors.map(file => sensor(file)),
    fans.map(file => fan(file, ["cpu"])),
  )
}

fn expect_refused(edit controller: Controller, file: Str) {
  before = copy Fs.files
  report = controller.tick()
  expect Fs.files == before
  expect report.outcome == :rolled_back and report.problems == [:write_failed(file, :link)]
}

test "a duty isn't written over a sensor, whichever of them is reached by a linked folder" {
  (sensor_file, fan_file) = each(("s/a", "g/a"), ("g/a", "s/a"))
  var controller = start([sensor_file], ["s/b", fan_file])
  expect_refused(edit controller, fan_file)
}

test "two fans can't drive one file" {
  var controller = start([], ["s/a", "g/a"])
  expect_refused(edit controller, "s/a")
}

test "a duty isn't written over a sensor on a disk that ignores case" {
  Fs.ignores_case = true
  var controller = start(["s/a"], ["s/A"])
  expect_refused(edit controller, "s/A")
}

test "a link that's made between two ticks is noticed" {
  Fs.write_file("later/a", "50\n")
  var controller = start(["s/a"], ["later/a"])
  expect controller.tick().outcome == :applied

  io.rename("later", "earlier")
  file_details.make_symlink("s", "later")
  expect_refused(edit controller, "later/a")
}

test "files may share a folder or a name, and two sensors may be one file" {
  var controller = start(["s/a", "g/a"], ["g/b", "other/a"])
  expect controller.tick().problems.is_empty()
  expect Fs.files["s/a"] == "50\n" and Fs.files["s/b"] == "60\n" and Fs.files["other/a"] == "60\n"
}

test "a sensor that can't be looked up doesn't keep its fan from full speed" {
  var controller = start([], ["s/b"])
  Fs.denied.push("cpu")
  expect controller.tick().problems == [:unreadable("cpu", :denied)]
  expect Fs.files["s/b"] == "100\n"
}

test "a missing duty file is reported as missing" {
  var controller = start([], ["s/c"])
  expect controller.tick().problems == [:write_failed("s/c", :missing)]
}

test "a duty file that couldn't be looked up isn't written, though the next try would work" {
  var controller = start(["s/a"], ["g/a"])
  Fs.stat_path.answer_next(:failed(:other))
  expect controller.tick().problems == [:write_failed("g/a", :other)]
  expect Fs.files["s/a"] == "50\n"
}

// Replaces the file s/a once, as its sensor would, after some number of looks at any file.
type BusySensor { looks_left: Int }

BusySensor is Fs {
  forward begin, prefetch, read, write, list, list_with_stat, rename, remove, mkdir, mkdir_above

  fn stat_path(edit self, at: At) -> Fs.stat_path {
    if @looks_left == 0 { _ = Fs.rename(:path("s/b"), :path("s/a")) }
    @looks_left -= 1
    Fs.stat_path(at)
  }
}

test "a sensor that's replaced between two looks is still known by its other name" {
  var controller = start(["s/a"], ["g/a"])
  report = with Fs = (BusySensor { looks_left: each(0..5) }) { controller.tick() }
  expect not Fs.files.has("s/b") and Fs.files["s/a"] == "50\n"
  expect report.problems is [:write_failed("g/a", :link | :changed)]
}
