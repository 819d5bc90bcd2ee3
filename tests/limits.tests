// What a tick does with links, open files and future dates, as README.md's limits describe.
import fancurve { Controller }
import file_details
import io
import system { FakeDisk, FileTime }
import tasks
import ./helpers/fixtures { fan_a, fan_b }
import ./helpers/trees { duties, duty_in, start }

with Fs, Disk, FileInfo, FileControl = FakeDisk.new()

// Each sensor asks for the 50 that its fan already has.
fn start_steady() -> Controller { start([fan_a, fan_b], temperature: 45) }

test "a duty isn't written over a sensor that it's a hard link to" {
  var controller = start_steady()
  fancurve.set_temperature("a", 70)
  io.remove("B")
  file_details.make_hard_link("b", "B")

  report = controller.tick()
  expect report.outcome == :rolled_back and report.problems == [:write_failed("B", :link)]
  expect duty_in("A") == 50 and io.read("b").trim().to_float() == 45.0
  expect report.fans.map(fan => fan.written) == [50, none]
}

test "a sensor that's a symbolic link to a duty file is unreadable, and that file is written" {
  var controller = start_steady()
  io.remove("a")
  file_details.make_symlink("A", "a")

  report = controller.tick()
  expect report.outcome == :applied and report.problems == [:unreadable("a", :link)]
  expect duties([fan_a, fan_b]) == [100, 50]
}

test "a fan driver sees a new duty only once it opens its file afresh" {
  var controller = start_steady()
  fancurve.set_temperature("a", 70)
  kept_open = io.open("A")

  _ = controller.tick()
  expect kept_open.read_all() == "50\n"
  expect io.open("A").read_all() == "60\n"
}

test "a dead sensor that's dated in the future is fresh as the clock passes its date" {
  var controller = start_steady()
  began = Clock.now()
  date = FileTime.of(began + 15s)
  fancurve.set_temperature("a", 30)
  file_details.set_times("a", date, date)

  ticks = [(0s, false, 100), (6s, true, 90), (24s, true, 80), (26s, false, 100)]
  for (time, is_fresh, duty) in ticks {
    _ = tasks.sleep(began + time - Clock.now())
    fancurve.set_temperature("b", 45)
    reading = controller.tick().readings["a"]
    expect if is_fresh { reading == :fresh(30) } else { reading is :stale(30, _) }
    expect duty_in("A") == duty
  }
}
