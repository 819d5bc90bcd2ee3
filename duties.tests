import system { FakeDisk }

with Fs, Disk = FakeDisk.new(), Duties = DutyFiles {}

fn write(file: Str, duty: Duty) -> Duties.write { Duties.write(grants.fake_folder(), file, duty) }

test "a duty replaces all that its file held" {
  Fs.write_file("rack/fan", "100\n")
  expect write("rack/fan", 5) is :done
  expect Fs.files.keys() == ["rack/fan"] and Fs.files["rack/fan"] == "5\n"
}

test "only an existing regular file is written" {
  Fs.write_file("rack/fan", "100\n")
  expect write("rack/fna", 5) is :refused(:missing)
  expect write("rack", 5) is :refused(:is_folder)
  expect Fs.files.keys() == ["rack/fan"]
}

test "a full disk leaves the old duty" {
  Fs.write_file("fan", "50\n")
  Fs.fullness = :full
  expect write("fan", 60) is :refused(:full)
  expect Fs.files["fan"] == "50\n"
}

test "a write that fails after replacing the file says that it did" {
  Fs.write_file("fan", "50\n")
  Fs.syncs_before_failure = 1  // The new file is synced, and then its folder isn't.
  expect write("fan", 60) is :unsynced(_)
  expect Fs.files["fan"] == "60\n"
}

test "whatever the disk does, the answer is true of the file" {
  Fs.write_file("fan", "50\n")
  answer = simulate(() => write("fan", 60))
  contents = Fs.files["fan"].utf8_lossy()
  expect match answer {
    :done | :unsynced(_) => contents == "60\n"
    :refused(_) => contents == "50\n"
    else => contents == "50\n" or contents == "60\n"
  }
}

test "a failed save isn't called refused just because another call failed too" {
  Fs.write_file("fan", "50\n")
  Fs.syncs_before_failure = 1
  Fs.failing_calls = [each(0..24)]
  answer = write("fan", 60)
  expect answer is not :done
  if answer is :refused(_) { expect Fs.files["fan"] == "50\n" }
  if answer is :unsynced(_) { expect Fs.files["fan"] == "60\n" }
}
