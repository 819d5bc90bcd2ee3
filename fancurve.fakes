// A fake sensor tree, for testing programs that use this package. A test gets an empty one by
// saying `with fancurve`. Time is simulated in tests, so sleeping makes a reading stale at no cost.
//
// The tree is the working folder of a fake disk. So to test a `main` that opens "./tree" itself,
// give these functions paths such as "./tree/sensors/cpu". They take any spelling that a root can
// have, so "tree/sensors/cpu" is the same file.
import grants
import system { FakeDisk }

with Fs, Disk = FakeDisk.new()

// Returns the root to give a Controller.
pub fn fake_root() -> grants.Writable { grants.fake_folder() }

// Creates or rewrites a sensor's file, which makes its reading fresh.
pub fn set_temperature(file: Str, temperature: Celsius) { set_contents(file, "{temperature}\n") }

// Creates or rewrites a fan's file. A controller only writes to one that exists.
pub fn set_duty(file: Str, duty: Duty) { set_contents(file, "{duty}\n") }

// Puts anything in a file, such as a sensor's garbled output.
pub fn set_contents(file: Str, contents: [u8]) { Fs.write_file(file, contents) }

// Returns none if the file is missing or doesn't hold a duty.
pub fn duty_of(file: Str) -> Duty? {
  // The disk lists a file as it was spelled when it was set, until a save replaces it.
  wanted = resolved(file)
  for listed, contents in Fs.files {
    if resolved(listed) == wanted { return Duty.of(try contents.trim().to_int()) }
  }

  none
}

// Makes a controller's reads and writes of a file fail with `:denied`, until it's mended. The
// functions above still work on it.
pub fn break_file(file: Str) { Fs.denied.push(resolved(file)) }

pub fn mend_file(file: Str) { Fs.denied.retain(broken => broken != resolved(file)) }

// Returns the fake disk's own spelling of a path. That's relative to its working folder, /here, if
// it's in there, and otherwise absolute.
fn resolved(path: Str) -> Text {
  var names: List<Text> = if path.starts_with("/") { [] } else { ["here"] }
  for name in path.split('/') {
    match name {
      "" | "." => {}
      ".." => _ = names.pop()
      else => names.push(name)
    }
  }

  if names is ["here", _, ..] { names[1..].join("/") } else { "/" + names.join("/") }
}
