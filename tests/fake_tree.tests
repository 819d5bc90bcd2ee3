// The fake tree's helpers, with a root that the test opens itself.
import fancurve { Controller }
import grants
import system
import ./helpers/fixtures { fan_a, sensor }

with fancurve

fn open(root: Str) -> grants.Writable { grants.writable(system.any_path(root)) }

fn expect_helpers_agree(root: Str) {
  fan = "{root}/A"
  fancurve.set_temperature("{root}/a", 80)
  fancurve.set_duty(fan, 50)
  var controller = Controller(open(root), [sensor("a")], [fan_a])
  expect controller.tick().outcome == :applied and fancurve.duty_of(fan) == 60

  fancurve.break_file(fan)
  expect controller.tick().outcome == :rolled_back and fancurve.duty_of(fan) == 60

  fancurve.mend_file(fan)
  expect controller.tick().outcome == :applied and fancurve.duty_of(fan) == 70
}

test "the helpers take a path that's spelled as the root is" {
  root: Text = each("tree", "./tree", "../tree", "/tree")
  expect_helpers_agree(root)
}

// The fake disk's working folder is /here.
table Name | spelling: Str {
  tree     | "tree"
  here     | "here"
  same     | "."
  parent   | ".."
  empty    | ""
}

type Names = List<Name> where 1 <= it.size <= 4

fn folder_at(names: Names) -> Text { names.map(name => "{name.spelling}/").join("") }

test "the helpers take any spelling of a root" (names: Names) {
  expect_helpers_agree(folder_at(names))
}

test "two paths are one file to the helpers just if they are to the controller" (
  root_names: Names,
  other_names: Names,
) {
  (root, other) = (folder_at(root_names), folder_at(other_names))
  fancurve.set_temperature("{root}a", 80)
  fancurve.set_duty("{root}A", 50)
  fancurve.set_duty("{other}A", 30)
  is_same = open(root).readable.stat("A") == open(other).readable.stat("A")
  expect fancurve.duty_of("{root}A") == if is_same { 30 } else { 50 }

  var controller = Controller(open(root), [sensor("a")], [fan_a])
  expect controller.tick().outcome == :applied
  expect fancurve.duty_of("{other}A") == if is_same { 60 } else { 30 }

  fancurve.break_file("{other}A")
  expect (controller.tick().outcome is :rolled_back) == is_same

  fancurve.mend_file("{root}A")
  expect controller.tick().outcome == :applied

  fancurve.set_contents("{other}a", "ERR\n")
  expect controller.tick().problems.has(:garbled("a")) == is_same
}
