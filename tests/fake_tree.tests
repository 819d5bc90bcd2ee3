// The fake tree's helpers, with a root that the test opens itself.
import fancurve { Controller }
import grants
import system
import ./bench { fans, sensors }

with fancurve

// The controller is given `root`, and the helpers' paths begin with `folder`.
fn expect_helpers_agree(root: Str, folder: Str) {
  fan = "{folder}/A"
  fancurve.set_temperature("{folder}/a", 80)
  fancurve.set_duty(fan, 50)
  var controller = Controller(grants.writable(system.any_path(root)), sensors[..1], fans[..1])
  expect controller.tick().outcome == :applied and fancurve.duty_of(fan) == 60

  fancurve.break_file(fan)
  expect controller.tick().outcome == :rolled_back and fancurve.duty_of(fan) == 60

  fancurve.mend_file(fan)
  expect controller.tick().outcome == :applied and fancurve.duty_of(fan) == 70
}

test "the helpers take a path that's spelled as the root is" {
  root: Text = each("tree", "./tree", "../tree", "/tree")
  expect_helpers_agree(root, root)
}
