fn words(problem: Problem) -> Text { "{problem}" }

test words {
  :stale("cpu", 12s)             => "the sensor cpu was last written 12s ago"
  :stale("cpu", -90s)            => "the sensor cpu is dated 90s in the future"
  :garbled("cpu")                => "the sensor cpu doesn't hold a temperature"
  :unreadable("cpu", :denied)    => "the sensor cpu can't be read: access is denied"
  :write_failed("rear", :denied) => "the fan rear can't be written: access is denied"
  :not_restored("rear", :denied) => "the fan rear may not be at its previous duty: access is denied"
}

fn sentence(set_by: Cause, is_delayed: Bool = false) -> Text { "{Reason { set_by, is_delayed }}" }

test "a reason prints as a sentence" {
  expect sentence(:floor) == "the target was set by the floor"
  expect sentence(:pin) == "the target was set by the pin"
  expect sentence(:bad_sensor("inlet")) == "the target was set by the bad sensor inlet"
  expect sentence(:zone(1, "inlet", 30))
    == "the target was set by zone 1, held at 30 degrees, whose hottest sensor is inlet"
  expect sentence(:zone(0, "cpu", -0.25))
    == "the target was set by zone 0, held at -0.25 degrees, whose hottest sensor is cpu"
  expect sentence(:floor, is_delayed: true)
    == "the target was set by the floor, and the delay kept the fan from slowing"
}
