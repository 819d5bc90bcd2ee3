fn words(problem: Problem) -> Text { "{problem}" }

test words {
  :stale("cpu", 12s)             => "the sensor cpu was last written 12s ago"
  :stale("cpu", -90s)            => "the sensor cpu is dated 90s in the future"
  :garbled("cpu")                => "the sensor cpu doesn't hold a temperature"
  :unreadable("cpu", :denied)    => "the sensor cpu can't be read: access is denied"
  :write_failed("rear", :denied) => "the fan rear can't be written: access is denied"
  :not_restored("rear", :denied) => "the fan rear may not be at its previous duty: access is denied"
}
