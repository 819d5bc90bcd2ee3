test hold {
  none, 60, 2   => 60
  60, 60.001, 2 => 60.001
  60, 58, 2     => 60
  60, 57.999, 2 => 59.999
  60, 59.999, 0 => 59.999
}

test "the largest temperature and margin don't overflow" {
  largest = Int.max_value()
  expect hold(60, 50, Margin.units(largest)) == 60
  expect hold(Celsius.units(largest), -273.15, 2) == -271.15
  expect hold(Celsius.units(largest), -273.15, Margin.units(largest)).units == largest - 273_150
}
