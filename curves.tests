test "a curve is level beyond its ends, and straight between its points" {
  curve = Curve([(30, 20), (50, 40), (70, 100)])
  expect curve.duty_at(-273.15) == 20
  expect curve.duty_at(30) == 20
  expect curve.duty_at(40) == 30
  expect curve.duty_at(50) == 40
  expect curve.duty_at(60) == 70
  expect curve.duty_at(70) == 100
  expect curve.duty_at(5000) == 100
}

test "a duty between two whole numbers is rounded up, whichever way the curve slopes" {
  expect Curve([(30, 20), (50, 40)]).duty_at(30.001) == 21
  expect Curve([(30, 40), (50, 20)]).duty_at(30.999) == 40
}

test "a curve of one point is a fixed duty" (temperature: Celsius) {
  expect Curve([(40, 55)]).duty_at(temperature) == 55
}

test "the widest curve doesn't overflow" {
  curve = Curve([(-273.15, 0), (Celsius.units(Int.max_value()), 100)])
  expect curve.duty_at(Celsius.units(Int.max_value() / 4 - 1_000_000)) == 25
}

test "a hotter sensor never gets less duty from a curve that climbs" (a: u16, b: u16) {
  curve = Curve([(0, 0), (0.007, 3), (20, 3), (41.5, 64), (65, 100)])
  expect curve.duty_at(Celsius.units(min(a, b))) <= curve.duty_at(Celsius.units(max(a, b)))
}

test "a curve needs points, each hotter than the last" {
  expect Curve([]) fails :no_points
  expect Curve([(30, 20), (30, 40)]) fails :out_of_order(1)
  expect Curve([(30, 20), (500, 40), (70, 100)]) fails :out_of_order(2)
}
