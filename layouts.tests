import ./tests/helpers/fixtures { fan, sensor }

test "fans may share a sensor, and a sensor needn't be watched" {
  sensors = [sensor("rack1/cpu"), sensor("rack1/.inlet"), sensor("room")]
  expect Layout(sensors, [fan("a", ["rack1/cpu"]), fan("b", ["rack1/cpu", "room"])]) succeeds
  expect Layout([], []) succeeds
}

test "a path stays below the root, and has one spelling" {
  path = each("", ".", "..", "/cpu", "cpu/", "./cpu", "../cpu", "a//cpu", "a/../cpu", "c\0pu")
  expect Layout([sensor(path)], []) fails :bad_path(path)
  expect Layout([sensor("cpu")], [fan(path, ["cpu"])]) fails :bad_path(path)
}

test "a file belongs to one sensor or one fan" {
  expect Layout([sensor("cpu"), sensor("cpu")], []) fails :listed_twice("cpu")
  expect Layout([sensor("cpu")], [fan("cpu", ["cpu"])]) fails :listed_twice("cpu")
  expect Layout([sensor("cpu")], [fan("a", ["cpu"]), fan("a", ["cpu"])]) fails :listed_twice("a")
}

test "a sensor that could never be fresh is refused" {
  expect Layout([Sensor { file: "cpu", max_age: each(0s, -1s) }], []) fails :no_max_age("cpu")
}

test "a fan watches some of the listed sensors" {
  expect Layout([sensor("cpu")], [fan("a", [])]) fails :watches_nothing("a")
  expect Layout([sensor("cpu")], [fan("a", ["cpu", "gpu"])]) fails :unknown_sensor("gpu")
}

test "a fan may start at its floor, but not below it" {
  sensors = [sensor("cpu")]
  expect Layout(sensors, [Fan { ..fan("a", ["cpu"]), initial_duty: 20 }]) succeeds
  expect Layout(sensors, [Fan { ..fan("a", ["cpu"]), initial_duty: 19 }]) fails :starts_below_floor(
    "a"
  )
}

test "a refusal names the file that's at fault" {
  error: LayoutError = each(
    :bad_path("rack1/x"),
    :listed_twice("rack1/x"),
    :no_max_age("rack1/x"),
    :watches_nothing("rack1/x"),
    :unknown_sensor("rack1/x"),
    :starts_below_floor("rack1/x"),
  )

  expect "{error}".contains("rack1/x")
}
