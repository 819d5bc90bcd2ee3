test parse_temperature {
  "41"                   => 41
  "41.5\n"               => 41.5
  " +41.125\r\n"         => 41.125
  "41.300000000000004\n" => 41.3
  "41.2996"              => 41.3
  "-12.5"                => -12.5
  "-273.15"              => -273.15
  "-273.16"              => none
  ""                     => none
  "41,5"                 => none
  "41.5 C"               => none
  "41\n95\n"             => none
  "nan"                  => none
  "inf"                  => none
  "1e300"                => none
}

test "any temperature that's printed reads back the same" (thousandths: u32) {
  temperature = Celsius.units(Int(thousandths) - 273_150)
  expect parse_temperature("{temperature}\n") == temperature
}

test "a reading is fresh up to its max_age, in the past or the future" {
  sample = Sample { contents: copy "40".bytes, modified: Moment.from_seconds(1000) }
  expect judge_sample(sample, 10s, sample.modified + each(-10s, 0s, 10s)) == :fresh(40)

  age = each(-24h, -10s - 1us, 10s + 1us, 24h)
  expect judge_sample(sample, 10s, sample.modified + age) == :stale(40, age)
}
