import ./curves { Duty }
import ./fake_duties { FakeDuties, Fate }
import ./tests/helpers/fixtures { Weather, contents_for, fan, sensor }
import ./layouts { Fan }
import ./sensor_files { Sample }

// Both fans watch one sensor. They start at 50, with a floor of 20 and a step of 10.
const fans: List<Fan> = [fan("a", ["cpu"]), fan("b", ["cpu"])]

with Duties = FakeDuties { files: Map.of_pairs([("a", 50), ("b", 50)]) }

fn new_states() -> List<FanState> { fans.map(each => FanState(each)) }

fn tick(edit states: List<FanState>, weather: Weather, fates: [Fate]) -> Report {
  contents = contents_for(weather.temperature).into_bytes()
  sample = Sample { contents, modified: Clock.now() }
  Sensors.read.answer_next(:ok(sample))
  Duties.fates = copy fates
  var root = grants.fake_folder()
  run_tick(edit root, Layout([sensor("cpu")], fans), edit states, time_to_read: forever)
}

test "after a restore is refused, the next tick steps from the duty that stayed" {
  var states = new_states()
  report = tick(edit states, :hot, [:works, :refused, :refused])
  expect report.problems == [:write_failed("b", :denied), :not_restored("a", :denied)]
  expect report.fans.map(each => each.written) == [60, none]

  _ = tick(edit states, :cold, [])
  expect Duties.files.values() == [50, 40]
}

test "after a restore goes unconfirmed, the next tick is within a step of both duties" {
  var states = new_states()
  report = tick(edit states, :mild, [:works, :refused, each(Fate.lost, :lands_unconfirmed)])
  expect report.outcome == :partly_applied and report.fans[0].written is none

  (weather, duty) = each((Weather.cold, 44), (Weather.hot, 60))
  _ = tick(edit states, weather, [])
  expect Duties.files["a"] == duty
}

test "a jump to full speed that's in doubt is stepped down from, though it never landed" {
  var states = new_states()
  _ = tick(edit states, :garbled, [:lost, :lost])
  expect Duties.files["a"] == 50

  _ = tick(edit states, :cold, [])
  expect Duties.files.values() == [90, 40]
}

test "a tick that fails leaves the histories as they were, even if it's partly applied" {
  var states = new_states()
  _ = tick(edit states, :mild, [])
  before = states.map(state => state.history)
  report = tick(edit states, each(Weather.all), [:works, :refused, each(Fate.refused, :lost)])
  expect report.outcome is not :applied and states.map(state => state.history) == before
}

// Each tick's weather, its fans' pins, and what becomes of its writes.
type Ticks = List<(Weather, [Duty?; 2], [Fate; 4])> where it.size <= 8

test "over any run of failing ticks, no fan jumps and each report is true" (ticks: Ticks) {
  var states = new_states(), may_have_jumped = [false, false], in_doubt = [false, false]
  for (weather, pins, fates) in ticks {
    for at, pin in pins { states[at].pin = pin }
    before = Duties.files.values()
    report = tick(edit states, weather, fates)
    for at, each in fans {
      held = Duties.files[each.file]
      change = held - before[at]
      expect held >= 20 and change >= -10
      expect change <= 10 or (weather is :garbled and held == 100) or may_have_jumped[at]
      if report.fans[at].written is some(duty) { expect duty == held }

      is_named = report.problems.any(one => one is :not_restored(file, _) and file == each.file)
      if report.outcome is not :applied and not is_named {
        expect change == 0 or (in_doubt[at] and change > 0)
      }

      in_doubt[at] = report.fans[at].written is none and (in_doubt[at] or is_named)
      may_have_jumped[at] = in_doubt[at] and (may_have_jumped[at] or weather is :garbled)
    }
  }
}

// The duty that the writes so far are known to have left in the file.
fn duty_left_in(file: Str) -> Duty? {
  var left: Duty? = none
  for call in Duties.write.calls {
    if call.args.file != file or call.result is :refused(_) { continue }
    if call.result is :done | :unsynced(_) {
      left = call.args.duty
    } else if left != call.args.duty {
      left = none
    }
  }

  left
}

test "whatever the files began with, a written duty is just one that was put there" (
  began_with: [Duty; 2],
  ticks: Ticks,
) {
  for at, each in fans { Duties.files[each.file] = began_with[at] }
  var states = new_states()
  for (weather, pins, fates) in ticks {
    for at, pin in pins { states[at].pin = pin }
    for reported in tick(edit states, weather, fates).fans {
      expect reported.written == duty_left_in(reported.file)
      if reported.written is some(duty) { expect duty == Duties.files[reported.file] }
    }
  }
}
