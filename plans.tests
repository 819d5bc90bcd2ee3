import ./samples { fan }

// The fan has a floor of 20 and a step of 10, and its curve gives one percent for each degree.
fn plan_for(level: Level, cpu: Reading, gpu: Reading) -> Plan {
  readings = Map<Text, Reading>.of_pairs([("cpu", cpu), ("gpu", gpu), ("unwatched", :garbled)])
  plan(fan("fan", ["cpu", "gpu"]), level, readings)
}

test "the hottest watched sensor sets the target" {
  expect plan_for(Level.exactly(50), :fresh(55), :fresh(30)) == Plan { target: 55, duty: 55 }
  expect plan_for(Level.exactly(50), :fresh(30), :fresh(45)) == Plan { target: 45, duty: 45 }
  expect plan_for(Level.exactly(50), :fresh(50), :fresh(50)) == Plan { target: 50, duty: 50 }
}

test "a distant target is approached one step at a time, even if it's full speed" {
  expect plan_for(Level.exactly(50), :fresh(120), :fresh(0)) == Plan { target: 100, duty: 60 }
  expect plan_for(Level.exactly(50), :fresh(25), :fresh(0)) == Plan { target: 25, duty: 40 }
}

test "a cold fan stops slowing at its floor" {
  expect plan_for(Level.exactly(24), :fresh(-5), :fresh(3)) == Plan { target: 20, duty: 20 }
}

test "one bad sensor means full speed at once" {
  bad: Reading = each(:stale(20, 1m), :garbled, :unreadable(:missing))
  expect plan_for(Level.exactly(20), :fresh(20), bad) == Plan { target: 100, duty: 100 }
  expect plan_for(Level.exactly(20), bad, :fresh(20)) == Plan { target: 100, duty: 100 }
}

test "a fan that may be at either of two duties stays within a step of both" {
  expect plan_for(Level { low: 50, high: 56 }, :fresh(90), :fresh(0)).duty == 60
  expect plan_for(Level { low: 50, high: 56 }, :fresh(20), :fresh(0)).duty == 46
}

test "a fan that may be at full speed steps down from there" {
  expect plan_for(Level { low: 30, high: 100 }, :fresh(30), :fresh(0)).duty == 90
}
