// What the controller keeps for each fan between ticks.
import ./curves { Celsius, Duty }
import ./layouts { Delay, Fan }
import ./levels { Level }

pub data FanState { pin: Duty?, level: Level, history: History }

pub fn FanState.new(fan: Fan) -> FanState {
  FanState { pin: none, level: :assumed(fan.initial_duty), history: History(fan) }
}

// What a fan carries over from the ticks that applied.
pub data History {
  held: List<Celsius?>,  // for each zone, and none until all of its sensors are good
  // The ticks in a row with no pin and a target below the duty. It stops at the fan's delay, since
  // a higher count would change nothing.
  ticks_below: Delay = 0,
}

pub fn History.new(fan: Fan) -> History {
  History { held: List.filled(1 + fan.extra_zones.size, none) }
}

pub spec fn History.fits(self, fan: Fan) -> Bool { @held.size == 1 + fan.extra_zones.size }

// There's a state for each fan, and no level is below its fan's floor. Only a jump to full speed
// leaves more than a step in doubt.
pub spec fn states_fit(fans: [Fan], states: [FanState]) -> Bool {
  states.size == fans.size and every at, fan in fans {
    level = states[at].level
    states[at].history.fits(fan)
      and fan.floor <= level.low()
      and if is_jump_in_doubt(fan, level) { level.high() == 100 }
  }
}

// The duties that the fan's file may hold are more than a step apart.
pub spec fn is_jump_in_doubt(fan: Fan, level: Level) -> Bool {
  level.high() - level.low() > fan.step
}
