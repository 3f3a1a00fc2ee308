// Shares the motors among the fields in one tick. They take their turns in the order of the line.
//
// Equals wait behind the first in line: a field that has had its turn holds all the motors that its
// landing will need, against every later field of its priority. It does so even if it's waiting for
// them, or small changes could keep a large one out. Other priorities may use any that aren't
// running.
//
// A hold belongs to a priority, and not to a place in line. So a field that has gone to the front
// to finish its landing holds motors against its equals too, whoever stands between them.

import ./pacing { Survey }
import ./queue { Priority, max_priority }
import ./wheel { Wheel, unknown_lag }

// What the fields of one priority are holding, once they've had their turns.
type Hold {
  has_fields: Bool = false,
  // The spare motors that they'll need before they land, and how many ticks away that is.
  motors: Size = 0,
  ticks: Size = 0,
}

pub type Supply {
  pub readonly motor_limit: Size,
  // The motors that aren't running.
  pub readonly spare: Size,
  holds: [Hold; max_priority + 1] = [Hold {}; max_priority + 1],
}

pub fn Supply.new(motor_limit: Size) -> Supply { Supply { motor_limit, spare: motor_limit } }

// Whether there are spare motors, but only for other priorities.
pub fn Supply.is_closed_to(self, priority: Priority) -> Bool {
  0 < @spare <= @holds[priority].motors
}

// Returns how many motors a field may start in its turn.
pub fn Supply.motors_for(self, priority: Priority, survey: Survey, wheels: [Wheel]) -> Size {
  spec unheld = max(@spare - @holds[priority].motors, 0)
  claim result <= unheld

  // Last flaps start only with a motor for each of them, or with all of the board's.
  spec needed = min(survey.unfinished, @motor_limit)
  claim if needed <= unheld { result == needed }
  claim if survey.describes(wheels) and survey.longest_lag > 0 {
    result <= needed and (survey.longest_lag > 1 or result == 0 or result == needed)
  }

  hold = @holds[priority]
  free = max(@spare - hold.motors, 0)
  motors = survey.motors_to_land(@motor_limit)
  if motors <= free {
    motors
  } else if hold.has_fields {
    // It can still set off, if its later wheels aren't due until its equals ahead have landed.
    if survey.motors_within(wheels, hold.ticks) <= free { survey.laggards } else { 0 }
  } else {
    // It makes do with what other priorities leave, but not to land or to look for home.
    if 1 < survey.longest_lag < unknown_lag { free } else { 0 }
  }
}

// Ends a field's turn, in which it has started `pulses` motors.
pub fn Supply.note_turn(edit self, priority: Priority, survey: Survey, pulses: Size) {
  proved require pulses <= @spare and pulses <= survey.motors_to_land(@motor_limit)

  @spare -= pulses
  edit hold = @holds[priority]
  hold.has_fields = true
  hold.motors = min(hold.motors + survey.motors_to_land(@motor_limit) - pulses, @spare)
  hold.ticks = max(hold.ticks, survey.longest_lag)
}

// No field has had its turn yet.
pub spec fn Supply.is_whole(self) -> Bool { self == Supply.new(@motor_limit) }
