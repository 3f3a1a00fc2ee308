// Chooses which of a field's wheels move in a tick, so that they all land together.
//
// The wheels with the furthest to go move first, and each other wheel joins them when they have
// come level with it. No plan is kept between ticks, so a missed flap or a new request can't spoil
// one.

import ./wheel { Wheel, unknown_lag }

pub data Survey {
  // How many wheels have yet to land.
  unfinished: Size = 0,
  // The largest lag of any wheel, and how many wheels have it.
  longest_lag: Size = 0,
  laggards: Size = 0,
}

pub fn Survey.of(wheels: [Wheel]) -> Survey {
  claim (result.unfinished == 0) == wheels.all(wheel => wheel.lag() == 0)
  claim (result.unfinished == 0) == (result.longest_lag == 0)
  claim result.describes(wheels)

  var unfinished = 0, longest_lag = 0, laggards = 0
  for wheel in wheels {
    lag = wheel.lag()
    unfinished += Int(lag > 0)
    if lag > longest_lag { (longest_lag, laggards) = (lag, 0) }
    laggards += Int(lag == longest_lag)
  }

  Survey { unfinished, longest_lag, laggards }
}

pub fn Survey.motors_to_land(self, motor_limit: Size) -> Size { min(@unfinished, motor_limit) }

// Whether these motors would drop just some of the last flaps, so that the landing takes more
// ticks.
pub fn Survey.lands_in_part(self, motors: Size) -> Bool {
  @longest_lag == 1 and 0 < motors < @unfinished
}

// Counts the wheels that may have started within some ticks, if the laggards start now.
pub fn Survey.motors_within(self, wheels: [Wheel], ticks: Size) -> Int {
  // A wheel that's looking for home may find it at any tick, and then all the others may be due.
  if @longest_lag == unknown_lag { return @unfinished }

  @laggards + wheels.count(wheel => max(@longest_lag - ticks, 0) < wheel.lag() < @longest_lag)
}

// The motors that a field has left to hand out in this tick.
pub type Ration { longest_lag: Size, for_laggards: Size, for_runners_up: Size }

pub fn Survey.ration(self, motors: Size) -> Ration {
  for_laggards = min(@laggards, motors)

  // With too few motors the wheels take turns, and those that are one flap ahead use what the
  // laggards leave. They mustn't use it for their last flap, which would land them early. An
  // unknown lag isn't a distance, so no wheel is one flap ahead of it.
  takes_turns = @unfinished > motors and 2 < @longest_lag < unknown_lag
  for_runners_up = if takes_turns { motors - for_laggards } else { 0 }
  Ration { longest_lag: @longest_lag, for_laggards, for_runners_up }
}

// Says whether a wheel with this lag gets a motor.
pub fn Ration.grant(edit self, lag: Size) -> Bool {
  if lag == @longest_lag and @for_laggards > 0 {
    @for_laggards -= 1
    true
  } else if lag == @longest_lag - 1 and @for_runners_up > 0 {
    @for_runners_up -= 1
    true
  } else {
    false
  }
}

pub fn Ration.motors_left(self) -> Int { @for_laggards + @for_runners_up }

pub spec fn Ration.is_left_of(self, whole: Ration) -> Bool {
  @longest_lag == whole.longest_lag
    and @for_laggards <= whole.for_laggards
    and @for_runners_up <= whole.for_runners_up
}

pub spec fn Survey.describes(self, wheels: [Wheel]) -> Bool {
  @unfinished == wheels.count(wheel => wheel.lag() > 0)
    and @laggards == wheels.count(wheel => wheel.lag() == @longest_lag)
    and (@longest_lag == 0 or @laggards > 0)
    and every wheel in wheels { wheel.lag() <= @longest_lag }
}

// No wheel drops its last flap while another has further to go, or is looking for home. When one
// does, so do all the others that the motors allow. A wheel that needs reading is one in motion.
pub spec fn land_together(wheels: [Wheel], motor_limit: Int) -> Bool {
  opaque
  if any wheel in wheels { wheel.needs_reading() and wheel.is_one_flap_away() } {
    (every wheel in wheels { wheel.is_one_flap_away() or wheel.is_finished() })
      and wheels.count(wheel => wheel.needs_reading())
        == min(wheels.count(wheel => wheel.is_one_flap_away()), motor_limit)
  }
}

// While a wheel is looking for home, no wheel that has found it is in motion.
pub spec fn wait_for_home(wheels: [Wheel]) -> Bool {
  opaque
  if any wheel in wheels { wheel.mode is :unread | :seeking } {
    every wheel in wheels { not (wheel.mode is :counting and wheel.needs_reading()) }
  }
}
