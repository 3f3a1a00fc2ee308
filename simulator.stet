// Simulated wheels, which can be told to miss flaps, jam or lose their sensors.
//
// A Rig panics if its driver overloads the power supply, or touches a wheel that's still moving.

pub module

import ./splitflap { Alphabet, Board, Hardware }

pub type Sensor = working | stuck_on | stuck_off

type Drum {
  flaps: List<Char>,
  home: Size,
  showing: Size,
  misses_left: Size = 0,
  is_jammed: Bool = false,
  sensor: Sensor = :working,
  is_moving: Bool = false,
} where showing < flaps.size

pub type Rig {
  motor_limit: Size,
  drums: List<Drum> = [],
  // The wheels whose motors are running.
  pub readonly moving: List<Size> = [],
}

pub fn Rig.new(motor_limit: Size) -> Rig { Rig { motor_limit } }

// Adds a wheel that starts on flap `showing`, and whose sensor says home at flap `offset`.
pub fn Rig.add_wheel(edit self, alphabet: Alphabet, showing: Size = 0, offset: Size = 0) {
  require showing < alphabet.flaps.size, offset < alphabet.flaps.size

  @drums.push(Drum { flaps: alphabet.flaps, home: offset, showing })
}

// Returns what the fans see.
pub fn Rig.text(self) -> Text {
  var text = ""
  for drum in @drums { text.push_char(drum.flaps[drum.showing]) }
  text
}

// Returns the number of the flap that a wheel really shows.
pub fn Rig.flap(self, wheel: Size) -> Size { @drums[wheel].showing }

// Lets the time of one flap pass, so that every motor stops.
pub fn Rig.settle(edit self) {
  for wheel in @moving {
    edit drum = @drums[wheel]
    drum.is_moving = false
    if drum.misses_left > 0 {
      drum.misses_left -= 1
    } else if not drum.is_jammed {
      drum.drop_flap()
    }
  }

  @moving.clear()
}

// Runs a board for the time of one flap, and returns the wheels that it pulsed.
pub fn Rig.step(edit self, edit board: Board) -> ignorable List<Size> {
  with Hardware = edit self { board.tick() }
  pulsed = @moving
  @settle()
  pulsed
}

// Runs a board until every wheel has landed or jammed.
pub fn Rig.run(edit self, edit board: Board) {
  while not board.is_idle() { @step(edit board) }
}

// Makes a wheel's next pulses drop no flap.
pub fn Rig.miss(edit self, wheel: Size, pulses: Size) { @drums[wheel].misses_left = pulses }

// Drops a flap with no pulse, as a gust or a hand might.
pub fn Rig.nudge(edit self, wheel: Size) { @drums[wheel].drop_flap() }

pub fn Rig.jam(edit self, wheel: Size) { @drums[wheel].is_jammed = true }
pub fn Rig.unjam(edit self, wheel: Size) { @drums[wheel].is_jammed = false }
pub fn Rig.set_sensor(edit self, wheel: Size, sensor: Sensor) { @drums[wheel].sensor = sensor }

fn Drum.drop_flap(edit self) {
  @showing = if @showing + 1 < @flaps.size { @showing + 1 } else { 0 }
}

pub Rig is Hardware {
  fn pulse(edit self, wheel: Size) {
    if @moving.size >= @motor_limit { panic("too many motors are moving") }
    if @drums[wheel].is_moving { panic("a moving wheel was pulsed") }
    @drums[wheel].is_moving = true
    @moving.push(wheel)
  }

  fn is_moving(self) -> Bool { not @moving.is_empty() }

  fn is_home(self, wheel: Size) -> Bool {
    drum = @drums[wheel]
    if drum.is_moving { panic("a moving wheel's sensor was read") }
    match drum.sensor {
      :working => drum.showing == drum.home
      :stuck_on => true
      :stuck_off => false
    }
  }
}
