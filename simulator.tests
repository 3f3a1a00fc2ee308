import sim
import tasks

// Both wheels show "a", and are home at "c".
fn two_wheels(motor_limit: Size) -> Rig {
  var rig = Rig.new(motor_limit)
  for _ in 0..2 { rig.add_wheel(Alphabet.new("abc"), offset: 2) }
  rig
}

// Pulses the first wheel four times, and returns what it showed, with a star for home.
fn Rig.four_pulses(edit self) -> Text {
  var seen = ""
  for _ in 0..4 {
    with Hardware = edit self { Hardware.pulse(0) }
    @settle()
    seen.add(@text()[..1])
    with Hardware = edit self {
      if Hardware.is_home(0) { seen.add("*") }
    }
  }

  seen
}

test "a wheel turns forward, and senses one flap" {
  var rig = two_wheels(1)
  expect rig.four_pulses() == "bc*ab"
  expect rig.text() == "ba"
}

test "a wheel can miss flaps, jam and be nudged" {
  var rig = two_wheels(1)
  rig.miss(0, 3)
  expect rig.four_pulses() == "aaab"
  rig.jam(0)
  expect rig.four_pulses() == "bbbb"
  rig.unjam(0)
  rig.nudge(0)
  expect rig.four_pulses() == "abc*a"
}

test "a sensor can stick" {
  var rig = two_wheels(1)
  rig.set_sensor(0, :stuck_off)
  expect rig.four_pulses() == "bcab"
  rig.set_sensor(0, :stuck_on)
  expect rig.four_pulses() == "c*a*b*c*"
}

fn pulse_together(motor_limit: Size, wheels: [Size]) {
  tasks.isolated(() => {
    with Hardware = two_wheels(motor_limit) {
      for wheel in wheels { Hardware.pulse(wheel) }
    }
  })
}

test "a rig stops a driver that breaks its rules" {
  sim.allow_panics(2)
  pulse_together(2, [0, 1])
  expect pulse_together(1, [0, 1]) fails tasks.StopReport { .. }
  expect pulse_together(2, [0, 0]) fails tasks.StopReport { .. }
}

test "a rig stops a driver that reads a moving wheel" {
  sim.allow_panics(1)
  expect tasks.isolated(() => {
    with Hardware = two_wheels(1) {
      Hardware.pulse(0)
      _ = Hardware.is_home(0)
    }
  }) fails tasks.StopReport { .. }
}
