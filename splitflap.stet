// A driver for a board of split-flap wheels, each of which turns only forward and senses one home
// position.

pub module

import ./driver/alphabet

pub type Alphabet = alphabet.Alphabet
pub type BadFlapCount = alphabet.BadFlapCount

// The motors and sensors. Wheels are numbered from 0, in the order that they were added.
pub port Hardware {
  // Starts a motor, which stops by itself after trying to drop one flap.
  pulse(wheel: Size)

  // Whether any motor is still running. A timer that each pulse restarts will do.
  is_moving() -> Bool

  // Whether a wheel stands at its home position. It's only asked while that wheel is still.
  is_home(wheel: Size) -> Bool
}
