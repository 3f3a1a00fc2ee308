// This file is only here for its proofs, and the package's users can't import it.

import ./driver/wheel { Wheel }
import ./splitflap { Alphabet, Board, Hardware }

// Drives one healthy wheel, which starts `start` flaps past home, for as long as it asks for
// pulses. Returns the character that it then really shows.
pub fn drive_healthy_wheel(
  alphabet: Alphabet,
  offset: u8,
  start: u8,
  target: u8,
  patience: u8,
) -> Char {
  require offset < alphabet.flaps.size, start < alphabet.flaps.size, target < alphabet.flaps.size
  claim result == alphabet.flaps[target]
  claim terminates
  claim never panics

  lap = alphabet.flaps.size
  var wheel = Wheel.new(0), past_home: Size = start
  wheel.set_offset(alphabet, offset)
  wheel.aim(alphabet, target)
  wheel.note_reading(alphabet, past_home == 0, patience)
  while wheel.lag() > 0 {
    invariant wheel.fits(alphabet) and wheel.offset == offset and wheel.target == target
    invariant past_home < lap
    invariant if wheel.mode is :counting {
      wheel.count == past_home
    } else {
      wheel.mode is :seeking and 1 <= wheel.count <= past_home
    }

    decreases if wheel.mode is :counting { Int(wheel.to_go) } else { 2 * lap - past_home }

    wheel.note_pulse()
    past_home = if past_home + 1 < lap { past_home + 1 } else { 0 }
    wheel.note_reading(alphabet, past_home == 0, patience)
  }

  alphabet.flaps[(offset + past_home) % lap]
}

// A provider that doesn't use the heap, and may give any answers.
pub data Pins { is_busy: Bool, at_home: List<Size> }

Pins is Hardware {
  fn pulse(edit self, _wheel: Size) { @is_busy = true }
  fn is_moving(self) -> Bool { @is_busy }
  fn is_home(self, wheel: Size) -> Bool { @at_home.has(wheel) }
}

// On `tick` itself, this claim would forbid its callers' providers to allocate too.
pub fn tick_without_allocating(edit board: Board, edit pins: Pins) {
  claim never allocates

  with Hardware = edit pins { board.tick() }
}
