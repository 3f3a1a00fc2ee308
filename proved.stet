// This file is only here for its proofs, and the package's users can't import it.

import ./splitflap { Board, Hardware }

// A provider that doesn't use the heap, and may give any answers.
pub data Pins { is_busy: Bool, at_home: List<Size> }

Pins is Hardware {
  fn pulse(edit self, _wheel: Size) { @is_busy = true }
  fn is_moving(self) -> Bool { @is_busy }
  fn is_home(self, wheel: Size) -> Bool { @at_home.has(wheel) }
}

// On `tick` itself, this claim would forbid its callers' providers to allocate too.
pub fn tick_without_allocating(edit board: Board, edit pins: Pins) {
  claim never allocates

  with Hardware = edit pins { board.tick() }
}
