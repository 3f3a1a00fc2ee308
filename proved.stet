// The claims that take several public calls, or a provider, to state. This file calls the board as
// a user would. It's only here for its proofs, and the package's users can't import it.

import ./splitflap { Board, Field, Hardware }

// Ticks any board, whatever has been asked of it so far, on any hardware.
pub fn keep_ticking(edit board: Board, ticks: Size) {
  // The board comes to rest, even if its sensors lie. Only motors that never stop can prevent it.
  spec needed = (old board).work_left()
  claim board.is_idle()
    or ticks - Hardware.is_moving.calls.count(call => call.result == true) < needed

  // Then each healthy wheel really shows its latest character, wherever it started.
  claim every wheel in 0..board.wheel_count() {
    every start: u8 {
      if board.is_idle() and board.real_character(wheel, 0, start) is some(shown) {
        shown == (old board).requested(wheel) and board.status(wheel) is :landed
      }
    }
  }

  for tick in 0..ticks {
    invariant board.is_idle()
      or board.work_left() + tick - Hardware.is_moving.calls.count(call => call.result == true)
        <= needed

    board.tick()
  }
}

// Swaps two fields twice running, named in either order, and carries on if a swap is refused.
pub fn swap_twice(edit board: Board, first: Field, second: Field, is_reversed: Bool) {
  // Every field has the text that it had.
  claim every wheel in 0..(old board).wheel_count() {
    board.requested(wheel) == (old board).requested(wheel)
  }

  board.swap(first, second) catch _ {}
  if is_reversed {
    board.swap(second, first) catch _ {}
  } else {
    board.swap(first, second) catch _ {}
  }
}

// A provider that doesn't use the heap, and may give any answers.
pub data Pins { is_busy: Bool, at_home: List<Size> }

Pins is Hardware {
  fn pulse(edit self, _wheel: Size) { @is_busy = true }
  fn is_moving(self) -> Bool { @is_busy }
  fn is_home(self, wheel: Size) -> Bool { @at_home.has(wheel) }
}

// On `tick` itself, this claim would forbid its callers' providers to allocate too.
pub fn tick_without_allocating(edit board: Board, edit pins: Pins) {
  claim never allocates
  claim never panics

  with Hardware = edit pins { board.tick() }
}
