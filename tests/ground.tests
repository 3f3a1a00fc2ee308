// A board and its simulated wheels, for the other tests to drive. The rig itself fails any test
// that goes over the power limit.

import splitflap { Alphabet, Board, Field, Hardware, MotorLimit }
import ../simulator { Rig }

pub const digits = "0123456789"

pub data Ground {
  board: Board,
  rig: Rig,
  // The fields in the order that they were added, the wheels of each, and each wheel's flaps.
  fields: List<Field> = [],
  wheels: List<List<Size>> = [],
  flaps: List<Text> = [],
  // The wheels that each tick has pulsed, since the board was last run until it was idle.
  pulses: List<List<Size>> = [],
}

// If no patience is given, the board gets its own default, so that tests can check it.
pub fn Ground.new(motors: MotorLimit, patience: u8? = none) -> Ground {
  board = if patience is some(given) { Board.new(motors, given) } else { Board.new(motors) }
  Ground { board, rig: Rig.new(motors) }
}

// A simulated wheel. The board is told its flaps, but not where it starts or where its home is.
pub data Fitting { flaps: Text, showing: Size, offset: Size }

pub fn Ground.fit_field(edit self, fittings: [Fitting]) -> ignorable Field {
  @wheels.push(List<Size>.filled_by(fittings.size, position => @flaps.size + position))
  for fitting in fittings {
    @rig.add_wheel(Alphabet.new(fitting.flaps), fitting.showing, fitting.offset)
    @flaps.push(fitting.flaps)
  }

  field = @board.add_field(fittings.map(fitting => Alphabet.new(fitting.flaps)))
  @fields.push(field)
  field
}

pub fn Ground.add_field(edit self, layout: [Str], showing: Size = 0, offset: Size = 0) -> Field {
  @fit_field(layout.map(flaps => Fitting { flaps, showing, offset }))
}

// Adds a field of digits, and leaves the board idle with that field on zeros.
pub fn Ground.add_zeros(edit self, wheels: Size, priority: Int = 0) -> Field {
  field = @add_field(List<Str>.filled(wheels, digits))
  @board.set_priority(field, priority)
  @run()
  field
}

// Runs one tick, lets the motors stop, and returns the wheels that were pulsed.
pub fn Ground.tick(edit self) -> ignorable List<Size> {
  pulsed = @rig.step(edit @board)
  @pulses.push(pulsed)
  pulsed
}

// Runs one tick, and leaves the motors running, so that the next call comes in mid-flap.
pub fn Ground.start_flaps(edit self) {
  with Hardware = edit @rig { @board.tick() }
}

pub fn Ground.step(edit self, ticks: Size = 1) {
  for _ in 0..ticks { @tick() }
}

// Asks for a text, and then runs some ticks.
pub fn Ground.show(edit self, field: Field, text: Str, ticks: Size = 0) {
  @board.show(field, text)
  @step(ticks)
}

// Runs until the board is idle, and hands over `pulses`. They leave out the last tick, which only
// checks the last flaps.
pub fn Ground.run_for_pulses(edit self) -> List<List<Size>> {
  for _ in 0..10_000 {
    pulsed = @rig.step(edit @board)
    expect pulsed.is_empty() == @board.is_idle()
    if @board.is_idle() { return replace(edit @pulses, []) }
    @pulses.push(pulsed)
  }

  panic("the board never came to rest")
}

// Runs until the board is idle, and draws `pulses` as a row for each wheel, with a # for each tick
// that it moved.
pub fn Ground.run(edit self) -> ignorable List<Text> {
  ticks = @run_for_pulses()
  List.filled_by(@flaps.size, wheel => {
    ticks.map(pulsed => if pulsed.has(wheel) { "#" } else { "." }).join("")
  })
}

pub fn Ground.change(edit self, field: Field, text: Str) -> ignorable List<Text> {
  @show(field, text)
  @run()
}
