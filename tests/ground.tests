// A board and its simulated wheels, for the other tests to drive.

import splitflap { Alphabet, Board, Field, MotorLimit }
import ../simulator { Rig }

pub const digits = "0123456789"

pub data Ground { board: Board, rig: Rig }

pub fn Ground.new(motor_limit: MotorLimit) -> Ground {
  Ground { board: Board.new(motor_limit), rig: Rig.new(motor_limit) }
}

pub fn Ground.with_patience(patience: u8) -> Ground {
  Ground { board: Board.new(1, patience), rig: Rig.new(1) }
}

pub fn Ground.add_field(edit self, layout: [Str], showing: Size = 0, offset: Size = 0) -> Field {
  alphabets = layout.map(characters => Alphabet.new(characters))
  for alphabet in alphabets { @rig.add_wheel(alphabet, showing, offset) }
  @board.add_field(alphabets)
}

pub fn Ground.step(edit self, ticks: Size = 1) {
  for _ in 0..ticks { @rig.step(edit @board) }
}

// Runs until the board is idle. Returns a row for each wheel, with a # for each tick that it moved.
pub fn Ground.run(edit self) -> ignorable List<Text> {
  var rows = List<Text>.filled(@rig.text().char_count(), "")
  for _ in 0..10_000 {
    pulsed = @rig.step(edit @board)
    expect pulsed.is_empty() == @board.is_idle()
    if @board.is_idle() { return rows }
    for wheel in 0..rows.size {
      rows[wheel].add(if pulsed.has(wheel) { "#" } else { "." })
    }
  }

  panic("the board never came to rest")
}

pub fn Ground.change(edit self, field: Field, text: Str) -> ignorable List<Text> {
  @board.show(field, text)
  @run()
}
