// README.md's check of a board.

import splitflap { Alphabet, Board, Field }
import ./ground { Ground, digits }

// Keep this the same as in README.md.
fn start_check(edit board: Board, field: Field, _alphabets: [Alphabet]) {
  for wheel in board.wheels_of(field) { board.rehome(wheel) }
}

test "the check finds stuck wheels and stuck sensors on a board that's mostly zeros" {
  var ground = Ground.new(8)
  score = ground.add_field([digits; 5])
  ground.change(score, "07000")
  for wheel in 0..2 { ground.rig.jam(wheel) }
  ground.rig.set_sensor(2, :stuck_on)
  ground.rig.set_sensor(3, :stuck_off)

  start_check(edit ground.board, score, List.filled(5, Alphabet.new(digits)))
  ground.run()
  expect ground.board.jammed_wheels() == [0, 1, 2, 3]
}
