// README.md's check of a board.

import splitflap { Alphabet, Board, Field }
import ./ground { Ground, digits }

// Keep this the same as in README.md.
fn start_check(edit board: Board, field: Field, alphabets: [Alphabet]) {
  var text = ""
  for position, wheel in board.wheels_of(field) {
    flaps = alphabets[position].flaps
    at_home = flaps[board.offset(wheel)]
    text.push_char(flaps.first_where(character => character != at_home) else at_home)
    board.rehome(wheel)
  }

  board.show(field, text)
}

test "the check finds stuck wheels and stuck sensors on a board that's mostly zeros" {
  var ground = Ground.new(8)
  score = ground.add_field([digits; 5])
  ground.change(score, "07000")
  for wheel in 0..2 { ground.rig.jam(wheel) }
  ground.rig.set_sensor(2, :stuck_on)
  ground.rig.set_sensor(3, :stuck_off)

  start_check(edit ground.board, score, List.filled(5, Alphabet.new(digits)))
  ground.run()
  expect ground.board.jammed_wheels() == [0, 1, 2, 3]
}

type Fault = stuck_fast | stuck_on | stuck_off

test "the check finds just the faulty wheel, whatever its flap, request and offset" {
  flaps = "abac"
  var ground = Ground.new(1, patience: each(0, 8))
  score = ground.add_field([flaps; 2], offset: each(0..4))
  (offset, request, slips) = (each(0..4), each("aa", "bb", "cc"), each(0..4))
  for wheel in 0..2 { ground.board.set_offset(wheel, offset) }
  ground.change(score, request)
  for _ in 0..slips {
    for wheel in 0..2 { ground.rig.nudge(wheel) }
  }

  match each(Fault.all) {
    :stuck_fast => ground.rig.jam(0)
    :stuck_on => ground.rig.set_sensor(0, :stuck_on)
    :stuck_off => ground.rig.set_sensor(0, :stuck_off)
  }

  start_check(edit ground.board, score, List.filled(2, Alphabet.new(flaps)))
  ground.run()
  expect ground.board.jammed_wheels() == [0]
}

test "the check passes a wheel that's stuck at home, if all of its flaps are alike" {
  var ground = Ground.new(1)
  dash = ground.add_field(["--"])
  ground.rig.jam(0)
  start_check(edit ground.board, dash, [Alphabet.new("--")])
  expect ground.run() == [""] and ground.board.jammed_wheels() == []
}
