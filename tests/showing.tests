// Adding fields, asking for text and refusing it.

import bytes
import splitflap { Alphabet, BadOffset, BadText, Board, TooManyAlphabets }
import ./ground { Ground, digits }

test "wheels with different alphabets show a text, wherever they start" {
  var ground = Ground.new(each(1..=4))
  field = ground.add_field([" AÉZ", digits, " ¼½¾"], showing: each(0..4))
  ground.run()
  expect ground.rig.text() == " 0 "
  ground.change(field, "É7½")
  expect ground.rig.text() == "É7½"
}

test "a wheel that's already correct stays still" {
  var ground = Ground.new(2)
  score = ground.add_field([digits, digits])
  expect ground.change(score, "03") == ["...", "###"]
  expect ground.change(score, "23") == ["##", ".."]
  expect ground.change(score, "23") == ["", ""]

  ground.board.show(score, "99")
  expect ground.change(score, "23") == ["", ""]
}

test "a wheel stops at the nearest duplicate" {
  var ground = Ground.new(1)
  field = ground.add_field([" ab cdb"])
  expect ground.change(field, "c") == ["####"]
  expect ground.change(field, "b") == ["##"]
  expect ground.change(field, "a") == ["##"]
  expect ground.change(field, " ") == ["##"]
}

test "bad text is refused whole, and an earlier request stands" {
  var ground = Ground.new(2)
  field = ground.add_field([digits, " X"])
  expect ground.board.show(field, "55") fails :no_flap(1, '5')
  expect ground.board.show(field, "XX") fails :no_flap(0, 'X')
  expect ground.board.show(field, "é") fails :wrong_width(2, 1)
  expect ground.board.show(field, "5X ") fails :wrong_width(2, 3)
  expect ground.run() == ["", ""]

  ground.board.show(field, "4X")
  ground.step()
  expect ground.board.show(field, "7?") fails :no_flap(1, '?')
  ground.run()
  expect ground.rig.text() == "4X"
}

test "a refusal says what was wrong" {
  expect "{BadText.wrong_width(2, 3)}" == "the text's width is 3, not 2"
  expect "{BadOffset { offset: 12, flaps: 10 }}" == "a wheel of 10 flaps can't have an offset of 12"
}

test "the latest request wins, even if it comes in the middle of a flap" {
  var ground = Ground.new(1)
  field = ground.add_field([digits])
  ground.board.show(field, "9")
  ground.step(each(0..10))
  ground.start_flaps()
  latest = "{each(0..10)}"
  ground.board.show(field, latest)
  ground.rig.run(edit ground.board)
  expect ground.rig.text() == latest
}

test "ticking too often starts no more motors" {
  var ground = Ground.new(2)
  field = ground.add_field([digits, digits, digits])
  ground.board.show(field, "999")
  for _ in 0..5 { ground.start_flaps() }
  expect ground.rig.moving == [0, 1]
}

test "a field may have no wheels" {
  var ground = Ground.new(1)
  field = ground.add_field([])
  expect ground.change(field, "") == []
}

test "a board has 256 different alphabets, on any number of wheels" {
  var board = Board.new(1)
  layout = List.filled_by(257, number => Alphabet.new(" {number}"))
  expect board.add_field(layout) fails TooManyAlphabets {}
  expect board.is_idle()

  _ = board.add_field(layout[1..])
  _ = board.add_field(layout[1..])
  expect board.add_field(layout[..1]) fails TooManyAlphabets {}
}

fn memory_for(wheels: Size) -> Int {
  var board = Board.new(1)
  _ = board.add_field(List.filled(wheels, Alphabet.new(digits)))
  bytes.memory_size(board) else panic("a Board is plain data")
}

// The allocator rounds up, so these counts are chosen to fill its blocks exactly.
test "a wheel takes eight bytes" { expect memory_for(2048) - memory_for(1024) == 8 * 1024 }
