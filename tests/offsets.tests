import splitflap { BadOffset }
import ./ground { Ground, digits }

fn Ground.seen(self) -> Char { @rig.text().char_list()[0] }

test "one sighting is enough, if the alphabet has no duplicates or just repeats" {
  var ground = Ground.new(1)
  field = ground.add_field([digits.repeat(each(1, 4))], showing: 3, offset: each(0..10))
  ground.change(field, "6")
  expect ground.board.learn_offset(0, ground.seen()) == :certain
  ground.run()
  expect ground.rig.text() == "6"
  ground.change(field, "2")
  expect ground.rig.text() == "2"
}

test "a duplicate is ambiguous, until a unique character is seen" {
  var ground = Ground.new(1)
  field = ground.add_field([" AB CDE"], offset: 3)
  ground.run()
  expect ground.board.learn_offset(0, ' ') == :ambiguous
  expect ground.run() == [""]

  ground.change(field, "A")
  expect ground.seen() == 'C' and ground.board.learn_offset(0, 'C') == :certain
  ground.run()
  expect ground.rig.text() == "A" and ground.board.offset(0) == 3
}

test "sightings close in on the offset, even if every character has a duplicate" {
  var ground = Ground.new(1)
  offset = each(0..7)
  field = ground.add_field(["abcabcb"], offset: offset)
  for character in "abcb".repeat(7).chars {
    ground.change(field, "{character}")
    expect ground.board.learn_offset(0, ground.seen()) == :ambiguous
  }

  expect ground.board.offset(0) == offset
}

test "a sighting that can't be used changes nothing" {
  var ground = Ground.new(1)
  _ = ground.add_field([digits])
  expect ground.board.learn_offset(0, '4') fails :not_landed
  ground.run()
  expect ground.board.learn_offset(0, 'x') fails :no_flap('x')
  expect ground.board.offset(0) == 0 and ground.board.is_idle()
}

test "nothing is learned from a jammed wheel" {
  var ground = Ground.new(1)
  _ = ground.add_field([digits], showing: 4)
  ground.rig.jam(0)
  ground.run()
  expect ground.board.learn_offset(0, '4') fails :not_landed
  expect ground.board.offset(0) == 0 and ground.board.status(0) == :jammed
}

test "a saved offset is checked and restored" {
  var ground = Ground.new(1)
  field = ground.add_field([digits], offset: 9)
  expect ground.board.set_offset(0, each(-1, 10, 256)) fails BadOffset { flaps: 10, .. }
  ground.board.set_offset(0, 9)
  ground.change(field, "3")
  expect ground.rig.text() == "3"
}
