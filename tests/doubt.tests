// When a wheel is in doubt, and what ends that.

import splitflap { Field }
import ./ground { Ground, digits }

// Asks for "5", has the sensor say home on tick 4 alone, and lets the wheel land.
fn after_a_false_home() -> (Ground, Field) {
  var ground = Ground.new(8)
  score = ground.add_zeros(1)
  ground.board.show(score, "5")
  for tick in 1..=9 {
    ground.rig.set_sensor(0, if tick == 4 { :stuck_on } else { :working })
    expect ground.rig.step(edit ground.board).has(0) == (tick <= 8)
    expect ground.board.has_landed(score) == (tick == 9)
    expect ground.board.wheels_in_doubt().has(0) == (tick >= 4)
  }

  expect ground.rig.text() == "8" and ground.board.is_idle()
  (ground, score)
}

test "a false home puts a wheel in doubt, and rehoming ends that at once" {
  var (ground, _) = after_a_false_home()
  ground.board.rehome(0)
  expect ground.board.wheels_in_doubt() == []
  ground.run()
  expect ground.rig.text() == "5" and ground.board.wheels_in_doubt() == []
}

test "a wheel stays in doubt until its home comes on time" {
  var (ground, score) = after_a_false_home()
  expect ground.change(score, "9") == ["#".repeat(11)]
  expect ground.rig.text() == "9" and ground.board.wheels_in_doubt() == [0]
  expect ground.change(score, "0") == ["#"]
  expect ground.board.wheels_in_doubt() == []
}

test "doubt doesn't stop a sighting, and an offset doesn't end it" {
  var ground = Ground.new(8)
  score = ground.add_field([digits], showing: 3, offset: 3)
  ground.rig.miss(0, 1)
  ground.change(score, "5")
  expect ground.board.learn_offset(0, '8') == :certain and ground.board.offset(0) == 3
  expect ground.board.wheels_in_doubt() == [0]
  ground.board.set_offset(0, 4)
  expect ground.board.wheels_in_doubt() == [0]
}

test "a late home never puts a wheel in doubt" {
  var ground = Ground.new(8)
  score = ground.add_zeros(1)
  ground.change(score, "2")
  ground.rig.miss(0, 1)
  ground.board.show(score, "1")
  for tick in 1..=11 {
    expect ground.rig.step(edit ground.board).has(0) == (tick <= 10)
    expect ground.board.wheels_in_doubt() == []
  }

  expect ground.rig.text() == "1" and ground.board.is_idle()
}

test "wheels that fail to leave home are listed in order, unless they're jammed" {
  var ground = Ground.new(8)
  fields = List.filled_by(4, _ => ground.add_field([digits]))
  ground.run()
  for wheel in [3, 0] {
    ground.rig.miss(wheel, 1)
    expect ground.change(fields[wheel], "3")[wheel] == "####"
  }

  ground.rig.jam(1)
  ground.change(fields[1], "3")
  expect ground.rig.text() == "3003"
  expect ground.board.wheels_in_doubt() == [0, 3] and ground.board.jammed_wheels() == [1]
}
