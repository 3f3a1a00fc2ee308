// When a wheel is in doubt, and what ends that.

import splitflap { Field }
import ./ground { Ground, digits }

// Asks for "5", has the sensor say home on tick 4 alone, and lets the wheel land.
fn after_a_false_home() -> (Ground, Field) {
  var ground = Ground.new(8)
  score = ground.add_zeros(1)
  ground.board.show(score, "5")
  for tick in 1..=9 {
    ground.rig.set_sensor(0, if tick == 4 { :stuck_on } else { :working })
    expect ground.tick().has(0) == (tick <= 8)
    expect ground.board.has_landed(score) == (tick == 9)
    expect ground.board.wheels_in_doubt().has(0) == (tick >= 4)
  }

  expect ground.rig.text() == "8" and ground.board.is_idle()
  ground.pulses.clear()
  (ground, score)
}

test "a false home puts a wheel in doubt, and rehoming ends that at once" {
  var (ground, _) = after_a_false_home()
  ground.board.rehome(0)
  expect ground.board.wheels_in_doubt() == []
  ground.run()
  expect ground.rig.text() == "5" and ground.board.wheels_in_doubt() == []
}

test "a wheel stays in doubt until its home comes on time" {
  var (ground, score) = after_a_false_home()
  expect ground.change(score, "9") == ["#".repeat(11)]
  expect ground.rig.text() == "9" and ground.board.wheels_in_doubt() == [0]
  expect ground.change(score, "0") == ["#"]
  expect ground.board.wheels_in_doubt() == []
}

test "doubt doesn't stop a sighting, and an offset doesn't end it" {
  var ground = Ground.new(8)
  score = ground.add_field([digits], showing: 3, offset: 3)
  ground.rig.miss(0, 1)
  ground.change(score, "5")
  expect ground.board.learn_offset(0, '8') == :certain and ground.board.offset(0) == 3
  expect ground.board.wheels_in_doubt() == [0]
  ground.board.set_offset(0, 4)
  expect ground.board.wheels_in_doubt() == [0]
}

test "a late home never puts a wheel in doubt" {
  var ground = Ground.new(8)
  score = ground.add_zeros(1)
  ground.change(score, "2")
  ground.rig.miss(0, 1)
  ground.board.show(score, "1")
  for tick in 1..=11 {
    expect ground.tick().has(0) == (tick <= 10)
    expect ground.board.wheels_in_doubt() == []
  }

  expect ground.rig.text() == "1" and ground.board.is_idle()
}

test "wheels that fail to leave home are listed in order, unless they're jammed" {
  var ground = Ground.new(8)
  fields = List.filled_by(4, _ => ground.add_field([digits]))
  ground.run()
  for wheel in [3, 0] {
    ground.rig.miss(wheel, 1)
    expect ground.change(fields[wheel], "3")[wheel] == "####"
  }

  ground.rig.jam(1)
  ground.change(fields[1], "3")
  expect ground.rig.text() == "3003"
  expect ground.board.wheels_in_doubt() == [0, 3] and ground.board.jammed_wheels() == [1]
}

test "a wheel that's knocked onto home at rest isn't noticed, and ends right with no doubt" {
  var ground = Ground.new(8)
  score = ground.add_zeros(1)
  ground.change(score, "9")
  ground.rig.nudge(0)
  expect ground.tick() == [] and ground.board.status(0) == :landed
  expect ground.change(score, "2") == ["." + "#".repeat(12)]
  expect ground.rig.text() == "2" and ground.board.wheels_in_doubt() == []
}

test "a wheel that has gained a flap comes home early, and so ends right but in doubt" {
  var ground = Ground.new(8)
  score = ground.add_zeros(1)
  ground.change(score, "2")
  ground.rig.nudge(0)
  expect ground.change(score, "1") == ["#".repeat(8)]
  expect ground.rig.text() == "1" and ground.board.wheels_in_doubt() == [0]
}

test "a false home raises no doubt if it comes while the wheel is looking for home" {
  var ground = Ground.new(8)
  score = ground.add_zeros(1)
  ground.change(score, "2")
  ground.board.rehome(0)
  for tick in 1..=5 {
    ground.rig.set_sensor(0, if tick == 3 { :stuck_on } else { :working })
    expect ground.tick().has(0) == (tick <= 4)
    expect ground.board.has_landed(score) == (tick == 5)
    expect ground.board.wheels_in_doubt() == []
  }

  expect ground.rig.text() == "6"
}

test "rehoming wheels in doubt after every tick hides one that's stuck at home" {
  var ground = Ground.new(8)
  score = ground.add_zeros(1)
  ground.rig.jam(0)
  ground.show(score, "3")
  for _ in 0..100 {
    ground.tick()
    expect ground.board.jammed_wheels() == []
    for wheel in ground.board.wheels_in_doubt() { ground.board.rehome(wheel) }
  }

  expect ground.run() == ["#".repeat(100 + 9)] and ground.board.jammed_wheels() == [0]
}
