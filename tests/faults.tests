// Missed flaps, jams, stuck sensors and patience.

import splitflap { Status }
import ./ground { Ground, digits }

test "flaps that are missed before home are made up, and the score still lands together" {
  var ground = Ground.new(2)
  score = ground.add_field([digits; 2])
  ground.change(score, "17")
  misses = each(0..=17)
  ground.rig.miss(1, misses)
  expect ground.change(score, "22") == [".".repeat(4 + misses) + "#", "#".repeat(5 + misses)]
  expect ground.rig.text() == "22" and ground.board.has_landed(score)
}

test "a flap that's missed after home is made up on the next pass, or by rehoming" {
  var ground = Ground.new(1)
  score = ground.add_field([digits])
  ground.change(score, "2")
  ground.rig.miss(0, 1)
  ground.change(score, "5")
  expect ground.rig.text() == "4"

  if each(true, false) {
    ground.change(score, "1")
    expect ground.rig.text() == "1"
  } else {
    ground.board.rehome(0)
    ground.run()
    expect ground.rig.text() == "5"
  }
}

test "a jammed wheel is reported and left off, and catches up once it's rehomed" {
  var ground = Ground.new(each(1, 2))
  _ = ground.add_field([digits])
  _ = ground.add_field([])
  score = ground.add_field([digits; 2])
  ground.change(score, each("00", "70"))
  ground.rig.jam(1)
  ground.change(score, "33")
  expect ground.board.jammed_wheels() == [1] and not ground.board.has_landed(score)
  expect ground.board.wheels_of(score).map(wheel => ground.board.status(wheel))
    == [:jammed, :landed]
  expect ground.change(score, "55") == ["..", "..", "##"]

  ground.rig.unjam(1)
  ground.board.rehome(1)
  expect ground.board.status(1) == :pending
  expect not ground.run()[2].contains("#")
  expect ground.rig.text() == "055" and ground.board.jammed_wheels() == []
}

test "a wheel with a stuck sensor is reported, and doesn't spin forever" {
  var ground = Ground.new(1)
  score = ground.add_field([digits; 2])
  ground.rig.set_sensor(0, each(:stuck_on, :stuck_off))
  ground.change(score, "44")
  expect ground.board.jammed_wheels() == [0] and ground.rig.text().ends_with("4")
}

test "a sensor that's stuck on passes for home, until the wheel is asked to leave home" {
  var ground = Ground.new(1)
  score = ground.add_field([digits])
  ground.change(score, "5")
  ground.rig.set_sensor(0, :stuck_on)
  ground.change(score, "0")
  ground.board.rehome(0)
  expect ground.run() == [""]
  expect ground.rig.text() == "6" and ground.board.status(0) == :landed

  ground.change(score, "1")
  expect ground.board.jammed_wheels() == [0]
}

test "a wheel hasn't landed until its last flap has been checked" {
  var ground = Ground.new(1)
  score = ground.add_field([digits])
  ground.board.show(score, "1")
  ground.step()
  expect not ground.board.has_landed(score) and ground.board.status(0) == :pending
  ground.step()
  expect ground.board.has_landed(score) and ground.board.status(0) == :landed
}

test "a wheel that's asked for the flap that it's leaving hasn't landed" {
  var ground = Ground.new(1)
  score = ground.add_field([digits])
  ground.board.show(score, "5")
  ground.step(2)
  ground.board.show(score, "1")
  expect ground.rig.text() == "2"
  expect not ground.board.has_landed(score) and ground.board.status(0) == :pending
  expect ground.board.learn_offset(0, '2') fails :not_landed
  expect ground.run() == ["#".repeat(2 + 9)]
}

// Makes a lone wheel waste some pulses on its way to "3", and returns how that ends.
fn Ground.status_after_misses(edit self, showing: Size, misses: Size) -> Status {
  score = @add_field([digits], showing)
  @rig.miss(0, misses)
  @change(score, "3")
  expect (@rig.text() == "3") == (@board.status(0) == :landed)
  @board.status(0)
}

// One that starts on flap 0 fails to leave home, and one on flap 1 has the longest search for it.
test "a wheel is forgiven exactly `patience` wasted pulses" {
  patience: u8 = each(0, 1, 7, 8, 9, 255)
  extra = each(0, 1)
  var ground = Ground.new(1, patience)
  expect ground.status_after_misses(showing: each(0, 1), misses: Int(patience) + extra)
    == if extra == 0 { :landed } else { :jammed }
}

test "patience is 8 by default" {
  misses = each(8, 9)
  var ground = Ground.new(1)
  expect ground.status_after_misses(showing: each(0, 1), misses: misses)
    == if misses == 8 { :landed } else { :jammed }
}

test "a wheel whose home is overdue gets a lap of pulses, and then its patience" {
  patience: u8 = each(0, 3)
  var ground = Ground.new(1, patience)
  score = ground.add_field([digits])
  ground.change(score, "9")
  ground.rig.jam(0)
  expect ground.change(score, "0") == ["#".repeat(10 + patience)]
  expect ground.board.jammed_wheels() == [0]
}

test "rehoming gives a wheel all of its patience back" {
  var ground = Ground.new(1, patience: 2)
  expect ground.status_after_misses(showing: each(0, 1), misses: 3) == :jammed
  ground.rig.miss(0, 2)
  ground.board.rehome(0)
  ground.run()
  expect ground.rig.text() == "3" and ground.board.status(0) == :landed
}

test "slips that patience forgives one at a time never add up to a jam" {
  var ground = Ground.new(1, patience: 2)
  score = ground.add_field([digits])
  late_home = each(0, 9 + 2)
  for _ in 0..3 {
    ground.rig.miss(0, 2)
    ground.change(score, "9")
    ground.rig.miss(0, late_home)
    ground.change(score, "0")
    expect ground.rig.text() == "0" and ground.board.has_landed(score)
  }
}
