import ./ground { Ground, digits }

test "flaps that are missed before home are made up, and the score still lands together" {
  var ground = Ground.new(2)
  score = ground.add_field([digits; 2])
  ground.change(score, "17")
  misses = each(0..=17)
  ground.rig.miss(1, misses)
  expect ground.change(score, "22") == [".".repeat(4 + misses) + "#", "#".repeat(5 + misses)]
  expect ground.rig.text() == "22" and ground.board.has_landed(score)
}

test "a flap that's missed after home is made up on the next pass, or by rehoming" {
  var ground = Ground.new(1)
  score = ground.add_field([digits])
  ground.change(score, "2")
  ground.rig.miss(0, 1)
  ground.change(score, "5")
  expect ground.rig.text() == "4"

  if each(true, false) {
    ground.change(score, "1")
    expect ground.rig.text() == "1"
  } else {
    ground.board.rehome(0)
    ground.run()
    expect ground.rig.text() == "5"
  }
}

test "a jammed wheel is reported and left off, and catches up once it's rehomed" {
  var ground = Ground.new(each(1, 2))
  _ = ground.add_field([digits])
  _ = ground.add_field([])
  score = ground.add_field([digits; 2])
  ground.change(score, each("00", "70"))
  ground.rig.jam(1)
  ground.change(score, "33")
  expect ground.board.jammed_wheels() == [1] and not ground.board.has_landed(score)
  expect ground.board.wheels_of(score).map(wheel => ground.board.status(wheel))
    == [:jammed, :landed]
  expect ground.change(score, "55") == ["..", "..", "##"]

  ground.rig.unjam(1)
  ground.board.rehome(1)
  expect ground.board.status(1) == :pending
  expect not ground.run()[2].contains("#")
  expect ground.rig.text() == "055" and ground.board.jammed_wheels() == []
}

test "a wheel with a stuck sensor is reported, and doesn't spin forever" {
  var ground = Ground.new(1)
  score = ground.add_field([digits; 2])
  ground.rig.set_sensor(0, each(:stuck_on, :stuck_off))
  ground.change(score, "44")
  expect ground.board.jammed_wheels() == [0] and ground.rig.text().ends_with("4")
}

test "a wheel hasn't landed until its last flap has been checked" {
  var ground = Ground.new(1)
  score = ground.add_field([digits])
  ground.board.show(score, "1")
  ground.step()
  expect not ground.board.has_landed(score)
  ground.step()
  expect ground.board.has_landed(score)
}
