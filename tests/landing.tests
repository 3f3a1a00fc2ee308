// How a field's wheels land together, and how fields of one priority share the motors.

import ./generating { Motors }
import ./ground { Ground, digits }

test "starts are staggered so that a score lands in one tick" {
  var ground = Ground.new(3)
  score = ground.add_field([digits; 4])
  expect ground.change(score, "2705") == [".....##", "#######", ".......", "..#####"]
}

test "with too few motors, wheels take turns and save their last flaps for the end" {
  var ground = Ground.new(2)
  score = ground.add_field([digits; 4])
  expect ground.change(score, "3331") == ["##.#.", "#.##.", ".##.#", "....#"]
}

test "fields move side by side if there are motors for both landings" {
  var ground = Ground.new(4)
  score = ground.add_field([digits; 2])
  clock = ground.add_field([digits; 2])
  ground.board.show(score, "41")
  expect ground.change(clock, "12") == ["####", "...#", ".#..", "##.."]
}

test "fields go in the order that they were asked for, if there aren't motors for all" {
  var ground = Ground.new(3)
  period = ground.add_field([digits])
  clock = ground.add_field([digits; 2])
  score = ground.add_field([digits; 2])
  ground.board.show(score, "31")
  ground.board.show(clock, "12")
  ground.board.show(score, "31")  // Asking again doesn't cost the score its place.
  expect ground.change(period, "1") == ["...#", "...#", "..##", "###.", "..#."]
}

type Call = same_offset | same_sighting | new_offset | new_sighting | new_text | rehome

test "a field goes to the back for a change or a rehoming, and for nothing else" {
  var ground = Ground.new(1)
  score = ground.add_field([digits; 2])
  clock = ground.add_field([digits])
  ground.run()
  ground.board.show(score, "05")
  ground.board.show(clock, "5")
  ground.step(each(0, 2))

  call = each(Call.all)
  match call {
    :same_offset => ground.board.set_offset(0, 0)
    :same_sighting => _ = ground.board.learn_offset(0, '0')
    :new_offset => ground.board.set_offset(0, 1)
    :new_sighting => _ = ground.board.learn_offset(0, '1')
    :new_text => ground.board.show(score, "15")
    :rehome => ground.board.rehome(0)
  }

  expect ground.tick() == if call is :same_offset | :same_sighting { [1] } else { [2] }
}

// The second wheel has the furthest to go that any wheel can.
test "the rest of a field waits for a wheel that's looking for home, however long the alphabet" {
  flaps = each(10, 40, 256)
  alphabet = "a" + ".".repeat(flaps - 3) + "yz"
  var ground = Ground.new(2)
  score = ground.add_field([alphabet; 2])
  ground.change(score, "ya")
  ground.board.rehome(0)
  expect ground.change(score, "zz") == ["#".repeat(2 + flaps - 1), ".." + "#".repeat(flaps - 1)]
}

test "the rest of a field waits for home even if there are too few motors" {
  alphabet = "a" + ".".repeat(each(10, 255, 256) - 3) + "yz"
  var ground = Ground.new(2)
  score = ground.add_field([alphabet; 3])
  ground.change(score, "yaa")
  ground.board.rehome(0)
  expect ground.change(score, "zzz").map(row => row[..2].count("#")) == [2, 0, 0]
}

test "a wheel that finds its character at home stays there, and so lands before its field" {
  var ground = Ground.new(2)
  score = ground.add_field([digits; 2])
  ground.change(score, "70")
  ground.board.rehome(0)
  expect ground.change(score, "09") == ["###.........", "...#########"]
}

test "a field sets off early, but only when it won't have to stop again" {
  var ground = Ground.new(3)
  score = ground.add_field([digits; 2])
  clock = ground.add_field([digits; 2])
  ground.board.show(score, "55")
  expect ground.change(clock, "52") == ["#####..", "#####..", "..#####", ".....##"]
}

test "a field sets off early by the slowest of the fields ahead, which land side by side" {
  var ground = Ground.new(3)
  first = ground.add_field([digits])
  second = ground.add_field([digits])
  score = ground.add_field([digits; 2])
  ground.board.show(first, "3")
  ground.board.show(second, "3")
  expect ground.change(score, "52") == ["###..", "###..", "#####", "...##"]
}

test "a field that's looking for home doesn't set off early, since it may soon need every motor" {
  var ground = Ground.new(3)
  score = ground.add_field([digits; 2])
  clock = ground.add_field([digits; 2])
  ground.change(clock, "90")
  ground.board.show(score, "55")
  ground.board.rehome(2)
  expect ground.change(clock, "22") == ["#####...", "#####...", ".....###", "......##"]
}

test "a field that never stops changing doesn't starve another" {
  var ground = Ground.new(2)
  clock = ground.add_field([digits])
  score = ground.add_field([digits; 2])
  ground.board.show(clock, "9")
  ground.board.show(score, "35")
  for tick in 0..5 {
    ground.board.show(clock, "{tick + 3}")
    ground.step()
  }

  expect ground.rig.text().ends_with("35")
}

// Returns what a clock shows after the tick for 5:25.4, if each tick is a tenth of a second.
fn clock_with_tenths(widths: [Size]) -> Text {
  var ground = Ground.new(8)
  fields = widths.map(width => ground.add_zeros(width))
  for tenths in 1..=3254 {
    time = "{(tenths / 600).zero_pad(2)}{(tenths % 600).zero_pad(3)}"
    for at, field in fields { ground.show(field, time[widths[..at].sum()..][..widths[at]]) }
    ground.tick()
  }

  ground.rig.text()
}

test "a clock that changes every tick keeps time only if its tenths have their own field" {
  expect clock_with_tenths([5]) == "00998"
  expect clock_with_tenths([4, 1]) == "05254"
}

type Digit = Int where 0 <= it <= 9

test "any score lands in as few ticks as the limit allows" (score: List<Digit>, motors: Motors) {
  var ground = Ground.new(motors)
  field = ground.add_field(List<Str>.filled(score.size, digits))
  rows = ground.change(field, score.map(digit => "{digit}").join(""))
  for wheel, digit in score { expect rows[wheel].count("#") == digit }

  landings = rows.filter_map(row => row.find_last('#')).sorted()
  [first, ..] = landings else return
  ticks = rows[0].size
  landing_ticks = landings.size.ceil_div(motors)
  expect ticks - first == landing_ticks

  furthest = score.max() else panic("a wheel moved")
  if landings.size <= motors {
    expect ticks == furthest and not rows.any(row => row.contains("#."))
  } else {
    // Until the landing, each tick either uses every motor or moves all the furthest wheels.
    expect ticks <= furthest + (score.sum() - furthest).ceil_div(motors)
  }
}

test "fields that share the motors each land together" (scores: List<[Digit; 3]>, motors: Motors) {
  var ground = Ground.new(motors)
  for score in scores {
    field = ground.add_field([digits; 3])
    ground.board.show(field, score.map(digit => "{digit}").join(""))
  }

  for rows in ground.run().chunks(3) {
    landings = Set.of(rows.filter_map(row => row.find_last('#')))
    moved = rows.count(row => row.contains("#"))
    expect landings.size == moved.ceil_div(motors)
    if moved <= motors {
      expect not rows.any(row => row.trim_chars(".").contains("."))
    }
  }
}
