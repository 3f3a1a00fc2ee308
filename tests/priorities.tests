// How fields of different priorities share the motors.

import random
import splitflap { BadPriority, Field }
import ./generating { Motors, any_text, disturb, five_fields }
import ./ground { Ground, digits }

test "a priority starts at 0, moves nothing, and lasts until it's set again" {
  var ground = Ground.new(1)
  field = ground.add_field([digits])
  expect ground.board.priority(field) == 0
  ground.change(field, "4")
  ground.board.set_priority(field, 9)
  expect ground.board.priority(field) == 9 and ground.board.is_idle()
  expect ground.run() == [""] and ground.rig.text() == "4"

  ground.change(field, "5")
  expect ground.board.show(field, "x") fails :no_flap(0, 'x')
  ground.board.rehome(0)
  ground.run()
  expect ground.board.priority(field) == 9

  priority = each(10, -1, 256, Int.min_value())
  expect ground.board.set_priority(field, priority) fails BadPriority { .. }
  expect ground.board.priority(field) == 9
  expect "{BadPriority { priority: 10 }}" == "a priority is 0 to 9, not 10"
}

test "a higher field takes the motors from one that's moving" {
  var ground = Ground.new(2)
  message = ground.add_zeros(2)
  score = ground.add_zeros(2, priority: 1)
  ground.show(message, "55", ticks: 2)
  ground.show(score, "33", ticks: 3)
  expect ground.rig.text() == "2233"
  expect ground.run() == ["##...###", "##...###", "..###...", "..###..."]
}

test "an equal field doesn't take the motors from one that's moving" {
  priority = each(0, 9)
  var ground = Ground.new(2)
  message = ground.add_zeros(2, priority)
  score = ground.add_zeros(2, priority)
  ground.show(message, "55", ticks: 2)
  ground.show(score, "33")
  expect ground.run() == ["#####...", "#####...", ".....###", ".....###"]
}

test "a motor is spare until the tick that a higher field runs it" {
  var ground = Ground.new(3)
  score = ground.add_zeros(2, priority: 2)
  clock = ground.add_zeros(1, priority: 1)
  message = ground.add_zeros(1)
  ground.show(message, "3")
  ground.show(clock, "4")
  ground.show(score, "13")
  expect ground.run() == ["..#.", "###.", "####", "##.#"]
}

test "setting a priority isn't a change" {
  var ground = Ground.new(1)
  fields = [ground.add_zeros(1), ground.add_zeros(1), ground.add_zeros(1)]
  for field in fields { ground.show(field, "3") }
  ground.step()
  ground.board.set_priority(fields[1], 1)
  ground.step(2)
  ground.board.set_priority(fields[1], 0)
  expect ground.run() == ["#..##....", ".##..#...", "......###"]
}

test "a paused field takes requests, and a long pause isn't a jam" {
  var ground = Ground.new(1)
  message = ground.add_zeros(1)
  clock = ground.add_zeros(1, priority: 1)
  ground.show(message, "9", ticks: 2)
  for tick in 1..=300 { ground.show(clock, "{tick % 10}", ticks: 1) }
  ground.show(clock, "2", ticks: 1)
  ground.show(message, "5")
  expect ground.run()[0] == "##" + ".".repeat(302) + "###"
  expect ground.rig.text() == "52" and ground.board.has_landed(message)
}

test "a lower field takes turns on the spare motors, and waits one flap short" {
  var ground = Ground.new(4)
  message = ground.add_zeros(4)
  score = ground.add_zeros(1, priority: 1)
  ground.show(message, "3333")
  ground.show(score, "9", ticks: 3)
  expect ground.rig.text() == "22223"
  expect ground.run() == ["##.......#", "##.......#", "#.#......#", ".##......#", "#########."]
}

test "a field that's wider than the limit waits for all the motors before it lands" {
  var ground = Ground.new(2)
  message = ground.add_zeros(3)
  score = ground.add_zeros(1, priority: 1)
  ground.show(message, "222")
  ground.show(score, "5")
  expect ground.run() == ["#....#.", ".#...#.", "..#...#", "#####.."]
}

test "while a field waits one flap short, its equals wait too, and a lower one goes on" {
  var ground = Ground.new(2)
  score = ground.add_zeros(1, priority: 2)
  clock = ground.add_zeros(2, priority: 1)
  period = ground.add_zeros(1, priority: 1)
  message = ground.add_zeros(1)
  ground.show(score, "4")
  ground.show(clock, "22")
  ground.show(period, "1")
  ground.show(message, "2")
  expect ground.run() == ["####..", "#...#.", ".#..#.", ".....#", "..##.."]
}

test "a lower field looks for home only with motors for its whole landing" {
  var ground = Ground.new(2)
  message = ground.add_zeros(2)
  score = ground.add_zeros(1, priority: 1)
  ground.change(message, "80")
  ground.board.rehome(0)
  ground.show(message, "11")
  ground.show(score, "3")
  expect ground.run() == ["...###", ".....#", "###..."]
}

test "a landing is reported though a higher field takes every motor" {
  var ground = Ground.new(1)
  message = ground.add_zeros(1)
  score = ground.add_zeros(1, priority: 1)
  ground.show(message, "1", ticks: 1)
  expect not ground.board.has_landed(message)
  ground.show(score, "9", ticks: 1)
  expect ground.board.has_landed(message) and ground.board.status(0) == :landed
  expect ground.run() == ["#.........", ".#########"]
}

test "a jam is reported though a higher field takes every motor, after its usual pulses" {
  var ground = Ground.new(1)
  message = ground.add_zeros(1)
  score = ground.add_zeros(1, priority: 1)
  ground.change(message, "9")
  ground.rig.jam(0)
  ground.show(message, "0", ticks: 5)
  ground.show(score, "3", ticks: 16)
  expect ground.board.jammed_wheels() == []
  ground.show(score, "6", ticks: 1)
  expect ground.board.jammed_wheels() == [0]
  expect ground.run() == ["#####...#############...", ".....###.............###"]
}

test "a landing is reported though its field was sent behind an equal in mid-flap" {
  var ground = Ground.new(1)
  score = ground.add_zeros(1)
  clock = ground.add_zeros(1)
  ground.show(score, "5", ticks: 1)
  ground.show(clock, "3")
  ground.show(score, "1", ticks: 1)
  expect ground.board.has_landed(score)
  expect ground.run() == ["#...", ".###"]
}

// Returns a message of six wheels that has dropped two of its last flaps, and a higher score.
fn mid_landing() -> (Ground, Field, Field) {
  var ground = Ground.new(2)
  message = ground.add_zeros(6)
  score = ground.add_zeros(1, priority: 1)
  ground.show(message, "111111", ticks: 1)
  (ground, message, score)
}

type NoChange = nothing | same_text | refused_text | same_offset | new_priority | new_field

test "a landing that has begun goes ahead of every priority" {
  var (ground, message, score) = mid_landing()
  ground.show(score, "1")
  edit board = ground.board
  board.set_priority(score, each(1, 9))
  match each(NoChange.all) {
    :nothing => {}
    :same_text => board.show(message, "111111")
    :refused_text => expect board.show(message, "22222x") fails :no_flap(5, 'x')
    :same_offset => board.set_offset(0, 0)
    :new_priority => for priority in [9, 0] { board.set_priority(message, priority) }
    :new_field => _ = board.add_field([])
  }

  expect ground.run() == ["#...", "#...", ".#..", ".#..", "..#.", "..#.", "...#"]
}

type Change = new_text | one_wheel_fewer | rehome | new_offset

test "a landing loses its place at the front if it's changed, even with no added flaps" {
  var (ground, message, score) = mid_landing()
  ground.show(score, "1")
  edit board = ground.board
  match each(Change.all) {
    :new_text => board.show(message, "222222")
    :one_wheel_fewer => board.show(message, "111110")
    :rehome => board.rehome(5)
    :new_offset => board.set_offset(5, 1)
  }

  expect ground.run()[6].starts_with(".#.")
}

test "a landing loses its place if a wheel fails to leave home, until it begins again" {
  var ground = Ground.new(2)
  message = ground.add_zeros(5)
  score = ground.add_zeros(1, priority: 1)
  ground.rig.miss(0, 1)
  ground.show(message, "11111", ticks: 1)
  ground.show(score, "1", ticks: 2)
  ground.show(score, "2")
  expect ground.run() == ["#.#..", "#....", "..#..", "...#.", "...#.", ".#..#"]
}

test "a landing loses its place at the front if a home is overdue, or a wheel jams" {
  var ground = Ground.new(1, patience: 0)
  message = ground.add_zeros(3)
  score = ground.add_zeros(1, priority: 1)
  (from, to) = each(("999", "000"), ("000", "111"))
  ground.change(message, from)
  ground.rig.miss(0, 1)
  ground.show(message, to, ticks: 1)
  ground.show(score, "1")
  expect ground.run()[3].starts_with(".#.")
  expect ground.board.jammed_wheels().size == Int(to == "111")
}

test "a fault puts a landing behind every higher field, but not behind its equals" {
  var ground = Ground.new(1)
  message = ground.add_zeros(2)
  others = [ground.add_zeros(1), ground.add_zeros(1, priority: 1), ground.add_zeros(1, priority: 2)]
  ground.rig.miss(0, 1)
  ground.show(message, "11", ticks: 1)
  for field in others { ground.show(field, "1") }
  expect ground.run() == ["#..#..", "....#.", ".....#", "..#...", ".#...."]
}

test "a higher field goes on with the motors that a landing's last tick leaves" {
  var ground = Ground.new(2)
  message = ground.add_zeros(3)
  score = ground.add_zeros(2, priority: 1)
  ground.show(message, "111", ticks: 1)
  ground.show(score, "22")
  expect ground.run() == ["#...", "#...", ".#..", ".#.#", "..##"]
}

// A field on wheels 0 to 2 lands over two ticks. Its equal on 3 and 4 and a lower field on 7 wait
// from the start, and a higher one on 5 and 6 from tick 2. Returns the wheels that each tick
// pulses.
fn pulses_around_a_landing(equal_text: Str, lower_text: Str) -> List<List<Size>> {
  var ground = Ground.new(2)
  landing = ground.add_zeros(3, priority: 1)
  equal = ground.add_zeros(2, priority: 1)
  higher = ground.add_zeros(2, priority: 2)
  lower = ground.add_zeros(1)
  ground.show(landing, "111")
  ground.show(equal, equal_text)
  ground.show(lower, lower_text, ticks: 1)
  ground.show(higher, "11")
  ground.run_for_pulses()
}

test "a landing's equal waits behind it, though a higher field is waiting too" {
  expect pulses_around_a_landing("22", "0") == [[0, 1], [2], [5, 6], [3, 4], [3, 4]]
}

test "a landing's spare motor goes to a lower field, unless the landing's equal fits on it" {
  expect pulses_around_a_landing("22", "1") == [[0, 1], [2, 7], [5, 6], [3, 4], [3, 4]]
  expect pulses_around_a_landing("02", "1") == [[0, 1], [2, 4], [5, 6], [4, 7]]
}

test "a clock shows every second, with a long message every half minute" {
  letters = " ABCDEFGHIJKLMNOPQRSTUVWXYZ0123456789.-!"
  var ground = Ground.new(8), rng = random.new(1), latest = ""
  clock = ground.add_field([digits; 3])
  message = ground.add_field([letters; 24])
  ground.board.set_priority(clock, 1)
  ground.run()
  for second in 0..600 {
    if second % 30 == 0 {
      expect ground.rig.text().ends_with(latest)
      latest = ""
      for _ in 0..24 { latest.push(letters[rng.below(letters.size)]) }
      ground.board.show(message, latest)
    }

    time = "{second / 60}{(second % 60).zero_pad(2)}"
    ground.board.show(clock, time)
    ground.step(10)
    expect ground.rig.text().starts_with(time)
  }
}

test "a countdown can keep a lower field one flap short for all of its 40 minutes" {
  var ground = Ground.new(8)
  clock = ground.add_field([" 0123456789"; 4])
  message = ground.add_field([" ABCDEFGHIJKLMNOPQRSTUVWXYZ"; 9])
  ground.board.set_priority(clock, 1)
  ground.change(clock, "4000")
  ground.show(message, "ABANDONED")
  for left in reverse 0..40 * 60 {
    ground.show(clock, "{(left / 60).zero_pad(2)}{(left % 60).zero_pad(2)}", ticks: 10)
    expect not ground.board.has_landed(message)
  }

  expect ground.rig.text() == "0000" + " A MCNMDC"
}

// A field that's wider than the limit may delay others as it lands, so here it's never a lower one.
// model.tests covers those.
test "higher fields move and report just as if the lower ones were at rest" (
  seed: u32,
  motors: Motors,
) {
  var rng = random.new(seed), busy = five_fields(motors)
  priorities =
    busy.wheels.map(wheels => if wheels.size > motors { 2 + rng.below(2) } else { rng.below(4) })

  for field, priority in priorities { busy.board.set_priority(busy.fields[field], priority) }
  var quiet = copy busy
  for _ in 0..200 {
    if rng.below(3) == 0 {
      field = rng.below(priorities.size)
      is_higher = priorities[field] >= 2
      if rng.below(10) < 4 {
        event = u32(rng.below(1_000_000))
        disturb(edit busy, field, event)
        if is_higher { disturb(edit quiet, field, event) }
      } else {
        text = any_text(busy, field, edit rng)
        busy.board.show(busy.fields[field], text)
        if is_higher { quiet.board.show(quiet.fields[field], text) }
      }
    }

    (pulsed, pulsed_alone) = (busy.tick(), quiet.tick())
    for field, priority in priorities {
      if priority < 2 { continue }
      for wheel in busy.wheels[field] {
        expect pulsed.has(wheel) == pulsed_alone.has(wheel)
        expect busy.board.status(wheel) == quiet.board.status(wheel)
      }
    }
  }
}
