import random
import splitflap { BadPriority, Field }
import ./chart { Chart }
import ./ground { Ground, digits }

test "a priority starts at 0, moves nothing, and lasts until it's set again" {
  var ground = Ground.new(1)
  field = ground.add_field([digits])
  expect ground.board.priority(field) == 0
  ground.change(field, "4")
  ground.board.set_priority(field, 9)
  expect ground.board.priority(field) == 9 and ground.board.is_idle()
  expect ground.run() == [""] and ground.rig.text() == "4"

  ground.change(field, "5")
  expect ground.board.show(field, "x") fails :no_flap(0, 'x')
  ground.board.rehome(0)
  ground.run()
  expect ground.board.priority(field) == 9

  priority = each(10, -1, 256, Int.min_value())
  expect ground.board.set_priority(field, priority) fails BadPriority { .. }
  expect ground.board.priority(field) == 9
  expect "{BadPriority { priority: 10 }}" == "a priority is 0 to 9, not 10"
}

test "a higher field takes the motors from one that's moving" {
  var chart = Chart.new(2)
  message = chart.add_field(2)
  score = chart.add_field(2, priority: 1)
  chart.show(message, "55", ticks: 2)
  chart.show(score, "33", ticks: 3)
  expect chart.ground.rig.text() == "2233"
  expect chart.finish() == ["##...###", "##...###", "..###...", "..###..."]
}

test "an equal field doesn't" {
  priority = each(0, 9)
  var chart = Chart.new(2)
  message = chart.add_field(2, priority)
  score = chart.add_field(2, priority)
  chart.show(message, "55", ticks: 2)
  chart.show(score, "33")
  expect chart.finish() == ["#####...", "#####...", ".....###", ".....###"]
}

test "a motor is spare until the tick that a higher field runs it" {
  var chart = Chart.new(3)
  score = chart.add_field(2, priority: 2)
  clock = chart.add_field(1, priority: 1)
  message = chart.add_field(1)
  chart.show(message, "3")
  chart.show(clock, "4")
  chart.show(score, "13")
  expect chart.finish() == ["..#.", "###.", "####", "##.#"]
}

test "setting a priority isn't a change" {
  var chart = Chart.new(1)
  fields = [chart.add_field(1), chart.add_field(1), chart.add_field(1)]
  for field in fields { chart.show(field, "3") }
  chart.step()
  chart.ground.board.set_priority(fields[1], 1)
  chart.step(2)
  chart.ground.board.set_priority(fields[1], 0)
  expect chart.finish() == ["#..##....", ".##..#...", "......###"]
}

test "a paused field takes requests, and a long pause isn't a jam" {
  var chart = Chart.new(1)
  message = chart.add_field(1)
  clock = chart.add_field(1, priority: 1)
  chart.show(message, "9", ticks: 2)
  for tick in 1..=300 { chart.show(clock, "{tick % 10}", ticks: 1) }
  chart.show(clock, "2", ticks: 1)
  chart.show(message, "5")
  expect chart.finish()[0] == "##" + ".".repeat(302) + "###"
  expect chart.ground.rig.text() == "52" and chart.ground.board.has_landed(message)
}

test "a lower field takes turns on the spare motors, and waits one flap short" {
  var chart = Chart.new(4)
  message = chart.add_field(4)
  score = chart.add_field(1, priority: 1)
  chart.show(message, "3333")
  chart.show(score, "9", ticks: 3)
  expect chart.ground.rig.text() == "22223"
  expect chart.finish() == ["##.......#", "##.......#", "#.#......#", ".##......#", "#########."]
}

test "a field that's wider than the limit waits for all the motors before it lands" {
  var chart = Chart.new(2)
  message = chart.add_field(3)
  score = chart.add_field(1, priority: 1)
  chart.show(message, "222")
  chart.show(score, "5")
  expect chart.finish() == ["#....#.", ".#...#.", "..#...#", "#####.."]
}

test "while a field waits one flap short, its equals wait too, and a lower one goes on" {
  var chart = Chart.new(2)
  score = chart.add_field(1, priority: 2)
  clock = chart.add_field(2, priority: 1)
  period = chart.add_field(1, priority: 1)
  message = chart.add_field(1)
  chart.show(score, "4")
  chart.show(clock, "22")
  chart.show(period, "1")
  chart.show(message, "2")
  expect chart.finish() == ["####..", "#...#.", ".#..#.", ".....#", "..##.."]
}

test "a lower field looks for home only with motors for its whole landing" {
  var chart = Chart.new(2)
  message = chart.add_field(2)
  score = chart.add_field(1, priority: 1)
  chart.ground.change(message, "80")
  chart.ground.board.rehome(0)
  chart.show(message, "11")
  chart.show(score, "3")
  expect chart.finish() == ["...###", ".....#", "###..."]
}

test "a landing is reported though a higher field takes every motor" {
  var chart = Chart.new(1)
  message = chart.add_field(1)
  score = chart.add_field(1, priority: 1)
  chart.show(message, "1", ticks: 1)
  expect not chart.ground.board.has_landed(message)
  chart.show(score, "9", ticks: 1)
  expect chart.ground.board.has_landed(message) and chart.ground.board.status(0) == :landed
  expect chart.finish() == ["#.........", ".#########"]
}

test "so is a jam, which takes as many pulses as it would alone" {
  var chart = Chart.new(1)
  message = chart.add_field(1)
  score = chart.add_field(1, priority: 1)
  chart.ground.change(message, "9")
  chart.ground.rig.jam(0)
  chart.show(message, "0", ticks: 5)
  chart.show(score, "3", ticks: 16)
  expect chart.ground.board.jammed_wheels() == []
  chart.show(score, "6", ticks: 1)
  expect chart.ground.board.jammed_wheels() == [0]
  expect chart.finish() == ["#####...#############...", ".....###.............###"]
}

test "so is the landing of a field that was sent behind an equal in mid-flap" {
  var chart = Chart.new(1)
  score = chart.add_field(1)
  clock = chart.add_field(1)
  chart.show(score, "5", ticks: 1)
  chart.show(clock, "3")
  chart.show(score, "1", ticks: 1)
  expect chart.ground.board.has_landed(score)
  expect chart.finish() == ["#...", ".###"]
}

// Returns a message of six wheels that has dropped two of its last flaps, and a higher score.
fn mid_landing() -> (Chart, Field, Field) {
  var chart = Chart.new(2)
  message = chart.add_field(6)
  score = chart.add_field(1, priority: 1)
  chart.show(message, "111111", ticks: 1)
  (chart, message, score)
}

type NoChange = nothing | same_text | refused_text | same_offset | new_priority | new_field

test "a landing that has begun goes ahead of every priority" {
  var (chart, message, score) = mid_landing()
  chart.show(score, "1")
  edit board = chart.ground.board
  board.set_priority(score, each(1, 9))
  match each(NoChange.all) {
    :nothing => {}
    :same_text => board.show(message, "111111")
    :refused_text => expect board.show(message, "22222x") fails :no_flap(5, 'x')
    :same_offset => board.set_offset(0, 0)
    :new_priority => for priority in [9, 0] { board.set_priority(message, priority) }
    :new_field => _ = board.add_field([])
  }

  expect chart.finish() == ["#...", "#...", ".#..", ".#..", "..#.", "..#.", "...#"]
}

type Change = new_text | one_wheel_fewer | rehome | new_offset

test "a change takes that right away, even if it adds no flaps" {
  var (chart, message, score) = mid_landing()
  chart.show(score, "1")
  edit board = chart.ground.board
  match each(Change.all) {
    :new_text => board.show(message, "222222")
    :one_wheel_fewer => board.show(message, "111110")
    :rehome => board.rehome(5)
    :new_offset => board.set_offset(5, 1)
  }

  expect chart.finish()[6].starts_with(".#.")
}

test "so does a wheel that fails to leave home, until the landing begins again" {
  var chart = Chart.new(2)
  message = chart.add_field(5)
  score = chart.add_field(1, priority: 1)
  chart.ground.rig.miss(0, 1)
  chart.show(message, "11111", ticks: 1)
  chart.show(score, "1", ticks: 2)
  chart.show(score, "2")
  expect chart.finish() == ["#.#..", "#....", "..#..", "...#.", "...#.", ".#..#"]
}

test "so does an overdue home, or a jam" {
  var chart = Chart { ground: Ground.with_patience(0) }
  message = chart.add_field(3)
  score = chart.add_field(1, priority: 1)
  (from, to) = each(("999", "000"), ("000", "111"))
  chart.ground.change(message, from)
  chart.ground.rig.miss(0, 1)
  chart.show(message, to, ticks: 1)
  chart.show(score, "1")
  expect chart.finish()[3].starts_with(".#.")
  expect chart.ground.board.jammed_wheels().size == Int(to == "111")
}

test "a fault puts a landing behind every higher field, but not behind its equals" {
  var chart = Chart.new(1)
  message = chart.add_field(2)
  others = [chart.add_field(1), chart.add_field(1, priority: 1), chart.add_field(1, priority: 2)]
  chart.ground.rig.miss(0, 1)
  chart.show(message, "11", ticks: 1)
  for field in others { chart.show(field, "1") }
  expect chart.finish() == ["#..#..", "....#.", ".....#", "..#...", ".#...."]
}

test "a higher field goes on with the motors that a landing's last tick leaves" {
  var chart = Chart.new(2)
  message = chart.add_field(3)
  score = chart.add_field(2, priority: 1)
  chart.show(message, "111", ticks: 1)
  chart.show(score, "22")
  expect chart.finish() == ["#...", "#...", ".#..", ".#.#", "..##"]
}

// A field on wheels 0 to 2 lands over two ticks. Its equal on 3 and 4 and a lower field on 7 wait
// from the start, and a higher one on 5 and 6 from tick 2. Returns the wheels that each tick
// pulses.
fn pulses_around_a_landing(equal_text: Str, lower_text: Str) -> List<List<Size>> {
  var chart = Chart.new(2)
  landing = chart.add_field(3, priority: 1)
  equal = chart.add_field(2, priority: 1)
  higher = chart.add_field(2, priority: 2)
  lower = chart.add_field(1)
  chart.show(landing, "111")
  chart.show(equal, equal_text)
  chart.show(lower, lower_text, ticks: 1)
  chart.show(higher, "11")
  rows = chart.finish()
  wheels = List<Size>.filled_by(rows.size, wheel => wheel)
  List.filled_by(rows[0].size, tick => wheels.filter(wheel => rows[wheel][tick] == '#'))
}

test "a landing's equal waits behind it, though a higher field is waiting too" {
  expect pulses_around_a_landing("22", "0") == [[0, 1], [2], [5, 6], [3, 4], [3, 4]]
}

test "the spare motor then goes to a lower field, unless the equal fits on it" {
  expect pulses_around_a_landing("22", "1") == [[0, 1], [2, 7], [5, 6], [3, 4], [3, 4]]
  expect pulses_around_a_landing("02", "1") == [[0, 1], [2, 4], [5, 6], [4, 7]]
}

test "a clock shows every second, with a long message every half minute" {
  letters = " ABCDEFGHIJKLMNOPQRSTUVWXYZ0123456789.-!"
  var ground = Ground.new(8), rng = random.new(1), latest = ""
  clock = ground.add_field([digits; 3])
  message = ground.add_field([letters; 24])
  ground.board.set_priority(clock, 1)
  ground.run()
  for second in 0..600 {
    if second % 30 == 0 {
      expect ground.rig.text().ends_with(latest)
      latest = ""
      for _ in 0..24 { latest.push(letters[rng.below(letters.size)]) }
      ground.board.show(message, latest)
    }

    time = "{second / 60}{(second % 60).zero_pad(2)}"
    ground.board.show(clock, time)
    ground.step(10)
    expect ground.rig.text().starts_with(time)
  }
}
