// Swapping two fields' texts.

import random
import splitflap { Field }
import ./generating { Motors, any_text, disturb }
import ./ground { Ground, digits }

// Returns a board that's idle with one field on "12" and another on "07".
fn half_time(motors: Size) -> (Ground, Field, Field) {
  var ground = Ground.new(motors)
  home = ground.add_zeros(2)
  away = ground.add_zeros(2)
  ground.change(home, "12")
  ground.change(away, "07")
  (ground, home, away)
}

test "swapped fields each land in their own time" {
  var (ground, home, away) = half_time(motors: 4)
  ground.board.swap(home, away)
  expect ground.run() == ["#########", "....#####", "....#....", "#####...."]
  expect ground.rig.text() == "0712"
}

test "the field that's named first counts as changed first" {
  var (ground, home, away) = half_time(motors: 2)
  var reversed = copy ground
  ground.board.swap(home, away)
  expect ground.run() == ["#########.....", "....#####.....", ".............#", ".........#####"]

  reversed.board.swap(away, home)
  expect reversed.run() == [".....#########", ".........#####", "....#.........", "#####........."]
}

test "priorities stay with their fields" {
  var (ground, home, away) = half_time(motors: 2)
  ground.board.set_priority(away, 1)
  ground.board.swap(home, away)
  expect ground.run() == ["####.#####", ".....#####", "....#.....", "#####....."]
  expect ground.board.priority(away) == 1 and ground.board.priority(home) == 0
}

test "a text that hasn't landed changes places with one that was never given" {
  var ground = Ground.new(4)
  home = ground.add_zeros(2)
  away = ground.add_zeros(2)
  ground.show(home, "05", ticks: 2)
  ground.board.swap(home, away)
  expect ground.run() == ["..........", "##########", "..........", "..#####..."]
  expect ground.rig.text() == "0005"
}

test "swapping equal texts, or a field with itself, isn't a change" {
  var ground = Ground.new(2)
  home = ground.add_zeros(2)
  away = ground.add_zeros(2)
  ground.show(home, "55")
  ground.show(away, "55", ticks: 1)
  ground.board.swap(away, home)
  ground.board.swap(home, home)
  expect ground.run() == ["#####.....", "#####.....", ".....#####", ".....#####"]
}

test "swapping equal texts isn't a change, even if they're on different flaps" {
  var ground = Ground.new(1)
  left = ground.add_field(["aba"])
  right = ground.add_field(["bca"])
  ground.change(right, "a")
  ground.board.swap(left, right)
  expect ground.board.is_idle()
}

test "swapping twice before a tick starts no motor" {
  var (ground, home, away) = half_time(motors: each(1..=4))
  ground.board.swap(home, away)
  ground.board.swap(home, away)
  expect ground.run() == ["", "", "", ""] and ground.rig.text() == "1207"
}

test "swapping twice before a tick sends both fields behind their equals" {
  var ground = Ground.new(1)
  fields = [ground.add_zeros(1), ground.add_zeros(1), ground.add_zeros(1)]
  for at, text in ["2", "3", "1"] { ground.show(fields[at], text) }
  for _ in 0..2 { ground.board.swap(fields[0], fields[1]) }
  expect ground.run_for_pulses() == [[2], [0], [0], [1], [1], [1]]
}

test "fields of different widths can't be swapped" {
  var (ground, home, _) = half_time(motors: 4)
  clock = ground.add_zeros(3)
  ground.change(clock, "345")
  expect ground.board.swap(home, clock) fails :wrong_width(2, 3)
  expect ground.board.swap(clock, home) fails :wrong_width(3, 2)
  expect ground.board.is_idle()
}

test "a jam stays with its wheel, and the text that it missed changes sides" {
  var (ground, home, away) = half_time(motors: each(1..=4))
  ground.rig.jam(1)
  ground.change(home, "10")
  expect ground.board.jammed_wheels() == [1]

  ground.board.swap(home, away)
  expect not ground.run()[1].contains("#")
  expect ground.rig.text() == "0210" and ground.board.jammed_wheels() == [1]

  ground.rig.unjam(1)
  ground.board.rehome(1)
  ground.run()
  expect ground.rig.text() == "0710"
}

test "characters change places, whatever their wheels' alphabets and offsets" {
  var ground = Ground.new(2)
  left = ground.add_field(["é12", "xyz"], showing: each(0..3), offset: 2)
  right = ground.add_field(["21é", "zxyx"])
  for wheel in 0..2 { ground.board.set_offset(wheel, 2) }
  ground.step(each(0, 1, 20))
  ground.board.swap(left, right)
  ground.run()
  expect ground.rig.text() == "2zéx"
  expect List.filled_by(4, wheel => ground.board.offset(wheel)) == [2, 2, 0, 0]
}

test "a swap is refused whole if either text has a character that its new wheel lacks" {
  var ground = Ground.new(2)
  score = ground.add_field([digits, digits])
  period = ground.add_field([digits, "012H"])
  ground.change(score, "32")
  ground.change(period, "1H")
  expect ground.board.swap(score, period) fails :no_flap(1, 'H')
  expect ground.board.swap(period, score) fails :no_flap(1, 'H')
  expect ground.board.is_idle()

  ground.board.show(period, "10")
  ground.board.swap(period, score)
  ground.run()
  expect ground.rig.text() == "1032"
}

test "if neither text fits, a swap is refused for the one that's going to the first field" {
  var ground = Ground.new(8)
  left = ground.add_field(["{digits}A", digits])
  right = ground.add_field([digits, "{digits}B"])
  ground.change(left, "A1")
  ground.change(right, "2B")
  expect ground.board.swap(left, right) fails :no_flap(1, 'B')
  expect ground.board.swap(right, left) fails :no_flap(0, 'A')
  expect ground.board.is_idle()
}

test "fields with no wheels can be swapped" {
  var ground = Ground.new(1)
  fields = [ground.add_field([]), ground.add_field([])]
  ground.run()
  ground.board.swap(fields[0], fields[1])
  expect ground.board.is_idle()
}

// Three fields whose wheels have the letters on different flaps. Only some have a d.
const layouts: List<List<Text>> = [
  ["abcd", "cabbac", "bca"],
  ["dcba", "abc", "ccab"],
  ["bac", "bcabca", "adcb"],
]

test "a swap moves the wheels just as sending both texts again would" (seed: u32, motors: Motors) {
  var rng = random.new(seed), swapped = Ground.new(motors)
  for layout in layouts {
    field = swapped.add_field(layout.map(flaps => flaps[..]), showing: rng.below(3))
    swapped.board.set_priority(field, rng.below(2))
  }

  fields = copy swapped.fields
  var resent = copy swapped, texts: List<Text> = ["acb", "dac", "bba"]
  for _ in 0..300 {
    (first, second) = (rng.below(3), rng.below(3))
    match rng.below(8) {
      0 => {
        texts[first] = any_text(swapped, first, edit rng)
        swapped.board.show(fields[first], texts[first])
        resent.board.show(fields[first], texts[first])
      }
      1 | 2 if fits(texts[first], second) and fits(texts[second], first) => {
        swapped.board.swap(fields[first], fields[second])
        texts.swap(first, second)
        for field in [first, second] { resent.board.show(fields[field], texts[field]) }
      }
      1 | 2 => expect swapped.board.swap(fields[first], fields[second]) fails :no_flap(_, 'd')
      3 => {
        event = u32(rng.below(1_000_000))
        disturb(edit swapped, first, event)
        disturb(edit resent, first, event)
      }
      else => expect next_flaps(edit swapped) == next_flaps(edit resent)
    }

    expect swapped.board.is_idle() == resent.board.is_idle()
    for wheel in 0..9 {
      expect swapped.board.status(wheel) == resent.board.status(wheel)
    }
  }
}

fn fits(text: Str, field: Size) -> Bool {
  [0, 1, 2].all(position => layouts[field][position].has(text[position]))
}

// Returns the wheels that a tick pulses, and leaves them moving, so that calls come in mid-flap.
fn next_flaps(edit ground: Ground) -> List<Size> {
  ground.rig.settle()
  ground.start_flaps()
  ground.rig.moving
}
