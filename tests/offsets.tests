// Offsets, whether they're learned from a sighting or set by hand.

import random
import splitflap { BadOffset, BadSighting, Field }
import ./ground { Ground, digits }

fn Ground.seen(self) -> Char { @rig.text().char_list()[0] }

test "one sighting is enough, if the alphabet has no duplicates or just repeats" {
  var ground = Ground.new(1)
  field = ground.add_field([digits.repeat(each(1, 4))], showing: 3, offset: each(0..10))
  ground.change(field, "6")
  expect ground.board.learn_offset(0, ground.seen()) == :certain
  ground.run()
  expect ground.rig.text() == "6"
  ground.change(field, "2")
  expect ground.rig.text() == "2"
}

test "a duplicate is ambiguous, until a unique character is seen" {
  var ground = Ground.new(1)
  field = ground.add_field([" AB CDE"], offset: 3)
  ground.run()
  expect ground.board.learn_offset(0, ' ') == :ambiguous
  expect ground.run() == [""]

  ground.board.rehome(0)
  ground.change(field, "A")
  expect ground.seen() == 'C' and ground.board.learn_offset(0, 'C') == :certain
  ground.run()
  expect ground.rig.text() == "A" and ground.board.offset(0) == 3
}

// Sends a wheel to each character in turn, and lets it land only on the last.
fn Ground.pass_through(edit self, field: Field, route: Str) {
  for character in route.chars {
    @board.show(field, "{character}")
    var trial = Ground { ..self, pulses: [] }
    @step(trial.run_for_pulses().size)
  }

  @run()
}

test "sightings close in on the offset, even if every character has a duplicate" {
  var ground = Ground.new(1)
  offset = each(0..7)
  field = ground.add_field(["abcabcb"], offset: offset)
  route = "abcb".repeat(7)
  for end in 1..=route.size {
    ground.board.rehome(0)
    ground.pass_through(field, route[..end])
    expect ground.board.learn_offset(0, ground.seen()) == :ambiguous
  }

  expect ground.board.offset(0) == offset
}

test "an offset that's right for each character's first flap from home has to be set by hand" {
  var ground = Ground.new(1)
  field = ground.add_field(["abcabcb"], offset: 3)
  ground.change(field, "c")
  ground.change(field, "a")
  expect ground.seen() == 'b'
  expect ground.board.learn_offset(0, 'b') fails :needs_rehoming
  ground.board.rehome(0)
  ground.run()
  expect ground.seen() == 'a' and ground.board.learn_offset(0, 'a') == :ambiguous

  ground.board.set_offset(0, 3)
  ground.change(field, "c")
  ground.change(field, "a")
  expect ground.seen() == 'a'
}

type Letter = a | b | c
type Flaps = List<Letter> where 2 <= it.size <= 8

// Returns an alphabet in the order that it falls from home, which is all that an offset decides.
fn from_home(alphabet: Str, offset: Size) -> Text { alphabet[offset..] + alphabet[..offset] }

fn check_every_sighting(alphabet: Str) {
  for offset in 0..alphabet.size {
    for wanted in alphabet.chars {
      var ground = Ground.new(1)
      field = ground.add_field([alphabet], offset: offset)
      ground.change(field, "{wanted}")
      past_home = (ground.rig.flap(0) - offset).floor_mod(alphabet.size)
      truth = from_home(alphabet, offset)
      rivals = List
        .filled_by(alphabet.size, other => from_home(alphabet, other))
        .filter(order => order[past_home] == truth[past_home] and order != truth)

      calibration = ground.board.learn_offset(0, ground.seen())
      expect (calibration == :certain) == rivals.is_empty()
      learned = from_home(alphabet, ground.board.offset(0))
      expect learned == truth or rivals.has(learned)
    }
  }
}

test "a sighting is certain exactly when no different offset fits it" (flaps: Flaps) {
  check_every_sighting(flaps.map(letter => letter.name).join(""))
}

test "a sighting is ambiguous even if its duplicates only differ far ahead" {
  check_every_sighting("abcdefgabcdefh")
}

test "the largest wheel can have the largest offset" {
  var ground = Ground.new(1)
  field = ground.add_field(["a" + ".".repeat(254) + "z"], offset: 255)
  ground.run()
  if each(true, false) {
    ground.board.set_offset(0, 255)
  } else {
    expect ground.board.learn_offset(0, 'z') == :certain
  }

  expect ground.change(field, "a") == ["#"] and ground.rig.text() == "a"
}

test "a sighting that can't be used changes nothing" {
  var ground = Ground.new(1)
  _ = ground.add_field([digits])
  expect ground.board.learn_offset(0, '4') fails :not_landed
  ground.run()
  expect ground.board.learn_offset(0, 'x') fails :no_flap('x')
  expect ground.board.offset(0) == 0 and ground.board.is_idle()
}

test "nothing is learned from a jammed wheel" {
  var ground = Ground.new(1)
  _ = ground.add_field([digits], showing: 4)
  ground.rig.jam(0)
  ground.run()
  expect ground.board.learn_offset(0, '4') fails :not_landed
  expect ground.board.offset(0) == 0 and ground.board.status(0) == :jammed
}

test "a saved offset is checked and restored" {
  var ground = Ground.new(1)
  field = ground.add_field([digits], offset: 9)
  bad = each(-1, 10, 256)
  expect ground.board.set_offset(0, bad) fails BadOffset { offset: bad, flaps: 10 }
  ground.board.set_offset(0, 9)
  ground.change(field, "3")
  expect ground.rig.text() == "3"
}

test "a missed flap isn't learned as an offset, and rehoming mends it" {
  var ground = Ground.new(8)
  score = ground.add_field([digits])
  ground.change(score, "2")
  ground.rig.miss(0, 1)
  ground.change(score, "5")
  expect ground.seen() == '4'
  expect ground.board.learn_offset(0, '4') fails :needs_rehoming
  expect "{BadSighting.needs_rehoming}" == "the wheel may have slipped, so rehome it first"
  expect ground.board.offset(0) == 0 and ground.board.is_idle()
  expect ground.board.learn_offset(0, 'X') fails :no_flap('X')

  ground.board.rehome(0)
  ground.run()
  expect ground.seen() == '5'
  expect ground.board.learn_offset(0, '5') == :certain and ground.board.offset(0) == 0
}

test "a new wheel learns an offset where it first lands, and then no other" {
  var ground = Ground.new(8)
  score = ground.add_field([digits], offset: 3)
  ground.change(score, "5")
  expect ground.seen() == '8'
  expect ground.board.learn_offset(0, '8') == :certain and ground.board.offset(0) == 3
  expect ground.board.learn_offset(0, each('6', 'X')) fails :not_landed

  ground.run()
  expect ground.seen() == '5' and ground.board.learn_offset(0, '5') == :certain
  expect ground.board.learn_offset(0, '6') fails :needs_rehoming
}

test "a wheel that has been sent on from its first landing learns its offset once it's rehomed" {
  var ground = Ground.new(8)
  score = ground.add_field([digits], offset: 3)
  ground.run()
  expect ground.seen() == '3'
  ground.change(score, "5")
  expect ground.board.learn_offset(0, '8') fails :needs_rehoming

  ground.board.rehome(0)
  ground.run()
  expect ground.board.learn_offset(0, '8') == :certain and ground.board.offset(0) == 3
}

test "a slip after rehoming is learned as an offset, until the wheel is rehomed and seen again" {
  var ground = Ground.new(8)
  score = ground.add_zeros(1)
  ground.change(score, "5")
  ground.board.rehome(0)
  ground.step(7)
  expect ground.seen() == '2'
  ground.rig.miss(0, 1)
  ground.run()
  expect ground.seen() == '4'
  expect ground.board.learn_offset(0, '4') == :certain and ground.board.offset(0) == 9
  ground.run()
  expect ground.seen() == '5'

  ground.board.rehome(0)
  ground.run()
  expect ground.seen() == '6'
  expect ground.board.learn_offset(0, '6') == :certain and ground.board.offset(0) == 0
  ground.run()
  expect ground.seen() == '5'
}

// The rest are generated runs of calls and slips, which check when a sighting may change an offset.

const pair_flaps = "abacd"

fn any_character(edit rng: random.Rng) -> Char { Char(pair_flaps[rng.below(pair_flaps.size)]) }

// Two fields of one wheel each, with what the rule for sightings needs to know of them.
data Pair {
  ground: Ground,
  wanted: [Char; 2] = ['a', 'a'],
  needs_rehoming: [Bool; 2] = [false, false],
}

fn Pair.new(motors: Size) -> Pair {
  var ground = Ground.new(motors)
  for showing in [0, 3] { _ = ground.add_field([pair_flaps], showing) }
  Pair { ground }
}

fn Pair.request(edit self, wheel: Size, edit rng: random.Rng) {
  if rng.below(2) == 0 {
    @wanted[wheel] = any_character(edit rng)
    @ground.board.show(@ground.fields[wheel], "{@wanted[wheel]}")
  } else {
    @wanted.swap(0, 1)
    @ground.board.swap(@ground.fields[wheel], @ground.fields[1 - wheel])
  }
}

test "no slip on the way from one character to another spoils a good offset" (seed: u32) {
  var rng = random.new(seed), pair = Pair.new(2)
  pair.ground.run()
  for _ in 0..30 {
    wheel = rng.below(2)
    pair.ground.rig.miss(wheel, rng.below(3))
    pair.request(wheel, edit rng)

    edit ground = pair.ground
    if ground.board.status(wheel) is :pending and rng.below(3) == 0 { ground.rig.nudge(wheel) }
    ground.run()
    ground.rig.miss(wheel, 0)
    _ = ground.board.learn_offset(wheel, Char(ground.rig.text()[wheel])) catch _ {
      ground.board.rehome(wheel)
    }

    ground.run()
    expect ground.board.offset(wheel) == 0 and Char(ground.rig.text()[wheel]) == pair.wanted[wheel]
  }
}

fn Pair.check_sighting(edit self, wheel: Size, seen: Char) {
  edit board = @ground.board
  before = copy board
  if board.status(wheel) is not :landed {
    expect board.learn_offset(wheel, seen) fails :not_landed
  } else if seen == @wanted[wheel] or not @needs_rehoming[wheel] {
    expect board.learn_offset(wheel, seen) == if seen == 'a' { :ambiguous } else { :certain }
    expect (board.offset(wheel) == before.offset(wheel)) == (seen == @wanted[wheel])
  } else {
    expect board.learn_offset(wheel, seen) fails :needs_rehoming
    expect board.offset(wheel) == before.offset(wheel) and board.is_idle() == before.is_idle()
  }
}

test "a new offset needs rehoming exactly when the wheel was changed while landed" (seed: u32) {
  var rng = random.new(seed), pair = Pair.new(1 + rng.below(2))
  for _ in 0..200 {
    before = copy pair
    wheel = rng.below(2)
    match rng.below(10) {
      0 | 1 => pair.request(wheel, edit rng)
      2 => pair.ground.board.set_offset(wheel, rng.below(2))
      3 => pair.ground.rig.miss(wheel, [1, 20][rng.below(2)])
      4 => {
        pair.ground.board.rehome(wheel)
        pair.needs_rehoming[wheel] = false
      }
      5 | 6 => pair.check_sighting(wheel, any_character(edit rng))
      else => pair.ground.step(1 + rng.below(8))
    }

    for number in 0..2 {
      is_changed = pair.wanted[number] != before.wanted[number]
        or pair.ground.board.offset(number) != before.ground.board.offset(number)
      if is_changed and before.ground.board.status(number) is :landed {
        pair.needs_rehoming[number] = true
      }
    }
  }
}
