// Generated runs of calls and slips, which check when a sighting may change an offset.

import random
import ./ground { Ground }

const flaps = "abacd"

fn any_character(edit rng: random.Rng) -> Char { Char(flaps[rng.below(flaps.size)]) }

// Two fields of one wheel each, with what the rule for sightings needs to know of them.
data Pair {
  ground: Ground,
  wanted: [Char; 2] = ['a', 'a'],
  needs_rehoming: [Bool; 2] = [false, false],
}

fn Pair.new(motors: Size) -> Pair {
  var ground = Ground.new(motors)
  for showing in [0, 3] { _ = ground.add_field([flaps], showing) }
  Pair { ground }
}

fn Pair.request(edit self, wheel: Size, edit rng: random.Rng) {
  if rng.below(2) == 0 {
    @wanted[wheel] = any_character(edit rng)
    @ground.board.show(@ground.fields[wheel], "{@wanted[wheel]}")
  } else {
    @wanted.swap(0, 1)
    @ground.board.swap(@ground.fields[wheel], @ground.fields[1 - wheel])
  }
}

test "no slip on the way from one character to another spoils a good offset" (seed: u32) {
  var rng = random.new(seed), pair = Pair.new(2)
  pair.ground.run()
  for _ in 0..30 {
    wheel = rng.below(2)
    pair.ground.rig.miss(wheel, rng.below(3))
    pair.request(wheel, edit rng)

    edit ground = pair.ground
    if ground.board.status(wheel) is :pending and rng.below(3) == 0 { ground.rig.nudge(wheel) }
    ground.run()
    ground.rig.miss(wheel, 0)
    _ = ground.board.learn_offset(wheel, Char(ground.rig.text()[wheel])) catch _ {
      ground.board.rehome(wheel)
    }

    ground.run()
    expect ground.board.offset(wheel) == 0 and Char(ground.rig.text()[wheel]) == pair.wanted[wheel]
  }
}

fn Pair.check_sighting(edit self, wheel: Size, seen: Char) {
  edit board = @ground.board
  before = copy board
  if board.status(wheel) is not :landed {
    expect board.learn_offset(wheel, seen) fails :not_landed
  } else if seen == @wanted[wheel] or not @needs_rehoming[wheel] {
    expect board.learn_offset(wheel, seen) == if seen == 'a' { :ambiguous } else { :certain }
    expect (board.offset(wheel) == before.offset(wheel)) == (seen == @wanted[wheel])
  } else {
    expect board.learn_offset(wheel, seen) fails :needs_rehoming
    expect board.offset(wheel) == before.offset(wheel) and board.is_idle() == before.is_idle()
  }
}

test "a new offset needs rehoming exactly when the wheel was changed while landed" (seed: u32) {
  var rng = random.new(seed), pair = Pair.new(1 + rng.below(2))
  for _ in 0..200 {
    before = copy pair
    wheel = rng.below(2)
    match rng.below(10) {
      0 | 1 => pair.request(wheel, edit rng)
      2 => pair.ground.board.set_offset(wheel, rng.below(2))
      3 => pair.ground.rig.miss(wheel, [1, 20][rng.below(2)])
      4 => {
        pair.ground.board.rehome(wheel)
        pair.needs_rehoming[wheel] = false
      }
      5 | 6 => pair.check_sighting(wheel, any_character(edit rng))
      else => pair.ground.step(1 + rng.below(8))
    }

    for number in 0..2 {
      is_changed = pair.wanted[number] != before.wanted[number]
        or pair.ground.board.offset(number) != before.ground.board.offset(number)
      if is_changed and before.ground.board.status(number) is :landed {
        pair.needs_rehoming[number] = true
      }
    }
  }
}
