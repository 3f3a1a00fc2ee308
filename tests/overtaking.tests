// Generated matches on boards with several priorities. The rig itself fails a test that goes over
// the power limit.

import random
import splitflap { Field }
import ./ground { Ground }

// A short alphabet makes for many landings.
const flaps = "0123"

// The first wheel of each field, and then the end.
const edges = [0, 5, 8, 10, 12, 13]
const field_count = 5
const wheel_count = 13

type Motors = Int where 1 <= it <= 6

data Match { ground: Ground, fields: List<Field> }

fn width(field: Size) -> Size { edges[field + 1] - edges[field] }

fn Match.new(motors: Motors) -> Match {
  var ground = Ground.new(motors), fields = List<Field>()
  for field in 0..field_count {
    fields.push(ground.add_field(List<Str>.filled(width(field), flaps)))
  }

  ground.run()
  Match { ground, fields }
}

fn Match.tick(edit self) -> List<Size> { @ground.rig.step(edit @ground.board).sorted() }

fn any_digits(edit rng: random.Rng, field: Size) -> List<Int> {
  List.filled_by(width(field), _ => rng.below(flaps.size))
}

fn any_priority(edit rng: random.Rng) -> Int { [0, 1, 9][rng.below(3)] }

fn text_of(digits: [Int]) -> Text { digits.map(digit => "{digit}").join("") }

// Gives a field a request or a fault, which the seed chooses.
fn Match.disturb(edit self, field: Size, seed: u32) {
  var rng = random.new(seed)
  wheel = edges[field] + rng.below(width(field))
  match rng.below(10) {
    0 => @ground.rig.miss(wheel, 1 + rng.below(20))
    1 => @ground.rig.nudge(wheel)
    2 => @ground.board.rehome(wheel)
    3 => @ground.board.set_offset(wheel, rng.below(flaps.size))
    else => @ground.board.show(@fields[field], text_of(any_digits(edit rng, field)))
  }
}

// A field that's wider than the limit may delay others as it lands, so here it's never a lower one.
// The model below covers those.
test "higher fields move and report just as if the lower ones were at rest" (
  seed: u32,
  motors: Motors,
) {
  var rng = random.new(seed), busy = Match.new(motors)
  priorities = List.filled_by(field_count, field => if width(field) > motors {
    2 + rng.below(2)
  } else {
    rng.below(4)
  })

  for field, priority in priorities { busy.ground.board.set_priority(busy.fields[field], priority) }
  var quiet = copy busy
  for _ in 0..200 {
    if rng.below(3) == 0 {
      (field, event) = (rng.below(field_count), u32(rng.below(1_000_000)))
      busy.disturb(field, event)
      if priorities[field] >= 2 { quiet.disturb(field, event) }
    }

    (pulsed, pulsed_alone) = (busy.tick(), quiet.tick())
    for field, priority in priorities {
      if priority < 2 { continue }
      for wheel in edges[field]..edges[field + 1] {
        expect pulsed.has(wheel) == pulsed_alone.has(wheel)
        expect busy.ground.board.status(wheel) == quiet.ground.board.status(wheel)
      }
    }
  }
}

// The rules for healthy wheels, written slowly and plainly.
data Model {
  motors: Int,
  shown: List<Int> = List.filled(wheel_count, 0),
  wanted: List<Int> = List.filled(wheel_count, 0),
  priorities: List<Int> = List.filled(field_count, 0),
  // The fields in the order of their latest changes.
  changed: List<Size> = [],
  landing: Size? = none,
}

fn Model.show(edit self, field: Size, digits: [Int]) {
  if @wanted[edges[field]..edges[field + 1]] == digits { return }
  @wanted[edges[field]..edges[field + 1]].copy_from(digits)
  @changed.retain(other => other != field)
  @changed.push(field)
  if @landing == field { @landing = none }
}

fn Model.swap(edit self, first: Size, second: Size) {
  first_had = copy @wanted[edges[first]..edges[first + 1]]
  second_had = copy @wanted[edges[second]..edges[second + 1]]
  @show(first, second_had)
  @show(second, first_had)
}

fn Model.to_go(self, wheel: Size) -> Int { (@wanted[wheel] - @shown[wheel]).floor_mod(flaps.size) }

// Returns the wheels that have yet to land, with the furthest first.
fn Model.unlanded(self, field: Size) -> List<Size> {
  List<Size>
    .filled_by(width(field), at => edges[field] + at)
    .filter(wheel => @to_go(wheel) > 0)
    .sorted_by(wheel => -@to_go(wheel))
}

fn Model.furthest(self, field: Size) -> Int { @to_go(@unlanded(field)[0]) }

// Chooses a field's wheels, given the motors that other priorities left and the equals ahead of it.
fn Model.movers(self, field: Size, spare: Int, equals: [Size]) -> List<Size> {
  free = spare - equals.sum(other => min(@unlanded(other).size, @motors))
  if free <= 0 { return [] }
  wheels = @unlanded(field)
  furthest = @furthest(field)
  laggards = wheels.filter(wheel => @to_go(wheel) == furthest)
  if wheels.size <= free { return laggards }
  if furthest == 1 {
    return if free == @motors { wheels.first_items(free) } else { [] }
  }

  if equals.map(other => @furthest(other)).max() is some(wait) {
    due_meanwhile = wheels.count(wheel => @to_go(wheel) > furthest - wait)
    return if due_meanwhile <= free { laggards } else { [] }
  }

  taking_turns = wheels.filter(wheel => @to_go(wheel) >= max(furthest - 1, 2))
  taking_turns.first_items(free)
}

fn Model.tick(edit self) -> List<Size> {
  line = @changed
    .filter(field => not @unlanded(field).is_empty())
    .sorted_by(field => (@landing != field, -@priorities[field]))
  var pulsed = List<Size>(), landing: Size? = none
  var running = List.filled(field_count, 0)
  for place, field in line {
    equals = line[..place].filter(other => @priorities[other] == @priorities[field])
    spare =
      @motors - line[..place].filter(other => not equals.has(other)).sum(other => running[other])
    movers = @movers(field, spare, equals)
    if @furthest(field) == 1 and 0 < movers.size < @unlanded(field).size { landing = field }
    running[field] = movers.size
    pulsed.extend(movers)
  }

  @landing = landing
  for wheel in pulsed { @shown[wheel] = (@shown[wheel] + 1) % flaps.size }
  pulsed.sorted()
}

test "a board moves and reports as the model does, and ends on its text" (
  seed: u32,
  motors: Motors,
) {
  var rng = random.new(seed), game = Match.new(motors), model = Model { motors }
  pause = 2 + rng.below(6)
  for tick in 0..150 {
    while tick < 100 and rng.below(pause) == 0 {
      field = rng.below(field_count)
      if rng.below(3) == 0 {
        model.priorities[field] = any_priority(edit rng)
        game.ground.board.set_priority(game.fields[field], model.priorities[field])
      } else {
        digits = any_digits(edit rng, field)
        model.show(field, digits)
        game.ground.board.show(game.fields[field], text_of(digits))
      }
    }

    while tick < 100 and rng.below(pause) == 0 {
      (first, second) = (rng.below(field_count), rng.below(field_count))
      edit board = game.ground.board
      if width(first) == width(second) {
        model.swap(first, second)
        board.swap(game.fields[first], game.fields[second])
      } else {
        expect board.swap(game.fields[first], game.fields[second]) fails :wrong_width(_, _)
      }
    }

    pulsed = game.tick()
    expect pulsed == model.tick()
    for wheel in 0..wheel_count {
      expect (game.ground.board.status(wheel) is :landed)
        == (model.to_go(wheel) == 0 and not pulsed.has(wheel))
    }
  }

  expect game.ground.board.is_idle() and game.ground.rig.text() == text_of(model.wanted)
}

test "the motors that a landing leaves are shared as in the model, whoever is waiting" (seed: u32) {
  motors: Motors = each(2, 3, 4)
  var rng = random.new(seed), game = Match.new(motors), model = Model { motors }
  model.show(0, [1; 5])
  game.ground.board.show(game.fields[0], "11111")
  expect game.tick() == model.tick()

  for field in 0..field_count {
    model.priorities[field] = any_priority(edit rng)
    game.ground.board.set_priority(game.fields[field], model.priorities[field])
  }

  for field in 1..field_count {
    digits = any_digits(edit rng, field)
    model.show(field, digits)
    game.ground.board.show(game.fields[field], text_of(digits))
  }

  while not game.ground.board.is_idle() { expect game.tick() == model.tick() }
}
