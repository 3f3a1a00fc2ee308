// A plain model of priorities, landings and swaps, and generated matches that compare a board with
// it. The model calls nothing in the driver, so that no slip can change both.

import random
import ./generating { Motors, any_text, five_fields }
import ./ground { Ground }

// The rules for healthy wheels, written slowly and plainly.
data Model {
  motors: Int,
  // The wheels of each field, and each wheel's flaps, which have no duplicates.
  wheels: List<List<Size>>,
  flaps: List<Text>,
  // The flap that each wheel is on, and the one that it was asked for.
  shown: List<Size>,
  wanted: List<Size>,
  priorities: List<Int>,
  // The fields in the order of their latest changes.
  changed: List<Size> = [],
  landing: Size? = none,
}

// Returns a model of a board that's idle on its first flaps.
fn Model.new(motors: Motors, wheels: [List<Size>], flaps: [Text]) -> Model {
  zeros = List<Size>.filled(flaps.size, 0)
  Model { motors, wheels, flaps, shown: zeros, wanted: zeros, priorities: wheels.map(_ => 0) }
}

fn Model.text(self, field: Size) -> Text {
  @wheels[field].map(wheel => "{Char(@flaps[wheel][@wanted[wheel]])}").join("")
}

fn Model.show(edit self, field: Size, text: Str) {
  if @text(field) == text { return }
  for position, wheel in @wheels[field] {
    @wanted[wheel] = @flaps[wheel].find(text[position]) else panic("the wheel has no such flap")
  }

  @changed.retain(other => other != field)
  @changed.push(field)
  if @landing == field { @landing = none }
}

fn Model.swap(edit self, first: Size, second: Size) {
  (first_had, second_had) = (@text(first), @text(second))
  @show(first, second_had)
  @show(second, first_had)
}

fn Model.to_go(self, wheel: Size) -> Int {
  (@wanted[wheel] - @shown[wheel]).floor_mod(@flaps[wheel].size)
}

// Returns the wheels that have yet to land, with the furthest first.
fn Model.unlanded(self, field: Size) -> List<Size> {
  @wheels[field].filter(wheel => @to_go(wheel) > 0).sorted_by(wheel => -@to_go(wheel))
}

fn Model.furthest(self, field: Size) -> Int { @to_go(@unlanded(field)[0]) }

// Chooses a field's wheels, given the motors that other priorities left and the equals ahead of it.
fn Model.movers(self, field: Size, spare: Int, equals: [Size]) -> List<Size> {
  free = spare - equals.sum(other => min(@unlanded(other).size, @motors))
  if free <= 0 { return [] }
  wheels = @unlanded(field)
  furthest = @furthest(field)
  laggards = wheels.filter(wheel => @to_go(wheel) == furthest)
  if wheels.size <= free { return laggards }
  if furthest == 1 {
    return if free == @motors { wheels.first_items(free) } else { [] }
  }

  if equals.map(other => @furthest(other)).max() is some(wait) {
    due_meanwhile = wheels.count(wheel => @to_go(wheel) > furthest - wait)
    return if due_meanwhile <= free { laggards } else { [] }
  }

  taking_turns = wheels.filter(wheel => @to_go(wheel) >= max(furthest - 1, 2))
  taking_turns.first_items(free)
}

fn Model.tick(edit self) -> List<Size> {
  line = @changed
    .filter(field => not @unlanded(field).is_empty())
    .sorted_by(field => (@landing != field, -@priorities[field]))
  var pulsed = List<Size>(), landing: Size? = none
  var running = List.filled(@wheels.size, 0)
  for place, field in line {
    equals = line[..place].filter(other => @priorities[other] == @priorities[field])
    spare =
      @motors - line[..place].filter(other => not equals.has(other)).sum(other => running[other])
    movers = @movers(field, spare, equals)
    if @furthest(field) == 1 and 0 < movers.size < @unlanded(field).size { landing = field }
    running[field] = movers.size
    pulsed.extend(movers)
  }

  @landing = landing
  for wheel in pulsed { @shown[wheel] = (@shown[wheel] + 1) % @flaps[wheel].size }
  pulsed.sorted()
}

// A board and its model, which are given the same calls.
data Twins { ground: Ground, model: Model }

fn Twins.new(motors: Motors) -> Twins {
  ground = five_fields(motors)
  Twins { model: Model.new(motors, ground.wheels, ground.flaps), ground }
}

fn Twins.show(edit self, field: Size, text: Str) {
  @model.show(field, text)
  @ground.board.show(@ground.fields[field], text)
}

fn Twins.set_any_priority(edit self, field: Size, edit rng: random.Rng) {
  @model.priorities[field] = [0, 1, 9][rng.below(3)]
  @ground.board.set_priority(@ground.fields[field], @model.priorities[field])
}

fn Twins.swap(edit self, first: Size, second: Size) {
  if @model.wheels[first].size == @model.wheels[second].size {
    @model.swap(first, second)
    @ground.board.swap(@ground.fields[first], @ground.fields[second])
  } else {
    expect @ground.board.swap(@ground.fields[first], @ground.fields[second]) fails :wrong_width(
      _, _,
    )
  }
}

fn Twins.tick_and_compare(edit self) {
  pulsed = @ground.tick().sorted()
  expect pulsed == @model.tick()
  for wheel in 0..@model.flaps.size {
    expect (@ground.board.status(wheel) is :landed)
      == (@model.to_go(wheel) == 0 and not pulsed.has(wheel))
  }
}

test "a board moves and reports as the model does, and ends on its text" (
  seed: u32,
  motors: Motors,
) {
  var rng = random.new(seed), twins = Twins.new(motors)
  fields = twins.ground.fields.size
  pause = 2 + rng.below(6)
  for tick in 0..150 {
    while tick < 100 and rng.below(pause) == 0 {
      field = rng.below(fields)
      if rng.below(3) == 0 {
        twins.set_any_priority(field, edit rng)
      } else {
        twins.show(field, any_text(twins.ground, field, edit rng))
      }
    }

    while tick < 100 and rng.below(pause) == 0 { twins.swap(rng.below(fields), rng.below(fields)) }
    twins.tick_and_compare()
  }

  expect twins.ground.board.is_idle()
  expect twins.ground.rig.text()
    == List.filled_by(fields, field => twins.model.text(field)).join("")
}

test "the motors that a landing leaves are shared as in the model, whoever is waiting" (seed: u32) {
  var rng = random.new(seed), twins = Twins.new(each(2, 3, 4))
  fields = twins.ground.fields.size
  twins.show(0, "11111")
  twins.tick_and_compare()

  for field in 0..fields { twins.set_any_priority(field, edit rng) }
  for field in 1..fields { twins.show(field, any_text(twins.ground, field, edit rng)) }
  while not twins.ground.board.is_idle() { twins.tick_and_compare() }
}
