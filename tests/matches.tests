// Generated matches, in which requests and faults interrupt each other. They're judged only by what
// the simulated wheels do.

import ./generating { Motors }
import ./ground { Fitting, Ground }

// Each wheel has every Letter, on 3 to 12 flaps.
const alphabets: List<Text> = ["abc", "cabbac", "abcabc", "b..a...c..a.", "ccccab", "a.b.c"]

type Letter = a | b | c
type FieldNumber = Int where 0 <= it < 3
type WheelNumber = Int where 0 <= it < 6
type Priority = Int where 0 <= it <= 2
type Few = Int where 1 <= it <= 5

data Setup { motors: Motors, starts: [u8; 6], offsets: [u8; 6] }

// After `start_flap`, the next event comes while motors are running.
type Event =
  | show(FieldNumber, [Letter; 3])
  | prioritize(FieldNumber, Priority)
  | ticks(Few)
  | start_flap

type Mishap = miss(Few) | nudge | jam | stuck_on | stuck_off | rehome

data Match { ground: Ground, wanted: List<u8> }

// Returns a match on fields of three wheels, two and one, whose board knows their offsets.
fn Match.new(setup: Setup) -> Match {
  fittings = List.filled_by(6, wheel => Fitting {
    flaps: alphabets[wheel],
    showing: Int(setup.starts[wheel]) % alphabets[wheel].size,
    offset: Int(setup.offsets[wheel]) % alphabets[wheel].size,
  })

  var ground = Ground.new(setup.motors)
  for field in [fittings[..3], fittings[3..5], fittings[5..]] { ground.fit_field(field) }
  for wheel, fitting in fittings { ground.board.set_offset(wheel, fitting.offset) }
  Match { ground, wanted: alphabets.map(characters => characters[0]) }
}

fn Match.play(edit self, event: Event) {
  match event {
    :show(field, letters) => {
      wheels = @ground.wheels[field]
      text = letters[..wheels.size].map(letter => letter.name).join("")
      for position, wheel in wheels { @wanted[wheel] = text[position] }
      @ground.board.show(@ground.fields[field], text)
    }
    :prioritize(field, priority) => @ground.board.set_priority(@ground.fields[field], priority)
    :ticks(ticks) => @ground.step(ticks)
    :start_flap => @ground.start_flaps()
  }
}

fn Match.finish(edit self) {
  @ground.rig.settle()
  @ground.run()
}

fn Match.is_correct(self, wheel: Size) -> Bool { @ground.rig.text()[wheel] == @wanted[wheel] }

test "healthy wheels end on their latest characters" (setup: Setup, events: List<Event>) {
  var game = Match.new(setup)
  for event in events { game.play(event) }
  game.finish()
  expect game.ground.rig.text().bytes == game.wanted
  expect game.ground.fields.all(field => game.ground.board.has_landed(field))
}

// This also shows that no wheel passes a duplicate, since it would be correct as it left that one.
test "once it has found home, a correct wheel is never pulsed" (setup: Setup, events: List<Event>) {
  var game = Match.new(setup)
  game.finish()
  for event in events {
    if event is :show(_, _) | :prioritize(_, _) { game.play(event) }
    for _ in 0..if event is :ticks(ticks) { ticks } else { 1 } {
      game.ground.rig.settle()
      game.play(:start_flap)
      expect not game.ground.rig.moving.any(wheel => game.is_correct(wheel))
    }
  }
}

// Counts the flaps that really have to fall before a wheel shows what's wanted.
fn Match.distance(self, wheel: Size) -> Size {
  (alphabets[wheel].repeat(2))[@ground.rig.flap(wheel)..].find(@wanted[wheel])
    else panic("each wheel has every letter")
}

// Runs one tick, and checks each field in which a wheel reaches its character.
fn Match.step_and_check_landings(edit self) {
  @ground.rig.settle()
  distances = List.filled_by(6, wheel => @distance(wheel))
  @ground.step()
  for wheels in @ground.wheels {
    landed = wheels.count(wheel => distances[wheel] > 0 and @is_correct(wheel))
    if landed == 0 { continue }
    expect wheels.all(wheel => distances[wheel] <= 1)
    expect landed == min(wheels.count(wheel => distances[wheel] > 0), @ground.board.motor_limit)
  }
}

test "a score lands together, though requests change in mid-flight" (
  setup: Setup,
  events: List<Event>,
) {
  var game = Match.new(setup)
  game.finish()
  for event in events {
    if event is :ticks(ticks) {
      for _ in 0..ticks { game.step_and_check_landings() }
    } else {
      game.play(event)
    }
  }

  for _ in 0..100 { game.step_and_check_landings() }
  expect game.ground.board.is_idle()
}

test "a score lands together, if its misses come to light before the last flap" (
  setup: Setup,
  texts: [[Letter; 3]; 3],
  misses: [Few; 6],
) {
  var game = Match.new(setup)
  game.finish()
  for field, letters in texts { game.play(:show(field, letters)) }
  for wheel, alphabet in alphabets {
    to_home = (Int(setup.offsets[wheel]) - game.ground.rig.flap(wheel)).floor_mod(alphabet.size)
    if max(to_home, 1) < game.distance(wheel) { game.ground.rig.miss(wheel, misses[wheel]) }
  }

  rows = game.ground.run()
  expect game.ground.rig.text().bytes == game.wanted
  for wheels in game.ground.wheels {
    landings = wheels.filter_map(wheel => rows[wheel].find_last('#')).sorted()
    [first, .., last] = landings else continue
    expect last - first + 1 == landings.size.ceil_div(setup.motors)
  }
}

test "once it's left alone among equals, a field with enough motors doesn't pause" (
  setup: Setup,
  events: List<Event>,
  priority: Priority,
) {
  var game = Match.new(setup)
  for event in events { game.play(event) }
  for field in 0..3 { game.play(:prioritize(field, priority)) }
  game.ground.rig.settle()
  game.ground.pulses.clear()
  rows = game.ground.run()
  for wheels in game.ground.wheels {
    moved = wheels.map(wheel => rows[wheel]).filter(row => row.contains("#"))
    if moved.size > setup.motors { continue }
    busy = List.filled_by(rows[0].size, tick => moved.any(row => row[tick] == '#'))
    expect busy.chunks_by(is_busy => is_busy).count(run => run[0]) <= 1
  }
}

test "a bad wheel spoils no other, and is right once it's mended" (
  setup: Setup,
  bad: WheelNumber,
  events: List<(Event, Mishap?)>,
) {
  var game = Match.new(setup)
  for (event, mishap) in events {
    game.play(event)
    edit ground = game.ground
    match mishap else continue {
      :miss(pulses) => ground.rig.miss(bad, pulses)
      :nudge => ground.rig.nudge(bad)
      :jam => ground.rig.jam(bad)
      :stuck_on => ground.rig.set_sensor(bad, :stuck_on)
      :stuck_off => ground.rig.set_sensor(bad, :stuck_off)
      :rehome => ground.board.rehome(bad)
    }
  }

  game.finish()
  for wheel in 0..6 { expect wheel == bad or game.is_correct(wheel) }
  expect game.ground.board.jammed_wheels().all(wheel => wheel == bad)

  game.ground.rig.miss(bad, 0)
  game.ground.rig.unjam(bad)
  game.ground.rig.set_sensor(bad, :working)
  game.ground.board.rehome(bad)
  game.finish()
  expect game.ground.rig.text().bytes == game.wanted and game.ground.board.jammed_wheels() == []
}
