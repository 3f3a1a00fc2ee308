// Generated matches, in which requests and faults interrupt each other. They're judged only by what
// the simulated wheels do. The rig itself fails a test that goes over the power limit.

import splitflap { Field, Hardware }
import ./ground { Ground }

// Each wheel has every Letter, on 3 to 12 flaps.
const alphabets: List<Text> = ["abc", "cabbac", "abcabc", "b..a...c..a.", "ccccab", "a.b.c"]

// The first wheel of each field, and then the end.
const edges = [0, 3, 5, 6]

type Letter = a | b | c
type FieldNumber = Int where 0 <= it < 3
type WheelNumber = Int where 0 <= it < 6
type Motors = Int where 1 <= it <= 7
type Few = Int where 1 <= it <= 5

data Setup { motors: Motors, starts: [u8; 6], offsets: [u8; 6] }

// After `start_flap`, the next event comes while motors are running.
type Event = show(FieldNumber, [Letter; 3]) | ticks(Few) | start_flap
type Mishap = miss(Few) | nudge | jam | stuck_on | stuck_off | rehome

data Match { ground: Ground, fields: List<Field>, wanted: List<u8> }

fn Match.new(setup: Setup) -> Match {
  var ground = Ground.new(setup.motors), fields = List<Field>()
  layout = alphabets.map(characters => splitflap.Alphabet.new(characters))
  for field in 0..3 {
    fields.push(ground.board.add_field(layout[edges[field]..edges[field + 1]]))
  }

  for wheel, alphabet in layout {
    offset = Int(setup.offsets[wheel]) % alphabet.flaps.size
    ground.rig.add_wheel(alphabet, Int(setup.starts[wheel]) % alphabet.flaps.size, offset)
    ground.board.set_offset(wheel, offset)
  }

  Match { ground, fields, wanted: alphabets.map(characters => characters[0]) }
}

fn Match.play(edit self, event: Event) {
  match event {
    :show(field, letters) => {
      text = letters[..edges[field + 1] - edges[field]].map(letter => letter.name).join("")
      @ground.board.show(@fields[field], text)
      @wanted[edges[field]..edges[field + 1]].copy_from(text)
    }
    :ticks(ticks) => @ground.step(ticks)
    :start_flap => with Hardware = edit @ground.rig { @ground.board.tick() }
  }
}

fn Match.finish(edit self) {
  @ground.rig.settle()
  @ground.run()
}

fn Match.is_correct(self, wheel: Size) -> Bool { @ground.rig.text()[wheel] == @wanted[wheel] }

test "healthy wheels end on their latest characters" (setup: Setup, events: List<Event>) {
  var game = Match.new(setup)
  for event in events { game.play(event) }
  game.finish()
  expect game.ground.rig.text().bytes == game.wanted
  expect game.fields.all(field => game.ground.board.has_landed(field))
}

// This also shows that no wheel passes a duplicate, since it would be correct as it left that one.
test "once it has found home, a correct wheel is never pulsed" (setup: Setup, events: List<Event>) {
  var game = Match.new(setup)
  game.finish()
  for event in events {
    if event is :show(_, _) { game.play(event) }
    for _ in 0..if event is :ticks(ticks) { ticks } else { 1 } {
      game.ground.rig.settle()
      game.play(:start_flap)
      expect not game.ground.rig.moving.any(wheel => game.is_correct(wheel))
    }
  }
}

test "a bad wheel spoils no other, and is right once it's mended" (
  setup: Setup,
  bad: WheelNumber,
  events: List<(Event, Mishap?)>,
) {
  var game = Match.new(setup)
  for (event, mishap) in events {
    game.play(event)
    edit ground = game.ground
    match mishap else continue {
      :miss(pulses) => ground.rig.miss(bad, pulses)
      :nudge => ground.rig.nudge(bad)
      :jam => ground.rig.jam(bad)
      :stuck_on => ground.rig.set_sensor(bad, :stuck_on)
      :stuck_off => ground.rig.set_sensor(bad, :stuck_off)
      :rehome => ground.board.rehome(bad)
    }
  }

  game.finish()
  for wheel in 0..6 { expect wheel == bad or game.is_correct(wheel) }
  expect game.ground.board.jammed_wheels().all(wheel => wheel == bad)

  game.ground.rig.miss(bad, 0)
  game.ground.rig.unjam(bad)
  game.ground.rig.set_sensor(bad, :working)
  game.ground.board.rehome(bad)
  game.finish()
  expect game.ground.rig.text().bytes == game.wanted and game.ground.board.jammed_wheels() == []
}
