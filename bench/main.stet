// Times random changes on boards of several shapes, with the simulator's own time included, and
// measures the driver's memory.

import bytes
import random
import splitflap { Alphabet, Board, Field, Hardware, MotorLimit }
import ../simulator { Rig }

fn main() {
  measure(fields: 12, width: 5, flaps: 40, motors: 8, rounds: 10_000)
  measure(fields: 100, width: 40, flaps: 64, motors: 200, rounds: 100)
  measure(fields: 16_384, width: 4, flaps: 256, motors: 64, rounds: 2)
  measure(fields: 16_384, width: 4, flaps: 256, motors: 64, rounds: 2, priorities: 10)
  measure(fields: 1, width: 4096, flaps: 256, motors: 16, rounds: 2)
}

fn measure(
  fields: Size,
  width: Size,
  flaps: Size,
  motors: MotorLimit,
  rounds: Size,
  priorities: Size = 1,
) {
  var characters = ""
  for flap in 0..flaps { characters.push_char(Char(u8(flap))) }
  alphabet = Alphabet.new(characters)
  layout = List.filled(width, alphabet)

  var board = Board.new(motors), rig = Rig.new(motors), handles = List<Field>()
  for _ in 0..fields { handles.push(board.add_field(layout)) }
  for at, field in handles { board.set_priority(field, at % priorities) }
  for _ in 0..fields * width { rig.add_wheel(alphabet) }
  rig.run(edit board)

  var rng = random.new(1), ticks = 0, showing = 0s, ticking = 0s
  for _ in 0..rounds {
    texts = handles.map(_ => random_text(edit rng, alphabet, width))
    started = Clock.monotonic()
    for at, field in handles { board.show(field, texts[at]) }
    shown = Clock.monotonic()
    while not board.is_idle() {
      with Hardware = edit rig { board.tick() }
      rig.settle()
      ticks += 1
    }

    ticking += Clock.monotonic() - shown
    showing += shown - started
    if rig.text() != texts.join("") { panic("the board shows the wrong text") }
  }

  memory = bytes.memory_size(board) else panic("a Board is plain data")
  Console.print("{fields} x {width} wheels, {flaps} flaps, {motors} motors: {memory} bytes")
  if priorities > 1 { Console.print("  with {priorities} priorities") }
  Console.print("  {showing.micros() * 1000 / (rounds * fields)} ns a request")
  Console.print("  {ticking.micros() * 1000 / ticks} ns a tick, and {ticks / rounds} ticks a round")
  if fields > 1 { measure_swaps(edit board, edit rig, handles, rounds) }
}

// Swaps each field in the first half of the board with its partner in the second.
fn measure_swaps(edit board: Board, edit rig: Rig, fields: [Field], rounds: Size) {
  pairs = fields.size / 2
  var swapping = 0s
  for _ in 0..rounds {
    var wanted = rig.text().char_list()
    wanted.rotate_left(wanted.size / 2)
    started = Clock.monotonic()
    for at in 0..pairs { board.swap(fields[at], fields[pairs + at]) }
    swapping += Clock.monotonic() - started
    rig.run(edit board)
    if rig.text().char_list() != wanted { panic("the board shows the wrong text") }
  }

  Console.print("  {swapping.micros() * 1000 / (rounds * pairs)} ns a swap")
}

fn random_text(edit rng: random.Rng, alphabet: Alphabet, width: Size) -> Text {
  var text = ""
  for _ in 0..width {
    text.push_char(alphabet.flaps[rng.below(alphabet.flaps.size)])
  }

  text
}
