// A rugby match on a simulated board of seven wheels, whose power supply can turn three at once.
// Each line is one tick, with a * for each motor that ran.

import splitflap { Alphabet, Board, Hardware }
import ../simulator { Rig }

const motor_limit = 3

fn main() {
  letters = Alphabet.new(" 12DFHNST")
  tens = Alphabet.new(" 123456789")
  units = Alphabet.new("01234567890123456789")  // With two of each, none is over 9 flaps away.
  score_layout = [tens, units, tens, units]
  period_layout = [letters, letters, letters]

  var board = Board.new(motor_limit)
  score = board.add_field(score_layout)
  period = board.add_field(period_layout)

  // The driver isn't told where the wheels stand, or how their sensors were fitted.
  var rig = Rig.new(motor_limit)
  for at, alphabet in score_layout {
    rig.add_wheel(alphabet, showing: 7, offset: [4, 1, 8, 6][at])
  }

  for at, alphabet in period_layout { rig.add_wheel(alphabet, showing: 4, offset: [0, 3, 6][at]) }

  rig.run(edit board)
  Console.print("The wheels have found home.\n{picture(rig)}")
  for wheel, seen in rig.text().char_list() {
    if board.learn_offset(wheel, seen) is :ambiguous { Console.print("Check wheel {wheel} again.") }
  }

  board.show(period, "1ST")
  rig.run(edit board)
  Console.print("\nThe scorer types in what they show, and the match can start.\n{picture(rig)}")

  board.show(score, " 7 3")
  watch("A try and a penalty. The 3 starts late, to land with the 7.", edit board, edit rig)

  rig.miss(1, 2)
  board.show(score, "12 3")
  watch("Another try. The 7 misses two flaps, and makes them up at home.", edit board, edit rig)

  board.show(score, "12 E") catch refusal { Console.print("\nA typo is refused: {refusal}.") }

  rig.jam(3)
  board.show(score, "1511")
  board.show(period, "2ND")
  rig.run(edit board)
  Console.print("\nIt's 15-11, but a wheel is stuck where its sensor can't tell.\n{picture(rig)}")
  board.rehome(3)
  rig.run(edit board)
  Console.print("\nIt's sent to find home, and never gets there. Jammed: {board.jammed_wheels()}")

  rig.unjam(3)
  board.rehome(3)
  rig.run(edit board)
  Console.print("\nOnce it's freed, it catches up.\n{picture(rig)}")

  board.show(score, "2020")
  watch("Four digits change, so they take turns and land in two ticks.", edit board, edit rig)

  overtake_a_message(score_layout)
  change_ends([tens, units])
}

// The next pitch has a board with a message in place of the period.
fn overtake_a_message(score_layout: [Alphabet]) {
  message_layout = List.filled(4, Alphabet.new(" AEST"))
  var board = Board.new(motor_limit), rig = Rig.new(motor_limit)
  score = board.add_field(score_layout)
  message = board.add_field(message_layout)
  board.set_priority(score, 1)
  for alphabet in score_layout + message_layout { rig.add_wheel(alphabet) }

  board.show(message, "TEAS")
  Console.print("\nOn the next pitch, a message sets off.")
  watch_tick(edit board, edit rig)

  board.show(score, " 3 0")
  watch("A drop goal overtakes it. The message waits one flap short.", edit board, edit rig)
}

// The third pitch has a name and a score for each end.
fn change_ends(score_layout: [Alphabet]) {
  name_layout = List.filled(3, Alphabet.new(" AEKLMO"))
  var board = Board.new(motor_limit), rig = Rig.new(motor_limit)
  left_name = board.add_field(name_layout)
  left_score = board.add_field(score_layout)
  right_name = board.add_field(name_layout)
  right_score = board.add_field(score_layout)
  end_layout = name_layout + score_layout
  for alphabet in end_layout + end_layout { rig.add_wheel(alphabet) }

  board.show(left_name, "OAK")
  board.show(left_score, "12")
  board.show(right_name, "ELM")
  board.show(right_score, " 7")
  rig.run(edit board)
  Console.print("\nOn the third pitch, it's half time.\n{picture_of_ends(rig)}")

  board.swap(left_name, right_name)
  board.swap(left_score, right_score)
  rig.run(edit board)
  Console.print("\nThe teams change ends, and so do their names and scores.")
  Console.print(picture_of_ends(rig))
}

fn watch(caption: Str, edit board: Board, edit rig: Rig) {
  Console.print("\n{caption}")
  while not board.is_idle() { watch_tick(edit board, edit rig) }
}

// A real board's main loop does this, with its own Hardware and no `settle`.
fn watch_tick(edit board: Board, edit rig: Rig) {
  with Hardware = edit rig { board.tick() }
  if board.is_idle() { return }
  motors = rig.moving.size
  rig.settle()
  Console.print("{picture(rig)}  {"*".repeat(motors)}")
}

fn picture(rig: Rig) -> Text {
  flaps = framed_flaps(rig)
  "  HOME {flaps[..2].join("")}  AWAY {flaps[2..4].join("")}  {flaps[4..].join("")}"
}

fn picture_of_ends(rig: Rig) -> Text {
  ends = framed_flaps(rig).chunks(5).map(flaps => "{flaps[..3].join("")} {flaps[3..].join("")}")
  "  {ends.join("  -  ")}"
}

fn framed_flaps(rig: Rig) -> List<Text> { rig.text().char_list().map(character => "[{character}]") }
