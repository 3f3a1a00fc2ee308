// Returns a wheel of "abcde" that wants "d", after readings in which H is home and a dot isn't.
fn after_readings(readings: Str) -> Wheel {
  letters = Alphabet.new("abcde")
  var wheel = Wheel.new(0)
  wheel.aim(letters, 3)
  for reading in readings.chars {
    expect wheel.mode is not :jammed  // A board never reads a jammed wheel, which could revive it.
    wheel.note_reading(letters, reading == 'H', patience: 2)
  }

  wheel
}

test "a wheel lands only by counting from home" {
  expect after_readings(each("H...", ".H...", "....H...")).has_landed()
  expect not after_readings(each("", "...", "....", "H..")).has_landed()
}

test "a count that reaches home too soon is dropped, and starts again at home" {
  expect after_readings("H.....").mode is :seeking
  expect after_readings("H......H...").has_landed()
}

test "a home that comes early corrects the count" { expect after_readings("H..H").to_go == 3 }

test "a flap that's missed at home isn't counted" { expect after_readings("HHH...").has_landed() }

test "a home that passes unseen is found on the next lap" {
  expect after_readings("H.........H...").has_landed()
}

test "a wheel is jammed if it never finds home, never leaves it, or is always early" {
  readings = each(".......", "H...........", "HHHH", "H.H.H.H")
  expect after_readings(readings[..readings.size - 1]).mode is not :jammed
  expect after_readings(readings).mode is :jammed
}

test "a whole lap clears the strikes" { expect after_readings("HHH....HHH....HHH...").has_landed() }

test "a wheel that has just left its target goes around again" {
  expect after_readings("H....").to_go == 4
}
