test "an alphabet has 2 to 256 flaps, counted in characters" {
  expect Alphabet.new("") fails BadFlapCount { flaps: 0 }
  expect Alphabet.new("é") fails BadFlapCount { flaps: 1 }
  expect Alphabet.new("é½").flaps == ['é', '½']
  expect Alphabet.new("é".repeat(256)).flaps.size == 256
  expect Alphabet.new("a".repeat(257)) fails BadFlapCount { flaps: 257 }
}

test "the nearest duplicate is the first one ahead, however close one behind is" {
  alphabet = Alphabet.new("0a0bcde")
  expect alphabet.distance(1, 0) == 1
  expect alphabet.distance(2, 0) == 0
  expect alphabet.distance(3, 2) == 4
}

test "the largest wheel wraps around" {
  alphabet = Alphabet.new("a" + "b".repeat(255))
  expect alphabet.distance(1, 0) == 255
  expect alphabet.after(255, 255) == 254
}

test "a character has to match exactly" {
  alphabet = Alphabet.new(" ABA")
  expect alphabet.find('A') == 1
  expect alphabet.find('a') is none
}
