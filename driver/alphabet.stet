// The characters on a wheel's flaps, and the distances between them.

import unicode

// A wheel keeps each flap number in one byte.
pub const max_flaps = 256

pub type Alphabet { pub readonly flaps: List<Char> } where 2 <= flaps.size <= max_flaps

pub data BadFlapCount { flaps: Size }

pub BadFlapCount is Shown {
  fn text(self) -> Text { "a wheel has 2 to {max_flaps} flaps, not {@flaps}" }
}

// What a person sees as one character is several Unicode characters, as a flag is. The first flap
// is number 0.
pub data CompoundCharacter { flap: Size }

pub CompoundCharacter is Shown {
  fn text(self) -> Text {
    "flap {@flap} looks like one character, but is several Unicode characters"
  }
}

// Takes one character for each flap, in the order that they fall. A character may be repeated.
pub fn Alphabet.new(characters: Str) -> Alphabet fails CompoundCharacter | BadFlapCount {
  spec typed = characters.char_list().size
  claim succeeds == (2 <= typed <= 256 and typed == unicode.grapheme_count(characters))
  claim if succeeds { result.flaps == characters.char_list() }

  // There's one flap for each character that a person sees.
  claim if succeeds { result.flaps.size == unicode.grapheme_count(characters) }

  flaps = characters.char_list()
  if unicode.grapheme_count(characters) != flaps.size {
    flap = unicode.graphemes(characters).list().find_where(seen => seen.char_count() > 1)
      else panic("the counts can only differ if a grapheme is several characters")
    fail CompoundCharacter { flap }
  }

  if not 2 <= flaps.size <= max_flaps { fail BadFlapCount { flaps: flaps.size } }
  Alphabet { flaps }
}

// Returns the first flap that shows a character.
pub fn Alphabet.find(self, character: Char) -> u8? {
  claim (result is not none) == @flaps.has(character)
  claim if result is some(flap) { flap < @flaps.size and @flaps[flap] == character }
  claim if result is some(flap) { @is_first(flap) }

  u8(try @flaps.find(character))
}

// Returns the flap that shows once `steps` more have fallen, for less than one lap.
pub fn Alphabet.after(self, flap: Size, steps: Size) -> u8 {
  require flap < @flaps.size, steps < @flaps.size
  claim result < @flaps.size
  claim result == (flap + steps) % @flaps.size

  ahead = flap + steps
  u8(if ahead < @flaps.size { ahead } else { ahead - @flaps.size })
}

// Counts the steps forward from one flap to the nearest that has the same character as `target`.
pub fn Alphabet.distance(self, from: u8, target: u8) -> u8 {
  require from < @flaps.size, target < @flaps.size
  claim @is_nearest(from, result, @flaps[target])

  wanted = @flaps[target]
  for flap in Int(from)..@flaps.size {
    if @flaps[flap] == wanted { return u8(flap - from) }
  }

  for flap in 0..Int(target) {
    if @flaps[flap] == wanted { return u8(@flaps.size - from + flap) }
  }

  u8(@flaps.size - from + target)
}

// Whether seeing this flap's character tells you all that will follow it. That's so if the
// character is unique, or if the alphabet just repeats itself from each duplicate.
pub fn Alphabet.is_landmark(self, flap: u8) -> Bool {
  require flap < @flaps.size
  claim result
    == every other, character in @flaps { character != @flaps[flap] or @runs_alike(other, flap) }

  for other, character in @flaps {
    if character != @flaps[flap] { continue }
    for steps in 1..@flaps.size {
      if @flaps[@after(other, steps)] != @flaps[@after(flap, steps)] { return false }
    }
  }

  true
}

// The flap exists, and no earlier one has its character.
pub spec fn Alphabet.is_first(self, flap: Int) -> Bool {
  0 <= flap < @flaps.size and every earlier in 0..flap { @flaps[earlier] != @flaps[flap] }
}

// Whether a wheel that starts at `from` first shows the character after exactly `steps` flaps.
pub spec fn Alphabet.is_nearest(self, from: Int, steps: Int, character: Char) -> Bool {
  0 <= steps < @flaps.size and every flap, shown in @flaps {
    ahead = if flap >= from { flap - from } else { flap + @flaps.size - from }
    if ahead <= steps { (shown == character) == (ahead == steps) }
  }
}

// Wheels that start on these two flaps show the same characters as each other, all the way around.
pub spec fn Alphabet.runs_alike(self, a: Size, b: Size) -> Bool {
  every steps in 0..@flaps.size { @flaps[@after(a, steps)] == @flaps[@after(b, steps)] }
}

pub proof fn nearest_is_unique(alphabet: Alphabet, from: u8, a: u8, b: u8, character: Char) {
  require from < alphabet.flaps.size
  require alphabet.is_nearest(from, a, character), alphabet.is_nearest(from, b, character)
  claim a == b

  prove alphabet.flaps[alphabet.after(from, min(a, b))] == character
}
