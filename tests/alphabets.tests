// Which alphabets are refused because one of their characters is several.

import splitflap { Alphabet, CompoundCharacter }
import ./ground { Ground, digits }

test "an alphabet is refused if a football, a flag or a letter is two Unicode characters" {
  expect Alphabet.new(" \u{26BD}\u{FE0F}{digits}") fails CompoundCharacter { flap: 1 }
  expect Alphabet.new(" \u{1F1EB}\u{1F1F7}{digits}") fails CompoundCharacter { flap: 1 }
  expect Alphabet.new(" AE\u{301}BC") fails CompoundCharacter { flap: 2 }
  expect Alphabet.new(" A\u{C9}BC").flaps == [' ', 'A', '\u{C9}', 'B', 'C']
}

test "a refusal gives the first compound character, even if the number of flaps is bad too" {
  flap = each(0, 255, 256, 1000)
  typed = "\u{C9}".repeat(flap) + "E\u{301}".repeat(each(1, 2))
  expect Alphabet.new(typed) fails CompoundCharacter { flap: flap }
  expect "{CompoundCharacter { flap }}"
    == "flap {flap} looks like one character, but is several Unicode characters"
}

test "a football of one Unicode character is one flap, and text isn't converted to fit it" {
  alphabet = " \u{26BD}{digits}"
  expect Alphabet.new(alphabet).flaps.size == 12

  var ground = Ground.new(8)
  score = ground.add_field([alphabet])
  expect ground.change(score, "3") == ["#####"] and ground.rig.text() == "3"
  expect ground.board.show(score, "\u{26BD}\u{FE0F}") fails :wrong_width(1, 2)
}

// A person sees each of these as one character, whichever of them stand beside it.
table Symbol    | typed: Str {
  blank         | " "
  letter        | "E"
  accented      | "\u{C9}"
  football      | "\u{26BD}"
  trophy        | "\u{1F3C6}"
  syllable      | "\u{D55C}"
  line_feed     | "\n"
  with_accent   | "E\u{301}"
  with_vowel    | "\u{915}\u{93F}"
  with_prefix   | "\u{600}1"
  with_selector | "\u{26BD}\u{FE0F}"
  with_tone     | "\u{1F44D}\u{1F3FD}"
  keycap        | "1\u{FE0F}\u{20E3}"
  flag          | "\u{1F1EB}\u{1F1F7}"
  joined        | "\u{1F469}\u{200D}\u{1F467}"
  jamo          | "\u{1112}\u{1161}\u{11AB}"
  crlf          | "\r\n"
}

test "an alphabet has one flap for each character that a person sees, or is refused" {
  seen = List<Text>.filled_by(3, _ => each(Symbol.all).typed)
  if seen.find_where(typed => typed.char_count() > 1) is some(flap) {
    expect Alphabet.new(seen.join("")) fails CompoundCharacter { flap: flap }
  } else {
    expect Alphabet.new(seen.join("")).flaps.map(flap => "{flap}") == seen
  }
}
