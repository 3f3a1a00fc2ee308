// The ways in which a call on a board can be refused, and their messages.

part of splitflap

pub data TooManyAlphabets {}

pub TooManyAlphabets is Shown {
  fn text(self) -> Text { "a board has at most {max_alphabets} different alphabets" }
}

// Widths and positions count characters, and a field's first position is 0.
pub type BadText =
  | wrong_width(wheels: Size, characters: Size)
  | no_flap(position: Size, character: Char)

pub BadText is Shown {
  fn text(self) -> Text {
    match self {
      :wrong_width(wheels, characters) => "the text's width is {characters}, not {wheels}"
      :no_flap(position, character) => "the wheel at position {position} has no '{character}'"
    }
  }
}

pub data BadPriority { priority: Int }

pub BadPriority is Shown {
  fn text(self) -> Text { "a priority is 0 to {max_priority}, not {@priority}" }
}

pub type BadSighting = not_landed | no_flap(Char) | needs_rehoming

pub BadSighting is Shown {
  fn text(self) -> Text {
    match self {
      :not_landed => "the wheel hasn't landed"
      :no_flap(character) => "the wheel has no '{character}'"
      :needs_rehoming => "the wheel may have slipped, so rehome it first"
    }
  }
}

pub data BadOffset { offset: Int, flaps: Size }

pub BadOffset is Shown {
  fn text(self) -> Text {
    "a wheel of {@flaps} flaps can't have an offset of {@offset}"
  }
}
