// How the public calls turn text and offsets into changes to wheels, and put their fields in line.

part of splitflap

fn Board.latest_text(self, field: Field) -> List<Char> {
  spec span = @spans[field.index]
  claim result.size == span.end - span.first
  claim every position, character in result { character == @requested(span.first + position) }

  Span { first, end } = @spans[field.index]
  @wheels[first..end].map(wheel => @alphabets[wheel.alphabet_index].flaps[wheel.target])
}

// Sends each of a field's wheels to a flap. It's a change unless they were all going there already.
fn Board.aim(edit self, field: Field, targets: [u8]) {
  proved require field.index < @spans.size
  spec span = old @spans[field.index]
  proved require targets.size == span.end - span.first
  proved require every position, target in targets {
    @alphabet_of(span.first + position).is_first(target)
  }

  claim @has_same_wheels_but_for_text(old self)
  claim every number, wheel in @wheels {
    if span.first <= number < span.end {
      was = (old @wheels)[number]
      wheel.target == targets[number - span.first]
        and wheel.was_changed_while_landed()
          == (was.was_changed_while_landed() or (was.has_landed() and wheel.target != was.target))
    } else {
      @has_same_wheel(old self, number)
    }
  }

  spec is_same_text = every position, target in targets {
    (old @wheels)[span.first + position].target == target
  }

  claim if is_same_text {
    identical(self, old self)
  } else {
    every index, rank in @queue.ranks {
      index == field.index
        or (rank == (old @queue.ranks)[index]
          and rank.changed_at < @queue.ranks[field.index].changed_at)
    }
  }

  first = @spans[field.index].first
  var is_changed = false
  for position, target in targets {
    invariant every number, each in @wheels {
      each.alphabet_index == (old @wheels)[number].alphabet_index
        and each.target
          == if first <= number < first + position {
            targets[number - first]
          } else {
            (old @wheels)[number].target
          }
    }

    edit wheel = @wheels[first + position]
    if wheel.target != target {
      wheel.aim(@alphabets[wheel.alphabet_index], target)
      is_changed = true
    }
  }

  prove is_changed == not is_same_text
  if is_changed { @queue.note_change(field.index) }
}

// Finds a flap for each character on its own wheel.
fn Board.flaps_for(self, field: Field, characters: [Char]) -> List<u8> fails BadText {
  spec span = @spans[field.index]
  claim succeeds == @can_show(span, characters)
  claim if succeeds {
    result.size == characters.size and every position, flap in result {
      @flaps_of(span.first + position).get(flap) == characters[position]
        and @alphabet_of(span.first + position).is_first(flap)
    }
  }

  Span { first, end } = @spans[field.index]
  if characters.size != end - first { fail :wrong_width(end - first, characters.size) }

  var flaps = List<u8>()
  for position, character in characters {
    flap = @alphabet_of(first + position).find(character) else fail :no_flap(position, character)
    flaps.push(flap)
  }

  flaps
}

fn Board.alphabet_of(self, wheel: Size) -> read Alphabet {
  @alphabets[@wheels[wheel].alphabet_index]
}

fn Board.field_of(self, wheel: Size) -> Field {
  require wheel < @wheels.size
  claim result.index < @spans.size
    and @spans[result.index].first <= wheel < @spans[result.index].end

  Field { index: @spans.partition_point(span => span.end <= wheel) }
}

fn Board.change_offset(edit self, number: Size, offset: u8) {
  if @wheels[number].offset == offset { return }
  @queue.note_change(@field_of(number).index)
  edit wheel = @wheels[number]
  wheel.set_offset(@alphabets[wheel.alphabet_index], offset)
}
