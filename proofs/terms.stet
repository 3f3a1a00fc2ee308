// The terms in which the claims of splitflap.stet and its parts are written.

part of splitflap

internal spec fn Board.wheel_count(self) -> Int { @wheels.size }

spec fn Board.flaps_of(self, number: Int) -> [Char] {
  @alphabets[@wheels[number].alphabet_index].flaps
}

internal spec fn Board.requested(self, number: Int) -> Char {
  @flaps_of(number)[@wheels[number].target]
}

spec fn Board.can_show(self, span: Span, characters: [Char]) -> Bool {
  characters.size == span.end - span.first
    and every position, character in characters { @flaps_of(span.first + position).has(character) }
}

// One field is as wide as another, and each of its wheels has the character that the other's was
// asked for.
spec fn Board.can_take_text(self, span: Span, source: Span) -> Bool {
  span.end - span.first == source.end - source.first
    and every position in 0..span.end - span.first {
      @flaps_of(span.first + position).has(@requested(source.first + position))
    }
}

// One field's latest text is the same as that of `source` on the other board.
spec fn Board.has_text_of(self, span: Span, other: Board, source: Span) -> Bool {
  span.end - span.first == source.end - source.first
    and every position in 0..span.end - span.first {
      @requested(span.first + position) == other.requested(source.first + position)
    }
}

// The wheel has counted every pulse since home, and that puts it on its requested character.
spec fn Board.is_counted_correct(self, number: Int) -> Bool {
  wheel = @wheels[number]
  wheel.mode is :counting
    and not wheel.needs_reading()
    and @counted_character(number) == @requested(number)
}

spec fn Board.counted_character(self, number: Int) -> Char {
  flaps = @flaps_of(number)
  flaps[@wheels[number].counted_flap(flaps.size)]
}

// What a wheel really shows, if its offset is right and `healthy_position` knows where it is.
internal spec fn Board.real_character(self, number: Int, since: Int, start: Int) -> Char? {
  wheel = @wheels[number]
  flaps = @flaps_of(number)
  past_home = try history.healthy_position(@histories[number], flaps.size, since, start)
  flaps[(wheel.offset + past_home) % flaps.size]
}

spec fn Board.has_same_wheel(self, other: Board, number: Int) -> Bool {
  identical(@wheels[number], other.wheels[number])
    and @flaps_of(number) == other.flaps_of(number)
    and @histories[number] == other.histories[number]
}

// The sensor has told both boards the same about this wheel.
spec fn Board.has_same_position(self, other: Board, number: Int) -> Bool {
  @wheels[number].has_same_position(other.wheels[number])
    and @histories[number] == other.histories[number]
}

spec fn Board.has_same_wheels_but_for_text(self, other: Board) -> Bool {
  @wheels.size == other.wheels.size and every number, wheel in @wheels {
    @flaps_of(number) == other.flaps_of(number)
      and wheel.offset == other.wheels[number].offset
      and @has_same_position(other, number)
  }
}

spec fn Board.is_checked(self, span: Span) -> Bool {
  every number in span.first..span.end { not @wheels[number].has_unchecked_flap() }
}

spec fn Board.is_fresh(self, number: Int) -> Bool {
  @wheels[number].is_fresh() and @histories[number].is_empty()
}

// Every other wheel is just as it was, and this one still has its alphabet and its request.
spec fn Board.changes_only(self, earlier: Board, changed: Int) -> Bool {
  @wheels.size == earlier.wheels.size
    and @flaps_of(changed) == earlier.flaps_of(changed)
    and @requested(changed) == earlier.requested(changed)
    and every number in 0..@wheels.size { number == changed or @has_same_wheel(earlier, number) }
}

// No other field has any of these wheels.
spec fn Board.is_apart(self, span: Span) -> Bool {
  every each in @spans {
    each == span or each.end <= span.first or span.end <= each.first
  }
}

spec fn Board.has_same_wheels_outside(self, earlier: Board, span: Span) -> Bool {
  every number in 0..@wheels.size {
    span.first <= number < span.end
      or (identical(@wheels[number], earlier.wheels[number])
        and @histories[number] == earlier.histories[number])
  }
}

spec fn Board.has_same_other_fields(self, earlier: Board, changed: Span) -> Bool {
  every span in @spans {
    if span.end <= changed.first or changed.end <= span.first {
      identical(@wheels[span.first..span.end], earlier.wheels[span.first..span.end])
    }
  }
}

// Every wheel has the same alphabet, offset, request and `was_changed_while_landed` on both boards.
internal spec fn Board.has_same_setup(self, other: Board) -> Bool {
  identical(@alphabets, other.alphabets)
    and @wheels.size == other.wheels.size
    and every number, wheel in @wheels { wheel.has_same_setup(other.wheels[number]) }
}

spec fn Board.work_of(self, number: Int) -> Int {
  opaque

  require 0 <= number < @wheels.size

  claim result >= 0

  @wheels[number].work_left(@flaps_of(number).size)
}

// This bounds the ticks that a board needs to come to rest, though very loosely.
internal spec fn Board.work_left(self) -> Int {
  opaque

  claim result >= Int(not @is_idle())

  @queue.fields.size + range_list(0, @wheels.size).sum(number => @work_of(number))
}

// The terms below are about the calls that a function has made to the hardware so far.

// What has passed between the driver and one wheel.
spec data Exchange { was_read: Bool, said_home: Bool, was_pulsed: Bool }

spec fn exchange_with(number: Size) -> Exchange {
  Exchange {
    was_read: Hardware.is_home(number) called,
    said_home: Hardware.is_home(number) returned true,
    was_pulsed: Hardware.pulse(number) called,
  }
}

spec fn Exchange.with_reading(self, events: [Event]) -> [Event] {
  if @was_read { events + [history.answer(@said_home)] } else { events }
}

spec fn Exchange.with_pulse(self, events: [Event]) -> [Event] {
  if @was_pulsed { events + [Event.pulse] } else { events }
}

spec fn is_untouched(span: Span) -> Bool {
  every number in span.first..span.end {
    not Hardware.is_home(number) called and not Hardware.pulse(number) called
  }
}

// The fields from this place in line on have had their last flaps checked, and no turn since.
spec fn Board.is_waiting_from(self, place: Size) -> Bool {
  (every later in place..@queue.fields.size { is_untouched(@spans[@queue.fields[later]]) })
    and every later in place..@queue.fields.size { @is_checked(@spans[@queue.fields[later]]) }
}

spec fn Board.may_pulse(self, span: Span) -> Bool {
  every number: Size {
    not span.first <= number < span.end
      or (number < @wheels.size and not Hardware.pulse(number) called)
  }
}

spec fn has_pulsed_any(first: Size, end: Size) -> Bool {
  any number in first..end { Hardware.pulse(number) called }
}

spec fn Board.has_pulsed_field(self, field: Size) -> Bool {
  has_pulsed_any(@spans[field].first, @spans[field].end)
}

// The wheels that have been pulsed are the field's wheels in motion, and none has started too soon.
spec fn Board.has_paced(self, span: Span) -> Bool {
  (every number in span.first..span.end {
    @wheels[number].needs_reading() == (Hardware.pulse(number) called)
  })
    and land_together(@wheels[span.first..span.end], @motor_limit)
    and wait_for_home(@wheels[span.first..span.end])
}

spec fn Board.has_paced_all(self) -> Bool {
  every span in @spans {
    if has_pulsed_any(span.first, span.end) { @has_paced(span) }
  }
}

// What a wheel becomes with the answer that its sensor has given, if it was asked.
spec fn Board.as_read(self, number: Size, exchange: Exchange) -> Wheel {
  wheel = @wheels[number]
  if not exchange.was_read { return wheel }
  wheel.after_reading(@alphabets[wheel.alphabet_index], exchange.said_home, @patience)
}

// The wheel was read only if it had to be, was pulsed only if it then had flaps to go, and has
// changed in no other way.
spec fn Board.has_noted(self, earlier: Board, number: Size, exchange: Exchange) -> Bool {
  opaque
  as_read = earlier.as_read(number, exchange)
  (not exchange.was_read or earlier.wheels[number].needs_reading())
    and (not exchange.was_pulsed or (as_read.lag() > 0 and not as_read.needs_reading()))
    and identical(
      @wheels[number],
      if exchange.was_pulsed { as_read.after_pulse() } else { as_read },
    )
    and @histories[number] == exchange.with_pulse(exchange.with_reading(earlier.histories[number]))
}

spec fn Board.has_noted_field(self, earlier: Board, span: Span) -> Bool {
  every number in span.first..span.end { @has_noted(earlier, number, exchange_with(number)) }
}

spec fn Board.has_noted_all(self, earlier: Board) -> Bool {
  every number in 0..@wheels.size { @has_noted(earlier, number, exchange_with(number)) }
}

// Of the wheels in a range, just those that needed it have been read.
spec fn Board.has_noted_readings(self, earlier: Board, first: Size, end: Size) -> Bool {
  (every number: Size {
    (Hardware.is_home(number) called)
      == (first <= number < end and earlier.wheels[number].needs_reading())
  })
    and every number in 0..@wheels.size {
      identical(@wheels[number], earlier.as_read(number, exchange_with(number)))
        and @histories[number] == exchange_with(number).with_reading(earlier.histories[number])
    }
}

// Some of the wheels that needed it have been read, and nothing else has happened to any.
spec fn Board.has_only_read(self, earlier: Board) -> Bool {
  every number in 0..@wheels.size {
    (not Hardware.is_home(number) called or earlier.wheels[number].needs_reading())
      and identical(@wheels[number], earlier.as_read(number, exchange_with(number)))
      and @histories[number] == exchange_with(number).with_reading(earlier.histories[number])
  }
}

// Of the wheels in a range, only some that had flaps to go have been pulsed.
spec fn Board.has_noted_pulses(self, earlier: Board, first: Size, end: Size) -> Bool {
  (every number: Size {
    if Hardware.pulse(number) called { first <= number < end and earlier.wheels[number].lag() > 0 }
  })
    and every number, wheel in earlier.wheels {
      noted = if Hardware.pulse(number) called { wheel.after_pulse() } else { wheel }
      identical(@wheels[number], noted)
        and @histories[number] == exchange_with(number).with_pulse(earlier.histories[number])
    }
}
