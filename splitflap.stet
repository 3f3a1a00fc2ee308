// A driver for a board of split-flap wheels, each of which turns only forward and senses one home
// position.

pub module

part driver/failures, driver/requests, driver/tick, proofs/terms, proofs/lemmas

import ./driver/alphabet as alphabets
import ./driver/pacing { Survey, land_together, wait_for_home }
import ./driver/queue { Priority, Queue, max_priority }
import ./driver/supply { Supply }
import ./driver/wheel { Wheel, unknown_lag }
import ./proofs/history { Event, follows, with_event }

pub type Alphabet = alphabets.Alphabet
pub type BadFlapCount = alphabets.BadFlapCount
pub type CompoundCharacter = alphabets.CompoundCharacter

// The motors and sensors. Wheels are numbered from 0, in the order that they were added.
pub port Hardware {
  // Starts a motor, which stops by itself after trying to drop one flap.
  pulse(wheel: Size)

  // Whether any motor is still running. A timer that each pulse restarts will do.
  is_moving() -> Bool

  // Whether a wheel stands at its home position. It's only asked while that wheel is still.
  is_home(wheel: Size) -> Bool
}

// Only `tick` starts a motor or reads a sensor, so its claims cover all that the driver does to
// them.
claim never uses Hardware except [Board.tick]

// Names a run of wheels that show one thing, such as a score. Use it only with its own board.
pub type Field { index: Size }

pub Field is Equal

// The wheels of a field.
type Span { first: Size, end: Size } where first <= end

pub type MotorLimit = Size where it >= 1

pub type Board {
  pub readonly motor_limit: MotorLimit,
  patience: u8,
  alphabets: List<Alphabet> = [],
  wheels: List<Wheel> = [],
  spans: List<Span> = [],
  queue: Queue = Queue.new(),
  // The first `moving_count` of these are the fields whose latest flaps haven't been checked.
  // There's a slot for each field, so that a tick needn't allocate.
  moving: List<Size> = [],
  moving_count: Size = 0,
  // Each wheel's pulses and readings since it was added or rehomed, which only proofs keep. Inside
  // a Wheel, this would still take a ninth byte.
  histories: ProofOnly<List<List<Event>>> = proof_only([]),
}
  claim every wheel in @wheels {
    wheel.alphabet_index < @alphabets.size and wheel.fits(@alphabets[wheel.alphabet_index])
  }

  // A character has just one target, so the same text again is never taken for a change.
  claim every wheel in @wheels { @alphabets[wheel.alphabet_index].is_first(wheel.target) }

  // What the driver believes of each wheel is true, for as long as that wheel is healthy.
  claim @histories.size == @wheels.size and every number, wheel in @wheels {
    follows(wheel, @histories[number], @alphabets[wheel.alphabet_index].flaps.size)
  }

  // The fields divide up the wheels, in order.
  claim @wheels.size == (@spans.last()?.end else 0)
  claim every index, span in @spans {
    span.first == (if index == 0 { 0 } else { @spans[index - 1].end }) and span.end <= @wheels.size
  }
  claim every later in 0..@spans.size {
    every earlier in 0..later { @spans[earlier].end <= @spans[later].first }
  }

  claim @queue.ranks.size == @spans.size
  claim @moving_count <= @moving.size and @moving.size == @spans.size
  claim every field in @moving { field < @spans.size }

  // No flap is forgotten before it has been checked.
  claim every index, span in @spans { @moving[..@moving_count].has(index) or @is_checked(span) }

  // No wheel is forgotten before it has landed or jammed.
  claim every index, span in @spans {
    @queue.fields.has(index)
      or every number in span.first..span.end { @wheels[number].is_finished() }
  }
  claim every pub method {
    @motor_limit == old @motor_limit and @patience == old @patience
  }

  // A field never loses its wheels.
  claim every pub method { (old @spans).is_prefix_of(@spans) }

  // A field's priority is 0 until it's set, and no other call changes it.
  claim every pub method except [set_priority] {
    every index, rank in @queue.ranks {
      rank.priority == ((old @queue.ranks).get(index)?.priority else 0)
    }
  }

  // Any call that changes a landed wheel's character or offset is remembered until it's rehomed.
  claim every pub method except [rehome] {
    every number, was in old @wheels {
      is_changed =
        @requested(number) != (old self).requested(number) or @wheels[number].offset != was.offset
      @wheels[number].was_changed_while_landed()
        == (was.was_changed_while_landed()
          or (is_changed and (old self).is_counted_correct(number)))
    }
  }

// A wheel names its alphabet in one byte.
const max_alphabets = 256

// `patience` is how many wasted pulses a wheel is forgiven before it's taken to be jammed.
pub fn Board.new(motor_limit: MotorLimit, patience: u8 = 8) -> Board {
  claim result.motor_limit == motor_limit and result.patience == patience
  claim result.wheels.is_empty() and result.is_idle()

  Board { motor_limit, patience }
}

// Adds one wheel for each alphabet. They will find home, and then go to their first character.
pub fn Board.add_field(edit self, layout: [Alphabet]) -> Field fails TooManyAlphabets {
  spec known = old @wheels.size

  claim if fails { identical(self, old self) }
  claim every number in 0..known { @has_same_wheel(old self, number) }
  claim if succeeds {
    @spans[result.index].first == known
      and @spans[result.index].end == known + layout.size
      and @wheels.size == known + layout.size
      and @queue.fields == old @queue.fields + [result.index]
  }

  claim if succeeds {
    every position, alphabet in layout {
      @flaps_of(known + position) == alphabet.flaps
        and @requested(known + position) == alphabet.flaps[0]
        and @offset(known + position) == 0
        and @is_fresh(known + position)
    }
  }

  var unseen = List<Alphabet>()
  for alphabet in layout {
    if not @alphabets.has(alphabet) { unseen.push_unique(alphabet) }
    if @alphabets.size + unseen.size > max_alphabets { fail TooManyAlphabets {} }
  }

  @alphabets.append(unseen)
  first = @wheels.size
  for added, alphabet in layout {
    // So far, each new wheel has its own alphabet and is aimed at its first flap.
    invariant @wheels.size == first + added and every position in 0..added {
      @flaps_of(first + position) == layout[position].flaps
        and @wheels[first + position].target == 0
        and @wheels[first + position].offset == 0
        and @is_fresh(first + position)
    }

    index = @alphabets.find(alphabet) else panic("the layout's alphabets were just added")
    @wheels.push(Wheel.new(u8(index)))
    @histories = proof_only(@histories + [[]])
  }

  field = Field { index: @spans.size }
  @spans.push(Span { first, end: @wheels.size })
  @moving.push(field.index)
  @queue.add_field()
  field
}

// Asks for one character on each of a field's wheels, in place of any earlier request. Nothing
// moves until `tick`.
pub fn Board.show(edit self, field: Field, text: Str) fails BadText uses nothing {
  spec span = old @spans[field.index]
  spec characters = text.char_list()

  claim succeeds == (old self).can_show(span, characters)
  claim if fails { identical(self, old self) }
  claim if succeeds {
    every number in 0..@wheels.size {
      @requested(number)
        == if span.first <= number < span.end {
          characters[number - span.first]
        } else {
          (old self).requested(number)
        }
    }
  }

  claim @wheels.size == old @wheels.size
  claim every number, wheel in @wheels {
    if span.first <= number < span.end {
      @flaps_of(number) == (old self).flaps_of(number)
        and wheel.offset == (old @wheels)[number].offset
        and @has_same_position(old self, number)
    } else {
      @has_same_wheel(old self, number)
    }
  }

  @aim(field, @flaps_for(field, text.char_list()))
}

// Asks each field for the other's latest text, whether or not it has landed, with `first` changed
// first. If `show` would refuse either text, this fails as that would, and neither field changes.
pub fn Board.swap(edit self, first: Field, second: Field) fails BadText uses nothing {
  spec a = old @spans[first.index]
  spec b = old @spans[second.index]

  claim succeeds == ((old self).can_take_text(a, b) and (old self).can_take_text(b, a))
  claim if succeeds {
    @has_text_of(a, old self, b) and @has_text_of(b, old self, a)
  }

  // Only the texts change places, so offsets and jams stay with their wheels.
  claim @has_same_wheels_but_for_text(old self)
  claim every number in 0..@wheels.size {
    a.first <= number < a.end or b.first <= number < b.end or @has_same_wheel(old self, number)
  }

  // Either nothing changes, or these are the two latest changes, in the order that they're named.
  claim if fails or (old self).has_text_of(a, old self, b) {
    identical(self, old self)
  } else {
    ranks = @queue.ranks
    ranks[first.index].changed_at < ranks[second.index].changed_at and every index, rank in ranks {
      index == first.index
        or index == second.index
        or (rank == (old @queue.ranks)[index] and rank.changed_at < ranks[first.index].changed_at)
    }
  }

  first_targets = @flaps_for(first, @latest_text(second))
  second_targets = @flaps_for(second, @latest_text(first))
  @aim(first, first_targets)
  @aim(second, second_targets)
}

pub fn Board.priority(self, field: Field) -> Int { @queue.priority(field.index) }

// From the next tick, the field gets motors before any of a lower priority. This isn't a change, so
// its place among its equals is still that of its latest change.
pub fn Board.set_priority(edit self, field: Field, priority: Int) fails BadPriority {
  claim succeeds == (0 <= priority <= 9)
  claim if fails { identical(self, old self) }
  claim if succeeds { @priority(field) == priority }
  claim every number in 0..@wheels.size { @has_same_wheel(old self, number) }
  claim @is_idle() == (old self).is_idle()
  claim every index, rank in @queue.ranks {
    was = (old @queue.ranks)[index]
    rank.changed_at == was.changed_at and (index == field.index or rank.priority == was.priority)
  }

  accepted = Priority.of(priority) else fail BadPriority { priority }
  @queue.set_priority(field.index, accepted)
}

// Whether `tick` has nothing left to do, in which case every wheel has landed or jammed. A change
// that needs no flaps, such as one to a jammed wheel, still takes a tick.
pub fn Board.is_idle(self) -> Bool {
  claim if result {
    every number, wheel in @wheels { wheel.mode is :jammed or @is_counted_correct(number) }
  }

  proof idle_fields_are_finished(self, @spans.size)
  @queue.fields.is_empty()
}

// Reads the sensors of the wheels that moved, and starts the next flaps. Call it as often as you
// like: it never waits, and does nothing while motors are running.
pub fn Board.tick(edit self) uses Hardware {
  // Motors start only when all have stopped, and then no more than the limit.
  claim before Hardware.pulse(_) { last Hardware.is_moving returned false }
  claim Hardware.pulse.calls.size <= old @motor_limit

  // A wheel is read at most once, while it's still, and then pulsed at most once. Its count and its
  // history follow from those calls alone.
  claim before Hardware.is_home(number) {
    last Hardware.is_moving returned false
      and not Hardware.is_home(number) called
      and not Hardware.pulse(number) called
  }

  claim before Hardware.pulse(number) {
    number < old @wheels.size and not Hardware.pulse(number) called
  }

  claim every number in 0..@wheels.size { @has_noted(old self, number, exchange_with(number)) }

  // A wheel that's counting never leaves its character, so it stops at the nearest duplicate.
  claim every number, wheel in @wheels {
    if wheel.mode is :counting and @counted_character(number) == @requested(number) {
      Hardware.pulse(number) never called
    }
  } by {
    exchange_is_progress(self, old self, number, exchange_with(number))
  }

  // A wheel that's known to be correct stays still, and so does a jammed one.
  claim every number, wheel in @wheels {
    if (old self).status(number) is :landed | :jammed {
      Hardware.pulse(number) never called and identical(wheel, (old @wheels)[number])
    }
  } by {
    exchange_is_progress(self, old self, number, exchange_with(number))
  }

  // A whole score lands together, and waits for any of its wheels that's looking for home.
  claim every span in @spans {
    if has_pulsed_any(span.first, span.end) { @has_paced(span) }
  }

  // Each tick that finds the motors still brings the board nearer to rest.
  claim Hardware.is_moving.calls.size == Int(not (old self).is_idle())
  claim @work_left() <= (old self).work_left() - Int(Hardware.is_moving returned false) by {
    prove every number in 0..@wheels.size {
      @work_of(number) <= (old self).work_of(number) - Int(Hardware.pulse(number) called)
    } by {
      exchange_is_progress(self, old self, number, exchange_with(number))
    }

    prove @queue.fields.size <= old @queue.fields.size
    prove not Hardware.is_moving returned false
      or @queue.fields.size < old @queue.fields.size
      or has_pulsed_any(0, @wheels.size)
    prove not has_pulsed_any(0, @wheels.size)
      or any number in 0..@wheels.size { @work_of(number) < (old self).work_of(number) }
    work_adds_up(self, old self)
  }

  // Reports don't wait: every flap that has stopped is checked, whoever gets the motors.
  claim Hardware.is_moving returned true or every span in old @spans {
    every number in span.first..span.end {
      not (old @wheels)[number].has_unchecked_flap() or Hardware.is_home(number) called
    }
  }

  // Nothing behind the first field in line can keep it still.
  claim Hardware.is_moving returned true or @is_idle() or @has_pulsed_field(@queue.fields[0])

  claim @has_same_setup(old self)
  claim terminates

  if @is_idle() or Hardware.is_moving() { return }

  @check_flaps()
  @start_flaps()
}

// A wheel is `pending` from a request until it lands, whether it's turning or waiting its turn.
pub type Status = pending | landed | jammed

pub fn Board.status(self, wheel: Size) -> Status {
  require wheel < @wheels.size
  claim (result is :jammed) == (@wheels[wheel].mode is :jammed)
  claim (result is :landed) == @is_counted_correct(wheel)

  // A healthy wheel is never reported as jammed, and has landed only if it's really correct.
  claim every start in 0..@flaps_of(wheel).size {
    if @real_character(wheel, 0, start) is some(shown) {
      result is :pending or (result is :landed and shown == @requested(wheel))
    }
  }

  // A fault that the sensor has shown is never passed over: the wheel has to come home again.
  claim if result is :landed {
    any since, event in @histories[wheel] {
      event is :home and @real_character(wheel, since, 0) is not none
    }
  }

  // A stuck wheel or sensor always reads the same, so it can't land on a character away from home.
  // README.md's check of a board relies on this.
  claim if result is :landed and @requested(wheel) != @flaps_of(wheel)[@offset(wheel)] {
    @histories[wheel].has(:home) and @histories[wheel].has(:away)
  }

  // Whatever went wrong before, a landed wheel is correct if it's been healthy since it was home.
  claim every since, event in @histories[wheel] {
    if result is :landed and event is :home and @real_character(wheel, since, 0) is some(shown) {
      shown == @requested(wheel)
    }
  }

  if @wheels[wheel].mode is :jammed { return :jammed }
  if @wheels[wheel].has_landed() { :landed } else { :pending }
}

// Whether a field shows its latest text, as far as the sensors can tell, with no wheel jammed.
pub fn Board.has_landed(self, field: Field) -> Bool {
  spec span = @spans[field.index]
  claim result == every number in span.first..span.end { @is_counted_correct(number) }

  Span { first, end } = @spans[field.index]
  @wheels[first..end].all(wheel => wheel.has_landed())
}

// Returns the numbers of a field's wheels, in the order of its text.
pub fn Board.wheels_of(self, field: Field) -> List<Size> {
  spec span = @spans[field.index]
  claim result.size == span.end - span.first
  claim every position, number in result { number == span.first + position }

  Span { first, end } = @spans[field.index]
  List<Size>.filled_by(end - first, position => first + position)
}

// Returns the wheels that have been switched off, in order. Each stays off until `rehome`.
pub fn Board.jammed_wheels(self) -> List<Size> {
  claim every number, wheel in @wheels { result.has(number) == (wheel.mode is :jammed) }
  claim every place, number in result {
    number < @wheels.size and every earlier in 0..place { result[earlier] < number }
  }

  var jammed = List<Size>()
  for number, wheel in @wheels {
    if wheel.mode is :jammed { jammed.push(number) }
  }

  jammed
}

// Returns the wheels whose count rests on an early home, in order. That reading may have been
// false, so `rehome` them. Doubt also ends when home next comes on time or is overdue, or with a
// jam.
pub fn Board.wheels_in_doubt(self) -> List<Size> {
  claim every number, wheel in @wheels {
    result.has(number)
      == (wheel.mode is not :jammed
        and history.has_early_home(@histories[number], @flaps_of(number).size))
  }

  claim every place, number in result {
    number < @wheels.size and every earlier in 0..place { result[earlier] < number }
  }

  // A healthy wheel is never in doubt.
  claim every number in result {
    every start in 0..@flaps_of(number).size { @real_character(number, 0, start) is none }
  }

  var in_doubt = List<Size>()
  for number, wheel in @wheels {
    if wheel.is_in_doubt() { in_doubt.push(number) }
  }

  in_doubt
}

// Sends a wheel to find home, and then on to its latest character. Use it once a jam is cleared, or
// for a wheel that may have missed a flap since it last passed home.
pub fn Board.rehome(edit self, wheel: Size) {
  require wheel < @wheels.size
  claim @changes_only(old self, wheel) and @offset(wheel) == (old self).offset(wheel)
  claim @is_fresh(wheel)

  @queue.note_change(@field_of(wheel).index)
  @wheels[wheel].start_afresh()
  @histories = proof_only(@histories.with_item_at(wheel, []))
}

// An offset is `ambiguous` if the character that was seen has a duplicate that fits as well.
pub type Calibration = certain | ambiguous

// Learns a landed wheel's offset from the character that it really shows, and sends it on to the
// one that was asked for. If that's ambiguous, ask for another character, rehome the wheel and
// report again. If every character has a duplicate, it may never be certain.
//
// A flap that was missed since home would be learned as part of the offset. So once a landed wheel
// is given a different character or offset, no sighting changes its offset until it's rehomed.
pub fn Board.learn_offset(edit self, wheel: Size, seen: Char) -> Calibration fails BadSighting {
  require wheel < @wheels.size
  claim succeeds
    == ((old self).is_counted_correct(wheel)
      and (old self).flaps_of(wheel).has(seen)
      and (seen == (old self).requested(wheel)
        or not (old @wheels)[wheel].was_changed_while_landed()))
  claim if (old @wheels)[wheel].was_changed_while_landed() { identical(self, old self) }
  claim if fails { identical(self, old self) }
  claim @changes_only(old self, wheel) and @has_same_position(old self, wheel)

  // The new offset explains the sighting, and so does the old one if the wheel was right.
  claim if succeeds { @counted_character(wheel) == seen }
  claim if seen == (old self).requested(wheel) { identical(self, old self) }

  // It's certain exactly when every flap that could have been seen leads on to the same characters.
  claim if succeeds {
    alphabet = @alphabets[@wheels[wheel].alphabet_index]
    counted = @wheels[wheel].counted_flap(alphabet.flaps.size)
    (result is :certain)
      == every flap, shown in alphabet.flaps { shown != seen or alphabet.runs_alike(flap, counted) }
  }

  if not @wheels[wheel].has_landed() { fail :not_landed }
  alphabet = @alphabet_of(wheel)
  flap = alphabet.find(seen) else fail :no_flap(seen)
  offset = @wheels[wheel].offset_to_explain(alphabet, flap)
  if offset != @offset(wheel) and @wheels[wheel].was_changed_while_landed() { fail :needs_rehoming }

  is_certain = alphabet.is_landmark(flap)
  @change_offset(wheel, offset)
  if is_certain { :certain } else { :ambiguous }
}

// Returns the number of the flap that shows at home, which is 0 until it's learned or set.
pub fn Board.offset(self, wheel: Size) -> u8 {
  require wheel < @wheels.size

  @wheels[wheel].offset
}

// Restores an offset that was saved from `offset`.
pub fn Board.set_offset(edit self, wheel: Size, offset: Int) fails BadOffset {
  require wheel < @wheels.size
  claim succeeds == (0 <= offset < (old self).flaps_of(wheel).size)
  claim if succeeds { @offset(wheel) == offset }
  claim if fails or offset == (old self).offset(wheel) { identical(self, old self) }
  claim @changes_only(old self, wheel) and @has_same_position(old self, wheel)

  flaps = @alphabet_of(wheel).flaps.size
  if not 0 <= offset < flaps { fail BadOffset { offset, flaps } }
  @change_offset(wheel, u8(offset))
}
