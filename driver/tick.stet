// The insides of `Board.tick`, which checks the flaps that have stopped and then starts the next.

part of splitflap

// This comes first, so that a report doesn't have to wait for its field to get motors again.
fn Board.check_flaps(edit self) {
  claim @moving_count == 0 and @queue.fields.size == old @queue.fields.size
  claim before Hardware.is_home(number) {
    number < old @wheels.size and not Hardware.is_home(number) called
  }

  claim @has_same_setup(old self) and @has_only_read(old self)

  for slot in 0..@moving_count {
    invariant @has_same_setup(old self) and @has_only_read(old self)
    invariant every earlier in 0..slot { @is_checked(@spans[@moving[earlier]]) }

    field = @moving[slot]
    has_fault = @read_sensors(@spans[field])
    if has_fault { @queue.note_fault(field) }
  }

  @moving_count = 0
}

// Gives each field its turn, from the front of the line, until the motors run out.
fn Board.start_flaps(edit self) {
  proved require @moving_count == 0
  claim Hardware.pulse.calls.size <= old @motor_limit
  claim before Hardware.is_home(number) {
    number < old @wheels.size
      and (old @wheels)[number].needs_reading()
      and not Hardware.is_home(number) called
      and not Hardware.pulse(number) called
  }

  claim before Hardware.pulse(number) {
    number < old @wheels.size and not Hardware.pulse(number) called
  }

  claim @has_same_setup(old self) and @has_noted_all(old self) and @has_paced_all()
  claim @queue.fields.size <= old @queue.fields.size
  claim @queue.fields.is_empty() or @has_pulsed_field(@queue.fields[0])
  claim terminates

  var supply = Supply.new(@motor_limit), place: Size = 0
  while place < @queue.fields.size and supply.spare > 0 {
    decreases @queue.fields.size - place

    // Each pulse uses up a spare motor.
    invariant Hardware.pulse.calls.size + supply.spare <= @motor_limit

    // The first field is offered every motor, so it moves.
    invariant if place == 0 { supply.is_whole() } else { @has_pulsed_field(@queue.fields[0]) }

    // The turns so far have kept the rules, and have left the later fields alone.
    invariant @has_noted_all(old self) and @has_paced_all()
    invariant @is_waiting_from(place)

    // Fields share no wheels, so this one's turn can't read or pulse a wheel for a second time.
    spec earlier = self
    spec span = @spans[@queue.fields[place]]
    prove @is_apart(span) and @may_pulse(span) and is_untouched(span)

    place = @advance(place, edit supply)

    // That turn changed no other field's wheels, so what was noted of them still stands.
    prove @has_same_wheels_outside(earlier, span) and @has_noted_field(old self, span)
    prove @has_noted_all(old self)
  }
}

// Gives the field at one place in line its turn, or takes it out if it has finished. Returns the
// place of the next field that could move.
fn Board.advance(edit self, place: Size, edit supply: Supply) -> Size {
  proved require @moving_count <= place < @queue.fields.size
  proved require supply.spare <= supply.motor_limit == @motor_limit
  proved require @is_checked(@spans[@queue.fields[place]])
  spec line = old @queue.fields
  spec span = (old @spans)[line[place]]
  claim place <= result <= @queue.fields.size
    and @queue.fields.size == line.size - Int(result == place)
  claim every at, field in @queue.fields {
    field == line[if result == place and at >= place { at + 1 } else { at }]
  }

  claim before Hardware.is_home(number) {
    span.first <= number < span.end
      and (old @wheels)[number].needs_reading()
      and not Hardware.is_home(number) called
      and not Hardware.pulse called
  }

  claim before Hardware.pulse(number) {
    span.first <= number < span.end and not Hardware.pulse(number) called
  }

  claim Hardware.pulse.calls.size <= old supply.spare
  claim Hardware.pulse.calls.size == old supply.spare - supply.spare
  claim supply.spare <= old supply.spare and supply.motor_limit == @motor_limit
  claim every other, each in @spans {
    other == line[place] or @is_checked(each) == (old self).is_checked(each)
  }

  claim result > place or supply == old supply
  claim @moving_count <= result
  claim identical(@spans, old @spans)
    and identical(@queue.ranks, old @queue.ranks)
    and @patience == old @patience
    and @motor_limit == old @motor_limit
  claim @has_same_setup(old self) and @has_same_other_fields(old self, span)
  claim every number: Size {
    span.first <= number < span.end
      or not (Hardware.is_home(number) called or Hardware.pulse(number) called)
  }

  claim @has_noted_all(old self)
  claim if has_pulsed_any(span.first, span.end) { @has_paced(span) }
  claim if place == 0 and result > 0 and (old supply).is_whole() {
    has_pulsed_any(span.first, span.end)
  }

  // The line is no longer than `moving`, so that has a slot for this field.
  proof queue.is_no_longer_than_board(@queue)

  field = @queue.fields[place]
  survey = @survey_field(@spans[field])

  // Every wheel of the field has now been read, and nothing else has happened to any.
  prove @has_only_read(old self)
  prove every number in span.first..span.end { not @wheels[number].needs_reading() }

  if survey.unfinished == 0 {
    @queue.remove(place)
    return place
  }

  @take_turn(field, survey, edit supply)

  // A wheel's reading and its pulse together are what `has_noted` describes.
  prove every number in 0..@wheels.size { @has_noted(old self, number, exchange_with(number)) } by {
    unfold @has_noted(old self, number, exchange_with(number))
  }

  // Equals that could get no motor are passed over, so that a long line doesn't slow every tick.
  if supply.is_closed_to(@queue.priority(field)) { @queue.skip_equals(place) } else { place + 1 }
}

// A new or rehomed wheel gets its first reading here, when its field's turn comes.
fn Board.survey_field(edit self, span: Span) -> Survey {
  var survey = Survey.of(@wheels[span.first..span.end])
  if survey.longest_lag == unknown_lag {
    _ = @read_sensors(span)
    survey = Survey.of(@wheels[span.first..span.end])
  }

  survey
}

// Starts as many of a field's motors as the supply allows it, which may be none.
fn Board.take_turn(edit self, field: Size, survey: Survey, edit supply: Supply) {
  proved require field < @spans.size and @moving_count < @moving.size
  spec span = old @spans[field]
  proved require survey.describes(@wheels[span.first..span.end]) and survey.longest_lag > 0
  proved require every number in span.first..span.end { not @wheels[number].needs_reading() }
  proved require supply.motor_limit == @motor_limit

  Span { first, end } = @spans[field]
  priority = @queue.priority(field)
  motors = supply.motors_for(priority, survey, @wheels[first..end])
  if survey.lands_in_part(motors) { @queue.begin_landing() }
  pulses = if motors > 0 { @pulse_wheels(field, survey, motors) } else { 0 }
  supply.note_turn(priority, survey, pulses)
}

// Returns whether a fault came to light.
fn Board.read_sensors(edit self, span: Span) -> Bool {
  proved require span.end <= @wheels.size
  claim every number in span.first..span.end { not @wheels[number].needs_reading() }
  claim @has_same_setup(old self) and @has_noted_readings(old self, span.first, span.end)
  claim @has_same_other_fields(old self, span)
  claim before Hardware.is_home(number) {
    span.first <= number < span.end
      and (old @wheels)[number].needs_reading()
      and not Hardware.is_home(number) called
  }

  var has_fault = false
  for number in span.first..span.end {
    // So far, just the earlier wheels that needed it have been read.
    invariant @has_noted_readings(old self, span.first, number)

    edit wheel = @wheels[number]
    if wheel.needs_reading() {
      alphabet = @alphabets[wheel.alphabet_index]
      is_home = Hardware.is_home(number)
      proof history.reading_is_followed(wheel, @histories[number], alphabet, is_home, @patience)
      if wheel.note_reading(alphabet, is_home, @patience) { has_fault = true }
      @histories = proof_only(with_event(@histories, number, history.answer(is_home)))
    }
  }

  has_fault
}

// Returns how many motors it started.
fn Board.pulse_wheels(edit self, field: Size, survey: Survey, motors: Size) -> Size {
  proved require field < @spans.size and @moving_count < @moving.size
  spec span = old @spans[field]
  proved require survey.describes(@wheels[span.first..span.end])
  proved require motors > 0 and survey.longest_lag > 0
  proved require every number in span.first..span.end { not @wheels[number].needs_reading() }
  proved require survey.longest_lag > 1 or motors == min(survey.unfinished, @motor_limit)
  claim @has_paced(span) by {
    spec wheels = @wheels[span.first..span.end]
    if survey.longest_lag == 1 {
      prove wheels.count(each => each.is_one_flap_away()) == survey.laggards
      prove survey.laggards == survey.unfinished
      prove wheels.count(each => each.needs_reading()) == motors
    }
  }

  claim Hardware.pulse.calls.size == result <= motors
  claim @moving_count == old @moving_count + 1 and has_pulsed_any(span.first, span.end)
  claim @has_same_setup(old self) and @has_noted_pulses(old self, span.first, span.end)
  claim @has_same_other_fields(old self, span)
  claim before Hardware.pulse(number) {
    span.first <= number < span.end and not Hardware.pulse(number) called
  }

  // A wheel that's known to be correct stays still, and so does a jammed one.
  claim before Hardware.pulse(number) {
    not (old self).is_counted_correct(number) and (old @wheels)[number].mode is not :jammed
  }

  @moving[@moving_count] = field
  @moving_count += 1

  var ration = survey.ration(motors)
  rationed = ration.motors_left()
  for number in @spans[field].first..@spans[field].end {
    invariant Hardware.pulse.calls.size + ration.motors_left() == rationed
    invariant @has_noted_pulses(old self, span.first, number)
    invariant ration.is_left_of(survey.ration(motors))
    invariant if survey.longest_lag == 1 {
      @wheels[span.first..number].count(each => each.needs_reading()) + ration.motors_left()
          == motors
        and ration.motors_left()
          == max(motors - (old @wheels)[span.first..number].count(each => each.lag() == 1), 0)
    } else {
      every other in span.first..number {
        if Hardware.pulse(other) called { @wheels[other].lag() > 1 }
      }
    }

    invariant if survey.longest_lag == unknown_lag {
      every other in span.first..number {
        if Hardware.pulse(other) called { @wheels[other].mode is :seeking }
      }
    }

    invariant has_pulsed_any(span.first, number)
      or (ration == survey.ration(motors)
        and every other in span.first..number { @wheels[other].lag() != survey.longest_lag })

    edit wheel = @wheels[number]
    if ration.grant(wheel.lag()) {
      Hardware.pulse(number)
      proof history.pulse_is_followed(wheel, @histories[number], @alphabets[wheel.alphabet_index])
      wheel.note_pulse()
      @histories = proof_only(with_event(@histories, number, :pulse))
    }
  }

  rationed - ration.motors_left()
}
