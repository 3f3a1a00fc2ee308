// What the driver knows about one wheel, and how each reading of the home sensor corrects it.

import ./alphabet { Alphabet, max_flaps, nearest_is_unique }

pub type Mode =
  | unread   // Nothing is known until the sensor is read.
  | seeking  // The count can't be trusted until home comes around.
  | counting
  | jammed

// This is eight bytes. Wheels share their alphabets, so each method is passed the one it needs.
pub type Wheel {
  pub readonly alphabet_index: u8,
  // The flap that shows at home.
  pub readonly offset: u8 = 0,
  // The flaps that have fallen since home.
  pub readonly count: u8 = 0,
  // The first of the flaps that have the requested character.
  pub readonly target: u8 = 0,
  // The distance to the nearest of those flaps, which is kept so that a step needs no search.
  pub readonly to_go: u8 = 0,
  // More strikes than the board's patience mean a jam. They start from 0 in each of two modes:
  // - While `counting`, they're the early homes since the last whole lap. Any of those puts the
  //   wheel in doubt, so `is_in_doubt` reads them too.
  // - While `seeking`, they're the wasted pulses, which come after a whole lap with no home.
  // They'd be plainer inside those modes, but that doubles the time of a very wide field's tick.
  strikes: u8 = 0,
  pub readonly mode: Mode = :unread,
  // One bit is for `needs_reading`, and one for `was_changed_while_landed`.
  flags: u8 = reading_flag,
}

const reading_flag: u8 = 1
const changed_flag: u8 = 2

pub fn Wheel.new(alphabet_index: u8) -> Wheel { Wheel { alphabet_index } }

// Whether the sensor has to be read before the wheel's fields are up to date.
pub fn Wheel.needs_reading(self) -> Bool { (@flags & reading_flag) != 0 }

// Whether it has been given a different character or offset while landed, since it was added or
// rehomed. It needn't have moved yet, but if it has then it may have slipped.
pub fn Wheel.was_changed_while_landed(self) -> Bool { (@flags & changed_flag) != 0 }

fn Wheel.is_in_range(self, alphabet: Alphabet) -> Bool {
  @offset < alphabet.flaps.size and @count < alphabet.flaps.size and @target < alphabet.flaps.size
}

// Returns the flap that's showing, if the count is right.
pub fn Wheel.flap(self, alphabet: Alphabet) -> u8 { alphabet.after(@offset, @count) }

pub fn Wheel.has_landed(self) -> Bool {
  @mode is :counting and @to_go == 0 and not @needs_reading()
}

// Whether the count rests on an early home, which may have been a false reading.
pub fn Wheel.is_in_doubt(self) -> Bool { @mode is :counting and @strikes > 0 }

// A wheel that hasn't found home could need any number of pulses, so it ranks behind every wheel
// that has.
pub const unknown_lag = max_flaps

// Returns how many pulses the wheel still needs.
pub fn Wheel.lag(self) -> Size {
  match @mode {
    :counting => @to_go
    :unread | :seeking => unknown_lag
    :jammed => 0
  }
}

// Takes a new request.
pub fn Wheel.aim(edit self, alphabet: Alphabet, target: u8) {
  require @is_in_range(alphabet), target < alphabet.flaps.size
  claim if @is_consistent() { @fits(alphabet) }

  if target != @target and @has_landed() { @flags |= changed_flag }
  @target = target
  @refresh_to_go(alphabet)
}

pub fn Wheel.set_offset(edit self, alphabet: Alphabet, offset: u8) {
  require @is_in_range(alphabet), offset < alphabet.flaps.size

  if offset != @offset and @has_landed() { @flags |= changed_flag }
  @offset = offset
  @refresh_to_go(alphabet)
}

fn Wheel.refresh_to_go(edit self, alphabet: Alphabet) {
  require @is_in_range(alphabet)
  claim if @is_consistent() { @fits(alphabet) }

  @to_go = alphabet.distance(@flap(alphabet), @target)
}

// Returns an offset with which the wheel would now show the character of flap `seen`.
//
// With duplicates there are several, and this is the first one forward of the current offset. The
// true offset fits every sighting, so it's never passed over, and repeated sightings close in on it
// with no history to store.
pub fn Wheel.offset_to_explain(self, alphabet: Alphabet, seen: u8) -> u8 {
  alphabet.after(@offset, alphabet.distance(@flap(alphabet), seen))
}

// Makes the wheel as good as new, but for its request and its offset. That ends any jam or doubt,
// gives back its patience, and forgets that it was changed while landed. `count` and `to_go` keep
// their values, which nothing goes by until the next reading has set them.
pub fn Wheel.start_afresh(edit self) {
  claim @is_fresh()

  @mode = :unread
  @strikes = 0
  @flags = reading_flag
}

// A pulse isn't counted until the sensor has had its say.
pub fn Wheel.note_pulse(edit self) { @flags |= reading_flag }

// Takes the first reading, or the one after a pulse. A wheel survives `patience` strikes.
// Returns whether the reading has contradicted the count, with a home that's early or overdue.
pub fn Wheel.note_reading(
  edit self,
  alphabet: Alphabet,
  is_home: Bool,
  patience: u8,
) -> ignorable Bool {
  require @is_in_range(alphabet)
  claim if (old self).fits(alphabet) { @fits(alphabet) }
  claim @has_same_setup(old self) and not @needs_reading()

  // A pulse that the sensor agrees with brings the wheel one flap nearer.
  spec was_home_due = old @count == alphabet.flaps.size - 1
  claim if (old self).fits(alphabet) and old @mode is :counting and is_home == was_home_due {
    old @to_go == 0 or @to_go == old @to_go - 1
  } by {
    if old @to_go > 0 {
      nearest_is_unique(alphabet, @flap(alphabet), @to_go, old @to_go - 1, alphabet.flaps[@target])
    }
  }

  // Whatever was missed, the count is right again at home.
  claim if is_home { @count == 0 and @mode is :counting | :jammed }

  // Whatever the sensor says, the wheel is nearer to landing or to being called jammed.
  claim if old @needs_reading() and (old self).fits(alphabet) {
    @work_left(alphabet.flaps.size) < (old self).work_left(alphabet.flaps.size)
  }

  // A true reading keeps the count true, and never makes a wheel that's in step look jammed.
  claim every past_home in 0..alphabet.flaps.size {
    if old @needs_reading()
        and is_home == (past_home == 0)
        and (old self).is_in_step(alphabet.flaps.size, past_home) {
      @is_in_step(alphabet.flaps.size, past_home)
    }
  }

  @flags &= ~reading_flag
  is_home_due = @count == alphabet.flaps.size - 1

  if @mode is :unread {
    if is_home { @count_from_home(alphabet) } else { @seek_home(alphabet) }
  } else if is_home {
    // Home is early if the wheel never left it, or has gained flaps. One that did that on every lap
    // would never reach its target, so it has to count against the wheel.
    is_early = @mode is :counting and not is_home_due
    @count_from_home(alphabet)
    if is_early { @strike(patience) } else { @strikes = 0 }
    return is_early
  } else if not is_home_due {
    @count += 1

    // There's nothing to go if a new request named the flap that this pulse was leaving.
    if @to_go > 0 { @to_go -= 1 } else { @refresh_to_go(alphabet) }
  } else if @mode is :counting {
    // Home is probably just ahead, but it may have slipped by unseen, so allow a whole lap.
    @seek_home(alphabet)
    return true
  } else {
    // It has looked for home for a whole lap, so this pulse was wasted.
    @strike(patience)
  }

  false
}

fn Wheel.count_from_home(edit self, alphabet: Alphabet) {
  @mode = :counting
  @count = 0
  @refresh_to_go(alphabet)
}

// Supposes the worst, which is that home has only just passed.
fn Wheel.seek_home(edit self, alphabet: Alphabet) {
  @mode = :seeking
  @count = 1
  @strikes = 0
  @refresh_to_go(alphabet)
}

fn Wheel.strike(edit self, patience: u8) {
  if @strikes < patience { @strikes += 1 } else { @mode = :jammed }
}

// The wheel's numbers are in range, its mode agrees with `needs_reading`, and `to_go` leads to the
// nearest flap with its character.
pub spec fn Wheel.fits(self, alphabet: Alphabet) -> Bool {
  flaps = alphabet.flaps
  @offset < flaps.size
    and @count < flaps.size
    and @target < flaps.size
    and @is_consistent()
    and alphabet.is_nearest(@counted_flap(flaps.size), @to_go, flaps[@target])
}

spec fn Wheel.is_consistent(self) -> Bool {
  if @needs_reading() { @mode is not :jammed } else { @mode is not :unread }
}

pub spec fn Wheel.has_same_setup(self, other: Wheel) -> Bool {
  @alphabet_index == other.alphabet_index
    and @offset == other.offset
    and @target == other.target
    and @was_changed_while_landed() == other.was_changed_while_landed()
}

// The sensor has told both of them the same.
pub spec fn Wheel.has_same_position(self, other: Wheel) -> Bool {
  @mode == other.mode
    and @count == other.count
    and @strikes == other.strikes
    and @needs_reading() == other.needs_reading()
}

// Nothing is known of where the wheel stands, and nothing counts against it.
pub spec fn Wheel.is_fresh(self) -> Bool {
  @mode is :unread and @needs_reading() and @strikes == 0 and not @was_changed_while_landed()
}

pub spec fn Wheel.has_unchecked_flap(self) -> Bool { @needs_reading() and @mode is not :unread }

pub spec fn Wheel.counted_flap(self, lap: Int) -> Int {
  ahead = Int(@offset) + @count
  if ahead < lap { ahead } else { ahead - lap }
}

pub spec fn Wheel.is_one_flap_away(self) -> Bool { @mode is :counting and @to_go == 1 }

pub spec fn Wheel.is_finished(self) -> Bool {
  not @needs_reading() and (@mode is :jammed or (@mode is :counting and @to_go == 0))
}

// A claim can't call a method that edits, so these two stand for `note_reading` and `note_pulse`.
pub fn Wheel.after_reading(self, alphabet: Alphabet, is_home: Bool, patience: u8) -> Wheel {
  require @is_in_range(alphabet)
  claim never panics

  var wheel = self
  wheel.note_reading(alphabet, is_home, patience)
  wheel
}

pub spec fn Wheel.after_pulse(self) -> Wheel { Wheel { ..self, flags: @flags | reading_flag } }

// What the driver believes is true of a wheel that really stands `past_home` flaps past home, or
// will once its motor stops.
pub spec fn Wheel.is_in_step(self, lap: Int, past_home: Int) -> Bool {
  // This is where the wheel stood when its count was taken.
  counted = if @needs_reading() {
    if past_home == 0 { lap - 1 } else { past_home - 1 }
  } else {
    past_home
  }

  0 <= past_home < lap and match @mode {
    :unread => true
    :seeking => 1 <= @count <= counted
    :counting => @count == counted
    :jammed => false
  }
}

// Falls with every pulse and every reading, whatever the sensor says, so no wheel turns forever.
pub spec fn Wheel.work_left(self, lap: Int) -> Int {
  opaque

  claim result >= 0

  strikes_left = 255 - @strikes

  // A wheel never goes back to an earlier stage, and each has fewer than 256 * 256 steps.
  (stage, steps) = match @mode {
    :unread => (4, 0)
    :counting if @needs_reading() and @to_go == 0 => (4, 0)
    :counting if @count + @to_go >= lap => (3, Int(@to_go))
    :seeking => (2, 255 - @count + strikes_left)
    :counting => (1, 256 * strikes_left + @to_go)
    :jammed => (0, 0)
  }

  2 * (256 * 256 * stage + steps) + Int(not @needs_reading())
}
