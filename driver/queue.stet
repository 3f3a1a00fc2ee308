// The order in which fields get motors. Fields are numbered from 0, as they were added.

pub const max_priority = 9

pub type Priority = Int where 0 <= it <= max_priority

// A board's changes are numbered in order, and `changed_at` is that of this field's latest.
pub data Rank { priority: Priority, changed_at: Int }

fn Rank.is_ahead_of(self, other: Rank) -> Bool {
  @priority > other.priority or (@priority == other.priority and @changed_at < other.changed_at)
}

pub type Queue {
  // The fields that may have work to do, in the order of their ranks.
  pub readonly fields: List<Size> = [],
  // The first of them has begun a landing that takes several ticks. Whatever its rank, it stays
  // first until it leaves the line, is changed or shows a fault.
  is_landing: Bool = false,
  // Every field has one, whether or not it's in line.
  pub readonly ranks: List<Rank> = [],
  changes: Int = 0,
}
  // A field is in line at most once, so no tick comes back to a wheel that it has started.
  claim every place, field in @fields {
    field < @ranks.size and every earlier in 0..place { @fields[earlier] != field }
  }
  claim not (@is_landing and @fields.is_empty())

  // Apart from a landing, no field stands behind a lower one, or an equal that was changed later.
  claim every later, field in @fields {
    every earlier in Int(@is_landing)..later {
      may_precede(@ranks[@fields[earlier]], @ranks[field])
    }
  }
  claim every rank in @ranks { 0 <= rank.changed_at <= @changes } and @changes >= 0

spec fn may_precede(ahead: Rank, behind: Rank) -> Bool {
  if ahead.priority == behind.priority {
    ahead.changed_at <= behind.changed_at
  } else {
    ahead.priority > behind.priority
  }
}

pub fn Queue.new() -> Queue { Queue {} }

pub fn Queue.add_field(edit self) {
  claim @fields == old @fields + [old @ranks.size] and @ranks.size == old @ranks.size + 1

  @changes += 1
  @fields.push(@ranks.size)
  @ranks.push(Rank { priority: 0, changed_at: @changes })
}

// A field that's already waiting or moving goes behind its equals too. Otherwise one that changed
// faster than it could land would keep the motors from them forever.
pub fn Queue.note_change(edit self, field: Size) {
  claim every other: Size {
    @fields.has(other) == (other == field or (old @fields).has(other))
  }

  claim not @is_mid_landing(field)
  claim every other, rank in @ranks {
    other == field or (rank == (old @ranks)[other] and rank.changed_at < @ranks[field].changed_at)
  }

  if @fields.find(field) is some(place) { @remove(place) }
  @changes += 1
  @ranks[field].changed_at = @changes
  @insert(field)
}

pub fn Queue.priority(self, field: Size) -> Priority { @ranks[field].priority }

pub fn Queue.set_priority(edit self, field: Size, priority: Priority) {
  claim @has_same_fields(old self)

  if not @is_mid_landing(field) and @fields.find(field) is some(place) {
    @remove(place)
    @ranks[field].priority = priority
    @insert(field)
  } else {
    @ranks[field].priority = priority
  }
}

// Only the first in line can have all of the motors, so it's the one that's landing.
pub fn Queue.begin_landing(edit self) {
  require not @fields.is_empty()

  @is_landing = true
}

fn Queue.is_mid_landing(self, field: Size) -> Bool { @is_landing and @fields[0] == field }

// If the field was landing, it goes back to the place that its rank gives it.
pub fn Queue.note_fault(edit self, field: Size) {
  claim @has_same_fields(old self)

  if not @is_mid_landing(field) { return }
  end = @place_for(field)
  @fields[..end].rotate_left(1)
  @is_landing = false
}

fn Queue.insert(edit self, field: Size) {
  proved require field < @ranks.size and not @fields.has(field)
  claim every other: Size {
    @fields.has(other) == (other == field or (old @fields).has(other))
  }

  place = @place_for(field)
  @fields.insert(place, field)
}

// Returns the place behind any landing, and behind all the fields that outrank this one.
fn Queue.place_for(self, field: Size) -> Size {
  proved require field < @ranks.size
  claim Int(@is_landing) <= result <= @fields.size
  claim every place in Int(@is_landing)..@fields.size {
    (place < result) == @ranks[@fields[place]].is_ahead_of(@ranks[field])
  }

  start = Int(@is_landing)
  start + @fields[start..].partition_point(other => @ranks[other].is_ahead_of(@ranks[field]))
}

pub fn Queue.remove(edit self, place: Size) {
  require place < @fields.size

  @fields.remove(place)
  if place == 0 { @is_landing = false }
}

// Returns the next place after the equals that stand right behind this one.
pub fn Queue.skip_equals(self, place: Size) -> Size {
  require place < @fields.size
  claim place < result <= @fields.size

  priority = @priority(@fields[place])
  place + 1 + @fields[place + 1..].partition_point(other => @priority(other) == priority)
}

pub spec fn Queue.has_same_fields(self, other: Queue) -> Bool {
  @fields.size == other.fields.size
    and every field: Size { @fields.has(field) == other.fields.has(field) }
}

pub proof fn is_no_longer_than_board(queue: Queue) {
  claim queue.fields.size <= queue.ranks.size

  pigeonhole_in_range(queue.fields, field => field, 0, queue.ranks.size)
}
