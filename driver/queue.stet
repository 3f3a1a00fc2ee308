// The order in which fields get motors. Fields are numbered from 0, as they were added.

pub const max_priority = 9

pub type Priority = Int where 0 <= it <= max_priority

// A board's changes are numbered in order, and `changed_at` is that of this field's latest.
type Rank { priority: Priority = 0, changed_at: Int = 0 }

fn Rank.is_ahead_of(self, other: Rank) -> Bool {
  @priority > other.priority or (@priority == other.priority and @changed_at < other.changed_at)
}

pub type Queue {
  // The fields that may have work to do, in the order of their ranks.
  pub readonly fields: List<Size> = [],
  // Every field has one, whether or not it's in line.
  ranks: List<Rank> = [],
  changes: Int = 0,
}
  // A field is in line at most once, so no tick comes back to a wheel that it has started.
  claim every place, field in @fields {
    field < @ranks.size and every earlier in 0..place { @fields[earlier] != field }
  }

pub fn Queue.new() -> Queue { Queue {} }

pub fn Queue.add_field(edit self) {
  @ranks.push(Rank {})
  @note_change(@ranks.size - 1)
}

// A field that's already waiting or moving goes behind its equals too. Otherwise one that changed
// faster than it could land would keep the motors from them forever.
pub fn Queue.note_change(edit self, field: Size) {
  claim every other: Size {
    @fields.has(other) == (other == field or (old @fields).has(other))
  }

  if @fields.find(field) is some(place) { @remove(place) }
  @changes += 1
  @ranks[field].changed_at = @changes
  @insert(field)
}

pub fn Queue.priority(self, field: Size) -> Priority { @ranks[field].priority }

pub fn Queue.set_priority(edit self, field: Size, priority: Priority) {
  place = @fields.find(field)
  if place is some(found) { @remove(found) }
  @ranks[field].priority = priority
  if place is not none { @insert(field) }
}

fn Queue.insert(edit self, field: Size) {
  rank = @ranks[field]
  @fields.insert(@fields.partition_point(other => @ranks[other].is_ahead_of(rank)), field)
}

pub fn Queue.remove(edit self, place: Size) {
  require place < @fields.size

  @fields.remove(place)
}

pub fn Queue.is_behind_an_equal(self, place: Size) -> Bool {
  place > 0 and @priority(@fields[place - 1]) == @priority(@fields[place])
}

// Returns the next place after the equals that stand right behind this one.
pub fn Queue.skip_equals(self, place: Size) -> Size {
  priority = @priority(@fields[place])
  place + 1 + @fields[place + 1..].partition_point(other => @priority(other) == priority)
}
