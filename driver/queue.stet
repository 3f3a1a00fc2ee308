// The order in which fields get motors. Fields are numbered from 0, as they were added.

pub type Queue {
  // The fields that may have work to do, with the oldest change first.
  pub readonly fields: List<Size> = [],
}
  // A field is in line at most once, so no tick comes back to a wheel that it has started.
  claim every place, field in @fields {
    every earlier in 0..place { @fields[earlier] != field }
  }

pub fn Queue.new() -> Queue { Queue {} }

// A field that's already waiting or moving goes to the back too. Otherwise one that changed faster
// than it could land would keep the motors forever.
pub fn Queue.note_change(edit self, field: Size) {
  claim every other: Size {
    @fields.has(other) == (other == field or (old @fields).has(other))
  }

  if @fields.find(field) is some(place) { @remove(place) }
  @fields.push(field)
}

pub fn Queue.remove(edit self, place: Size) {
  require place < @fields.size

  @fields.remove(place)
}
