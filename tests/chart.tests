// Records the ticks on which each wheel moves, for the other tests to check.

import splitflap { Field }
import ./ground { Ground, digits }

// A board that starts idle on zeros, and has a row for each wheel, with a # for each tick that it
// has moved since.
pub data Chart { ground: Ground, rows: List<Text> = [] }

pub fn Chart.new(motors: Size) -> Chart { Chart { ground: Ground.new(motors) } }

pub fn Chart.add_field(edit self, wheels: Size, priority: Int = 0) -> Field {
  field = @ground.add_field(List<Str>.filled(wheels, digits))
  @ground.board.set_priority(field, priority)
  @ground.run()
  field
}

pub fn Chart.step(edit self, ticks: Size = 1) {
  for _ in 0..ticks {
    pulsed = @ground.rig.step(edit @ground.board)
    for wheel in 0..@ground.rig.text().size {
      @rows.grow_to(wheel + 1, "")
      @rows[wheel].add(if pulsed.has(wheel) { "#" } else { "." })
    }
  }
}

pub fn Chart.show(edit self, field: Field, text: Str, ticks: Size = 0) {
  @ground.board.show(field, text)
  @step(ticks)
}

pub fn Chart.finish(edit self) -> List<Text> {
  rest = @ground.run()
  @rows.grow_to(rest.size, "")
  List.filled_by(rest.size, wheel => @rows[wheel] + rest[wheel])
}
