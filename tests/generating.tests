// What the generated tests share.

import random
import ./ground { Ground }

pub type Motors = Int where 1 <= it <= 7

// Returns a character of each of a field's wheels.
pub fn any_text(ground: Ground, field: Size, edit rng: random.Rng) -> Text {
  var text = ""
  for wheel in ground.wheels[field] {
    text.push(ground.flaps[wheel][rng.below(ground.flaps[wheel].size)])
  }

  text
}

// Gives one of a field's wheels a fault or a repair. The same seed does the same on any board.
pub fn disturb(edit ground: Ground, field: Size, seed: u32) {
  var rng = random.new(seed)
  wheel = ground.wheels[field][rng.below(ground.wheels[field].size)]
  match rng.below(4) {
    0 => ground.rig.miss(wheel, 1 + rng.below(20))
    1 => ground.rig.nudge(wheel)
    2 => ground.board.rehome(wheel)
    else => ground.board.set_offset(wheel, rng.below(ground.flaps[wheel].size))
  }
}

// Returns a board that's idle on zeros. Its fields have five wheels down to one, and their short
// alphabet makes for many landings.
pub fn five_fields(motors: Motors) -> Ground {
  var ground = Ground.new(motors)
  for width in [5, 3, 2, 2, 1] { _ = ground.add_field(List<Str>.filled(width, "0123")) }
  ground.run()
  ground
}
