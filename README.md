# splitflap
This package drives a scoreboard of split-flap wheels, each of which turns only forward and senses
one home position. You ask for text, and it turns each wheel to the nearest flap with that character.
It staggers the starts so that a whole score lands together within your power limit, makes up missed
flaps, and reports jams. It comes with simulated wheels, so you can try it with no hardware.

You can rely on four things, which are [proved](#whats-proved-and-whats-only-tested):
- Once you stop asking for changes, every healthy wheel with the right offset ends on its latest
  character.
- A wheel that's known to be correct stays still.
- No more motors move at once than your limit allows.
- Text with a character that its wheel lacks is refused, and changes nothing.

**A slip or a jam can only be sensed at home.** Until home is next due, that wheel shows the wrong
character and counts as landed. Nothing here has been run on real wheels.

## Showing a score
In your own project, run `stet add DIR ground/splitflap`, where DIR is this folder. Then save this
program as src/main.stet, and run it with `stet run src/main.stet`. It prints `12 7`.

```stet
import ground/splitflap { Alphabet, Board }
import ground/splitflap/simulator { Rig }

fn main() {
  digits = Alphabet.new(" 0123456789")
  var board = Board.new(motor_limit: 3), rig = Rig.new(motor_limit: 3)
  score = board.add_field([digits, digits, digits, digits])
  for _ in 0..4 { rig.add_wheel(digits, showing: 5) }

  board.show(score, "12 7")
  rig.run(edit board)
  Console.print(rig.text())
}
```

An *alphabet* lists a wheel's flaps in the order that they fall. A *field* is a run of wheels that
land together, such as a score or a clock. The `Rig` stands in for real wheels, and `rig.run` ticks
the board until it's idle.

To watch a match flap by flap, run `stet run demo/main.stet` in this folder. It has a slip, a typo, a
jam, a goal that overtakes a message, and a change of ends.

## The calls
Wheels are numbered from 0 across the board, in the order that they were added. A number that's out of
range panics. A field is only for its own board, and using it with another isn't always caught.

| Call on a `Board` | What it does |
|-|-|
| `add_field(alphabets)` | Adds one wheel for each alphabet, and returns their field. |
| `show(field, text)` | Asks for exactly one character on each wheel, or refuses the whole text. |
| `swap(first, second)` | Asks each of two fields for the other's latest text, or refuses and changes neither. |
| `priority(field)`, `set_priority(field, n)` | Read or set a priority, which is at first 0. Any but 0 to 9 is refused. |
| `tick()` | Checks the last flaps and starts the next. It never waits, and can't be called too often. |
| `is_idle()`, `has_landed(field)` | Say whether the board has finished, or a field is in place. |
| `wheels_of(field)`, `status(wheel)` | Give a field's wheel numbers, and say if one is pending, landed or jammed. |
| `jammed_wheels()` | Lists the wheels that have been switched off. |
| `wheels_in_doubt()` | Lists the wheels that are counting from an early home, in order. |
| `rehome(wheel)` | Clears a jam or a doubt, finds home, and goes on to the latest character. |
| `learn_offset(wheel, seen)` | Works out which flap is at home, from the character that you see. |
| `offset(wheel)`, `set_offset(wheel, n)` | Let you save an offset, and restore it after a restart. |

**A field that changes every tick can keep itself from landing,** so give tenths of a second their own
field. At ten ticks a second, a clock with its tenths in the same field shows 00:99.8 at 05:25.4.

## Driving real wheels
Provide the `Hardware` port, and call `tick` from your main loop. The port has three operations:
- `pulse(wheel)` starts a motor, which has to stop by itself after trying to drop one flap.
- `is_moving()` says whether any motor is still running. A timer that each pulse restarts will do.
- `is_home(wheel)` says whether a wheel stands at home. It's only asked while that wheel is still.

**A `Hardware` can't wait,** so one that calls `io.save` or sleeps doesn't compile. Read the sensors
before `tick`, have your provider note the pulses, and write them after it. This program does so for
two wheels whose pins are files in pins/. Run `stet needs src/main.stet --fix` to let it use them.

```stet
import ground/splitflap { Alphabet, Board, Hardware }
import io
import tasks

type Pins { at_home: List<Bool>, pulsed: List<Size> = [] }

Pins is Hardware {
  fn pulse(edit self, wheel: Size) { @pulsed.push(wheel) }
  fn is_moving(self) -> Bool { not @pulsed.is_empty() }
  fn is_home(self, wheel: Size) -> Bool { @at_home[wheel] }
}

fn main() {
  digits = Alphabet.new("0123456789")
  var board = Board.new(motor_limit: 2)
  score = board.add_field([digits, digits])
  board.show(score, "12")

  while not board.is_idle() {
    at_home = List.filled_by(2, wheel => io.read_text("pins/home{wheel}", 16).trim() == "1")
    var pins = Pins { at_home }
    with Hardware = edit pins { board.tick() }

    for wheel in pins.pulsed { io.save("pins/motor{wheel}", "1") }
    _ = tasks.sleep(20ms)
    for wheel in pins.pulsed { io.save("pins/motor{wheel}", "0") }
    _ = tasks.sleep(80ms)  // Every motor has to have stopped before the sensors are read again.
  }

  Console.print("Jammed wheels: {board.jammed_wheels()}")
}
```

Real wheels also need their offsets learned once, a check before each match, and rehoming when
they're in doubt.

### Learning offsets
A wheel's *offset* is the flap that shows at home, and is at first taken to be 0. To learn it, ask for
a character, `rehome` the wheel, let it land, and pass the character that you see to `learn_offset`.
That's a *sighting*. A new wheel needs no rehoming where it first lands. If the answer is `ambiguous`,
do it again with a character that has no duplicate.

Once a landed wheel is given a different character or offset, a sighting that would change its
offset fails with `needs_rehoming` until it's rehomed. One of the requested character is still taken.

- **A slip that comes after rehoming can still be learned,** and called certain. So can a false home.
  To mend that, rehome the wheel and sight it again.
- If every character has a duplicate, a wrong offset may look right after each rehoming, and only show
  later. Use `set_offset` for such a wheel.

### Checking a board
Rehoming alone isn't a check, since a wheel that seems to be at home on its character doesn't move.
Before a match, or in a break:

1. `rehome` every wheel.
2. Ask each for any character but the one that it has at home, which is on flap `offset(wheel)`.
3. Tick until the board is idle, with no other requests.
4. Read `jammed_wheels()`, and then show your own text again.

This does the first two steps for one field:

```stet
fn start_check(edit board: Board, field: Field, alphabets: [Alphabet]) {
  var text = ""
  for position, wheel in board.wheels_of(field) {
    flaps = alphabets[position].flaps
    at_home = flaps[board.offset(wheel)]
    text.push_char(flaps.first_where(character => character != at_home) else at_home)
    board.rehome(wheel)
  }

  board.show(field, text)
}
```

The check finds each wheel that's stuck fast, and each sensor that's stuck on or off, wherever the
wheels stand and even if their offsets are wrong. It has these limits:
- A wheel with the same character on every flap can't be asked to leave home. It passes if it's stuck
  there, or if its sensor is stuck on.
- It only shows that a wheel can reach home and leave it. One that sticks later, only at times or only
  on a flap that the check doesn't cross may pass.
- It doesn't say whether the wheel or its sensor is at fault, or whether an offset is wrong.

### Wheels in doubt
A wheel is *in doubt* from the tick that its sensor says home too early, which includes failing to
leave home. **An early home may be true or false, and the driver can't tell which.** It counts on from
there. So if the wheel really was at home it ends right, and if the sensor was wrong it can land on
the wrong character.

**`rehome` each wheel in `wheels_in_doubt()`,** once the board is idle and before you sight that wheel.
If one keeps coming back, have it and its sensor looked at. Don't rehome them after every tick, since
that gives back their patience, and a wheel that's stuck at home would never be reported as jammed.

Doubt ends when the wheel's home next comes on time or is overdue, or when it's rehomed or jammed.
Requests and offsets don't end it. It changes no movement, no other report and no sighting. A false
home that comes while a wheel is looking for home isn't early, and so isn't noticed.

## Priorities
After `board.set_priority(score, 1)`, the score gets motors before any field of priority 0, from the
next tick. Fields of equal priority go in the order of their latest changes. A priority can be set at
any time, which leaves the text alone and isn't a change.

- A lower field pauses where it stands, and later goes on with no extra flaps.
- Meanwhile the first in line of each priority uses the motors that higher fields aren't running. It
  waits one flap short until it can land together, or has all of the board's motors. It needs as many
  to look for home.
- A field with more wheels to land than there are motors lands over several ticks. Once that has
  begun, it goes ahead of every priority, unless it's changed or a fault comes to light in it. So with
  8 motors, the landing of a 24-wheel message can delay a goal by 2 ticks.
- Motors that a landing leaves in its last tick are spare, but its equals still stand behind it.
- Landings and jams are reported at the next tick, even in a field that's paused.

**A higher field that never rests can keep a lower one from landing, for ever.** To land, the lower
one needs a tick with a spare motor for each wheel that's changing, or with all of the motors. An
ordinary countdown can be such a field. With 8 motors, one on four wheels of 11 flaps kept a message of
nine wheels from landing for 40 minutes.

## Changing ends
At half time, swap the names and the scores. You needn't remember what they say.

```stet
// OAK 12 - ELM  7
board.swap(left_name, right_name)
board.swap(left_score, right_score)
rig.run(edit board)
// ELM  7 - OAK 12
```

- Each field is asked for the other's latest text, whether or not that has landed. One that was never
  given text has the first character of each of its wheels.
- Priorities stay with their fields, and offsets and jams with their wheels.
- For each field it's new text like any other, and each lands in its own time. The one that you name
  first counts as changed first. A swap of equal texts, or of a field with itself, isn't a change.
- The fields may have different alphabets. A swap fails with `BadText`, as `show` does, if their
  widths differ or either text has a character that its new wheel lacks. That refusal gives the
  position and the character, but not the field.

## Alphabets and Unicode
An alphabet has 2 to 256 flaps, with one Unicode character for each, and a character may be repeated.
Flags, and some emoji and accented letters, look like one character but are several. `Alphabet.new`
refuses those with `CompoundCharacter`, which gives the first such flap, counting from 0. Text is never
padded, cut or converted. So choose a single character for that flap, such as U+00C9 for É, and use the
same one in your text.

## What's proved, and what's only tested
The proofs hold for any board, with any priorities, after any sequence of calls. A wheel is *healthy*
if, since it was added or rehomed, each pulse has dropped one flap, it hasn't moved otherwise, and its
sensor has told the truth. What's proved of the character that a wheel really shows assumes that its
offset is right, and that its alphabet lists its real flaps. Otherwise the proofs go by the driver's
count of flaps, which a slip can make wrong.

- **Every healthy wheel ends on its latest character,** whatever the other wheels do. If you keep
  ticking and ask for nothing new, the board becomes idle so long as its motors stop. How soon is only
  tested.
- **A wheel that's known to be correct stays still,** and so does a jammed one. A healthy wheel that
  has found home stops at the nearest duplicate.
- **The motor limit holds.** Only `tick` starts motors. It does so once your `Hardware` says that all
  have stopped, and starts no more than the limit.
- **Text is refused exactly when it has the wrong width or a character that its wheel lacks.** That goes
  for swaps too. A call that's refused changes nothing, and text that's accepted changes no other
  field's request.
- **A field lands together.** By their counts, its wheels start their last flaps together, as many at
  a time as the limit allows, and they wait for any of them that's looking for home. That leaves out
  jammed wheels, and one that looks for home and finds its character there.
- **Slips are made up.** A wheel that slipped is correct when it lands, if the driver has since sensed
  it at home and it has been healthy from then on. A wheel at rest isn't sensed, even if it's knocked
  onto home.
- **Faults that the sensor shows are reported.** A wheel whose home is overdue, and never comes, is
  listed as jammed by the time the board is idle. So is one that's asked for a character other than its
  home one, if its sensor hasn't changed since it was added or rehomed. The wheels in doubt are exactly
  those described above. A healthy wheel is never listed as jammed or in doubt.
- **A swap exchanges two texts, and no others.** It changes no offset, jam or priority, and swapping
  twice running restores both texts.
- **A sighting is called certain exactly when every offset that fits would show the same characters.**
  It trusts the count, so a slip since rehoming is learned as a wrong offset.
- **An alphabet that's accepted has one flap for each character that a person sees,** as Stet's
  `unicode` package counts them.
- **A tick ends,** and doesn't panic or allocate unless your `Hardware` does.

`stet prove --list-claims` gives the exact claims, with the finer ones that this list leaves out.

These things are only tested:
- Tests check who gets the motors. That covers a field's moving just as if the lower ones were at rest,
  the order of equals, the use of spare motors, and a landing's going ahead of every priority.
- They check that after a swap the wheels move just as they would after two calls of `show`.
- They check how many wasted pulses make a jam, and so that a wheel with fewer recovers.
- They check that ambiguous sightings close in on the true offset, if they're made on enough flaps.
- They check that `start_check` above chooses the right characters.
- They check the details of each refusal, when `add_field` refuses a layout, the memory for each wheel,
  and that calls other than `tick` don't panic on this board's own fields and wheels.

The tests use the simulator, on examples and on generated matches, and compare priorities and swaps
with a plain model. Run them with `stet test`, and the proofs with `stet prove`.

## Size and speed
A wheel takes 8 bytes, which is why it has at most 256 flaps, and a board at most 256 different
alphabets. A tick looks only at the fields that are moving or next in line at each priority, but a
field that joins or leaves the line, or is given a priority, takes time in proportion to the line's
length. If 16,384 fields all finish in one tick, that tick takes about 20 ms. The times below are
averages from bench/main.stet, and include the simulator. A swap takes about as long as two requests.

| Fields x wheels | Flaps | Motors | A request | A tick |
|-|-:|-:|-:|-:|
| 12 x 5 | 40 | 8 | 0.6 µs | 0.2 µs |
| 100 x 40 | 64 | 200 | 4 µs | 4 µs |
| 16,384 x 4 | 256 | 64 | 2 µs | 1 µs |
| 16,384 x 4, with 10 priorities | 256 | 64 | 2 µs | 2 µs |
| 1 x 4,096 | 256 | 16 | 600 µs | 13 µs |
