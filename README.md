# splitflap
A driver for a scoreboard of split-flap wheels, each of which turns only forward and senses one home
position. You ask for text. It picks the nearest flap for each character, staggers the starts so
that a whole score lands together within your power limit, makes up missed flaps, and reports jams.
Priorities let the score and the clock go ahead of a message, and one call swaps two fields when the
teams change ends.

Add it with `stet add DIR ground/splitflap`, where DIR is this folder.

```stet
import ground/splitflap { Alphabet, Board }
import ground/splitflap/simulator { Rig }

fn main() {
  digits = Alphabet.new(" 0123456789")
  var board = Board.new(motor_limit: 3), rig = Rig.new(motor_limit: 3)
  score = board.add_field([digits, digits, digits, digits])
  for _ in 0..4 { rig.add_wheel(digits, showing: 5) }

  board.show(score, "12 7")
  rig.run(edit board)
  Console.print(rig.text())  // 12 7
}
```

demo/main.stet plays a match flap by flap, with a slip, a typo, a jam, a goal that overtakes a
message, and a change of ends. Build and run it with `stet run demo/main.stet`.

For real wheels, provide the `Hardware` port, whose operations are `pulse(wheel)`, `is_moving()` and
`is_home(wheel)`. Then call `with Hardware = edit pins { board.tick() }` from your main loop.

An alphabet lists a wheel's 2 to 256 flaps in the order that they fall, with one Unicode character
for each. Flags, and some emoji and accented letters, look like one character but are several.
`Alphabet.new` refuses those with `CompoundCharacter`, which gives the first such flap, counting
from 0. Nothing is converted, so choose a single character for that flap, such as U+00C9 for É, and
use the same one in your text.

## The board
A *field* is a run of wheels that land together, such as a score or a clock. Wheels are numbered from
0 across the board, in the order that they were added.

| Call | What it does |
|-|-|
| `add_field(alphabets)` | Adds one wheel for each alphabet, and returns their field. |
| `show(field, text)` | Asks for one character on each wheel, or refuses the whole text. |
| `swap(first, second)` | Asks each of two fields for the other's latest text, or refuses and changes neither. |
| `priority(field)`, `set_priority(field, n)` | Read or set a priority, which is at first 0. Any but 0 to 9 is refused. |
| `tick()` | Checks the last flaps and starts the next. It never waits, and can't be called too often. |
| `is_idle()`, `has_landed(field)` | Say whether the board has finished, or a field is in place. |
| `wheels_of(field)`, `status(wheel)` | Give a field's wheel numbers, and say if one is pending, landed or jammed. |
| `jammed_wheels()` | Lists the wheels that have been switched off. |
| `wheels_in_doubt()` | Lists the wheels that are counting from an early home, in order. |
| `rehome(wheel)` | Clears a jam or a doubt, finds home, and goes on to the latest character. |
| `learn_offset(wheel, seen)` | Works out which flap is at home, from the character that you see. |
| `offset(wheel)`, `set_offset(wheel, n)` | Let you save an offset, and restore it after a restart. |

**A slip or a jam can only be sensed at home.** Until home is next due, that wheel shows the wrong
character and counts as landed.

## Checking a board
Rehoming alone isn't a check, since a wheel that seems to be at home on its character doesn't move.
Before a match, or in a break:

1. `rehome` every wheel.
2. Ask each for any character but the one that it has at home, which is on flap `offset(wheel)`.
3. Tick until the board is idle, with no other requests.
4. Read `jammed_wheels()`, and then show your own text again.

This does the first two steps for one field:

```stet
fn start_check(edit board: Board, field: Field, alphabets: [Alphabet]) {
  var text = ""
  for position, wheel in board.wheels_of(field) {
    flaps = alphabets[position].flaps
    at_home = flaps[board.offset(wheel)]
    text.push_char(flaps.first_where(character => character != at_home) else at_home)
    board.rehome(wheel)
  }

  board.show(field, text)
}
```

The check finds each wheel that's stuck fast, and each sensor that's stuck on or off, wherever the
wheels stand and even if their offsets are wrong. It has these limits:
- A wheel with the same character on every flap can't be asked to leave home. It passes if it's stuck
  there, or if its sensor is stuck on.
- It only shows that a wheel can reach home and leave it. One that sticks later, only at times or only
  on a flap that the check doesn't cross may pass.
- It doesn't say whether the wheel or its sensor is at fault, or whether an offset is wrong.

## Wheels in doubt
A wheel is *in doubt* from the tick that its sensor says home too early, which includes failing to
leave home. **An early home may be true or false, and the driver can't tell which.** It counts on from
there. So if the wheel really was at home it ends right, and if the sensor was wrong it can land on
the wrong character.

**`rehome` each wheel in `wheels_in_doubt()`,** once the board is idle and before you sight that wheel.
If one keeps coming back, have it and its sensor looked at. Don't rehome them after every tick, since
that gives back their patience, and a wheel that's stuck at home would never be reported as jammed.

Doubt ends when the wheel's home next comes on time or is overdue, or when it's rehomed or jammed.
Requests and offsets don't end it. It changes no movement, no other report and no sighting. A false
home that comes while a wheel is looking for home isn't early, and so isn't noticed.

## Offsets
To learn a wheel's offset, ask for a character, `rehome` the wheel, let it land, and pass the
character that you see to `learn_offset`. A new wheel needs no rehoming where it first lands. If the
answer is `ambiguous`, do it again with a character that has no duplicate.

Once a landed wheel is given a different character or offset, a sighting that would change its
offset fails with `needs_rehoming` until it's rehomed. One of the requested character is still taken.

- **A slip that comes after rehoming can still be learned,** and called certain. So can a false home.
  To mend that, rehome the wheel and sight it again.
- If every character has a duplicate, a wrong offset may look right after each rehoming, and only show
  later. Use `set_offset` for such a wheel.

## Priorities
After `board.set_priority(score, 1)`, the score gets motors before any field of priority 0, from the
next tick. Fields of equal priority go in the order of their latest changes.

- A lower field pauses where it stands, and later goes on with no extra flaps.
- Meanwhile the first in line of each priority uses the motors that higher fields aren't running. It
  waits one flap short until it can land together, or has all of the board's motors. It needs as many
  to look for home.
- A field with more wheels to land than there are motors lands over several ticks. Once that has
  begun, it goes ahead of every priority, unless it's changed or a fault comes to light in it. So with
  8 motors, the landing of a 24-wheel message can delay a goal by 2 ticks.
- Motors that a landing leaves in its last tick are spare, but its equals still stand behind it.
- Landings and jams are reported at the next tick, even in a field that's paused.

**A higher field that never rests can keep a lower one from landing, for ever.** To land, the lower
one needs a tick with a spare motor for each wheel that's changing, or with all of the motors.

## Changing ends
At half time, swap the names and the scores. You needn't remember what they say.

```stet
// OAK 12 - ELM  7
board.swap(left_name, right_name)
board.swap(left_score, right_score)
rig.run(edit board)
// ELM  7 - OAK 12
```

- Each field is asked for the other's latest text, whether or not that has landed. One that was never
  given text has the first character of each of its wheels.
- Priorities stay with their fields, and offsets and jams with their wheels.
- For each field it's new text like any other, and each lands in its own time. The one that you name
  first counts as changed first. A swap of equal texts, or of a field with itself, isn't a change.
- The fields may have different alphabets. A swap fails with `BadText`, as `show` does, if their
  widths differ or either text has a character that its new wheel lacks.

## What's proved
These hold for any board, with any priorities, after any sequence of calls. A wheel is *healthy* if,
since it was added or rehomed, each pulse has dropped one flap, it hasn't moved otherwise, and its
sensor has told the truth (proofs/history.stet). What it shows *by its count* is what the driver
believes, which a slip can make wrong.

The rules about what a wheel *really* shows assume that its offset is right, and that its alphabet
lists its real flaps.

**Alphabets**
- An alphabet that's accepted has one flap for each character that a person sees in it, as Stet's
  `unicode` package counts them. Which flap a refusal names is only tested.

**Ending on the text**
- If you keep ticking and ask for nothing new, the board becomes idle, whatever its sensors say, so
  long as its motors stop. The proved limit on the number of ticks is far too loose to be of use.
- Each healthy wheel then really shows its latest character, wherever it started and whatever the
  other wheels did. Every other wheel is reported as jammed, or is correct by its count.
- A healthy wheel is never reported as jammed, or as in doubt.
- `wheels_in_doubt` lists, in order, exactly the wheels whose sensor last said home less than a lap
  after it had said so before, unless they've since come due at home, been rehomed or jammed.
- Once a wheel's sensor has disagreed with its count, it doesn't land until it has sensed home. So
  one whose home is overdue, and never comes, is reported as jammed by the time the board is idle.
- A wheel lands on a character other than its home one only if its sensor has said both home and not
  home since it was added or rehomed. So the check reports any such wheel whose sensor never changes.
- A wheel that slipped is really correct when it lands, if the driver has since sensed it at home and
  it has been healthy from then on. A wheel at rest isn't sensed, even if it's knocked onto home.
- `status` and `has_landed` say landed exactly when a wheel has found home, has had its last flap
  checked, and is correct by its count. `jammed_wheels` lists exactly the jammed ones.

**Moving**
- Only `tick` uses the hardware. It starts motors or reads sensors only once the hardware says that
  all have stopped, and then starts no more than the limit.
- A jammed wheel gets no pulse. Nor does one that has found home and is on its character by its count.
- A healthy wheel keeps its count once it has found home, and so stops at the nearest duplicate.
- While a wheel is looking for home, those in its field that have found it get no pulse.
- A field's wheels start their last flaps together, as many at a time as the motor limit allows. None
  does so while another has further to go, or is looking for home. This goes by their counts. It leaves
  out jammed wheels, and a wheel that's looking for home and finds its character there.
- A tick ends. It doesn't panic or allocate unless your `Hardware` does.

**Going first**
- Waiting fields stand in line by priority, except that one may be let in at the front. It's only
  tested that this is a field that's finishing its landing.
- A tick that finds the motors stopped starts at least one wheel of the first field in line, or leaves
  the board idle. Who gets the other motors is only tested.
- That tick also checks every flap that has stopped, whoever gets the motors.

**What each call changes**
- Text is refused exactly when it has the wrong width or a character that its wheel lacks. Accepted
  text replaces that field's request, and no other.
- A swap is refused exactly when the widths differ or either text has a character that its new wheel
  lacks. Otherwise each field gets the other's request. No other request changes, and no offset or jam.
- Swapping the same two fields twice running leaves every field with the request that it had.
- A swap of equal texts changes nothing. After any other that's accepted, the two fields count as the
  last to have changed, in the order that they're named.
- `add_field`, `rehome`, `set_offset` and `learn_offset` leave every earlier request, and every other
  wheel, as it was. No call that's refused changes anything.
- `set_priority` accepts exactly 0 to 9. It changes no wheel, request or other field's priority,
  doesn't count as a change, and leaves an idle board idle. No other call changes a priority.
- A wheel has *moved on* exactly when it has been given a different character or offset while landed,
  since it was added or rehomed. No sighting of such a wheel changes anything.
- `learn_offset` takes a sighting exactly when the wheel has landed and has that character, and
  either hasn't moved on or was asked for that character. With the new offset, the wheel shows that
  character by its count. The answer is `certain` exactly when every offset that fits would show the
  same characters. It trusts the count, so a slip since rehoming is learned as a wrong offset.

## What's only tested
- That a field moves on the very ticks that it would if the lower ones were at rest.
- Who gets spare motors, the order of equal fields, that a field doesn't pause among its equals, and
  how soon it lands.
- That a field with too few motors finishes its landing in consecutive ticks, ahead of every priority.
- That after a swap the wheels move on the very ticks that they would after two calls of `show`.
- How many wasted pulses make a jam, and so that a wheel with fewer recovers.
- That ambiguous sightings close in on the true offset, if they're made on enough different flaps.
- That `start_check` above chooses the right characters.
- That calls other than `tick` don't panic, given this board's own fields and wheels.
- When `add_field` refuses a layout, the details of each refusal, and the memory per wheel.

The tests use the simulator, on examples and on generated matches, and compare priorities and swaps
with a plain model. Nothing has been run on real wheels.

Wheel numbers are checked at run time, and one that's out of range panics. A field is only for its own
board, and using it with another isn't always caught.

## Size and speed
A wheel takes 8 bytes, which is why it has at most 256 flaps, and a board at most 256 different
alphabets. A tick looks only at the fields that are moving or next in line at each priority, but a
field that joins or leaves the line, or is given a priority, takes time in proportion to the line's
length. If 16,384 fields all finish in one tick, that tick takes about 20 ms. The times below are
averages from bench/main.stet, and include the simulator. A swap takes about as long as two requests.

| Fields x wheels | Flaps | Motors | A request | A tick |
|-|-:|-:|-:|-:|
| 12 x 5 | 40 | 8 | 0.6 µs | 0.2 µs |
| 100 x 40 | 64 | 200 | 4 µs | 4 µs |
| 16,384 x 4 | 256 | 64 | 2 µs | 1 µs |
| 16,384 x 4, with 10 priorities | 256 | 64 | 2 µs | 2 µs |
| 1 x 4,096 | 256 | 16 | 600 µs | 13 µs |
