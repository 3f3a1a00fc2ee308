# Notes

## Open questions
- Should there be a way to sight a wheel beyond a character's first flap from home? A rehomed wheel
  stops there, so if every character has a duplicate, a wrong offset can hide. With the flaps
  "abcabcb" and a true offset of 3, "c" and then "a" shows b. That sighting is refused, and once it's
  rehomed the wheel shows a. For now README.md says to use `set_offset`.

## Rules that must always hold
1. Once requests stop, every healthy wheel of every priority ends on its latest character.
2. A wheel that's known to be correct stays still, and any other stops at the nearest duplicate.
3. No more motors move at once than the limit allows, whatever the priorities.
4. Text with a character that its wheel lacks is refused, and nothing moves because of it.
5. A whole score lands together, whatever the priorities.
6. A wheel that has missed flaps is right again once it has passed home.
7. A jammed wheel is reported and switched off, and the rest of the board carries on.
8. A field is never delayed by a lower one, except while that one finishes a landing that it has
   begun. Otherwise its wheels move on the very ticks that they would if every lower field were at
   rest.
9. Swapping the same two fields twice running leaves each with the text that it had.
10. A swap changes no other field's text, and no priority or offset.
11. An alphabet that's accepted has one flap for each character that a person sees in it.
12. A wheel that lands after an early home is listed as in doubt, unless its home has come due or it
    has been rehomed since.
13. A healthy wheel is never in doubt.

## Other rules
**Text and offsets**
- Text has exactly one Unicode character for each wheel. It's never padded, cut or changed in case.
- An alphabet has at least 2 flaps, and a board at least 1 motor.
- An alphabet is refused if any extended grapheme cluster in it is several Unicode characters. The
  refusal gives the first such flap, from 0, even if the number of flaps is bad too.
- A field is only for its own board. Another board's stands for this board's field of the same
  number, or panics if there's none.
- A new wheel finds home and goes to its alphabet's first character, unless it's asked for another.
  Until it has found home it isn't known to be correct, so it may move even if it is.
- An offset is the flap that shows at home, and is learned from what a person or a camera sees.
- A sighting that fits several offsets is reported as ambiguous, and the nearest one forward is used
  until another sighting contradicts it.
- Once a landed wheel is given a different character or offset, by any call, a sighting that would
  change its offset is refused until it's rehomed. That holds even if the change is undone before a
  tick. The refusals for a wheel that hasn't landed, and for a character that it lacks, come first.

**Swaps**
- A swap asks each of two fields for the other's latest text, landed or not. A field that was never
  given text has the first character of each of its wheels. Jams stay with their wheels.
- For each field that's new text like any other, and each lands in its own time. The one that's named
  first counts as changed first. Swapping back is another change, even before a tick.
- A swap of equal texts, or of a field with itself, is accepted and isn't a change.
- A swap is refused if the widths differ, or if either text has a character that its new wheel lacks
  (rule 4). Then neither field changes.

**Priorities**
- A field's priority is 0 to 9, and at first 0. Any other is refused. It can be set at any time,
  counts from the next tick, leaves the text alone, and isn't a change.
- Higher fields get motors first, even from a lower one that's moving. That one finishes the flaps
  that have started, pauses, takes requests as usual, and later goes on with no extra flaps. A pause
  never counts towards a jam. A higher field that never rests can keep a lower one from landing.
- Fields of equal priority get motors in the order of their latest changes. New text, `rehome` or a
  new offset sends a field behind its equals, even while it's moving. The same text again doesn't.
- Every motor that higher fields don't run in a tick is spare for lower ones. The first waiting field
  of a priority goes on with those, however few. It waits one flap short until a tick has a motor for
  each of its wheels that has yet to land, or all of the board's motors.
- The first waiting field of a priority is the one with the oldest change that has yet to land, even
  while it's moving. Its equals wait behind it, so while it stands one flap short, the spare motors
  pass them by and go to lower priorities.
- A field with enough motors doesn't pause between its first flap and its landing, unless a request,
  a fault, a new priority or a higher field intervenes. With too few, its wheels take turns. One that
  has a wheel looking for home moves only while there are motors for its whole landing.

**Landing**
- The motor limit beats landing together. If more wheels change than there are motors, their last
  flaps fall in as few ticks in a row as the limit allows.
- Once such a field has dropped the first of those flaps, it goes ahead of every priority until it
  has dropped them all. It loses that right if it's changed, or if a fault comes to light in it,
  which is any home that's early or overdue. It earns the right anew if it begins another landing.
- Motors left over in a landing's last tick are spare, even for a higher field, which goes on with
  them however few. A field of the landing's own priority waits as it would behind any equal,
  whether or not a higher field is waiting too.
- The rest of a field waits for a wheel that's looking for home. If that wheel finds its character at
  home, it stays still, and so lands early, by up to a lap. A miss that only comes to light on the
  last flap makes that wheel land late.
- A landing or a jam is reported at the first tick after the flap that settles it has stopped,
  whoever gets the motors, and on a board of one priority too. A new or rehomed wheel that needs no
  flap may wait for its field's turn.

**Faults**
- A wheel that has slipped isn't healthy. A miss or a jam away from home isn't noticed until home is
  next due, and the driver doesn't spin wheels to check them unless it's asked to.
- A wheel whose home is overdue gets one more lap to find it. It's jammed after exactly `patience`
  (8 by default) pulses beyond that lap, or more than that many early homes with no whole lap between
  them. The lap includes the pulse that should have reached home. Failing to leave home counts as an
  early home, and a stuck sensor counts as a jam.
- A wheel is in doubt from the tick that reads an early home, until its home next comes on time or is
  overdue, or it's rehomed or jammed. A home that's found while looking for it is never early.
- A jammed wheel still accepts requests, and goes to the latest when it's rehomed, with all of its
  patience back.
- Rehoming doesn't force a lap. So a sensor that's stuck on passes it if the wheel's character is at
  home, and the wheel counts as landed whatever it shows, until it's asked for another.
