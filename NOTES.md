# Notes

## Rules that must always hold
1. Once requests stop, every healthy wheel ends on its latest character.
2. A wheel that's known to be correct stays still, and any other stops at the nearest duplicate.
3. No more motors move at once than the limit allows.
4. Text with a character that its wheel lacks is refused, and nothing moves because of it.
5. A whole score lands together.
6. A wheel that has missed flaps is right again once it has passed home.
7. A jammed wheel is reported and switched off, and the rest of the board carries on.
8. A field is never delayed by a lower one, except while that one finishes a landing that it has
   begun. Otherwise its wheels move on the very ticks that they would if every lower field were at
   rest.
9. A swap changes no other field's text, and no priority or offset. Swapping the same two fields
   twice running leaves each with the text that it had.
10. An alphabet that's accepted has one flap for each character that a person sees in it.
11. A wheel that lands after an early home is listed as in doubt, unless its home has come due or it
    has been rehomed since. A healthy wheel is never in doubt.

## Other rules
These are the ones that neither SPEC.md nor README.md gives.

**Boards and offsets**
- A board has at least 1 motor.
- Another board's field stands for this board's field of the same number, or panics if there's none.
- A new wheel finds home and goes to its alphabet's first character, unless it's asked for another.
  Until it has found home it isn't known to be correct, so it may move even if it is.
- If a sighting fits several offsets, the nearest one forward is used until another sighting
  contradicts it.
- A change that makes a wheel need rehoming before a sighting still does so if it's undone before a
  tick.

**Which refusal comes first**
- An alphabet is refused for a compound character before it's refused for its number of flaps.
- A swap checks the text that's going to the first field that it names before the other text.
- A sighting is refused for a wheel that hasn't landed, then for a character that the wheel lacks, and
  only then for needing rehoming.

**Waiting for motors**
- New text, `rehome` or a new offset is a change, and sends a field behind its equals even while it's
  moving. So is swapping back, even before a tick. The same text again isn't.
- A field waits behind each equal that's ahead of it in line and has yet to land, even one that's
  moving or standing one flap short. A landing is ahead of all of its equals, even with a higher field
  between them. Spare motors that the equals can't use go to lower priorities.
- A field with enough motors doesn't pause between its first flap and its landing, unless a request,
  a fault, a new priority or a higher field intervenes. With too few, its wheels take turns.
- A field that's paused finishes the flaps that have started, and takes requests as usual. A pause
  never counts towards a jam.
- A new or rehomed wheel that needs no flap may wait for its field's turn before it's reported as
  landed.

**Landing**
- The motor limit beats landing together. If more wheels change than there are motors, their last
  flaps fall in as few ticks in a row as the limit allows.
- Such a landing begins with the first of those flaps. The faults that cost it its place at the front
  are any home that's early or overdue. It earns that place anew if it begins another landing.
- A wheel that finds its character at home while it's looking for home stays still, and so lands
  before its field, by up to a lap. A miss that only comes to light on the last flap makes that wheel
  land late.

**Jams**
- A wheel whose home is overdue gets one more lap to find it. It's jammed after exactly `patience`
  (8 by default) pulses beyond that lap, or more than that many early homes with no whole lap between
  them. The lap includes the pulse that should have reached home. A stuck sensor counts as a jam.
- A jammed wheel still accepts requests, and has all of its patience back when it's rehomed.
- A sensor that's stuck on passes rehoming if the wheel's character is at home. The wheel then counts
  as landed whatever it shows, until it's asked for another.
