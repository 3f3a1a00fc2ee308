# Notes

## Open questions
- **What is an offset?** It could be where a wheel stands at power-up, or which flap shows when its
  sensor says home. The driver learns both. It finds the first by itself. No home sensor can tell
  the second, so that is learned from what a person or a camera says the wheel shows.
- **Is a wheel that has just missed a flap healthy?** Taken as no. With one sensor, a miss or a jam
  away from home can't be noticed until home is next due, and the wheel is wrong until then. The
  driver doesn't spin wheels to check them unless it's asked to, since a correct one must stay still.
- **What if more digits change than there are motors?** They can't land in one tick, so the power
  limit wins: their last flaps fall in as few ticks in a row as the limit allows.
- **What if a wheel that's looking for home finds its character there?** Rules 2 and 5 disagree, since
  it could only land with the rest by going around again. It stays still, and so lands early, by up
  to a lap. The rest could instead wait one flap short, on wrong characters, and land a tick after it.
- **Should `rehome` turn a wheel whose sensor already says home?** It doesn't, if that's where its
  character is, since it's probably correct. So a sensor that's stuck on passes that check, and the
  wheel counts as landed whatever it shows, until it's asked for another character. Turning it a
  whole lap would catch that.
- **Will one program drive several boards?** Taken as rare. Another board's field stands for this
  board's field of the same number, or panics if there's none. To catch that, each board would need
  an id from its caller.

## Rules that must always hold
1. Every healthy wheel ends on the latest character that was asked of it.
2. A wheel that's known to be correct stays still, and any other stops at the nearest duplicate.
3. No more motors move at once than the limit allows.
4. Text with a character that its wheel lacks is refused, and nothing moves because of it.
5. A whole score lands together.
6. A wheel that has missed flaps is right again once it has passed home.
7. A jammed wheel is reported and switched off, and the rest of the board carries on.

## Other rules
- Text has exactly one Unicode character for each wheel. It's never padded, cut or changed in case.
- A new wheel finds home and goes to its alphabet's first character, unless it's asked for another.
  Until it has found home it isn't known to be correct, so it may move even if it is.
- Fields get motors in the order of their latest changes. A change, `rehome` or a new offset sends a
  field to the back, even while it's moving. Asking for the same text again doesn't.
- A field with enough motors doesn't pause between its first flap and its landing, unless a request
  or a fault intervenes. With too few, its wheels take turns. One that has a wheel looking for home
  doesn't set off until there are motors for its whole landing.
- The rest of a field waits for a wheel that's looking for home. A miss that only comes to light on
  the last flap makes that wheel land late.
- A wheel whose home is overdue gets one more lap to find it. It's jammed after more than `patience`
  (8 by default) pulses beyond that lap, or more than that many early homes with no whole lap between
  them. The lap includes the pulse that should have reached home. Failing to leave home counts as an
  early home, and a stuck sensor counts as a jam.
- A jammed wheel still accepts requests, and goes to the latest when it's rehomed, with all of its
  patience back.
- A sighting that fits several offsets is reported as ambiguous, and the nearest one forward is used
  until another sighting contradicts it.
- An alphabet has at least 2 flaps, and a board at least 1 motor.
