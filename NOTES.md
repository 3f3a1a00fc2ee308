# Notes

## Open questions
- **What is an offset?** It could be where a wheel stands at power-up, or which flap shows when its
  sensor says home. The driver learns both. It finds the first by itself. No home sensor can tell
  the second, so that is learned from what a person or a camera says the wheel shows.
- **Is a wheel that has just missed a flap healthy?** Taken as no. With one sensor, a miss or a jam
  away from home can't be noticed until home is next due, and the wheel is wrong until then. The
  driver doesn't spin wheels to check them unless it's asked to, since a correct one must stay still.
- **What if more digits change than there are motors?** They can't land in one tick, so the power
  limit wins: their last flaps fall in as few ticks in a row as the limit allows.

## Rules that must always hold
1. Every healthy wheel ends on the latest character that was asked of it.
2. A wheel that's known to be correct stays still, and any other stops at the nearest duplicate.
3. No more motors move at once than the limit allows.
4. Text with a character that its wheel lacks is refused, and nothing moves because of it.
5. A whole score lands together.
6. A wheel that has missed flaps is right again once it has passed home.
7. A jammed wheel is reported and switched off, and the rest of the board carries on.

## Other rules
