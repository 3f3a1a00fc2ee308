# Reviews

## 2027-01-08, at 8455768
One small bug, in the order of motors. No healthy wheel ended wrong, and nothing panicked.

**What I tried,** from a separate program that added the package:
- README's first example, the demo, and the limits on flaps (1, 2, 256, 257) and alphabets (256, 257).
- 100,000 generated matches, with 1 to 9 motors, fields of 0 to 11 wheels, duplicates, offsets, emoji
  and line breaks as flaps, and requests, swaps and priorities that interrupt each other. Half were
  healthy, and were checked at each tick for landing together, uncut landings, pauses, spare motors,
  reports and correct wheels staying still. Half had misses, nudges, jams, stuck sensors, sightings and
  calls in mid-flap, and had to end right once mended and rehomed. All passed.
- Boards of 65,536 wheels, in 1, 16,384 and 65,536 fields. Each was set up, given text and rehomed in
  under 2 s.
- Each gap that's listed below.

### Bug: a landing's equal doesn't wait for it, if a higher field is waiting too
**Input.** Two motors. Every wheel has the flaps 0123456789, and the board is idle on zeros. L has
wheels 0 to 2 and E has wheels 3 and 4, both at priority 0. H has wheels 5 and 6, at priority 1. Ask L
for "111" and then E for "22". After tick 1, ask H for "11".

**Right answer.** Tick 2 is the last of L's landing, and should pulse only wheel 2. H can't land on
the one motor that's left, and E needs two. NOTES.md says of that tick, "A field of the landing's own
priority waits as it would behind any equal", and the ticket says that the first waiting field's
"equals wait behind it". E does wait if H isn't asked for anything.

**What it did.** Ticks 1 to 5 pulsed [0, 1], [2, 3], [5, 6], [4] and [3, 4]. So E set off on tick 2,
with one of its two wheels. The texts and the landings were right, and so the harm is slight.

The question that the owner settled was worded more narrowly than NOTES.md is now: "If the next field
in line has the landing's own priority" (7eec825). So the owner may prefer to change the rule.

### Gaps for the owner to decide
These aren't counted as bugs. Wheels have the flaps 0123456789 unless a case says otherwise.

1. **A slip can be learned as an offset, and called certain.** From "2", miss one flap on the way to
   "5", and call `learn_offset` with the '4' that shows. It answers `:certain`, with offset 9. Once the
   wheel has passed home it's always one ahead, and reported as landed: "1" shows 2, and "7" shows 8.
   Rehoming doesn't mend it. Only a comment in the code warned of this. Should a sighting need a fresh
   pass of home?
2. **An alphabet can silently have more flaps than its wheel.** "⚽️", as keyboards type it, is two
   Unicode characters, so `Alphabet.new(" ⚽️0123456789")` has 13 flaps. On the real wheel of 12, "3"
   shows 4 and is reported as landed. Should an alphabet refuse variation selectors and combining marks?
3. **A wheel that's knocked while at rest isn't noticed, even at home.** Nudged from "9" to 0, it's
   still reported as landed, though its sensor could tell. Should resting wheels' sensors be read?
4. **One wheel's missing character refuses a whole swap.** A score on " 7" can't change ends with one
   whose first wheel has no blank. The error gives the position and the character, but not the field.
   The ticket doesn't cover this case.

The owner has already accepted these, and each behaves as NOTES.md says:
- A wheel that's stuck on "1" is reported as landed on each of "2" to "9", and not as jammed.
- With its sensor stuck on, a wheel that's asked for "0" shows 6 and is landed, even after `rehome`.
- On "11", rehome the first wheel and ask for "00". It lands 9 ticks before the second.
- With two motors, a higher field that changes every tick kept "55" on "44" for all of 10,000 ticks.
- Another board's field changes this board's field of the same number, with no warning.

## 2027-01-08, at 4920c9d
No new bug. The code hasn't changed since the review above, so its bug and gaps still stand.

**What I tried,** from a separate program, where that review didn't look:
- One wheel against a model of NOTES.md's rules for faults. It got every run of 14 ticks' sensor answers
  with up to 3 requests or rehomes, on 7 alphabets, with patience 0 to 3. All 58 million runs agreed.
- Sightings on every alphabet of 2 to 8 flaps made of 3 characters, with every true and saved offset.
  No wheel was wrong after `:certain`. One that was only ever `:ambiguous` can still be wrong after
  each of its characters has been seen to be right.
- Rule 8 on 40,000 matches with faults, whose lower fields were added in mid-match and could be wider
  than the motor limit. No higher field waited longer than the rest of a lower landing could take.
- A `Hardware` of my own on the real clock, with motors of uneven speed, for 40 million calls of
  `tick`. It kept to the limit, touched no moving wheel, and ended right.
- 4,096 wheels with 256 nearly equal alphabets of 256 flaps, and the largest limit and patience.
  Adding, sighting and jamming them all each took under 0.1 s.
- Match clocks that count up and down, and each gap that's listed below.

### More gaps for the owner to decide
These aren't counted as bugs. There are 8 motors, and wheels have the flaps 0123456789 and start idle
on zeros, unless a case says otherwise.

5. **A clock that changes every tick loses its minutes, with no fault.** Give one field of five wheels
   the time as mmsst, once a tick, at ten ticks a second. It's right up to 00:59.9, and then its minutes
   are wrong for all of the next nine. Asked for 05:25.4, it shows 00:99.8. It's reported as pending,
   and is right once the clock stops. With the tenths in a field of their own, it keeps time. README
   only warns that a field that never rests holds up *lower* ones. Should it warn of this too?
6. **A `Hardware` can't use pins in the way that Stet documents.** `stet doc LONG-RUNNING.devices` sets
   a pin by `io.save` and reads it by `io.read_text`. A provider that calls either doesn't compile
   (`waits`), and nor does one that sleeps for a pulse's width. Noting the pulses and writing them after
   `tick` works. Should the port be allowed to wait, or README show a way round?
7. **One false reading of home gives a wrong character, reported as landed.** Ask for "5", and have the
   sensor say home on tick 4 alone. The wheel stops on 8. Unlike a slip, this is a fault that the driver
   has seen, but no call tells the caller to rehome that wheel. Should an early home be reported?
8. **README's check of a board passes a wheel that's stuck at home.** On "07", stick both wheels fast
   and rehome them. Only the second is reported as jammed, and the first isn't until it's asked for
   another character. So a check on zeros before the match finds no stuck wheel. README's only exception
   is a stuck sensor. Should it say to show other characters first?

The owner has accepted that a higher field that never rests can keep a lower one from landing, but an
ordinary countdown can be one. Give a clock at priority 1 four wheels of " 0123456789", and count down
from 40:00 once every 10 ticks. It keeps time, but a lower field of nine wheels (a blank and A to Z)
that's asked for "ABANDONED" never lands in those 40 minutes, and ends on " A MCNMDC".
