# splitflap
A driver for a scoreboard of split-flap wheels, each of which turns only forward and senses one home
position. SPEC.md is the brief, and NOTES.md has the rules.
