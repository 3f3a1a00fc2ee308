// A driver for a board of split-flap wheels, each of which turns only forward and senses one home
// position.

pub module

import ./driver/alphabet

pub type Alphabet = alphabet.Alphabet
pub type BadFlapCount = alphabet.BadFlapCount
