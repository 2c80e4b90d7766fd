// A schema that grows safely as unfamiliar records arrive.

pub module

import ./src/number

pub type Finite = number.Finite

pub type Number = number.Number
