// Parses matrices that people type, such as [1 -2; 3 4], with exact arithmetic.

pub module

import ./src/number

pub type Number = number.Number
