// Parses matrices that people type, such as [1 -2; 3 4], with exact arithmetic.

pub module

import ./src/matrix
import ./src/number

pub type Number = number.Number
pub type Matrix = matrix.Matrix
pub type Shape = matrix.Shape
pub type RaggedRow = matrix.RaggedRow
