# matrixlit
A Stet package that parses matrices as people type them into calculators and forms, where `[1 -2]` has two elements and `[1 - 2]` has one. It joins nested blocks and ranges into one rectangle of exact fractions, or points to the two blocks whose sizes disagree.

Add it with `stet add PATH_TO_THIS_FOLDER local/matrixlit`.

```stet
import local/matrixlit { Matrix, parse }

fn main() {
  var names = Map<Text, Matrix>()
  names["A"] = parse("[1 -2; 3 4]")

  for text in ["[A [5 6]'; 0:0.1:0.2]", "[A; 7 - 8]"] {
    matrix = parse(text, names) catch error {
      Console.print("{error}\n{error.underline(text)}")
      continue
    }

    Console.print("{matrix.shape()}: {matrix.rows}")
  }
}
```
```text
3x3: [[1, -2, 5], [3, 4, 6], [0, 1/10, 1/5]]
line 1, column 5: this 1x1 block can't go below the 2x2 block at line 1, column 2: their widths differ
[A; 7 - 8]
 ~  ^^^^^
```

demo/main.stet is a small calculator to start from. Build it with `stet build demo/main.stet -o tmp/demo`, and try `tmp/demo "v=1:3" "[v' v'*v]"`.

## The notation
It's a subset of MATLAB's and Octave's. The text is one expression, so `1:5` and `2*[1 2]'` need no outer brackets.

| Write | For |
|-|-|
| `12`, `0.1`, `.5`, `1e-3` | Numbers, which are never rounded |
| `A`, `x_1` | A matrix from the caller's `names` |
| `[a b]`, `[a, b]` | Blocks side by side, whose heights must agree |
| `[a; b]`, or a line break | Stacked blocks, whose widths must agree |
| `[]` | The 0x0 matrix, which fits anywhere |
| `...` at the end of a line | Continuing on the next line. It counts as a space |

Inside brackets, a sign with a space before it and none after starts a new element. So `[1 -2]` has two elements, while `[1 - 2]`, `[1-2]` and `[(1 -2)]` have one.

These are the operators, from the tightest. Those on one line go from left to right, so `-2^2` is -4 and `2^3^2` is 64.

| Operators | Meaning |
|-|-|
| `'` `.'` `^` `.^` | Transposes and whole powers. `^` takes single numbers, and `.^` works on each element |
| `-a` `+a` | Signs |
| `*` `/` `.*` `./` | `*` is the matrix product, and `/` divides by a single number. The others work on each element |
| `+` `-` | Sums and differences |
| `start:stop` `start:step:stop` | A row of every step that doesn't pass `stop` |

Operators that work on each element need two equal shapes, or a single number on either side. There are no functions, indexes, comments or complex numbers.

## The calls
`parse(text, names, limits)` returns a `Matrix` or fails with a `ParseError`. Only `text` is required.

| Type | What it has |
|-|-|
| `Matrix` | `shape()` with `rows` and `columns`, the elements as `rows` or as a flat `elements()`, `at(row, column)` counted from 0, `to_number()` and `transposed()`. Make one with `from_rows`, `from_row` or `from_number` |
| `Number` | `numerator` and `denominator` in lowest terms, `to_int()`, `to_float()`, `add`, `sub`, `mul`, `div` and `neg`. Make one with `from_int`, or from `big.Integer`s with `from_integer` or `fraction` |
| `ParseError` | A `problem` to match on, such as `:blocks_disagree(direction, first, second)`, where each block has a `span` and a `shape`. `spans()` says what to highlight, and `underline(text)` draws it. src/errors.stet lists the problems |

A few characters, such as `1:1e20` or `9^1e99`, can ask for more memory than there is, so `Limits` refuses them. To change one, write `parse(text, limits: Limits { max_elements: 500 })`.

| Limit | Default | What it limits |
|-|-|-|
| `max_elements` | 100,000 | The elements of the result, and of each range and block in it |
| `max_number_bits` | 4,096 | Each numerator and denominator that's typed or worked out (1,233 digits) |
| `max_work` | 1,000,000 | The rows and numbers that one call makes or copies, with long numbers counting for more. Raise it along with `max_elements` |

Brackets and parentheses nest at most 64 deep. With these defaults, the worst short inputs that we tried took under a second and about 100 MB. The text's length isn't limited, and each byte of it can take about 200 bytes of memory.

## What's proved, and what's tested
These are proved for every input:
- Every matrix is a rectangle, and the one that `parse` returns is within `max_elements`.
- Within the limits, blocks are joined just when their sizes agree, and the result has their elements in order, with nothing padded or dropped. Otherwise the error holds two of those blocks, which really disagree.
- A range has exactly the steps that don't pass its end, and `parse` never expands one whose count is over `max_elements`.
- A transpose puts each element in its mirrored place.
- The sum, difference, product and quotient of two numbers are exact.
- `parse` always ends, and never indexes out of bounds or overflows unchecked.

A few internal assumptions are checked at run time, and would panic. One is that the factor which reduces a fraction divides both of its parts.

Reading the text is only tested. That covers the spacing rule, continuations, precedence, decimals, names, and which part of the text each block is. So are powers, applying operators to whole matrices, lowest terms, the other limits and the messages. The tests try every spacing around a sign, and cut matrices into random blocks to see that they come back whole.
