# matrixlit
This Stet package is for calculators and forms that let people type a matrix, such as `[1 -2; 3 4]`. Spaces separate the elements, so `[1 -2]` has two and `[1 - 2]` has one. The package works out any arithmetic, ranges and nested blocks in the text, and gives you one rectangle of exact fractions. If it can't, it gives you an error that points to the fault, such as the two blocks whose sizes disagree. It can also write a matrix back as one line for the user to edit, which is called the matrix's literal.

## Getting started
Add the package to your project with `stet add PATH_TO_THIS_FOLDER local/matrixlit`.

Pass the user's text to `parse`, along with any matrices that the text may refer to by name. It returns a `Matrix`, or fails with an error. Printing the error gives a message for the user, and `underline` shows the place in their text.

```stet
import local/matrixlit { Matrix, parse }

fn main() {
  var names = Map<Text, Matrix>()
  names["A"] = parse("[1 -2; 3 4]")

  show("[A [5 6]'; 0:0.1:0.2]", names)
  show("[A; 7 - 8]", names)
}

fn show(text: Str, names: Map<Text, Matrix>) {
  matrix = parse(text, names) catch error {
    Console.print("{error}")
    Console.print(error.underline(text))
    return
  }

  Console.print("{matrix.shape()}: {matrix.rows}")
  Console.print(matrix.literal())
}
```

The first text is accepted, so the program prints its shape, its rows and its literal. The second is refused, because `7 - 8` is one number and `A` has two columns.

```text
3x3: [[1, -2, 5], [3, 4, 6], [0, 1/10, 1/5]]
[1 -2 5; 3 4 6; 0 0.1 0.2]
line 1, column 5: this 1x1 block can't go below the 2x2 block at line 1, column 2: their widths differ
[A; 7 - 8]
 ~  ^^^^^
```

There's a small calculator to start from in demo/main.stet. Build it with `stet build demo/main.stet -o tmp/demo`, and try `tmp/demo "v=1:3" "[v' v'*v]"`. A value that isn't given a name is kept as `ans`. Only a name can be given a value, so the demo refuses `A(1)=5`. At any refusal, it stops with exit code 1.

## The notation
The notation is a subset of MATLAB's and Octave's. The text is one expression, so `1:5` and `2*[1 2]'` need no outer brackets.

| Write | For |
|-|-|
| `12`, `0.1`, `.5`, `2.`, `1e-3` | Numbers, which are never rounded |
| `A`, `x_1` | A matrix from the caller's `names` |
| `A(r, c)`, `A(i)` | A part of that matrix |
| `zeros(r, c)`, `ones(r, c)`, `eye(r, c)` | Filler, r by c. One argument means a square, or is a row of two sizes |
| `size(X)`, `size(X, 1)`, `size(X, 2)` | The row `[rows columns]` of any expression, or one of the two |
| `[a b]`, `[a, b]` | Blocks side by side, whose heights must agree |
| `[a; b]`, or a line break | Stacked blocks, whose widths must agree |
| `[]` | The 0x0 matrix, which fits anywhere |
| `...` at the end of a line | Continuing on the next line. It counts as a space. A line of just `...` is refused as `:rows_left_out`, since other programs print that in place of rows |

Inside brackets, a sign with a space before it and none after starts a new element. So `[1 -2]` has two elements, while `[1 - 2]`, `[1-2]` and `[(1 -2)]` have one. A sign just after an operator belongs to the operand, so `[2 * -3]` has one too.

Rows need brackets around them. Outside all brackets and parentheses, a sign that starts a line below a complete value is refused as `:rows_need_brackets`, so the lines `1`, `-2` and `-3` aren't added up. To carry a sum on to the next line, end the line with `...` or with the sign.

These are the operators, from the tightest. Those on one line go from left to right, so `-2^2` is -4 and `2^3^2` is 64.

| Operators | Meaning |
|-|-|
| `'` `.'` `^` `.^` | Transposes and whole powers. `^` takes single numbers, and `.^` works on each element |
| `-a` `+a` | Signs |
| `*` `/` `.*` `./` | `*` is the matrix product, and `/` divides by a single number. The others work on each element |
| `+` `-` | Sums and differences |
| `start:stop` `start:step:stop` | A row of every step that doesn't pass `stop` |

Operators that work on each element need two equal shapes, or a single number on either side. There are no other functions, and no comments or complex numbers.

### Parts and filler
A name with its arguments is one value, tighter than any operator, as in `[A b; zeros(1,2) 1]` and `[A(2,:); v]`. Directly inside brackets the `(` has to touch the name, so `[v (2)]` is two blocks. A caller's matrix named `zeros`, `ones`, `eye` or `size` wins, and without arguments those are ordinary names. Sizes are whole numbers, 0 or more.

An index is `:` alone, for every position, or a row, a column or `[]` of whole positions, counted from 1. Anywhere within an index, `end` is the last position for the innermost one.
- `A(r, c)` has a row for each position in `r` and a column for each in `c`, in that order, repeats included. An empty index keeps the other dimension.
- One index counts the elements down each column in turn. `A(:)` is all of them as a column, and `A([])` is `[]`. Any other result has its index's shape, except that a row or column of two or more elements gives a row or column like itself.

| Refused | `problem` | Points to |
|-|-|-|
| A position that's fractional or outside the matrix | `:no_such_position(position, shape)`, with the first such position and the matrix's shape | The index |
| An index of another shape | `:not_an_index(shape)` | The index |
| Any other argument of filler or `size` | `:bad_argument(wanted)` | The argument |
| More than two arguments | `:too_many_arguments` | The whole value |
| A part or filler over `max_elements` | `:too_many_elements(shape, limit)`, or `:filler_too_large(rows, columns, limit)` if a size is over 2^56, which a `Shape` can't hold | The whole value |

### Limits of pasted text
Some text from other programs follows the notation, but means another matrix here. The text can't settle what was meant, so it's accepted with no warning.

| Pasted | Gives | Because | Type instead |
|-|-|-|-|
| `[1,500; 2,250]` | The 2x2 `[1 500; 2 250]` | A comma separates elements, even between digits | `[1500; 2250]`, or `[1.5; 2.25]` for decimal commas |
| `[[1, 2], [3, 4]]` | The 1x4 `[1 2 3 4]` | A comma puts blocks side by side | `[[1, 2]; [3, 4]]` or `[1 2; 3 4]` |
| Blank cells between tabs, as in `[1\t\t3\n4\t5\t]`, where `\t` is a tab and `\n` a line break | The 2x2 `[1 3; 4 5]` | Tabs are only spaces, so blank cells vanish | A number in every cell, as in `[1 0 3; 4 5 0]` |
| `1 -2` | `[-1]` | Spaces separate elements only inside brackets | `[1 -2]` |

## The calls
`parse(text, names, limits)` returns a `Matrix` or fails with a `ParseError`. Only `text` is required.

| Type | What it has |
|-|-|
| `Matrix` | `shape()` with `rows` and `columns`, the elements as `rows` or as a flat `elements()`, `at(row, column)` counted from 0, `to_number()`, `transposed()` and `literal()`. Make one with `from_rows`, `from_row` or `from_number` |
| `Number` | `numerator` and `denominator` in lowest terms, `to_int()`, `to_float()`, `add`, `sub`, `mul`, `div` and `neg`. Make one with `from_int`, or from `big.Integer`s with `from_integer` or `fraction` |
| `ParseError` | A `problem` to match on, such as `:blocks_disagree(direction, first, second)`, where each block has a `span` and a `shape`. `spans()` says what to highlight, and `underline(text)` draws it. src/errors.stet lists the problems |

A message shows a number or a name of 64 characters or more as its first 60 and `...`. The `problem` holds all of it.

A few characters, such as `1:1e20` or `9^1e99`, can ask for more memory than there is, so `Limits` refuses them. To change one, write `parse(text, limits: Limits { max_elements: 500 })`.

| Limit | Default | What it limits |
|-|-|-|
| `max_elements` | 100,000 | The elements of the result, and of each range, part and block in it |
| `max_number_bits` | 4,096 | Each numerator and denominator that's typed, worked out or picked for a part (1,233 digits) |
| `max_work` | 1,000,000 | The rows and numbers that one call makes or copies, with long numbers counting for more. It allows one product of 78x78 matrices, but not of 79x79. Raise it along with `max_elements`. The top of src/budget.stet lists what each step costs |

A matrix that's only indexed isn't charged or held to the limits, so picking one element of a huge one is cheap. Brackets and parentheses nest at most 64 deep. With these defaults, the worst short inputs that we tried took about a second, or about 125 MB. The text's length isn't limited, and each byte of it can take about 200 bytes of memory.

`max_work` limits memory even if the other limits are lifted, but only `max_number_bits` keeps arithmetic quick. Reducing a fraction takes time with the square of its length, so with no limit on bits, `(2/3)^1e99` runs for over a minute.

### Writing a literal
`matrix.literal()` returns one line to put back in a text box. It never fails, and equal matrices have the same literal.

| The matrix of | Has the literal | Because |
|-|-|-|
| `[1, -2; 3, 4]` | `[1 -2; 3 4]` | A space separates elements, and `; ` separates rows |
| `7` | `[7]` | A 1x1 matrix has its brackets too |
| `zeros(0)`, `ones(0,3)` | `[]`, `zeros(0,3)` | Any empty matrix but 0x0 is written as filler, whose sizes take exponents as any number does |
| `[.5 2. +1.50 -0 -1/8]` | `[0.5 2 1.5 0 -0.125]` | Numbers are decimals, with a digit on each side of a point, and no `+` or spare zeros |
| `[1e-4 0.00009 47e8]` | `[0.0001 9e-5 4.7e9]` | Apart from 0, a number takes an exponent if it's below 0.0001 or at least 1,000,000,000, ignoring its sign |
| `[-2/6 1e-12/3]` | `[-1/3 1/3e12]` | Nothing is rounded, so a number whose decimal never ends is a fraction in lowest terms, with no spaces |

`parse` reads a literal back as the same matrix, but holds it to the limits like any other text. Signs and `/` cost work, so the literal of a large matrix of long numbers, such as `ones(1e5,1)*-1e100`, may need a higher `max_work` than the matrix did. An empty matrix's `zeros(0,3)` is refused if your `names` has a `zeros`.

`Limits` doesn't apply to writing, and a literal can be far longer than the text that made its matrix: `2^-4095` has 2,863 digits. Of the matrices that we tried within the default limits, the worst took about 2 seconds to write, or gave 61 MB of text.

## What's proved, and what's tested
A rule that's proved holds for every input, within the assumptions that are listed after the rules. A rule that's only tested has held for the inputs that the tests try.

### Is my text read as I typed it?
It's proved that nothing in the text is skipped but spaces and continuations. Directly inside brackets, a sign that follows a value starts a new element just when it has a space before it and none after.

It's also proved that two kinds of pasted text are always refused. One has a line of just `...`. The other has a sign that starts a line below a complete value, outside all brackets and parentheses, where the line above isn't continued with `...`.

Finding where a number or a name ends, as in `1./A` and `1e-3`, is only tested, and all the proofs take that as given.

### Is the matrix right?
It's proved that every matrix is a rectangle, and that `parse` returns just the matrix that the text means, with nothing rounded. That covers precedence, decimals, names, transposes, powers and every operator on whole matrices, and also these rules:
- The blocks that are joined are the ones that were typed, in their order, with nothing padded or dropped.
- A range has exactly the steps from its typed start that don't pass its typed end.
- A part has exactly the elements that its indexes name, in their order, and in the shape that's given above.
- Filler and `size` give just the matrices that are described above.

It's also proved that a `Number`'s `add`, `sub`, `mul`, `div` and `neg` are exact. Numbers are in lowest terms, so `==` compares their values, though that rests on the gcd (see below).

The calls `to_int`, `to_float` and `elements` are only tested, and so is how a number prints.

### Is a refusal right?
It's proved that a valid expression that has a value within `max_elements` can be refused only for `max_number_bits`, `max_work` or nesting. These two errors are proved as well:
- If blocks don't fit, the error has the place and shape of the first that doesn't, and of the nearest before it that isn't 0x0.
- A position that's fractional or outside the matrix is always refused, and the error has the first such position and the matrix's shape.

The proofs allow a refusal for bits, work or nesting for any text, even in place of one of those errors. It's only tested that such a text is really over that limit, and that no valid text is refused while it's being split into numbers, names and symbols.

The rest of what an error says is only tested:
- The tests check lines and columns, the messages, `spans()`, `underline` and an error's own `span`, such as which index or argument it points to.
- They check which syntax error is reported, and that a division by zero, a fractional exponent and a step of 0 are told apart.
- They check the name, count, shape and limit in an error about a name or a size, and what a bad argument should have been.

### Can a text take too much memory or time?
It's proved that the matrix that `parse` returns has no more rows, columns or elements than `max_elements`, or than `max_work`. No range is expanded, and no part or filler is built, unless it's within `max_elements`. Both `parse` and `literal` are proved to end, though the proof doesn't say how soon.

These rules are only tested:
- A text that's over the limit on bits, work or nesting is refused.
- No number that's typed, worked out or picked is longer than `max_number_bits`. A longer one in your `names` gets through `A`, `-A`, `A'` and `[A A]`.
- `max_work` limits how much memory a call takes.
- A matrix isn't copied or charged for being indexed, and each step, such as a part or filler, costs exactly what's listed.

It isn't proved that a call never panics. The package's own indexes are proved to be in bounds, but the check on the gcd, and a few other internal checks, would panic if they failed.

### Is a literal right?
It's proved that a matrix's literal is one line, laid out as above, with each element in its own row and column. Each number in it has exactly its element's value, in the form that's given above, and is a fraction only if no decimal has that value. Matrices that are `==` have the same literal.

It's only tested that `parse` reads a whole literal back as its matrix. The proofs read each of its numbers by itself.

### What the proofs assume
What a text means is written out, apart from the code, in `spaced` and `starts_bare_row` (src/spacing.stet), src/grammar.stet, src/meaning.stet, src/grid.stet and src/selection.stet. How a literal is written is in src/writing.stet. The proofs show that the code agrees with those, and can't show that they say what you expect.

Fractions are reduced by the gcd (greatest common divisor) of the `big` library, which is only tested. Its answer is checked on every call to divide both parts, so a wrong one can't change a number's value. But two rules hold only if it finds the greatest factor:
- Numbers are in lowest terms. So equal values are `==`, and have the same literal, however they were typed.
- A whole exponent, position or size, such as `4/2`, isn't refused as a fraction.

### How it's tested
The tests compare `parse` with a plain model of the notation (tests/models/reader.tests), which shares no code with the package but `big`. They try every operator on every pair of small shapes, every spacing around a sign, many ways to end one line and start the next, many pairs of indexes on every shape up to 3x3, and generated texts, whole and damaged. The model has no limit on work or nesting, so those are tested at their exact bounds, and with the other limits lifted. Literals are compared with a model of their own (tests/models/writer.tests), and each is parsed again. There's been no comparison with MATLAB or Octave.
