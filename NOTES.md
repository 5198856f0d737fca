# Notes

## Open questions
None.

## Rules that always hold
1. Every matrix that I get back is a rectangle, and joining blocks never pads a row, or drops or reorders an element.
2. If my blocks don't fit, I'm shown the two whose sizes disagree.
3. Inside brackets, a sign with a space before it and none after starts a new element: `[1 -2]` has two, and `[1 - 2]` has one.
4. Outside brackets and parentheses, a sign that starts a line never adds to or subtracts from the lines above, unless I continue them with `...`.
5. A line of just `...`, with or without spaces or tabs, is never accepted.
6. Nothing is rounded, when it's read or when it's written: `0.1 + 0.2` is `0.3`, and the literal of `1/3` is `[1/3]`.
7. Two numbers are `==` just when they have the same value, and equal matrices have the same literal, however they were typed.
8. A matrix's literal is one line, with every element in its own row and column. If I submit it unchanged, I never get a different matrix.
9. A range has every step that doesn't pass its end, and no other: `0:0.1:0.3` has four elements.
10. A part has exactly the elements that its indexes name, in their order. A position outside the matrix is always refused, even if the other index is empty.
11. A range, a part or filler over the size limit is refused before any of it is built.
12. Whatever my other limits are, `max_work` keeps a short text from using up my memory.
13. A text that follows the notation, has a value and is within the limits is never refused.

## Other rules
These are the rules that neither SPEC.md nor README.md gives.

### The text
- The text is ASCII. A space or a tab is a space, and a line ends with LF or CR LF.
- Text after `...` on its line is refused, so that `1 2 ... 10` can't lose its 10 unnoticed.
- Outside brackets, and in parentheses, a line break is a space, unless rule 4 refuses the sign after it. A sign below an operator belongs to the operand, so the lines `1 *` and `-2` give `[-2]`.
- A row may end with a comma, and a row with nothing written in it is skipped. A comma with no element before it is refused.
- Values that touch, as in `[2A]` or `[A(1)(2)]`, are refused, and not read as two elements.
- A name is letters, digits and underscores, and doesn't start with a digit. Its case matters. Without arguments none is built in, apart from `end` within an index.

### Values
- An empty range is a row with no columns, so `[1:0; 1 2]` is refused. Only a 0x0 block fits anywhere.
- A range is refused if its step is 0, or if it has a third colon, as in `1:2:3:4`.
- `0^0` is 1.
- An index may be 1x0, 0x1 or 0x0, but no other empty shape. Any 0x0 index counts as `[]`.
- Within an index, `end(1)` indexes the last position as a 1x1 matrix. A caller's `end` is never reached from there.
- The arguments of filler and `size` aren't indexes, so an `end` in them belongs to the index around them, if there is one.

### Limits
- Every `[` or `(` is a level of nesting, even `[]` or the `(` of arguments, and the error points to the 65th.
- The `A` of `size(A)` is charged and held to the limits, as any expression is. So `size` of a matrix over `max_elements` is refused.
- Joining blocks costs no work, and each of a range's numbers counts as the longer of its start and its step.
- A part, filler or the answer of `size` costs the work that a copy of it would. `:` costs nothing more, and `end` costs what a named number does, and like one isn't held to `max_number_bits`.
- Copying a matrix that has no rows costs 1 for each column, but such a matrix costs nothing as the answer of `+`, `*` or another operator between two values.
- A typed number that's over both `max_number_bits` and the work that's left is refused for the tighter of the two, and as too long if they allow the same.

### Which error is reported
- The first stray character, text after `...` or line of just `...` is reported ahead of all else, even deep nesting.
- Text that's malformed in any other way is refused for that, unless it nests too deeply first. A sign that rule 4 refuses is malformed, and takes its turn from left to right, so the lines `1`, `2` and `-3` are refused at the `2`.
- Otherwise the error is the first that's met, working from left to right and from the inside out.
- A name with arguments is checked first, then their number, and then each in turn, before the next is worked out. An index's shape is checked before its positions, and the size limit after all the arguments.
- When rows disagree, each of the two blocks in the error is a whole row, with any comma that ends it.
- When a message shortens a number, its sign and both parts of a fraction count as one run of characters.

### The demo
- It ignores white space, even a line break, around the name before the first `=`. It checks the name first, and then reads what follows the `=` as a text of its own, so that can't start with a line of just `...`.
