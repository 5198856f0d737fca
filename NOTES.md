# Notes

## Open questions
None.

## Rules that always hold
1. Every matrix that I get back is a rectangle.
2. Joining blocks never pads a row, and never drops or reorders an element.
3. If my blocks don't fit, I'm shown the two whose sizes disagree.
4. Inside brackets, a sign with a space before it and none after starts a new element: `[1 -2]` has two, and `[1 - 2]` has one.
5. Nothing is rounded, when it's read or when it's written: `0.1 + 0.2` is `0.3`, and the literal of `1/3` is `[1/3]`.
6. A range has every step that doesn't pass its end, and no other: `0:0.1:0.3` has four elements.
7. A range over the size limit is refused before any of it is built.
8. Two numbers are `==` just when they have the same value.
9. A literal that follows the notation, has a value and is within the limits is never refused.
10. Whatever my other limits are, `max_work` keeps a short text from using up my memory.
11. A part has exactly the elements that its indexes name, in their order.
12. A position outside the matrix is always refused, even if the other index is empty.
13. A part or filler over the size limit is refused before any of it is built.
14. A text that was accepted before names took arguments still gives the same matrix, unless rule 19 or 20 refuses it: `[v (2)]` is two blocks.
15. A matrix's literal is one line, with every element in its own row and column.
16. Equal matrices have the same literal, however they were typed.
17. If I submit a matrix's literal unchanged, I never get a different matrix.
18. Writing literals doesn't change which texts are accepted, or how numbers and messages print.
19. Outside brackets and parentheses, a sign that starts a line never adds to or subtracts from the lines above, unless I continue them with `...`.
20. A line of just `...`, with or without spaces or tabs, is never accepted.

## Other rules
- A sign starts an element only where the one before it is complete, so `[2 * -3]` is `[-6]`.
- An empty range is a row with no columns, so `[1:0; 1 2]` is refused. Only a 0x0 block, such as `[]`, fits anywhere.
- Text after `...` on its line is refused, so that `1 2 ... 10` can't lose its 10 unnoticed.
- A range with a step of 0 is refused, since it has no count.
- The default `max_work` refuses the product of two 79x79 matrices, though it has far fewer than `max_elements`.
- A number's work grows with its length, and not with the square. So `max_work` doesn't limit time if `max_number_bits` is lifted.
- A row may end with a comma, and a row with nothing written in it is skipped. A comma with no element before it is refused.
- Values that touch, as in `[2A]` or `[A(1)(2)]`, are refused, and not read as two elements.
- Outside brackets, and in parentheses, a line break is a space, unless rule 19 refuses the sign after it. A sign below an operator belongs to the operand, so the lines `1 *` and `-2` give `[-2]`.
- A sign that rule 19 refuses is malformed text. A misplaced value before it is reported first, so the lines `1`, `2` and `-3` are refused at the `2`.
- The text is ASCII. A space or a tab is a space, and a line ends with LF or CR LF.
- A name is letters, digits and underscores, and doesn't start with a digit. Its case matters. Without arguments none is built in, apart from `end` within an index.
- The two blocks in an error are the first that doesn't fit, and the nearest before it that isn't 0x0. When rows disagree, each block is a whole row, with any comma that ends it.
- Text that's malformed anywhere is refused for that, unless it nests too deeply first. The first stray character, text after `...` or line of just `...` is reported ahead of all else, even deep nesting. Otherwise the error is the first that's met, working from left to right and from the inside out.
- A name with arguments is checked first, then their number, and then each in turn, before the next is worked out. An index's shape is checked before its positions, and the size limit after all the arguments.
- An index may be 1x0, 0x1 or 0x0, but no other empty shape. Any 0x0 index counts as `[]`.
- `max_number_bits` applies to the elements that a part copies. So if a caller's `A` holds a longer number, `A(:)` is refused, though `A` alone is accepted.
- The `A` of `size(A)` is charged and held to the limits, as any expression is. Only a matrix that's indexed is let off, so `size` of a matrix over `max_elements` is refused.
- Within an index, `end(1)` indexes the last position as a 1x1 matrix. A caller's `end` is never reached from there.
- The arguments of filler and `size` aren't indexes, so an `end` in them belongs to the index around them, if there is one.
- Every `[` or `(` is a level of nesting, even `[]` or the `(` of arguments, and the error points to the 65th.
- Joining blocks costs no work, and each of a range's numbers counts as the longer of its start and its step.
- A part, filler or the answer of `size` costs the work that a copy of it would. `:` costs nothing more, and `end` costs what a named number does, and like one isn't held to `max_number_bits`.
- A typed number that's over both `max_number_bits` and the work that's left is refused for the tighter of the two.
- `0^0` is 1.
- A range with a third colon, as in `1:2:3:4`, is refused.
- A number whose decimal never ends is written as a fraction in lowest terms with no spaces, such as `-1/3`.
- The two parts of such a fraction, and the sizes of filler, take exponents as any number does: `1/3e12` and `zeros(0,1e9)`.
- `parse` needn't accept a literal within the limits that its matrix was made under. The default `max_work` accepts `ones(1e5,1)*-1e100` and refuses its literal.
- An empty matrix is written as `zeros(0,3)` even if the caller has a matrix named `zeros`. With those names that's refused, for its position 0, and never read as another matrix.
- When a message shortens a number, its sign and both parts of a fraction count as one run of characters.
- The demo ignores white space, even a line break, around the name before the first `=`. It checks the name first, and then reads what follows the `=` as a text of its own, so that can't start with a line of just `...`.
