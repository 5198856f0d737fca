# Notes

## Open questions
SPEC.md leaves these open. Each has the answer that the package gives today.
- **Does a sign after an operator start a new element?** Read literally, the rule would split `[2 * -3]` and leave `2 *` unfinished. Here a sign starts an element only where the one before it is complete, so that is `[-6]`.
- **Does an empty range count as a row?** Yes: `1:0` has one row and no columns, so `[1:0; 1 2]` is refused. MATLAB drops such a row, which would move the later rows up unnoticed. Only a 0x0 block, such as `[]`, fits anywhere.
- **May text follow `...` on its line?** No. MATLAB ignores it, but then `1 2 ... 10` would lose its 10 unnoticed.
- **What is a range with a step of 0?** It's refused, since it has no count. MATLAB makes it empty.
- **How much arithmetic should the default limits allow?** SPEC.md names only a size limit. The default `max_work` refuses the product of two 79x79 matrices, though it has far fewer than `max_elements`. A higher default would let a stranger's text take longer.
- **Should `max_work` limit time if `max_number_bits` is lifted?** It doesn't, since a number's work grows with its length and its time with the square. Charging for the square would refuse some literals that are accepted today.

## Rules that always hold
1. Every matrix that I get back is a rectangle.
2. Joining blocks never pads a row, and never drops or reorders an element.
3. If my blocks don't fit, I'm shown the two whose sizes disagree.
4. Inside brackets, a sign with a space before it and none after starts a new element: `[1 -2]` has two, and `[1 - 2]` has one.
5. Nothing is rounded: `0.1 + 0.2` is `0.3`.
6. A range has every step that doesn't pass its end, and no other: `0:0.1:0.3` has four elements.
7. A range over the size limit is refused before any of it is built.
8. Two numbers are `==` just when they have the same value.
9. A literal that follows the notation, has a value and is within the limits is never refused.
10. Whatever my other limits are, `max_work` keeps a short text from using up my memory.

## Other rules
- A row may end with a comma, and a row with nothing written in it is skipped. A comma with no element before it is refused.
- Values that touch, as in `[2A]` or `[A(1)]`, are refused, and not read as two elements.
- Outside brackets, and in parentheses, a line break is a space.
- The text is ASCII. A space or a tab is a space, and a line ends with LF or CR LF.
- A name is letters, digits and underscores, and doesn't start with a digit. Its case matters, and none is built in.
- The two blocks in an error are the first that doesn't fit, and the nearest before it that isn't 0x0. When rows disagree, each block is a whole row, with any comma that ends it.
- Text that's malformed anywhere is refused for that, unless it nests too deeply first. Otherwise the error is the first that's met, working from left to right and from the inside out.
- Every `[` or `(` is a level of nesting, even `[]`, and the error points to the 65th.
- Joining blocks costs no work, and each of a range's numbers counts as the longer of its start and its step.
- A typed number that's over both `max_number_bits` and the work that's left is refused for the tighter of the two.
- `0^0` is 1.
- A range with a third colon, as in `1:2:3:4`, is refused.
