# Reviews

## 2027-01-08, at 3c841d0
**No bug was found.**

### What was tried
All of it went through a caller that isn't committed. The generated cases were checked against Python's fractions.
- About 95 texts by hand: signs beside ranges, transposes and continuations, dots and exponents that touch, empty blocks, `end`, indexes out of range, CR LF, tabs and text that isn't ASCII. The errors and their underlines were read too.
- 20,000 nested literals built from a known matrix, with varied spacing, ranges, transposes and products.
- 46,000 sums, differences, products and quotients of fractions of up to 4,096 bits, many with large common factors, since the gcd isn't proved. For these and the nested literals, each result's literal was compared and parsed again.
- 40,000 calls each of `to_float` and `to_int`, including ties, subnormals and the edges of both types.
- 200,000 random strings of tokens. None panicked, and each refusal had something to underline.
- Large input: 100,000 typed elements, one more than that, texts of 3 MB, 64 and 65 levels of nesting, 50,000 picks from a 1000x1000 name, and limits of 0 and 2^56.

### For the owner to decide
README.md or NOTES.md names each of these, so they aren't counted as bugs. Each was seen, and could hurt a user.
1. **Numbers pasted without brackets can be added up with no warning.** The three lines `1`, `-2` and `-3` give `[-4]`, and `1 -2` gives `[-1]`. Outside brackets a line break is a space, and a sign after a value is an operator.
2. **A form can refuse its own literal, unchanged.** With the default limits, `(1:7000)*(3^2500/7^1400)` and `ones(1e5,1)*-1e100` are accepted, and their literals are refused for `max_work`. If the caller has a matrix named `zeros`, the literal `zeros(0,3)` is refused too.
3. **A short text can have a huge literal.** The 25 bytes of `ones(1,15000)*(1-2^-4095)` give 61 MB, and nothing limits writing.
4. **The default limits refuse some ordinary sums.** A loan's `(1+0.0537/12)^360` and `0.999^500` are over `max_number_bits`, and `eye(79)*eye(79)` is over `max_work`.
5. **Lifting `max_number_bits` lets a few bytes hold a caller up.** `size((2/3)^1e99)` was stopped after 100 seconds. With the default limits, the slowest found was `size(1/7^1400:5^1700/11^1150:15000*5^1700/11^1150)`, which is refused after 2.5 seconds, where README.md's worst is about one.

## 2027-01-08, at 2f92f5e
**No bug was found.** This review looked where the one above didn't.

### What was tried
The caller was a separate project that added the package with `stet add`, and isn't committed. README.md's example prints just what it shows.
- 377,000 calls on generated expressions, with parts, filler, continuations, tabs and CR LF, against a Python model that was written after reading the code. It predicted the matrix, or else which error comes first, its spans, lines, columns and underline. Each accepted text was tried with exactly the work that it needs and with one less, and every text under small random limits.
- 15,000 typed decimals at their exact `max_number_bits` and `max_work`, and at one less of each. Each one's literal was read back under the exact limits.
- 8,000 fractions that are hard for a gcd, of up to about 36,000 bits: Fibonacci pairs, huge quotients, near neighbors and words of all ones. Their lowest terms, literals and floats were checked.
- The memory of 19 texts of 1 MB, and of 12 short ones. The worst were 240 bytes for each byte (`[1;1;1;…]`) and about 120 MB, close to README.md's figures. With `max_number_bits` raised to between 8,192 and 262,144, the slowest call and its literal took 3 seconds.
- 32 tasks that share one `names`, each nested 64 deep through brackets, indexes and `size`.
- About 75 texts by hand, many as other programs print them. Also the constructors of `Matrix` and `Number`, a caller's own `end` and `size`, `underline` with the wrong text, and the demo.

### For the owner to decide
Each was seen. None breaks a stated rule of the package, so they aren't counted as bugs.
1. **Some pasted text is read as another matrix, with no warning.** Each follows from the notation.
   - A comma within a number separates elements, so `[1,500; 2,250]` is 2x2, and `[1,5 2,5]` has four elements.
   - Nested lists on one line are joined side by side. So `[[1, 2], [3, 4]]` gives `[1 2 3 4]`, and the 3x3 `matrix.rows` that README.md's example prints comes back as 1x9.
   - A line of just `...` is a continuation, and not rows left out. The four lines `[1`, `2`, `...` and `10]` give `[1; 2; 10]`, though `[1 2 ... 10]` is refused.
   - A spreadsheet's blank cells vanish if each row has as many. With tabs, `[1\t\t3\n4\t5\t]` gives `[1 3; 4 5]`.
2. **The demo seems to assign to an element, and doesn't.** It takes anything before `=` as a name. So `tmp/demo "A=[1 2]" "A(1)=5" "A(1)"` prints that `A(1)` is 5, then gives 1 for it, and exits with 0.
3. **A message puts quotes around a number or a name of 64 characters or more,** and cuts it at about 1,000. `zeros(1e63,1)` gives `a "1000…000"x1 matrix is too large`, with all 64 digits. This is only untidy.
