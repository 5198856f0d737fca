# Reviews

## 2027-01-08, at 3c841d0
**No bug was found.**

### What was tried
All of it went through a caller that isn't committed. The generated cases were checked against Python's fractions.
- About 95 texts by hand: signs beside ranges, transposes and continuations, dots and exponents that touch, empty blocks, `end`, indexes out of range, CR LF, tabs and text that isn't ASCII. The errors and their underlines were read too.
- 20,000 nested literals built from a known matrix, with varied spacing, ranges, transposes and products.
- 46,000 sums, differences, products and quotients of fractions of up to 4,096 bits, many with large common factors, since the gcd isn't proved. For these and the nested literals, each result's literal was compared and parsed again.
- 40,000 calls each of `to_float` and `to_int`, including ties, subnormals and the edges of both types.
- 200,000 random strings of tokens. None panicked, and each refusal had something to underline.
- Large input: 100,000 typed elements, one more than that, texts of 3 MB, 64 and 65 levels of nesting, 50,000 picks from a 1000x1000 name, and limits of 0 and 2^56.

### For the owner to decide
README.md or NOTES.md names each of these, so they aren't counted as bugs. Each was seen, and could hurt a user.
1. **Numbers pasted without brackets can be added up with no warning.** The three lines `1`, `-2` and `-3` give `[-4]`, and `1 -2` gives `[-1]`. Outside brackets a line break is a space, and a sign after a value is an operator.
2. **A form can refuse its own literal, unchanged.** With the default limits, `(1:7000)*(3^2500/7^1400)` and `ones(1e5,1)*-1e100` are accepted, and their literals are refused for `max_work`. If the caller has a matrix named `zeros`, the literal `zeros(0,3)` is refused too.
3. **A short text can have a huge literal.** The 25 bytes of `ones(1,15000)*(1-2^-4095)` give 61 MB, and nothing limits writing.
4. **The default limits refuse some ordinary sums.** A loan's `(1+0.0537/12)^360` and `0.999^500` are over `max_number_bits`, and `eye(79)*eye(79)` is over `max_work`.
5. **Lifting `max_number_bits` lets a few bytes hold a caller up.** `size((2/3)^1e99)` was stopped after 100 seconds. With the default limits, the slowest found was `size(1/7^1400:5^1700/11^1150:15000*5^1700/11^1150)`, which is refused after 2.5 seconds, where README.md's worst is about one.
