# Notes

## Open questions
SPEC.md leaves these open. Each says what the package does today.
- **What is a remainder, when the slope and the offset have different denominators?** It's the fraction that rounding down takes off a term, from 0 up to but not including 1. For `(a x + b) / m` that's the usual `(a x + b) mod m`, over `m`.
- **What weights does a weighted sum use?** Each term is multiplied by its own `x`. Any other linear weight is a combination of that sum and the plain one.
- **Is a point on the line under it, and where does the count stop?** There's one call that counts such points and one that doesn't. The caller gives the lowest row, and a column where the line is below that row counts as 0.
- **How large may the inputs be?** Each is an Int, of 64 bits, and every Int is accepted, except that a denominator has to be positive.

## Rules that must always hold
1. Every sum and count is exactly what a plain loop would give. Terms round down, and never toward zero, whatever the signs.
2. No input is too large: an answer never wraps around, and a call never panics for want of bits.
3. The smallest remainder is the smallest in the run, and comes with the earliest place that has it.
4. A first match is inside the run, has its remainder in the range, and has no match before it.
5. "No match" is reported only when there is none.
6. Work grows with the number of digits in the inputs, and not with the number of terms.

## Other rules
- A range of remainders whose `low` is above its `high` has no match. Limits outside 0 to 1 are compared as they are, and don't wrap around.
- A remainder isn't reduced to lowest terms, and `==` on a Fraction or a Remainder compares its two numbers, so 1/2 isn't 2/4.
