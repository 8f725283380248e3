# Notes

## Open questions
There are none.

## Rules that must always hold
1. Every sum, count and total difference is exactly what a plain loop would give, under every rounding rule.
2. A rule rounds the line's exact value at x, and leaves a whole value as it is. One that goes by the sign takes that value's, which may change inside a run.
3. A call that takes no rule rounds down, and never toward zero, whatever the signs. Its answer is the same as under "down", where the difference is the remainder.
4. A search returns the earliest match in the run, and reports none only when there is none. A match is an x that has the run's smallest remainder, or a remainder or a difference in the range, or a running total of at least the budget. That total is the bill: the run's sum, up to and including x.
5. The books balance: a run's sum plus its total difference is exactly the sum of its unrounded values.
6. A refund cancels its bill: under toward zero, away from zero, half away and half even, negating both slope and offset negates every term, sum and difference exactly.
7. No input is too large: an answer never wraps around, and a call never panics for want of bits. Every line, run and budget is accepted under every rule.
8. Work grows with the number of digits in the inputs, and not with the number of terms.
9. Comparing and subtracting `Wide`s give what whole numbers of any size would, never wrap around, and don't allocate. A comparison never panics, and a subtraction panics only if its answer doesn't fit in 256 bits.
10. Adding the package prints no error and exits with 0, by itself or inside another package, whichever calls that uses.

## Other rules
- An empty run's total difference is 0 over the line's usual denominator, as in 0/4.
- The 0 before a run's first term reaches no budget. If that term is negative, a budget of 0 is reached later or never.
