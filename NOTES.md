# Notes

## Open questions
There are none.

## Rules that must always hold
1. Every sum, count and total difference is exactly what a plain loop would give, under every rounding rule. A call that takes no rule rounds down, and never toward zero, whatever the signs.
2. No input is too large: an answer never wraps around, and a call never panics for want of bits. Every line, run and budget is accepted under every rule.
3. The smallest remainder is the smallest in the run, and comes with the earliest place that has it.
4. A first match is inside the run, has its remainder or its difference in the range or its running total at least the budget, and has no match before it.
5. "No match" is reported only when there is none.
6. Work grows with the number of digits in the inputs, and not with the number of terms.
7. A rule rounds the line's exact value at x, and leaves a whole value as it is. One that goes by the sign takes that value's, which may change inside a run.
8. The books balance: a run's sum plus its total difference is exactly the sum of its unrounded values.
9. A refund cancels its bill: under toward zero, away from zero, half away and half even, negating both slope and offset negates every term, sum and difference exactly.
10. Under "down", the answers are those of the calls that take no rule, and the difference is the remainder.
11. Where a budget runs out agrees with the bill: the run's sum, up to and including that x, is at least the budget.
12. Adding the package prints no error and exits with 0, by itself or inside another package, whichever calls that uses.
13. Comparing and subtracting `Wide`s give what whole numbers of any size would, never wrap around, and don't allocate. A comparison never panics, and a subtraction panics only if its answer doesn't fit in 256 bits.

## Other rules
- A range of remainders or differences whose `low` is above its `high` has no match. Limits may be any fractions. They're compared as they are, and don't wrap around.
- A remainder, a difference or a total difference isn't reduced to lowest terms. `==` on one of those or on a Fraction compares its two numbers, so 1/2 isn't 2/4.
- An empty run's total difference is 0 over the line's usual denominator, as in 0/4.
- Negative terms take a running total down. A budget is reached at the first x whose total is at least that, even if the total then falls below it again.
- A running total includes the term at its x, so the 0 before a run's first term reaches no budget. If that term is negative, a budget of 0 is reached later or never.
