# Reviews

## 2027-01-08, at 150ed8a
No bug found.

### What was tried
All of it was run from a separate project that imports the package.
- 200,000 random cases, each through all sixteen calls, against a model written apart in Python. Runs of up to 41 terms were compared with a plain loop in exact fractions, and about 91,000 longer ones, up to 2^64 - 1 terms, with the textbook recursion. Every answer agreed, and nothing panicked.
- The cases had all seven rules, the ends of Int, sizes around 2^32 and 2^58 to 2^62, Fibonacci and Pell slopes, exact halves, lines that cross zero inside the run, and empty and reversed runs. Limits, bottom rows and budgets were built from a known answer, and then moved by one either way. Budgets went to both ends of a `Wide`, and each was also printed, converted and divided.
- README.md's examples and its table of rules give what it says. The demo runs, and slow/importer.sh passes.
- A denominator of 0 or -24 panics, whether it's passed to `Fraction`, written in a record or assigned to the field.
- bench/main.stet's best times, on a noisy machine, are 1 to 1.5 times those in README.md's table. The slowest search for a budget took 118 µs, under `:half_even` with about 2^64 terms.
- `stet prove --list-claims` calls thirteen calls' claims "weak". That didn't hold up where it was tried: a `sum` that returns 0 is refused as false. So are two searches that return none, and a `:half_away` that takes every half up.

### For the owner to decide
README.md or NOTES.md states each of these, so none is a bug. But each could catch a user out.
1. **Three rules share a name with Stet's own `Round`, and mean something else below zero.** They are `:down`, `:up` and `:half_up`. Here `:half_up` takes -2.5 to -2, where `Round` takes it to -3. Under it, a bill at 7/24 from 0 to 5,000,000,000 and its refund miss by 208,333,333 cents. Someone who is used to `Round` wants `:half_away`.
2. **A budget can be reported as used up though the whole bill is below it.** With slope -1 and offset 3, from 0 to 10, a budget of 6 runs out at 2, and the run's sum is -15. Nor does a negative budget find where a refund is used up: with slope -7/24, from 0 to 100, a budget of -10 gives 0, since the first total is already above it. Both are what the ticket asks for.
3. **`==` says that equal remainders differ, if they're written differently.** At x = 1, the remainders of the slopes 1/2 and 2/4 aren't `==`, and nor are those two `Fraction`s.
4. **A range that's meant to wrap around finds nothing, with no warning.** From 9/10 to 1/10, for "within a tenth of a whole number", gives none. With slope 7/24 and offset 1/2, from 0 to 100, both halves of that range have matches. It takes two searches.
5. **A program that says `must not panic` can't be released if it calls `sum`,** though `sum` is proved never to panic. README.md gives the way around it.
