# Reviews

## 2027-01-08, at 150ed8a
No bug found.

### What was tried
All of it was run from a separate project that imports the package.
- 200,000 random cases, each through all sixteen calls, against a model written apart in Python. Runs of up to 41 terms were compared with a plain loop in exact fractions, and about 91,000 longer ones, up to 2^64 - 1 terms, with the textbook recursion. Every answer agreed, and nothing panicked.
- The cases had all seven rules, the ends of Int, sizes around 2^32 and 2^58 to 2^62, Fibonacci and Pell slopes, exact halves, lines that cross zero inside the run, and empty and reversed runs. Limits, bottom rows and budgets were built from a known answer, and then moved by one either way. Budgets went to both ends of a `Wide`, and each was also printed, converted and divided.
- README.md's examples and its table of rules give what it says. The demo runs, and slow/importer.sh passes.
- A denominator of 0 or -24 panics, whether it's passed to `Fraction`, written in a record or assigned to the field.
- bench/main.stet's best times, on a noisy machine, are 1 to 1.5 times those in README.md's table. The slowest search for a budget took 118 µs, under `:half_even` with about 2^64 terms.
- `stet prove --list-claims` calls thirteen calls' claims "weak". That didn't hold up where it was tried: a `sum` that returns 0 is refused as false. So are two searches that return none, and a `:half_away` that takes every half up.

### For the owner to decide
README.md or NOTES.md states each of these, so none is a bug. But each could catch a user out.
1. **Three rules share a name with Stet's own `Round`, and mean something else below zero.** They are `:down`, `:up` and `:half_up`. Here `:half_up` takes -2.5 to -2, where `Round` takes it to -3. Under it, a bill at 7/24 from 0 to 5,000,000,000 and its refund miss by 208,333,333 cents. Someone who is used to `Round` wants `:half_away`.
2. **A budget can be reported as used up though the whole bill is below it.** With slope -1 and offset 3, from 0 to 10, a budget of 6 runs out at 2, and the run's sum is -15. Nor does a negative budget find where a refund is used up: with slope -7/24, from 0 to 100, a budget of -10 gives 0, since the first total is already above it. Both are what the ticket asks for.
3. **`==` says that equal remainders differ, if they're written differently.** At x = 1, the remainders of the slopes 1/2 and 2/4 aren't `==`, and nor are those two `Fraction`s.
4. **A range that's meant to wrap around finds nothing, with no warning.** From 9/10 to 1/10, for "within a tenth of a whole number", gives none. With slope 7/24 and offset 1/2, from 0 to 100, both halves of that range have matches. It takes two searches.
5. **A program that says `must not panic` can't be released if it calls `sum`,** though `sum` is proved never to panic. README.md gives the way around it.

## 2027-01-08, at 6e8a660
No bug found. This review looked where the one above didn't, and that one's five points still stand.

### What was tried
All of it was run from separate projects that import the package. Answers were compared with a new model in Python.
- **Other builds.** 60,000 random and edge cases, 34,000 of them on runs of more than 40 terms, went through all sixteen calls. They agreed in the development, debug, plain, `--min` and release builds, in JavaScript and Wasm under node, and in a Python library called from four threads. Releases for C and for 64-bit ARM were made, but not run.
- **Constants.** 300 of those cases agreed when written as literals, and as `const`s that are worked out at build time.
- **Every small line.** Slopes from -13 to 13 over 1 to 12, with offsets over 1 to 6 on both sides of zero, under each rule and from four starts, make 544,320 cases. All agreed with a plain loop.
- **A `Wide`'s own arithmetic.** 100,000 cases of `add`, `mul`, `floor_div`, `product` and `of` had carries between words, and answers next to both ends. Those that fit were exact in all the builds that were run. The other 14,100 overflow or have a bad divisor, and each panicked in JavaScript, Wasm and Python.
- **The slowest input.** Eleven of the calls were timed on 64,000 cases, with Fibonacci and Pell slopes on the longest run among them. The slowest took 135 µs, for a budget under `:half_even`. No search for a remainder or a difference took more than 3 µs.
- **The last ticket's "same answers and speed".** bench/batch.stet gives the same checksum, in the same count of instructions, at 0d6c077 and now.
- **Importers.** Each of the sixteen calls releases by itself under `must only panic explicitly`. For both rounded sums and a budget, so do `claim never panics`, `claim never allocates` and `must terminate`. `stet prove deps` passes without proofs/found/. A `RoundedLine` reads from JSON, where a denominator of 0, -24 or 2^63 is refused. A bill that's split among 1,000 tasks adds up to the whole.

### For the owner to decide
Neither gives a wrong answer or stops a release, so neither is a bug. README.md mentions neither.
1. **Adding a package that's built on this one reports errors in this one.** Make a package whose only function returns `"{Line { slope: Fraction(7, 24) }.sum(0, n)}"`, and `stet add` it to an empty program. That prints nine `unproved` errors in floorsum's files, each with "Its author needs to fix it", and exits with 3, which would stop a setup script. It's a false alarm: the package is installed, both it and the program release, and the sum is right. Adding floorsum directly passes. So does the same setup on a scratch copy without floorsum.stet's `must only panic explicitly`, so the fault may be `stet add`'s.
2. **A caller can't ask which of two `Wide`s is larger, or subtract them, in one call.** `sum < budget` doesn't build, and `is_at_least` isn't public. Comparing takes `to_big()`, which allocates, and the ticket's overshoot takes `sum.add(budget.mul(-1))`.
