// Requires a proof of every guard in floorsum.stet and the modules that it imports. There's nothing
// here to call, and nothing should import it.
//
// The `must` line can't be in a module that importers reach. When this package arrives inside
// another, `stet add` checks that line without our claims, and reports the guards that need them as
// errors (slow/installing.sh).

// Only a pub module's line covers a function that takes a closure and has no caller here. One in
// proved.stet wouldn't (test/overflow.sh).
pub module

// This covers a call that's added later too. But it allows a `panic`, and an i128 plus an Int that
// overflows, so each call also needs its own `claim never panics`.
must only panic explicitly

import ./floorsum
