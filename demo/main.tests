import system { FakeStdout }

// These numbers were worked out separately, from the period of each line.
test "the demo prints the right answers" {
  var stdout = FakeStdout.new()
  with Console = edit stdout { main() }
  expect stdout.out.utf8_lossy().lines() == [
    "After 5000000000 requests, the meter shows 1458333333 cents.",
    "Its readings before each request add up to 3645833332708333333.",
    "Weighted by request number, that's 12152777774392361110277777778.",
    "From request 1000 on, rounding loses least at 1020: 0/24.",
    "It first loses at least 9/10 of a cent at 1006: 22/24.",
    "The books show 3645833332604166667 cents, and -8/24 for rounding.",
    "The books show -3645833332604166667 cents, and 8/24 for rounding.",
    "The budget allows 23809524071428572 different baskets.",
  ]
}
