test "a burst is late once it's a millisecond past its deadline" {
  var tally = Tally {}
  tally.add(-10ms, true)
  tally.add(999us, false)
  expect tally.describe() == "2 in all, 0 late, 1 failed"

  tally.add(7ms, true)
  tally.add(1ms, true)
  expect tally.describe() == "4 in all, 2 late (by up to 7ms), 1 failed"
}
