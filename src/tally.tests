test "a burst is late once it's a millisecond past its deadline" {
  var tally = Tally {}
  tally.add(true, -10ms, true)
  tally.add(true, 999us, false)
  expect tally.describe() == "2 in all, 0 late, 1 failed"

  tally.add(true, 7ms, true)
  tally.add(true, 1ms, true)
  expect tally.describe() == "4 in all, 2 late (by up to 7ms), 1 failed"
}

test "a burst is late or failed if any of its datagrams is, and is counted once" {
  var tally = Tally {}
  for _ in 0..2 {
    tally.add(true, -10ms, true)
    tally.add(false, 3ms, false)
    tally.add(false, -1s, true)
    tally.add(false, 2ms, false)
  }

  expect tally.describe() == "2 in all, 2 late (by up to 3ms), 2 failed"
}
