test "a full broker refuses only new rings" {
  var broker = Broker.new<Int>(0s)
  for n in 0..max_rings { broker.register(n, "ring{n}", 20) }

  expect broker.register(-1, "extra", 20) fails :too_many_rings
  expect broker.register(-1, "ring0", 20) succeeds
  broker.forget("ring1")
  expect broker.register(1, "extra", 20) succeeds
}
