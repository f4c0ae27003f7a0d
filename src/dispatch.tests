import ./testing/values { line_of, name_of, terms_of }

test "what's due goes first, and then the broker goes round the rings that are awake" {
  var broker = Broker.new<Int>(0s)
  for n in 0..4 {
    broker.register(n, "ring{n}", 20)
    broker.subscribe(n, "log", terms_of(1h * (n + 1), :all))
    if n != 1 { broker.subscribe(n, "call", terms_of(1s * (4 - n), :all)) }
  }

  line = line_of("a whole datagram")
  now = Clock.monotonic()
  for topic in ["log", "log", "call"] { _ = broker.publish(name_of(topic), line, now) }

  var dispatcher = Dispatcher(), datagrams = List<Outgoing<Int>>()
  while dispatcher.take_datagram(edit broker, now + 4s) is some(outgoing) {
    datagrams.push(outgoing)
  }

  expect datagrams.map(each => each.address) == [3, 2, 0, 0, 2, 3, 0, 2, 3]
  expect datagrams.count(each => each.is_due) == 3
}
