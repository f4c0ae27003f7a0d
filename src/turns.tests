// Returns how many datagrams of 4 µs are sent before the next request is read.
fn Turns.send(edit self) -> Int {
  var count = 0
  while @left >= 0s {
    @count_datagram(4us, was_due: true)
    count += 1
  }

  count
}

test "what has just fallen due gets a whole turn, even if requests were owed time" {
  var turns = Turns()
  turns.count_datagram(3ms, was_due: each(false, true))
  turns.count_request(8us, false, Load { time_left: 1s, reserve: 0s, messages: 256 })
  expect turns.send() == 501
}

test "requests get half the time if it can be spared, and otherwise a twentieth as much" {
  (time_left, datagrams) = each((5ms, 100), (4999us, 501), (-1s, 501))
  var turns = Turns()
  _ = turns.send()
  turns.count_request(400us, true, Load { time_left, reserve: 1ms, messages: 1000 })
  expect turns.send() == datagrams
}

test "with no time to spare, requests get half of it until they've had a fiftieth of what's left" {
  var turns = Turns()
  _ = turns.send()
  for datagrams in [2, 2, 41] {
    turns.count_request(8us, true, Load { time_left: 800us, reserve: 0s, messages: 1000 })
    expect turns.send() == datagrams
  }
}

test "requests get as long as a datagram that could wait took, but no more than a turn" {
  (took, requests) = each((0s, 0), (80us, 10), (10s, 250))
  var turns = Turns(), count = 0
  turns.count_datagram(took, was_due: false)
  while turns.left < 0s {
    turns.count_request(8us, false, none)
    count += 1
  }

  expect count == requests
}

test "a stall during a request doesn't leave the next one unread" {
  var turns = Turns()
  _ = turns.send()
  turns.count_request(1s, true, Load { time_left: 0s, reserve: 0s, messages: 1000 })
  expect turns.send() == 501
}
