// Returns how many datagrams of 4 µs are sent before the next request is read.
fn Turns.send(edit self) -> Int {
  var count = 0
  while @turn is :bursts(_) {
    @record(:sent_due(4us))
    count += 1
  }

  count
}

test "what has just fallen due gets a whole turn, even if requests were owed time" {
  var turns = Turns(margin: 0s)
  turns.record(each(Event.sent_rider(3ms), Event.sent_due(3ms)))
  turns.record(:became_due)
  expect turns.send() == 501
}

test "requests get half the time if it can be spared, and otherwise a twentieth as much" {
  (time_left, datagrams) = each((5ms, 100), (4999us, 501), (-1s, 501))
  var turns = Turns(margin: 3ms)
  _ = turns.send()
  turns.record(:served(400us, Workload { time_left, messages: 1000 }))
  expect turns.send() == datagrams
}

test "with no time to spare, requests get half of it until they've had a fiftieth of what's left" {
  var turns = Turns(margin: 0s)
  _ = turns.send()
  for datagrams in [2, 2, 41] {
    turns.record(:served(8us, Workload { time_left: 800us, messages: 1000 }))
    expect turns.send() == datagrams
  }
}

test "requests get as long as a datagram that could wait took, but no more than a turn" {
  (took, requests) = each((0s, 0), (80us, 10), (10s, 250))
  var turns = Turns(margin: 0s), count = 0
  turns.record(:sent_rider(took))
  while turns.turn is :requests(_) {
    turns.record(:served(8us, none))
    count += 1
  }

  expect count == requests
}

test "a stall during a request doesn't leave the next one unread" {
  var turns = Turns(margin: 0s)
  _ = turns.send()
  turns.record(:served(1s, Workload { time_left: 0s, messages: 1000 }))
  expect turns.send() == 501
}
