import ./terms { DelayLimit, Keep }
import ./testing/values { line_of, name_of }

fn at(time: Duration) -> MonotonicTime { MonotonicTime.distant_past() + 1000h + time }

fn ring_with(subscriptions: [(Name, DelayLimit, Keep)]) -> Ring {
  var ring = Ring(20)
  for (topic, limit, keep) in subscriptions { ring.subscribe(topic, Terms { limit, keep }) }

  ring
}

fn Ring.put(edit self, topic: Name, value: Str, time: Duration) -> Outcome {
  @offer(topic, line_of("{topic} {value}"), at(time))
}

fn Ring.datagram_at(edit self, time: Duration) -> Text? {
  @take_datagram(at(time), is_hurried: false)?.bytes.utf8_lossy()
}

fn Ring.burst_at(edit self, time: Duration) -> List<Text>? {
  var datagrams: List<Text> = [try @datagram_at(time)]
  while @datagram_at(time) is some(datagram) { datagrams.push(datagram) }

  datagrams
}

test "nothing leaves until a deadline, and then everything does, most urgent first" {
  var ring = ring_with([("log", 1h, :all), ("call", 1s, :all)])
  expect ring.put("log", "one", 0s) == :accepted
  expect ring.put("log", "two", 1s) == :accepted
  expect ring.put("call", "mum", 2s) == :accepted
  expect ring.burst_at(3s - 1us) is none
  expect ring.burst_at(3s) == ["call mum\nlog one\n", "log two\n"]
  expect ring.burst_at(2h) is none
}

test "a burst's messages go in order of their own deadlines, whatever their topics" {
  var ring = ring_with([("a", 10s, :all), ("b", 12s, :all)])
  for (topic, second) in [("b", 0), ("a", 1), ("a", 3), ("b", 4), ("a", 5)] {
    _ = ring.put(name_of(topic), "{second}", 1s * second)
  }

  expect ring.burst_at(11s) == ["a 1\nb 0\na 3\na 5\nb 4\n"]
}

// Returns a ring whose burst has "log the second" and "steps 1000" still to go.
fn ring_in_a_burst() -> Ring {
  var ring = ring_with([("call", 1s, :all), ("log", 1h, :all), ("steps", 2h, :latest)])
  _ = ring.put("call", "mum", 0s)
  _ = ring.put("log", "the first", 0s)
  _ = ring.put("log", "the second", 0s)
  _ = ring.put("steps", "1000", 0s)
  expect ring.datagram_at(1s) == "call mum\n" and ring.datagram_at(1s) == "log the first\n"
  ring
}

test "what comes during a burst waits for the next, unless it replaces a value" {
  var ring = ring_in_a_burst()
  _ = ring.put("log", "x", 2s)
  _ = ring.put("call", "dad", 2s)
  _ = ring.put("steps", "1001", 2s)
  expect ring.burst_at(2s) == ["log the second\n", "steps 1001\n"]
  expect ring.burst_at(3s) == ["call dad\nlog x\n"]
}

test "what falls due during a burst goes ahead of the rest, and brings what else has come" {
  var ring = ring_in_a_burst()
  _ = ring.put("log", "x", 2s)
  _ = ring.put("call", "dad", 2s)
  datagram = ring.take_datagram(at(3s), is_hurried: false) else panic("a call is due")
  expect datagram.bytes == "call dad\n" and not datagram.begins_burst
  expect ring.burst_at(3s) == ["log the second\n", "log x\nsteps 1000\n"]
}

test "a burst ends if its topics are unsubscribed from" {
  var ring = ring_in_a_burst()
  _ = ring.put("call", "dad", 2s)
  ring.unsubscribe("log")
  ring.unsubscribe("steps")
  expect not ring.is_awake and ring.burst_at(2s) is none
  expect ring.take_datagram(at(3s), is_hurried: false)?.begins_burst == true
}

test "a stream of replacements can't put off a burst" {
  var ring = ring_with([("pulse", 5s, :latest)])
  for second in 0..5 {
    expect ring.put("pulse", "{60 + second}", 1s * second) == :accepted
  }

  expect ring.burst_at(5s) == ["pulse 64\n"]
}

test "a message that's too large doesn't replace one that fits" {
  var ring = ring_with([("a", 5s, :latest)])
  expect ring.put("a", "x".repeat(17), 0s) == :accepted
  expect ring.put("a", "y".repeat(18), 1s) == :too_large
  expect ring.put("b", "z", 1s) == :not_subscribed
  expect ring.burst_at(5s) == ["a {"x".repeat(17)}\n"]
}

test "a full backlog neither forces a burst nor crowds out another topic" {
  var ring = ring_with([("log", 1h, :all), ("call", 1s, :all)])
  for _ in 0..1000 { expect ring.put("log", "x", 0s) == :accepted }

  expect ring.put("log", "x", 0s) == :no_room
  expect ring.burst_at(1m) is none
  expect ring.put("call", "mum", 1m) == :accepted
}

test "a shorter limit applies to what's waiting" {
  var ring = ring_with([("log", 1h, :all)])
  _ = ring.put("log", "x", 0s)
  ring.subscribe("log", Terms { limit: 2s, keep: :all })
  expect ring.deadline == at(2s)
}

test "a topic that was unsubscribed from doesn't wake the ring" {
  var ring = ring_with([("log", 1h, :all), ("call", 1s, :all)])
  _ = ring.put("log", "x", 0s)
  _ = ring.put("call", "mum", 0s)
  ring.unsubscribe("call")
  expect ring.burst_at(59m) is none
  expect ring.burst_at(1h) == ["log x\n"]
}

test "a ring with 32 subscriptions can change them, but can't add one" {
  var ring = Ring(20)
  terms = Terms { limit: 1s, keep: :all }
  for n in 0..32 { ring.subscribe("topic{n}", terms) }

  expect ring.subscribe("extra", terms) fails :too_many_topics
  expect ring.subscribe("topic0", terms) succeeds
}

test "a number takes 5 bytes of each datagram, and the rest is filled to the last byte" {
  var ring = ring_with([("a", 1s, :all)])
  ring.set_numbering(true)
  for value in ["1234", "12345", "12345", "12345"] { _ = ring.put("a", value, 0s) }

  expect ring.burst_at(1s) == ["#001\na 1234\na 12345\n", "#002\na 12345\n", "#003\na 12345\n"]
}

test "a message that leaves no room for a number is too large while numbering is on" {
  var ring = ring_with([("a", 1s, :latest)])
  ring.set_numbering(true)
  expect ring.put("a", "x".repeat(12), 0s) == :accepted
  expect ring.put("a", "y".repeat(13), 0s) == :too_large
  expect ring.burst_at(1s) == ["#001\na {"x".repeat(12)}\n"]

  ring.set_numbering(false)
  expect ring.put("a", "y".repeat(17), 1s) == :accepted
}

test "numbering can't begin while any waiting message leaves no room for a number" {
  large = each(0..3)
  var ring = ring_with([("call", 1s, :all), ("log", 1h, :all)])
  _ = ring.put("call", "mum", 0s)
  values = List.filled_by(3, n => "x".repeat(if n == large { 11 } else { 10 }))
  for value in values { _ = ring.put("log", value, 0s) }

  expect ring.set_numbering(true) fails :too_large
  expect ring.set_numbering(false) succeeds
  expect ring.burst_at(1s) == ["call mum\n"] + values.map(value => "log {value}\n")

  _ = ring.put("log", "x".repeat(10), 1s)
  ring.set_numbering(true)
  expect ring.burst_at(2h) == ["#001\nlog {"x".repeat(10)}\n"]
}

test "a change of numbering applies from the next datagram, even within a burst" {
  var ring = ring_with([("a", 1s, :all)])
  for n in 0..5 { _ = ring.put("a", "datagram {n}", 0s) }

  expect ring.datagram_at(1s) == "a datagram 0\n"
  for (is_on, datagram) in [
    (true, "#001\na datagram 1\n"),
    (true, "#002\na datagram 2\n"),
    (false, "a datagram 3\n"),
    (true, "#001\na datagram 4\n"),
  ] {
    ring.set_numbering(is_on)
    expect ring.is_awake and ring.datagram_at(1s) == datagram
  }
}

test "looking for a datagram when nothing is due uses no number" {
  var ring = ring_with([("a", 1s, :all)])
  ring.set_numbering(true)
  expect ring.datagram_at(0s) is none
  _ = ring.put("a", "1", 0s)
  expect ring.datagram_at(0s) is none and ring.datagram_at(1s) == "#001\na 1\n"
}
