// Being on time among flurries, floods and questions, on a machine whose work takes time.
import server/scenarios
import /src/testing/machine {
  Machine, Percent, Script, Speed, developer, flooder, flurry, log_line, on_time, publisher,
}

with scenarios, Machine = machine.State()

type Calls = List<Percent> where 1 <= it.size <= 3

table Link | datagram: Duration {
  fast     | 20us
  slow     | 100us
}

// How many logs for each of 40 rings would take that share of a 500 ms margin to send.
fn Link.logs_in(self, percent: Int) -> Int { 500ms * percent / 100 / (@datagram * 40) }

table Flood | request: Duration {
  cheap     | 8us
  costly    | 200us
}

// When the call comes, the other messages are far from due, nearly due, or due with time to spare.
table Timing | margin: Duration | call_time: Duration | call_limit: Duration | limit: Duration {
  far        | 10ms             | 1s                  | 200ms                | 10m
  at_once    | 10ms             | 1s                  | 8ms                  | 10m
  near       | 10ms             | 1740ms              | 200ms                | 2s
  due        | 500ms            | 1500ms              | 10ms                 | 2s
}

test "other rings' bursts don't hold up a call, when they have time to spare" {
  var script = flurry(300)
  script.add_rings(1, 20, ["call 100 all"])
  script.send(1510ms, publisher, "pub call 1")
  transcript = script.play(500ms)
  expect transcript.arrival(256, "call 1") - 1510ms <= 100ms and transcript.bursts(256) == on_time
  transcript.expect_logs_on_time(300)
}

test "in an overload, a call is on time or its report says that it was late" {
  var script = flurry(1000)
  script.add_rings(1, 20, ["call 20 all"])
  script.send(2010ms, publisher, "pub call 1")
  transcript = script.play(10ms)
  expect transcript.arrival(256, "call 1") - 2010ms <= 20ms
    or transcript.bursts(256).contains(" 1 late")
  lines = List.filled_by(1000, log_line)
  for ring in 1..=255 { expect transcript.lines(ring) == lines }
}

test "a flood of requests doesn't make a flurry late" {
  var script = flurry(300)
  script.flood(1400ms, 2200ms, 5us)
  script.play(500ms).expect_logs_on_time(300)
}

test "a call is on time whenever it comes, and behind however many requests, if there's time" (
  load: Percent,
  link: Link,
  calls: Calls,
  requests_ahead: Percent,
  has_one_ring: Bool,
) {
  logs = link.logs_in(1 + load * 6 / 10)
  callees = if has_one_ring { 1 } else { 10 }
  var script = flurry(logs, rings: 40)
  script.add_rings(callees, 20, ["call 20 all"])
  times = calls.map(percent => 1490ms + 3ms * percent)
  for n, time in times {
    for _ in 0..requests_ahead * 2 { script.send(time, flooder, "pub nobody 1") }

    script.send(time, publisher, "pub call {n}")
  }

  transcript = script.play(500ms, Speed { datagram: link.datagram })
  transcript.expect_logs_on_time(logs, rings: 40)
  for ring in 41..41 + callees {
    for n, time in times { expect transcript.arrival(ring, "call {n}") - time <= 20ms }
  }
}

test "no flood makes a flurry late that takes up to 90% of the margin" (
  spare: Percent,
  link: Link,
  flood: Flood,
  start: Percent,
) {
  logs = link.logs_in(90 - spare * 89 / 100)
  var script = flurry(logs, rings: 40)
  script.flood(1490ms + 4ms * start, 2100ms, flood.request * 3 / 4)
  transcript = script.play(500ms, Speed { datagram: link.datagram, request: flood.request })
  transcript.expect_logs_on_time(logs, rings: 40)
}

test "messages that can't wait still have a burst each, when they come together for every ring" {
  var script = Script {}
  script.add_rings(256, 20, ["call {each(0, 10)} latest"])
  for n in 0..3 { script.send(0s, publisher, "pub call {n}") }

  transcript = script.play(10ms)
  for ring in 1..=256 {
    expect transcript.lines(ring) == ["call 0", "call 1", "call 2"]
  }
}

test "short messages that can wait don't make a call late" {
  topics = List.filled_by(31, n => "t{n}")
  subscriptions = topics.map(topic => "{topic} 600000 all") + ["call 200 all"]
  others = List.filled_by(310, n => "{topics[n % 31]} 1")
  var script = Script {}
  script.add_rings(256, 1472, subscriptions.map(each => each[..]))
  for n, message in others { script.send(170us * n, publisher, "pub {message}") }

  script.send(1s, publisher, "pub call 1")
  transcript = script.play(10ms)
  for ring in 1..=256 {
    expect transcript.arrival(ring, "call 1") - 1s <= 200ms and transcript.bursts(ring) == on_time
    expect transcript.lines(ring) == ["call 1"] + others
  }
}

test "a call is on time for any number of rings, whatever else they have waiting" (
  rings_left_out: Percent,
  messages_left_out: Percent,
  size_left_out: Percent,
  timing: Timing,
  is_numbered: Bool,
) {
  rings = 256 - rings_left_out * 255 / 100
  size_limit = 1472 - size_left_out * 14
  others = List.filled_by(400 - messages_left_out * 4, n => if n % 7 == 0 { "a {n}" } else { "a" })
  var script = Script {}
  subscriptions = ["a {timing.limit.ms()} all", "call {timing.call_limit.ms()} all"]
  script.add_rings(rings, size_limit, subscriptions.map(each => each[..]))
  for ring in 1..=rings {
    script.send(0s, ring, if is_numbered { "number on" } else { "number off" })
  }

  for n, message in others { script.send(170us * n, publisher, "pub {message}") }

  script.send(timing.call_time, publisher, "pub call")
  transcript = script.play(timing.margin)
  for ring in 1..=rings {
    expect transcript.arrival(ring, "call") - timing.call_time <= timing.call_limit
    expect transcript.bursts(ring).contains(" 0 late")
    expect transcript.lines(ring).filter(line => line.starts_with("a")) == others
  }
}

test "datagrams are full unless the broker has to hurry, and the rest then follows in the same burst" {
  (rings, margin, limit, first_lines) = each(
    (1, 10ms, 0, 101),
    (2, 10ms, 0, 101),
    (20, 10ms, 200, 101),
    (256, 500ms, 1000, 101),
    (256, 10ms, 200, 8),
    (256, 500ms, 20, 8),
  )
  var script = Script {}
  script.add_rings(rings, 1472, ["log 600000 all", "call {limit} all"])
  for n in 0..100 { script.send(170us * n, publisher, "pub log {n}") }

  script.send(1s, publisher, "pub call 1")
  transcript = script.play(margin)
  expect transcript.packets[1][0].text.lines().size == first_lines
  for ring in 1..=rings {
    expect transcript.lines(ring).size == 101 and transcript.bursts(ring) == on_time
  }
}

test "questions don't hold up a call, even in a flurry that takes most of the margin" {
  var script = flurry(420)
  script.add_rings(1, 20, ["call 20 all"])
  for ring in 1..=200 { script.send(1510ms, developer, "report r{ring}") }

  script.send(1510ms, publisher, "pub call 1")
  transcript = script.play(500ms)
  expect transcript.arrival(256, "call 1") - 1510ms <= 20ms
  expect transcript.packets[developer].size == 200 + 256
  transcript.expect_logs_on_time(420)
}
