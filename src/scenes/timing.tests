// Being on time when sleeps overrun or the link is slow.
import server/scenarios { wait }
import /src/main { with_broker }
import /src/testing/clients { add_ring, ask, hear, publish }
import /src/testing/links { Departures, Wire, with_slow_link }

with scenarios, Wire = Departures {}

// Each topic has one subscriber. A request takes 3 ms and a datagram 1 ms, so even when flurries
// under all three limits are due together, there's time to send every message.
table Topic | ring: Str | limit: Duration {
  a         | "ann"     | 20ms
  b         | "ann"     | 300ms
  c         | "ann"     | 2s
  d         | "bo"      | 20ms
  e         | "bo"      | 300ms
  f         | "cy"      | 2s
}

type Count = Int where 1 <= it <= 40
type Pause = Int where 0 <= it <= 300
data Flurry { topic: Topic, count: Count, pause_ms: Pause }
type Flurries = List<Flurry> where it.size <= 8

// Publishes a message that fills a datagram of 20 bytes, and returns it with the time before that.
fn publish_number(topic: Str, number: Int) -> (Text, Moment) {
  message = "{topic} {number.zero_pad(12)}"
  time = Clock.now()
  _ = publish(message)
  (message, time)
}

fn left_within(limit: Duration, published: (Text, Moment)) -> Bool {
  Wire.list().any(((line, time)) => line == published.0 and time <= published.1 + limit)
}

// A machine whose clock runs fast sees each of its sleeps overrun, here by 1%.
test "a burst is on time after a long sleep that overruns" {
  limit = each(2s, 25s, 1h)
  with_broker(() => {
    scenarios.main_host().set_clock_speed(101)
    add_ring("ann", 20, ["a {limit.ms()} all"])
    _ = publish("a 1")
    expect hear("ann", limit) == "a 1\n"
    expect ask("developer", "report ann").contains("bursts: 1 in all, 0 late, 0 failed\n")
  })
}

test "one ring's log doesn't hold up another's call, that came before its burst or during it" {
  pause = each(0ms, 50ms)
  with_slow_link(() => {
    add_ring("ann", 20, ["log 3600000 all", "tap 30 all"])
    add_ring("bo", 20, ["call 30 all"])
    for n in 0..100 { _ = publish_number("log", n) }

    _ = publish("tap")
    wait(pause)
    call = publish_number("call", 0)
    wait(1s)
    expect left_within(30ms, call)
  })
}

test "a topic's newer messages don't hold up another topic's oldest" {
  with_slow_link(() => {
    add_ring("ann", 20, ["steps 1000 all", "pulse 1000 all"])
    _ = publish_number("steps", 0)
    pulse = publish_number("pulse", 0)
    for n in 1..100 { _ = publish_number("steps", n) }

    wait(2s)
    expect left_within(1s, pulse)
  })
}

test "if the link has time for what's due, each message leaves once, in order and on time" (
  flurries: Flurries,
) {
  with_slow_link(() => {
    for topic in Topic.all {
      add_ring(topic.ring, 20, ["{topic.name} {topic.limit.ms()} all"])
    }

    var published = List<(Topic, (Text, Moment))>()
    for flurry in flurries {
      for _ in 0..flurry.count {
        published.push((flurry.topic, publish_number(flurry.topic.name, published.size)))
      }

      wait(1ms * flurry.pause_ms)
    }

    wait(3s)
    for (topic, message) in published { expect left_within(topic.limit, message) }

    for topic in Topic.all {
      expect Wire.list().map(each => each.0).filter(line => line.starts_with(topic.name))
        == published.filter(each => each.0 == topic).map(each => each.1.0)
    }
  })
}
