// What a report says about a ring's bursts and its recent traffic.
import server/scenarios { wait }
import /src/main { with_broker }
import /src/testing/clients { add_ring, ask, hear, publish }
import /src/testing/links { Departures, Wire, with_slow_link }

with scenarios, Wire = Departures {}

test "a report names the costliest subscription, and what relaxing each would save" {
  with_broker(() => {
    add_ring("ann", 100, ["steps 30000 all", "pulse 200 latest", "call 0 all"])
    for second in 0..12 {
      _ = publish("pulse 60")
      _ = publish("steps {second}")
      expect hear("ann", 1s) == "pulse 60\nsteps {second}\n"
      wait(810ms)
    }

    expect ask("developer", "report ann") == """
      +report ann 7
      bursts: 12 in all, 0 late, 0 failed
      replayed: 24 messages over 11s, 12 wakeups
      costliest: pulse
      topic  limit  keep    messages  wakeups  would save
      pulse  200ms  latest        12       12  0 at 1s, 10 at 10s, 11 at 24h
      call      0s  all            0        0  0 at 1s, 0 at 10s, 0 at 24h
      steps    30s  all           12        0  0 at 1m, 0 at 5m, 0 at 24h

      """
  })
}

test "a report on a ring with no subscriptions has an empty table" {
  with_broker(() => {
    add_ring("a", 20, [])
    expect ask("developer", "report a") == """
      +report a 3
      bursts: 0 in all, 0 late, 0 failed
      replayed: 0 messages over 0s, 0 wakeups
      topic  limit  keep  messages  wakeups  would save

      """
  })
}

test "the row for a limit of a day has no savings, and no spaces at its end" {
  with_broker(() => {
    add_ring("a", 20, ["log 86400000 all"])
    _ = publish("log 1")
    expect ask("developer", "report a") == """
      +report a 5
      bursts: 0 in all, 0 late, 0 failed
      replayed: 1 message over 0s, 1 wakeup
      costliest: log
      topic  limit  keep  messages  wakeups  would save
      log      24h  all          1        1

      """
  })
}

test "a report leaves out old traffic, and that of an ended subscription" {
  with_broker(() => {
    add_ring("ann", 20, ["a 1000 all"])
    _ = publish("a 1")
    expect ask("developer", "report ann").contains("replayed: 1 message over 0s, 1 wakeup\n")
    if each(true, false) {
      wait(61m)
    } else {
      expect ask("ann", "unsub a") == "+unsub\n" and ask("ann", "sub a 1000 all") == "+sub\n"
    }

    report = ask("developer", "report ann")
    expect report.contains("replayed: 0 messages") and not report.contains("costliest")
  })
}

test "ending one subscription leaves the others' traffic in the report" {
  with_broker(() => {
    add_ring("ann", 20, ["a 1000 all", "b 1000 all"])
    for message in ["a 1", "b 1", "b 2"] { _ = publish(message) }

    expect ask("ann", "unsub a") == "+unsub\n"
    expect ask("developer", "report ann").contains("replayed: 2 messages")
  })
}

test "a replay has the messages that found no room, and not those that were too large" {
  with_broker(() => {
    add_ring("ann", 1024, ["a 60000 all"])
    value = "x".repeat(1021)
    for _ in 0..64 { expect publish("a {value}") == "+pub 1 0\n" }

    expect not ask("developer", "report ann").contains("*")
    expect publish("a") == "+pub 0 1\n"
    expect publish("a {value}x") == "+pub 0 1\n"
    report = ask("developer", "report ann")
    expect report.contains("replayed: 65 messages") and report.contains("0 at 2m*")
  })
}

test "a burst that a stall made late is still sent, and the report admits it" {
  with_broker(() => {
    add_ring("ann", 20, ["a 1000 all"])
    _ = publish("a 1")
    deadline = scenarios.now() + 1000
    scenarios.main_host().pause(3s)
    expect hear("ann", 5s) == "a 1\n"
    delay = scenarios.now() - deadline
    expect delay >= 2000
    expect ask("developer", "report ann").contains("bursts: 1 in all, 1 late (by up to {delay}ms)")
  })
}

// The slow message's own deadline is 3 ms after the quick one's.
test "a burst is late if its last datagram is, though it began on time" {
  with_slow_link(() => {
    add_ring("ann", 20, ["a 1000 all"])
    for message in ["a quick datagram", "a slow datagram"] { _ = publish(message) }

    expect hear("ann", 1s) == "a quick datagram\n" and hear("ann", 1s) == "a slow datagram\n"
    expect ask("developer", "report ann").contains("bursts: 1 in all, 1 late (by up to 2ms)")
  })
}
