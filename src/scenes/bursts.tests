// When a ring is woken, and what it's sent.
import tasks
import server/scenarios { write_bytes }
import /src/main { with_broker }
import /src/testing/clients { add_ring, ask, begin_the_longest_burst, connect, hear, publish }
import /src/testing/links { Departures, Wire, with_flaky_link, with_slow_link }

with scenarios, Wire = Departures {}

test "a burst begins one margin before a deadline, and takes what else is waiting" {
  with_broker(() => {
    add_ring("ann", 20, ["call 1000 all", "steps 60000 latest", "log 60000 all"])
    for message in ["steps 1", "log charged", "steps 2"] { expect publish(message) == "+pub 1 0\n" }

    expect hear("ann", 30s) == ""
    _ = publish("call mum")
    published_at = scenarios.now()
    expect hear("ann", 2s) == "call mum\nsteps 2\n"
    expect scenarios.now() - published_at == 990
    expect hear("ann", 1ms) == "log charged\n"
    expect hear("ann", 2m) == ""
  })
}

test "--margin says how long before a deadline its burst begins" {
  margin = each(0, 250)
  with_broker(margin: 1ms * margin, () => {
    add_ring("ann", 20, ["a 1000 all"])
    _ = publish("a 1")
    published_at = scenarios.now()
    expect hear("ann", 2s) == "a 1\n" and scenarios.now() - published_at == 1000 - margin
  })
}

// A scene's request takes 3 ms, so the 13th comes 1 ms before the burst is due, and the 14th after.
test "a stream of requests neither hurries a burst nor holds it up" {
  with_broker(() => {
    add_ring("ann", 20, ["a 50 latest"])
    _ = publish("a 0")
    published_at = scenarios.now()
    for n in 1..=20 {
      expect publish("a {n}") == "+pub 1 0\n" and scenarios.now() - published_at == 3 * n
    }

    expect hear("ann", 1s) == "a 13\n" and hear("ann", 1s) == "a 20\n"
  })
}

test "each ring has its own deadlines and size limit" {
  with_broker(() => {
    add_ring("ann", 20, ["news 0 all"])
    add_ring("bo", 100, ["news 5000 all"])
    expect publish("news short") == "+pub 2 0\n"
    expect publish("news too long for ann") == "+pub 1 1\n"
    expect publish("weather rain") == "+pub 0 0\n"
    expect hear("ann", 1ms) == "news short\n"
    expect hear("bo", 4s) == ""
    expect hear("bo", 1s) == "news short\nnews too long for ann\n"
    expect hear("ann", 1m) == ""
  })
}

test "a value may fill the largest datagram" {
  message = "a {"x".repeat(1469)}"
  with_broker(() => {
    add_ring("ann", 1472, ["a 0 all"])
    expect publish("{message}x") == "+pub 0 1\n" and publish(message) == "+pub 1 0\n"
    expect hear("ann", 1s) == "{message}\n"
  })
}

test "a value that ends with a carriage return arrives whole" {
  with_broker(() => {
    add_ring("ann", 20, ["count 0 all"])
    expect publish("count \r\n") == "+pub 1 0\n"
    expect hear("ann", 1s) == "count \r\n"
  })
}

test "messages that are published at once share one burst" {
  with_broker(() => {
    add_ring("ann", 100, ["a 60000 all"])
    for n in 0..3 { connect("publisher{n}") }

    replies = simulate(only: [], () => {
      tasks.map_index(3, n => write_bytes("publisher{n}", "pub a {n}", 10s).bytes().utf8_lossy())
    })

    expect replies.all(reply => reply == "+pub 1 0\n")
    expect hear("ann", 1m).lines().map(line => Text(line)).sorted() == ["a 0", "a 1", "a 2"]
    expect hear("ann", 1m) == ""
  })
}

test "a limit within the margin costs a wakeup for each message, even if they come together" {
  limit = each(0, 9, 10)
  with_broker(() => {
    add_ring("ann", 100, ["a {limit} all", "log 60000 all"])
    _ = publish("log 1")
    for n in 0..3 { connect("publisher{n}") }

    _ = tasks.map_index(3, n => write_bytes("publisher{n}", "pub a 1", 1s))
    expect hear("ann", 1s) == "a 1\nlog 1\n"
    for _ in 0..2 { expect hear("ann", 1s) == "a 1\n" }

    report = ask("developer", "report ann")
    expect report.contains("bursts: 3 in all") and report.contains("4 messages over 0s, 3 wakeups")
    expect report.contains("2 at 1s, 2 at 10s, 2 at 24h")
  })
}

test "a refused datagram fails its own burst, and the others are still sent" {
  unlucky = each(0..3)
  with_flaky_link(() => {
    add_ring("ann", 20, ["a 1000 all"])
    add_ring("bo", 20, ["b 1000 all"])
    messages = List.filled_by(3, n => if n == unlucky { "a unlucky one" } else { "a datagram {n}" })
    for message in messages { _ = publish(message) }

    _ = publish("b 1")
    for n, message in messages {
      if n != unlucky { expect hear("ann", 1s) == "{message}\n" }
    }

    expect hear("bo", 1s) == "b 1\n" and hear("ann", 1m) == ""
    expect ask("developer", "report ann").contains("bursts: 1 in all, 0 late, 1 failed\n")
    expect ask("developer", "report bo").contains("bursts: 1 in all, 0 late, 0 failed\n")
  })
}

test "a request is read whole during a burst" {
  message = "doc {"x".repeat(1467)}"
  with_slow_link(() => {
    begin_the_longest_burst()
    expect publish(message) == "+pub 1 0\n"
    expect hear("bob", 1s) == "{message}\n"
    expect Wire.list().size < 1000
    expect hear("bob", 1m) == ""
  })
}
