// Who may ask a question, and what happens while its answer is pending.
import tasks
import server/scenarios { wait, write_bytes }
import /src/main { with_broker, with_slow_answers }
import /src/testing/clients { add_ring, ask, begin_the_longest_burst, connect, hear, publish }
import /src/testing/links { Departures, Wire, with_slow_link }

with scenarios, Wire = Departures {}

const questions: List<Text> = ["plan ann 0", "try ann call 5", "report ann"]

test "a report is about a ring, and isn't sent to one" {
  with_broker(() => {
    add_ring("ann", 20, [])
    expect ask("ann", "report ann") == "-not for rings\n"
    expect ask("developer", "report bo") == "-no such ring\n"
  })
}

test "a report isn't sent to an address that has since become a ring's" {
  with_slow_answers(() => {
    add_ring("ann", 20, [])
    expect ask("bo", "report ann") == ""
    add_ring("bo", 20, [])
    expect hear("bo", 2m) == ""
  })
}

test "a try or a plan isn't sent to an address that is a ring's, or has become one" {
  question = each("try ann call 5", "plan ann 0")
  with_slow_answers(() => {
    add_ring("ann", 20, ["call 30 all"])
    expect ask("ann", question) == "-not for rings\n"
    expect ask("bo", question) == ""
    add_ring("bo", 20, [])
    expect hear("bo", 2m) == ""
  })
}

test "a slow report holds up no request or burst, and describes the time it was asked for" {
  with_slow_answers(() => {
    add_ring("ann", 20, ["call 30 all"])
    expect ask("developer", "report ann") == ""
    expect publish("call mum") == "+pub 1 0\n"
    published_at = scenarios.now()
    expect hear("ann", 1s) == "call mum\n" and scenarios.now() - published_at == 20
    expect hear("developer", 1m).contains("bursts: 0 in all, 0 late, 0 failed\nreplayed: 0 ")
  })
}

test "a slow try or plan holds up no burst, and describes the time it was asked for" {
  question = each("try ann call 5", "plan ann 0 call 5")
  with_slow_answers(() => {
    add_ring("ann", 20, ["call 30 all"])
    expect ask("developer", question) == ""
    expect publish("call mum") == "+pub 1 0\n"
    published_at = scenarios.now()
    expect hear("ann", 1s) == "call mum\n" and scenarios.now() - published_at == 20
    expect ask("ann", "unsub call") == "+unsub\n"
    expect hear("developer", 1m).contains("\nreplayed: 0 messages over 0s, 0 wakeups\n")
  })
}

test "a report that's pending when its ring is forgotten still arrives, as it would have been" {
  with_slow_answers(after: 10s, () => {
    add_ring("a", 20, ["log 60000 all"])
    _ = publish("log 1")
    kept = ask("developer", "report a")
    expect kept.starts_with("+report a 5\n")

    wait(10s)
    expect ask("developer", "report a") == ""
    expect ask("developer", "forget a") == "+forget\n"
    expect ask("developer", "report a") == "-no such ring\n"
    expect hear("developer", 1m) == kept and hear("developer", 1m) == ""
  })
}

test "256 reports may be pending, and another is refused until there's room" {
  with_slow_answers(() => {
    add_ring("ann", 20, [])
    for _ in 0..256 { expect ask("developer", "report ann") == "" }

    expect ask("developer", "report ann") == "-busy\n"
    for _ in 0..256 { expect hear("developer", 1m).starts_with("+report ann") }

    expect hear("developer", 1m) == ""
    expect ask("developer", "report ann").starts_with("+report ann")
  })
}

test "reports, tries and plans share the limit of 256, and are answered in order" {
  with_slow_answers(() => {
    add_ring("ann", 20, ["call 30 all"])
    for n in 0..256 { expect ask("developer", questions[n % 3]) == "" }

    for question in questions { expect ask("developer", question) == "-busy\n" }

    for n in 0..256 {
      expect hear("developer", 1m).starts_with("+{questions[n % 3].cut(' ').0} ann ")
    }

    expect hear("developer", 1m) == ""
  })
}

test "developers who ask at once each get their own report, while a message is published" {
  with_broker(() => {
    for n in 0..3 { add_ring("ring{n}", 20, ["a 60000 all"]) }

    for n in 0..4 { connect("client{n}") }

    replies = simulate(only: [], () => {
      tasks.map_index(4, n => {
        request = if n < 3 { "report ring{n}" } else { "pub a 1" }
        write_bytes("client{n}", request, 10s).bytes().utf8_lossy()
      })
    })

    expect replies[3] == "+pub 3 0\n"
    for n in 0..3 {
      expect replies[n].starts_with("+report ring{n} ") and hear("client{n}", 1s) == ""
    }

    for n in 0..3 { expect hear("ring{n}", 1m) == "a 1\n" }
  })
}

test "developers who ask different questions at once each get their own answer" {
  requests = questions + ["pub call 1"]
  with_broker(() => {
    add_ring("ann", 20, ["call 60000 all"])
    for n in 0..4 { connect("client{n}") }

    replies = simulate(only: [], () => {
      tasks.map_index(4, n => write_bytes("client{n}", requests[n], 10s).bytes().utf8_lossy())
    })

    for n, request in requests { expect replies[n].starts_with("+{request.cut(' ').0} ") }

    expect hear("ann", 1m) == "call 1\n" and hear("ann", 1m) == ""
  })
}

test "a report that's written during a burst arrives whole, and once" {
  with_slow_link(() => {
    begin_the_longest_burst()
    expect ask("developer", "report bob") == """
      +report bob 4
      bursts: 0 in all, 0 late, 0 failed
      replayed: 0 messages over 0s, 0 wakeups
      topic  limit  keep  messages  wakeups  would save
      doc       0s  all          0        0  0 at 1s, 0 at 10s, 0 at 24h

      """
    expect Wire.list().size < 1000
    expect hear("developer", 1m) == ""
  })
}
