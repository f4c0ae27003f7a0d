// The numbers that a ring can ask for on its datagrams.
import tasks
import server/scenarios { wait, write_bytes }
import /src/main { with_broker }
import /src/testing/clients {
  add_ring, ask, call, connect, hear, publish, publish_motion, set_numbering, verdict_on_ann,
  wake_ann_with_30_calls,
}
import /src/testing/links { with_flaky_link }

with scenarios

fn add_numbered_ring(subscriptions: [Str]) {
  add_ring("ann", 64, subscriptions)
  set_numbering("ann", "on")
}

test "each burst's datagram begins with the next number, and comes at its usual time" {
  with_broker(() => {
    add_numbered_ring(["hr 200 latest", "steps 30000 all"])
    for message in ["steps 1", "hr 61"] { _ = publish(message) }

    start = scenarios.now()
    expect hear("ann", 1s) == "#001\nhr 61\nsteps 1\n" and scenarios.now() - start == 190
    wait(807ms)
    _ = publish("hr 62")
    expect scenarios.now() - start == 1000
    expect hear("ann", 1s) == "#002\nhr 62\n" and scenarios.now() - start == 1190
  })
}

test "each datagram of a burst has its own number" {
  message = "log {"x".repeat(35)}"
  with_broker(() => {
    add_numbered_ring(["log 100 all"])
    for _ in 0..3 { _ = publish(message) }

    for number in ["#001", "#002", "#003"] { expect hear("ann", 1s) == "{number}\n{message}\n" }

    expect ask("developer", "report ann").contains("\nbursts: 1 in all, 0 late, 0 failed\n")
  })
}

test "#999 is followed by #000" {
  with_broker(() => {
    add_numbered_ring(["call 0 all"])
    for n in 1..=998 {
      expect call("ann") == "#{n / 100}{n / 10 % 10}{n % 10}\ncall 1\n"
    }

    for number in ["#999", "#000", "#001"] { expect call("ann") == "{number}\ncall 1\n" }
  })
}

test "repeating `number on` changes nothing, and turning it off and on begins again" {
  with_broker(() => {
    add_numbered_ring(["call 0 all"])
    expect call("ann") == "#001\ncall 1\n"
    set_numbering("ann", "on")
    expect call("ann") == "#002\ncall 1\n"
    set_numbering("ann", "off")
    expect call("ann") == "call 1\n"
    set_numbering("ann", "on")
    expect call("ann") == "#001\ncall 1\n"
  })
}

test "each ring has its own setting and count" {
  with_broker(() => {
    add_numbered_ring(["call 0 all"])
    add_ring("bo", 64, ["call 0 all"])
    expect call("ann", subscribers: 2) == "#001\ncall 1\n" and hear("bo", 1s) == "call 1\n"
    set_numbering("bo", "on")
    expect call("ann", subscribers: 2) == "#002\ncall 1\n" and hear("bo", 1s) == "#001\ncall 1\n"
  })
}

test "a ring that moves keeps its numbering, and one that's forgotten loses it" {
  with_broker(() => {
    add_numbered_ring(["call 0 all"])
    expect call("ann") == "#001\ncall 1\n"
    expect ask("elsewhere", "ring ann 64") == "+ring\n"
    expect call("elsewhere") == "#002\ncall 1\n"
    expect ask("elsewhere", "forget ann") == "+forget\n"
    expect ask("elsewhere", "ring ann 64") == "+ring\n"
    expect ask("elsewhere", "sub call 0 all") == "+sub\n"
    expect call("elsewhere") == "call 1\n"
  })
}

test "numbering applies to what's already waiting, and doesn't hurry it" {
  with_broker(() => {
    add_ring("ann", 64, ["steps 30000 all"])
    _ = publish("steps 1")
    start = scenarios.now()
    wait(1s)
    set_numbering("ann", "on")
    expect hear("ann", 1m) == "#001\nsteps 1\n" and scenarios.now() - start == 29_990
  })
}

test "numbering is on or off, and only for a ring" {
  with_broker(() => {
    add_ring("ann", 64, [])
    for request in ["number", "number yes", "number on 1"] {
      for client in ["ann", "stranger"] { expect ask(client, request) == "-bad request\n" }
    }

    for request in ["number on", "number off"] {
      expect ask("stranger", request) == "-not a ring\n"
    }

    set_numbering("ann", "off")
  })
}

test "a datagram that the system refuses uses up its number" {
  with_flaky_link(() => {
    add_numbered_ring(["call 0 all"])
    expect call("ann") == "#001\ncall 1\n"
    _ = publish("call unlucky")
    expect call("ann") == "#003\ncall 1\n"
  })
}

test "`number on` is refused until a message that leaves no room for a number has gone" {
  message = "log {"x".repeat(55)}"
  with_broker(() => {
    add_ring("ann", 64, ["log 1000 all"])
    expect publish(message) == "+pub 1 0\n"
    start = scenarios.now()
    expect ask("ann", "number on") == "-message too large\n"
    expect hear("ann", 1s) == "{message}\n" and scenarios.now() - start == 990

    set_numbering("ann", "on")
    expect publish(message) == "+pub 0 1\n" and publish(message[..58]) == "+pub 1 0\n"
    expect hear("ann", 1s) == "#001\n{message[..58]}\n" and hear("ann", 1m) == ""
    expect ask("developer", "report ann").contains("\nreplayed: 2 messages")
  })
}

test "numbering changes no report, and the count of real bursts goes on" {
  with_broker(() => {
    wake_ann_with_30_calls()
    publish_motion(5_000)
    report = ask("developer", "report ann")
    expect report.contains("(real bursts: 30 of 30)")
    for setting in ["on", "off", "on"] {
      set_numbering("ann", setting)
      expect ask("developer", "report ann") == report
    }

    _ = call("ann")
    expect verdict_on_ann().has("costliest: call (real bursts: 31 of 31)")
  })
}

test "calls that are published at once get numbers in the order that they're sent" {
  with_broker(() => {
    add_numbered_ring(["call 0 all"])
    for n in 0..3 { connect("publisher{n}") }

    _ = simulate(only: [], () => {
      tasks.map_index(3, n => write_bytes("publisher{n}", "pub call 1", 10s))
    })

    for number in ["#001", "#002", "#003"] { expect hear("ann", 1s) == "{number}\ncall 1\n" }
  })
}
