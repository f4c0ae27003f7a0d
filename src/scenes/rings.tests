// Registering, moving and forgetting a ring, and the requests that are refused.
import server/scenarios
import /src/main { with_broker }
import /src/testing/clients { add_ring, ask, hear, publish }

with scenarios

test "a ring registers, and may repeat that or move" {
  with_broker(() => {
    expect ask("ann", "ring ann 20") == "+ring\n"
    expect ask("ann", "ring ann 20") == "+ring\n"
    expect ask("ann", "ring bo 20") == "-address in use\n"
    expect ask("elsewhere", "ring ann 20") == "+ring\n"
    expect ask("ann", "ring bo 20") == "+ring\n"
  })
}

test "a ring's size limit is fixed until it's forgotten" {
  with_broker(() => {
    expect ask("ann", "ring ann 20") == "+ring\n"
    expect ask("ann", "ring ann 40") == "-size differs\n"
    expect ask("developer", "forget ann") == "+forget\n"
    expect ask("ann", "ring ann 40") == "+ring\n"
  })
}

test "a bad request is refused, and anything else gets no reply" {
  with_broker(() => {
    expect ask("ann", "ring ann 3") == "-bad request\n"
    expect ask("ann", "-bad request\n") == ""
  })
}

test "only a ring can subscribe" {
  with_broker(() => {
    expect ask("stranger", each("sub a 5 all", "unsub a")) == "-not a ring\n"
  })
}

test "waiting messages follow a ring that moves, and are dropped with their subscription" {
  with_broker(() => {
    add_ring("ann", 20, ["a 1000 all", "b 1000 all"])
    _ = publish("a 1")
    _ = publish("b 1")
    expect ask("elsewhere", "ring ann 20") == "+ring\n"
    expect ask("elsewhere", "unsub a") == "+unsub\n"
    expect hear("elsewhere", 1s) == "b 1\n"
    expect hear("ann", 1m) == ""
  })
}

test "a ring that moves or registers again keeps its subscriptions, messages and report" {
  client = each("ann", "elsewhere")
  with_broker(() => {
    add_ring("ann", 20, ["a 1000 all"])
    _ = publish("a 1")
    expect hear("ann", 1s) == "a 1\n"
    _ = publish("a 2")
    published_at = scenarios.now()
    before = ask("developer", "report ann")
    expect before.contains("bursts: 1 in all") and before.contains("replayed: 2 messages")

    expect ask(client, "ring ann 20") == "+ring\n"
    expect ask("developer", "report ann") == before
    expect hear(client, 1s) == "a 2\n" and scenarios.now() - published_at == 990
  })
}
