// Tries and plans from end to end. src/commands.tests has their wording in every case.
import server/scenarios { wait }
import /src/main { with_broker }
import /src/testing/clients { add_ring, ask, hear, publish }

with scenarios

test "a ring that follows a plan is woken as often as it says" {
  with_broker(() => {
    add_ring("ann", 64, ["spo2 250 latest", "hr 200 latest"])
    for _ in 0..6 {
      for message in ["hr 60", "spo2 98"] { _ = publish(message) }

      expect hear("ann", 1s) == "hr 60\nspo2 98\n"
      wait(810ms)
    }

    expect ask("developer", "try ann hr 1100 spo2 1100").ends_with("\ntried: 3 wakeups, saves 3\n")
    plan = ask("developer", "plan ann 1800")
    expect plan == """
      +plan ann 5
      replayed: 12 messages over 5s, 6 wakeups
      budget: 3 wakeups
      planned: 3 wakeups, saves 3
      sub hr 1100 latest
      sub spo2 1100 latest

      """
    for line in plan.lines()[4..] { expect ask("ann", line) == "+sub\n" }

    for _ in 0..6 {
      for message in ["hr 60", "spo2 98"] { _ = publish(message) }

      wait(1s)
    }

    for _ in 0..3 { expect hear("ann", 1s) == "hr 60\nspo2 98\n" }

    expect hear("ann", 1m) == ""
  })
}

test "a long plan takes two datagrams, and says how many lines it has" {
  topics = List.filled_by(32, n => n.zero_pad(32))
  with_broker(() => {
    add_ring("ann", 64, topics.reversed().map(topic => "{topic} 0 latest").map(each => each[..]))
    for topic in topics { _ = publish(topic) }

    wait(10s)
    _ = publish(topics[0])
    lines = (ask("developer", "plan ann 0") + hear("developer", 1s)).lines().map(line => Text(line))
    expect lines[0] == "+plan ann 35" and lines[3] == "planned: 1 wakeup, saves 32"
    expect lines[4..].map(line => Text(line[4..36])) == topics
    expect hear("developer", 1m) == ""
  })
}
