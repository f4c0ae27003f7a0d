// What a report says when its replay has lost messages for lack of room.
import server/scenarios { wait }
import /src/main { with_broker }
import /src/testing/clients {
  add_ring, ask, call, hear, publish, publish_motion, verdict_on_ann, wake_ann_with_30_calls,
}

with scenarios

const cut_short = "cut short: older messages of the last hour were left out"

test "a busy topic that fills the replay isn't blamed for another's bursts" {
  with_broker(() => {
    wake_ann_with_30_calls()
    publish_motion(5_000)
    report = ask("developer", "report ann")
    expect report == """
      +report ann 7
      bursts: 30 in all, 0 late, 0 failed
      replayed: 5,000 messages over 14s, 1 wakeup
      cut short: older messages of the last hour were left out
      costliest: call (real bursts: 30 of 30)
      topic   limit  keep    messages  wakeups  would save
      motion     1h  latest      5000        1  0 at 2h, 0 at 10h, 0 at 24h
      call       0s  all            0        0  0 at 1s, 0 at 10s, 0 at 24h

      """

    // None of these changes a subscription.
    expect ask("ann", "sub call 0 all") == "+sub\n" and ask("ann", "unsub other") == "+unsub\n"
    expect ask("elsewhere", "ring ann 64") == "+ring\n"
    expect ask("developer", "report ann") == report
  })
}

test "a replay that's just full isn't cut short" {
  with_broker(() => {
    wake_ann_with_30_calls()
    publish_motion(4_970)
    expect verdict_on_ann() == ["+report ann 6", "costliest: call"]
    report = ask("developer", "report ann")
    expect report.contains("replayed: 5,000 messages") and report.contains(", 31 wakeups\n")
  })
}

test "real bursts are counted from the last change in a ring's subscriptions" {
  with_broker(() => {
    wake_ann_with_30_calls()
    publish_motion(5_000)
    expect ask("ann", "sub call 5 all") == "+sub\n"
    expect verdict_on_ann() == ["+report ann 6", cut_short]

    _ = call("ann")
    expect verdict_on_ann() == ["+report ann 7", cut_short, "costliest: call (real bursts: 1 of 1)"]
    expect ask("developer", "report ann").contains("bursts: 31 in all")
  })
}

test "a replay is whole again once the subscription that lost messages has ended" {
  with_broker(() => {
    wake_ann_with_30_calls()
    publish_motion(5_000)
    expect ask("ann", "unsub call") == "+unsub\n"
    expect verdict_on_ann() == ["+report ann 5", "costliest: motion"]
  })
}

test "a replay stays cut short when the subscription that filled it has ended" {
  with_broker(() => {
    wake_ann_with_30_calls()
    publish_motion(5_000)
    expect ask("ann", "unsub motion") == "+unsub\n"
    expect verdict_on_ann() == ["+report ann 5", cut_short]
    expect ask("developer", "report ann").contains("replayed: 0 messages")
  })
}

test "a real burst counts once, for its first message, and a tie goes to the first by name" {
  with_broker(() => {
    add_ring("ann", 20, ["b 0 all", "a 0 all", "log 3600000 all", "motion 3600000 latest"])
    logs = List.filled_by(10, n => "log {n.zero_pad(15)}")
    for log in logs { expect publish(log) == "+pub 1 0\n" }

    for n, topic in ["b", "b", "a", "a"] {
      expect publish(topic) == "+pub 1 0\n" and hear("ann", 1s) == "{topic}\n"
      if n > 0 { continue }
      for log in logs { expect hear("ann", 1s) == "{log}\n" }
    }

    publish_motion(5_000)
    expect verdict_on_ann() == ["+report ann 9", cut_short, "costliest: a (real bursts: 2 of 4)"]
  })
}

test "a replay is whole again once what it lost is over an hour old" {
  with_broker(() => {
    wake_ann_with_30_calls()
    wait(50m)
    publish_motion(5_000)
    expect verdict_on_ann().has(cut_short)
    wait(11m)
    expect verdict_on_ann() == ["+report ann 6", "costliest: motion"]
  })
}
