import ./terms { Terms }

test describe_limit {
  0s    => "0s"
  200ms => "200ms"
  90s   => "90s"
  90m   => "90m"
  24h   => "24h"
}

test "the longest report is split between rows, and says how many lines it has" {
  savings = List.filled(3, Saving { limit: 86_399_999ms, wakeups: 4_999, overflows: true })
  terms = Terms { limit: 8_639_999ms, keep: :latest }
  cost = Cost { topic: "t".repeat(32), terms, messages: 5_000, wakeups: 5_000, savings }
  analysis = Analysis { messages: 5_000, span: 1h, wakeups: 5_000, costs: List.filled(32, cost) }
  body = describe_report(analysis, :whole, Tally {})
  parts = datagrams("+report ann", body).map(datagram => datagram.utf8_lossy())
  expect parts.size > 1 and parts.all(part => part.size <= 1472 and part.ends_with("\n"))

  text = parts.join("")
  expect text.starts_with("+report ann 37\n") and text.lines().size == 38
  expect text.ends_with("\n* a backlog would fill up, and the ring would miss messages\n")
}
