// Words a ring's costs for its developer.
import unicode
import ./costs { Analysis, Cost, Saving }
import ./history { Arrival, History }
import ./packing { Line }
import ./tally { Tally }
import ./terms { Margin, Name, Terms, max_datagram_size }

// A copy of all that a report needs, so that the broker can carry on while it's written.
pub type Snapshot {
  ring: Name,
  subscriptions: Map<Name, Terms>,
  arrivals: List<Arrival>,
  margin: Margin,
  tally: Tally,
}
  claim history.are_in_order(@arrivals)

pub fn Snapshot.new(
  ring: Name,
  subscriptions: Map<Name, Terms>,
  history: History,
  now: MonotonicTime,
  margin: Margin,
  tally: Tally,
) -> Snapshot {
  Snapshot { ring, subscriptions, arrivals: history.recent(now), margin, tally }
}

pub fn Snapshot.analyze(self) -> Analysis { costs.analyze(@subscriptions, @arrivals, @margin) }

pub fn Snapshot.write(self) -> List<List<u8>> { datagrams(@ring, @analyze(), @tally) }

// The first line says how many follow, since a long report takes several datagrams.
fn datagrams(ring: Name, analysis: Analysis, tally: Tally) -> List<List<u8>> {
  body = "bursts: {tally.describe()}\n{describe(analysis)}"
  text = "+report {ring} {body.lines().size}\n{body}"
  lines = text.lines().map(line => Line.of(concat([line, "\n"])) else panic("it has no newline"))
  if lines.any(line => line.size > max_datagram_size) { panic("a row has a few short cells") }
  packing.pack(lines, max_datagram_size)
}

fn describe(analysis: Analysis) -> Text {
  messages = analysis.messages.with_noun("message", "messages")
  wakeups = analysis.wakeups.with_noun("wakeup", "wakeups")
  var text = "replayed: {messages} over {analysis.span.seconds()}s, {wakeups}\n"
  if analysis.costs.first() is some(cost) and cost.wakeups > 0 {
    text += "costliest: {cost.topic}\n"
  }

  var rows: List<List<Text>> = [["topic", "limit", "keep", "messages", "wakeups", "would save"]]
  for cost in analysis.costs { rows.push(row(cost)) }

  text += unicode.format_table(rows, [:left, :right, :left, :right, :right, :left])
  if analysis.costs.any(cost => cost.savings.any(saving => saving.overflows)) {
    text += "* a backlog would fill up, and the ring would miss messages\n"
  }

  text
}

fn row(cost: Cost) -> List<Text> {
  [
    cost.topic,
    describe_limit(cost.terms.limit),
    cost.terms.keep.name,
    "{cost.messages}",
    "{cost.wakeups}",
    cost.savings.map(describe_saving).join(", "),
  ]
}

fn describe_saving(saving: Saving) -> Text {
  "{saving.wakeups} at {describe_limit(saving.limit)}{if saving.overflows { "*" } else { "" }}"
}

fn describe_limit(limit: Duration) -> Text {
  if limit >= 1h and limit.round_down(1h) == limit { return "{limit / 1h}h" }
  if limit >= 1m and limit.round_down(1m) == limit { return "{limit / 1m}m" }
  "{limit}"
}
