// Words a ring's costs for its developer.
import unicode
import ./causes { Causes, Costliest }
import ./costs { Analysis, Cost, Saving }
import ./history { Arrival, History }
import ./packing { Line }
import ./tally { Tally }
import ./terms { Margin, Name, Terms, max_datagram_size }
import ./traffic { Traffic }

// A replay that's cut short may have lost the very messages that woke the ring, so the costliest
// subscription then goes by the real bursts.
pub type Coverage = whole | cut_short(Costliest?)

// Says that a replay is called cut short exactly if it has lost messages of the last hour, and that
// the blame then goes to what really began the most bursts.
pub spec fn is_true_to(
  coverage: Coverage,
  history: History,
  counts: Causes,
  now: MonotonicTime,
) -> Bool {
  match coverage {
    :whole => not history.has_lost_recent(now)
    :cut_short(costliest) => history.has_lost_recent(now) and causes.is_costliest(costliest, counts)
  }
}

// A copy of all that a report needs, so that the broker can carry on while it's written.
pub type Snapshot {
  ring: Name,
  subscriptions: Map<Name, Terms>,
  arrivals: List<Arrival>,
  pub readonly coverage: Coverage,
  margin: Margin,
  tally: Tally,
}
  claim history.are_in_order(@arrivals)

pub fn Snapshot.new(
  ring: Name,
  subscriptions: Map<Name, Terms>,
  history: History,
  now: MonotonicTime,
  margin: Margin,
  tally: Tally,
  causes: Causes,
) -> Snapshot {
  claim is_true_to(result.coverage, history, causes, now)

  coverage: Coverage = if history.is_cut_short(now) {
    :cut_short(causes.costliest())
  } else {
    :whole
  }

  Snapshot { ring, subscriptions, arrivals: history.recent(now), coverage, margin, tally }
}

pub fn Snapshot.traffic(self) -> Traffic { Traffic(@subscriptions, @arrivals, @margin) }

pub fn Snapshot.analyze(self) -> Analysis { costs.analyze(@traffic()) }

pub fn Snapshot.write(self) -> List<List<u8>> { datagrams(@ring, @analyze(), @coverage, @tally) }

// The first line says how many follow, since a long report takes several datagrams.
fn datagrams(ring: Name, analysis: Analysis, coverage: Coverage, tally: Tally) -> List<List<u8>> {
  body = "bursts: {tally.describe()}\n{describe(analysis, coverage)}"
  text = "+report {ring} {body.lines().size}\n{body}"
  lines = text.lines().map(line => Line.of(concat([line, "\n"])) else panic("it has no newline"))
  if lines.any(line => line.size > max_datagram_size) { panic("a row has a few short cells") }
  packing.pack(lines, max_datagram_size)
}

fn describe(analysis: Analysis, coverage: Coverage) -> Text {
  messages = analysis.messages.with_noun("message", "messages")
  wakeups = analysis.wakeups.with_noun("wakeup", "wakeups")
  var text = "replayed: {messages} over {analysis.span.seconds()}s, {wakeups}\n"
  match coverage {
    :whole => if analysis.costs.first() is some(cost) and cost.wakeups > 0 {
      text += "costliest: {cost.topic}\n"
    }
    :cut_short(costliest) => {
      text += "cut short: older messages of the last hour were left out\n"
      if costliest is some(cause) {
        text += "costliest: {cause.topic} (real bursts: {cause.bursts} of {cause.total})\n"
      }
    }
  }

  var rows: List<List<Text>> = [["topic", "limit", "keep", "messages", "wakeups", "would save"]]
  for cost in analysis.costs { rows.push(row(cost)) }

  text += unicode.format_table(rows, [:left, :right, :left, :right, :right, :left])
  if analysis.costs.any(cost => cost.savings.any(saving => saving.overflows)) {
    text += "* a backlog would fill up, and the ring would miss messages\n"
  }

  text
}

fn row(cost: Cost) -> List<Text> {
  [
    cost.topic,
    describe_limit(cost.terms.limit),
    cost.terms.keep.name,
    "{cost.messages}",
    "{cost.wakeups}",
    cost.savings.map(describe_saving).join(", "),
  ]
}

fn describe_saving(saving: Saving) -> Text {
  "{saving.wakeups} at {describe_limit(saving.limit)}{if saving.overflows { "*" } else { "" }}"
}

fn describe_limit(limit: Duration) -> Text {
  if limit >= 1h and limit.round_down(1h) == limit { return "{limit / 1h}h" }
  if limit >= 1m and limit.round_down(1m) == limit { return "{limit / 1m}m" }
  "{limit}"
}
