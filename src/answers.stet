// Words the answers to a developer's questions about a ring.
import unicode
import ./causes { Causes, Costliest }
import ./costs { Analysis, Cost, Saving }
import ./history { History }
import ./packing
import ./planning { Plan }
import ./protocol { Question }
import ./tally { Tally }
import ./terms { DelayLimit, Line, Margin, Name, Terms, max_datagram_size }
import ./traffic { Forecast, Traffic }

// A replay that's cut short may have lost the very messages that woke the ring, so the costliest
// subscription then goes by the real bursts.
pub type Coverage = whole | cut_short(Costliest?)

// Says that a replay is called cut short exactly if it has lost messages of the last hour, and that
// the blame then goes to what really began the most bursts.
pub spec fn is_true_to(
  coverage: Coverage,
  history: History,
  counts: Causes,
  now: MonotonicTime,
) -> Bool {
  match coverage {
    :whole => not history.has_lost_recent(now)
    :cut_short(costliest) => history.has_lost_recent(now) and causes.is_costliest(costliest, counts)
  }
}

// A copy of all that an answer needs, so that the broker can carry on while it's written.
pub type Snapshot {
  ring: Name,
  question: Question,
  subscriptions: Map<Name, Terms>,
  history: History,
  time: MonotonicTime,
  pub readonly coverage: Coverage,
  margin: Margin,
  tally: Tally,
}

// Says that the snapshot has that question, with those subscriptions and their history at that
// time.
pub spec fn Snapshot.holds(
  self,
  question: Question,
  subscriptions: Map<Name, Terms>,
  history: History,
  now: MonotonicTime,
  margin: Margin,
) -> Bool {
  identical(@question, question)
    and identical(@subscriptions, subscriptions)
    and identical(@history, history)
    and @time == now
    and @margin == margin
}

pub fn Snapshot.new(
  ring: Name,
  question: Question,
  subscriptions: Map<Name, Terms>,
  history: History,
  now: MonotonicTime,
  margin: Margin,
  tally: Tally,
  causes: Causes,
) -> Snapshot {
  claim is_true_to(result.coverage, history, causes, now)
  claim result.holds(question, subscriptions, history, now, margin)

  coverage: Coverage = if history.is_cut_short(now) {
    :cut_short(causes.costliest())
  } else {
    :whole
  }

  Snapshot { ring, question, subscriptions, history, time: now, coverage, margin, tally }
}

pub fn Snapshot.traffic(self) -> Traffic {
  claim before Traffic.new(_, arrivals, _) {
    arrivals == @history.arrivals.items().filter(arrival => @time - arrival.time <= 1h)
  }

  Traffic(@subscriptions, @history.recent(@time), @margin)
}

pub fn Snapshot.analyze(self) -> Analysis { costs.analyze(@traffic()) }

pub fn Snapshot.write(self) -> List<List<u8>> {
  match @question {
    :report => datagrams("+report {@ring}", describe_report(@analyze(), @coverage, @tally))
    :trial(limits) => datagrams("+try {@ring}", describe_trial(@traffic(), @coverage, limits))
    :plan(rate, caps) => {
      traffic = @traffic()
      plan = planning.plan(traffic, rate, caps)
      datagrams("+plan {@ring}", describe_plan(traffic, @coverage, plan))
    }
  }
}

// The first line says how many follow, since a long answer takes several datagrams.
fn datagrams(heading: Str, body: Str) -> List<List<u8>> {
  text = "{heading} {body.lines().size}\n{body}"
  lines = text.lines().map(line => Line.of(concat([line, "\n"])) else panic("it has no newline"))
  if lines.any(line => line.size > max_datagram_size) { panic("a row has a few short cells") }
  packing.pack(lines, max_datagram_size)
}

const overflow_warning = "* a backlog would fill up, and the ring would miss messages\n"

fn describe_wakeups(count: Int) -> Text { count.with_noun("wakeup", "wakeups") }

fn describe_replay(messages: Int, span: Duration, wakeups: Int, coverage: Coverage) -> Text {
  count = messages.with_noun("message", "messages")
  var text = "replayed: {count} over {span.seconds()}s, {describe_wakeups(wakeups)}\n"
  if coverage is :cut_short(_) {
    text += "cut short: older messages of the last hour were left out\n"
  }

  text
}

fn describe_forecast(forecast: Forecast, present_wakeups: Size) -> Text {
  "{describe_wakeups(forecast.wakeups)}, saves {(present_wakeups - forecast.wakeups).with_commas()}"
}

fn describe_trial(traffic: Traffic, coverage: Coverage, limits: Map<Name, DelayLimit>) -> Text {
  present = traffic.wakeups(traffic.present_limits()).size
  forecast = traffic.forecast(traffic.limits_with(limits))
  var text = describe_replay(traffic.messages.size, traffic.span(), present, coverage)
  text += "tried: {describe_forecast(forecast, present)}\n"
  if forecast.overflows { text += overflow_warning }
  text
}

fn describe_plan(traffic: Traffic, coverage: Coverage, plan: Plan) -> Text {
  proved require plan.limits.size == traffic.subscriptions.size

  present = traffic.wakeups(traffic.present_limits()).size
  reach = if plan.forecast.wakeups > plan.budget { ", out of reach" } else { "" }
  var text = describe_replay(traffic.messages.size, traffic.span(), present, coverage)
  text += "budget: {describe_wakeups(plan.budget)}{reach}\n"
  text += "planned: {describe_forecast(plan.forecast, present)}\n"

  var changes = List<(Name, Terms)>()
  for at, limit in plan.limits {
    terms = traffic.subscriptions.value_at(at)
    if limit != terms.limit {
      changes.push((traffic.subscriptions.key_at(at), Terms { ..terms, limit }))
    }
  }

  changes.sort_by(change => change.0[..])
  for (topic, terms) in changes { text += "sub {topic} {terms.limit.ms()} {terms.keep.name}\n" }

  if plan.forecast.overflows { text += overflow_warning }
  text
}

fn describe_report(analysis: Analysis, coverage: Coverage, tally: Tally) -> Text {
  var text = "bursts: {tally.describe()}\n"
  text += describe_replay(analysis.messages, analysis.span, analysis.wakeups, coverage)
  match coverage {
    :whole => if analysis.costs.first() is some(cost) and cost.wakeups > 0 {
      text += "costliest: {cost.topic}\n"
    }
    :cut_short(costliest) => if costliest is some(cause) {
      text += "costliest: {cause.topic} (real bursts: {cause.bursts} of {cause.total})\n"
    }
  }

  var rows: List<List<Text>> = [["topic", "limit", "keep", "messages", "wakeups", "would save"]]
  for cost in analysis.costs { rows.push(row(cost)) }

  text += unicode.format_table(rows, [:left, :right, :left, :right, :right, :left])
  if analysis.costs.any(cost => cost.savings.any(saving => saving.overflows)) {
    text += overflow_warning
  }

  text
}

fn row(cost: Cost) -> List<Text> {
  [
    cost.topic,
    describe_limit(cost.terms.limit),
    cost.terms.keep.name,
    "{cost.messages}",
    "{cost.wakeups}",
    cost.savings.map(describe_saving).join(", "),
  ]
}

fn describe_saving(saving: Saving) -> Text {
  "{saving.wakeups} at {describe_limit(saving.limit)}{if saving.overflows { "*" } else { "" }}"
}

fn describe_limit(limit: Duration) -> Text {
  if limit >= 1h and limit.round_down(1h) == limit { return "{limit / 1h}h" }
  if limit >= 1m and limit.round_down(1m) == limit { return "{limit / 1m}m" }
  "{limit}"
}
