import ./history { Arrival }
import ./terms { Margin, Terms }
import ./testing/values { limit_of, name_of, terms_of }

test budget_for {
  0, 1h            => 1
  1800, 59.999s    => 30
  3783, 59s        => 62
  3784, 59s        => 63
  3_600_000, 999ms => 1
  3_600_000, 1h    => 3_600_001
}

// Times are in twentieths of a second, so that they often tie, and fall on a choice or between two.
type Ticks = Int where 0 <= it <= 24
const tick_ms = 50

// These aren't in order of name.
type Topic = c | a | b

data Subscription { limit: Ticks, cap: Ticks? }
data Publication { pause: Ticks, topic: Topic }
type Publications = List<Publication> where it.size <= 16

table Setting | margin_ms: Int {
  no_margin   | 0
  usual       | 10
  wide        | 200
}

// The two steps of a plan as README.md gives them, in milliseconds. It tries every level and every
// choice.
type Model { subscriptions: [Subscription; 3], publications: Publications, margin_ms: Int }

// No traffic is this long, so it stands for a day.
const no_cap_ms = 20_000

fn Model.present(self, at: Int) -> Int { @subscriptions[at].limit * tick_ms }

fn Model.choices(self, at: Int) -> List<Int> {
  cap = @subscriptions[at].cap.map(ticks => ticks * tick_ms) else no_cap_ms
  var all: List<Int> = [@present(at)]
  for ms in 0..=cap by 100 {
    if ms > @present(at) { all.push(ms) }
  }

  all
}

fn Model.wakeups(self, limits: [Int]) -> Int {
  var now = 0, count = 0
  var due: Int? = none
  for each in @publications {
    now += each.pause * tick_ms
    if due is some(time) and time < now { due = none }
    if due is none { count += 1 }
    wait = limits[Int(each.topic)] - @margin_ms
    due = if wait <= 0 { none } else { min(due else now + wait, now + wait) }
  }

  count
}

fn Model.at_level(self, ms: Int) -> List<Int> {
  List.filled_by(3, at => @choices(at).last_where(each => each <= ms) else @present(at))
}

fn Model.plan(self, budget: Int) -> List<Int> {
  goal = max(budget, @wakeups(@at_level(no_cap_ms)))
  var level = 0
  while @wakeups(@at_level(level)) > goal { level += 100 }

  var limits = @at_level(level)
  for topic in Topic.all.sorted_by(each => (@present(Int(each)), each.name)) {
    for ms in @choices(Int(topic)) {
      limits[Int(topic)] = ms
      if @wakeups(limits) <= goal { break }
    }
  }

  limits
}

fn Model.traffic(self) -> Traffic {
  subscriptions = Map.of(Topic.all, topic => {
    (name_of(topic.name), terms_of(1ms * @present(Int(topic)), :all))
  })

  var time = Clock.monotonic(), arrivals = List<Arrival>()
  for each in @publications {
    time += 1ms * (each.pause * tick_ms)
    arrivals.push(Arrival { topic: name_of(each.topic.name), size: 10, time })
  }

  Traffic(subscriptions, arrivals, Margin.of(1ms * @margin_ms) else panic("not a margin"))
}

test "a plan is the one that a plain model finds by trying every choice" (
  subscriptions: [Subscription; 3],
  publications: Publications,
  setting: Setting,
) {
  model = Model { subscriptions, publications, margin_ms: setting.margin_ms }
  caps = Map.of_pairs(Topic.all.filter_map(topic => {
    (name_of(topic.name), limit_of(1ms * tick_ms * (try subscriptions[Int(topic)].cap)))
  }))

  seconds = publications.last_items(max(publications.size - 1, 0)).sum(each => each.pause) / 20
  rates: List<Rate> = [0, 900, 2000, 3600, 7200]
  for rate in rates {
    made = plan(model.traffic(), rate, caps)
    limits = model.plan(1 + rate * seconds / 3600)
    expect made.budget == 1 + rate * seconds / 3600
    expect made.limits.map(limit => limit.ms()) == limits
    expect made.forecast.wakeups == model.wakeups(limits)
  }
}

test "a plan can go as far as a day, and no further" {
  (margin, limit, wakeups) = each((23h, 24h, 1), (23h + 1us, 0s, 2))
  start = Clock.monotonic()
  subscriptions = Map.of_pairs([(name_of("a"), Terms { limit: 0s, keep: :all })])
  arrivals = List.filled_by(2, n => Arrival { topic: "a", size: 10, time: start + 1h * n })
  made = plan(Traffic(subscriptions, arrivals, Margin.of(margin) else panic("too wide")), 0, Map())
  expect made.limits == [limit_of(limit)] and made.forecast.wakeups == wakeups
}

test "a ring with no subscriptions has an empty plan" {
  made = plan(Traffic(Map(), [], 10ms), 0, Map())
  expect made.budget == 1 and made.limits.is_empty() and made.forecast.wakeups == 0
}
