import sim
import ./costs { Analysis }
import ./terms { DelayLimit, Keep, Rate }
import ./testing/values { limit_of, line_of, name_of, terms_of }

fn Broker.take_bursts(edit self, now: MonotonicTime) -> List<Outgoing<Address>> {
  var datagrams = List<Outgoing<Address>>()
  while @take_datagram(now) is some(outgoing) { datagrams.push(outgoing) }

  datagrams
}

test "what's due goes first, and then the rings that are awake take turns" {
  var broker = Broker.new<Int>(0s)
  for n in 0..4 {
    broker.register(n, "ring{n}", 20)
    broker.subscribe(n, "log", terms_of(1h * (n + 1), :all))
    if n != 1 { broker.subscribe(n, "call", terms_of(1s * (4 - n), :all)) }
  }

  line = line_of("a whole datagram")
  now = Clock.monotonic()
  for topic in ["log", "log", "call"] { _ = broker.publish(name_of(topic), line, now) }

  datagrams = broker.take_bursts(now + 4s)
  expect datagrams.map(each => each.address) == [3, 2, 0, 0, 2, 3, 0, 2, 3]
  expect datagrams.count(each => each.is_due) == 3
}

test "a full broker refuses only new rings" {
  var broker = Broker.new<Int>(0s)
  for n in 0..max_rings { broker.register(n, "ring{n}", 20) }

  expect broker.register(-1, "extra", 20) fails :too_many_rings
  expect broker.register(-1, "ring0", 20) succeeds
  broker.forget("ring1")
  expect broker.register(1, "extra", 20) succeeds
}

// All of a topic's subscribers would do this in the same request, and no burst is sent meanwhile.
test "a ring's 4,097th message doesn't move its whole history" {
  var broker = Broker.new<Int>(10ms)
  broker.register(0, "ann", 20)
  broker.subscribe(0, "a", Terms { limit: 24h, keep: :latest })
  line = line_of("a 1")
  now = Clock.monotonic()
  for _ in 0..4096 { _ = broker.publish("a", line, now) }

  expect sim.bytes_allocated(() => { _ = broker.publish("a", line, now) }) < 1000
}

// What happens between two floods of messages.
type Interlude = nothing | burst | resubscribe | move | start_over

// 256 rings may do this in one request. Filling 8 MB of new memory takes about half the margin.
const most_for_one_ring = 32_000

test "no publication takes much memory at once, whatever came before" {
  keep = each(Keep.all, Keep.latest)
  interlude = each(Interlude.all)
  terms = Terms { limit: 24h, keep }
  line = line_of("a 1")
  now = Clock.monotonic()
  var broker = Broker.new<Int>(10ms)
  broker.register(0, "ann", 20)
  for count in [100, history.max_arrivals + 1] {
    broker.subscribe(0, "a", terms)
    for _ in 0..count {
      expect sim.bytes_allocated(() => { _ = broker.publish("a", line, now) }) <= most_for_one_ring
    }

    match interlude {
      :nothing => {}
      :burst => _ = broker.take_bursts(now + 24h)
      :resubscribe => broker.unsubscribe(0, "a")
      :move => for address in [1, 0] { broker.register(address, "ann", 20) }
      :start_over => {
        broker.forget("ann")
        broker.register(0, "ann", 20)
      }
    }
  }
}

// The tests below count time in milliseconds. With few values, steps often meet and tie.
type Wearer = ann | bo
type Topic = a | b | c
type Ms = Int where 0 <= it <= 12
type Padding = Int where 0 <= it <= 20

type Step =
  | subscribe(Wearer, Topic, Ms, Keep)
  | unsubscribe(Wearer, Topic)
  | number(Wearer, is_on: Bool)
  | publish(Topic, Padding)
  | wait(Ms)
  | register_again(Wearer)
  | start_over(Wearer)

const margin_ms = 2
const size_limits = [20, 40]

// A burst's lines are in order of topic, since the spec doesn't say which topic goes first.
data Wakeup { ms: Int, wearer: Wearer, lines: List<Text> }

fn by_topic(lines: [Text]) -> List<Text> { lines.sorted_by(line => line[0]) }

// Drives a broker as the server does, by sleeping for as long as it says.
type Rig {
  broker: Broker<Wearer>,
  start: MonotonicTime,
  ms: Int = 0,
  wakeups: List<Wakeup> = [],
  headings: List<(Wearer, Text)> = [],  // what came before each datagram's messages
}

fn Rig.new() -> Rig {
  var rig = Rig { broker: Broker.new<Wearer>(2ms), start: Clock.monotonic() }
  for wearer in Wearer.all { rig.register(wearer) }

  rig
}

fn Rig.register(edit self, wearer: Wearer) {
  @broker.register(wearer, name_of(wearer.name), size_limits[Int(wearer)])
}

fn Rig.now(self) -> MonotonicTime { @start + 1ms * @ms }

fn Rig.publish(edit self, topic: Topic, text: Str) {
  line = line_of(text)
  _ = @broker.publish(name_of(topic.name), line, @now())
}

fn Rig.send_bursts(edit self) {
  datagrams = @broker.take_bursts(@now())
  if datagrams.is_empty() { panic("it woke with nothing due") }
  for wearer, burst in datagrams.group_by(each => each.address) {
    expect burst.all(each => each.datagram.bytes.size <= size_limits[Int(wearer)])
    expect burst[0].datagram.begins_burst and not burst[1..].any(each => each.datagram.begins_burst)
    var text = ""
    for each in burst {
      bytes = each.datagram.bytes
      start = if bytes.starts_with("#") { bytes.find_or_end('\n') + 1 } else { 0 }
      expect start < bytes.size
      @headings.push((wearer, bytes[..start].utf8_lossy()))
      text += bytes[start..].utf8_lossy()
    }

    @wakeups.push(Wakeup { ms: @ms, wearer, lines: by_topic(text.lines().map(line => Text(line))) })
  }
}

fn Rig.wait(edit self, ms: Int) {
  end = @ms + ms
  while @broker.time_until_due(@now()) is some(sleep) and @ms + sleep.ms() < end {
    @ms += sleep.ms()
    @send_bursts()
  }

  @ms = end
}

// The spec, as plainly as it can be put. Each message has its own deadline, and the model looks at
// all of them in every millisecond.
data Held { wearer: Wearer, topic: Topic, text: Text, arrived: Int, deadline: Int }

type Model {
  subscriptions: Map<(Wearer, Topic), (Int, Keep)> = Map(),
  numbered: Map<Wearer, Int> = Map(),  // the datagrams that each has had since numbering began
  held: List<Held> = [],
  ms: Int = 0,
  wakeups: List<Wakeup> = [],
}

fn Model.subscribe(edit self, wearer: Wearer, topic: Topic, limit: Int, keep: Keep) {
  @subscriptions[(wearer, topic)] = (limit, keep)
  for edit each in @held {
    if each.wearer == wearer and each.topic == topic {
      each.deadline = min(each.deadline, each.arrived + limit)
    }
  }
}

fn Model.drop(edit self, wearer: Wearer, topic: Topic) {
  @held.retain(each => each.wearer != wearer or each.topic != topic)
}

// Returns false if it's refused.
fn Model.number(edit self, wearer: Wearer, is_on: Bool) -> Bool {
  if not is_on {
    @numbered.swap_remove(wearer)
    return true
  }

  for each in @held.filter(each => each.wearer == wearer) {
    if "#001\n{each.text}\n".size > size_limits[Int(wearer)] { return false }
  }

  if not @numbered.has(wearer) { @numbered[wearer] = 0 }
  true
}

fn Model.take_heading(edit self, wearer: Wearer) -> Text {
  edit count = @numbered.get(wearer) else return ""
  count += 1
  "#{count / 100 % 10}{count / 10 % 10}{count % 10}\n"
}

fn Model.publish(edit self, topic: Topic, text: Str) {
  for wearer in Wearer.all {
    (limit, keep) = @subscriptions.get((wearer, topic)) else continue
    alone = if @numbered.has(wearer) { "#001\n{text}\n" } else { "{text}\n" }
    if alone.size > size_limits[Int(wearer)] { continue }

    var message = Held { wearer, topic, text, arrived: @ms, deadline: @ms + limit }
    if keep == :latest {
      for replaced in @held.filter(each => each.wearer == wearer and each.topic == topic) {
        message.arrived = min(message.arrived, replaced.arrived)
        message.deadline = min(message.deadline, replaced.deadline)
      }

      @drop(wearer, topic)
    }

    @held.push(message)
  }
}

fn Model.wait(edit self, ms: Int) {
  for _ in 0..ms {
    for wearer in Wearer.all {
      waiting = @held.filter(each => each.wearer == wearer)
      if waiting.any(each => each.deadline - margin_ms <= @ms) {
        @wakeups.push(Wakeup { ms: @ms, wearer, lines: by_topic(waiting.map(each => each.text)) })
        @held.retain(each => each.wearer != wearer)
      }
    }

    @ms += 1
  }
}

// Returns the broker's wakeups.
fn run_beside_model(steps: [Step]) -> List<Wakeup> {
  // Ann begins with every topic, so that few runs are silent.
  opening = Topic.all.map(topic => Step.subscribe(:ann, topic, 9, :latest))
  var rig = Rig(), model = Model {}
  for n, step in opening + steps + [Step.wait(12)] {
    match step {
      :subscribe(wearer, topic, limit, keep) => {
        rig.broker.subscribe(wearer, name_of(topic.name), terms_of(1ms * limit, keep))
        model.subscribe(wearer, topic, limit, keep)
      }
      :unsubscribe(wearer, topic) => {
        rig.broker.unsubscribe(wearer, name_of(topic.name))
        model.subscriptions.swap_remove((wearer, topic))
        model.drop(wearer, topic)
      }
      :number(wearer, is_on) => if model.number(wearer, is_on) {
        rig.broker.set_numbering(wearer, is_on)
      } else {
        expect rig.broker.set_numbering(wearer, is_on) fails :too_large
      }
      :publish(topic, padding) => {
        text = "{topic.name} {n}{".".repeat(padding)}"
        rig.publish(topic, text)
        model.publish(topic, text)
      }
      :register_again(wearer) => rig.register(wearer)
      :start_over(wearer) => {
        rig.broker.forget(name_of(wearer.name))
        rig.register(wearer)
        model.subscriptions.retain((key, _) => key.0 != wearer)
        model.held.retain(each => each.wearer != wearer)
        model.numbered.swap_remove(wearer)
      }
      :wait(ms) => {
        rig.wait(ms)
        model.wait(ms)
        for (wearer, heading) in replace(edit rig.headings, []) {
          expect heading == model.take_heading(wearer)
        }
      }
    }
  }

  expect rig.wakeups.sorted_by(wakeup => (wakeup.ms, Int(wakeup.wearer))) == model.wakeups
  expect rig.broker.waiting_count() == 0
  rig.wakeups
}

test "the broker sends what a plain model does, at the same times" (steps: List<Step>) {
  _ = run_beside_model(steps)
}

test "numbering never costs a wakeup, and changes no burst unless a message is too large for it" (
  steps: List<Step>,
) {
  numbered = run_beside_model([Step.number(:ann, true)] + steps)

  // A message's text has its step's position, so a step that does nothing stands in for each.
  plain = run_beside_model(
    [Step.wait(0)] + steps.map(step => if step is :number(_, _) { Step.wait(0) } else { step })
  )

  for wearer in Wearer.all {
    expect numbered.count(each => each.wearer == wearer)
      <= plain.count(each => each.wearer == wearer)
  }

  // Each of Bo's messages leaves room for a number.
  expect numbered.filter(each => each.wearer == :bo) == plain.filter(each => each.wearer == :bo)
}

// These are in quarters of a second, so that the limits which a report tries make a difference.
data Publication { pause: Ms, topic: Topic }

// A limit is either below or around the margin, or holds a message for some quarters of a second.
type ShortMs = Int where 0 <= it <= 3
type Limit = short(ShortMs) | quarters(Ms)

fn Limit.duration(self) -> Duration {
  match self {
    :short(ms) => 1ms * ms
    :quarters(count) => 250ms * count + 1ms * margin_ms
  }
}

// Returns Ann's report on the traffic, and how often she was really woken.
fn run_traffic(terms: [Terms], traffic: [Publication]) -> (Analysis, Int) {
  var rig = Rig()
  for topic in Topic.all {
    rig.broker.subscribe(:ann, name_of(topic.name), terms[Int(topic)])
  }

  for each in traffic {
    rig.wait(250 * each.pause)
    rig.publish(each.topic, each.topic.name)

    // The server sends such a message before it reads the next, even one that came with it.
    if terms[Int(each.topic)].limit <= 1ms * margin_ms { rig.send_bursts() }
  }

  analysis = rig.broker.snapshot("ann", :report, rig.now()).analyze()
  rig.wait(25h.ms())
  (analysis, rig.wakeups.size)
}

fn expect_real_savings(analysis: Analysis, terms: [Terms], traffic: [Publication]) {
  wakeups = run_traffic(terms, traffic).1
  expect analysis.wakeups == wakeups and analysis.costs.sum(cost => cost.wakeups) == wakeups

  for cost in analysis.costs {
    topic = Topic.from_name(cost.topic) else panic("not a topic")
    for saving in cost.savings {
      var relaxed = copy terms
      relaxed[Int(topic)].limit = saving.limit
      expect saving.wakeups == wakeups - run_traffic(relaxed, traffic).1 and saving.wakeups >= 0
    }
  }
}

test "a report's savings are what the broker really saves with those limits" (
  choices: [(Limit, Keep); 3],
  traffic: List<Publication>,
) {
  terms = choices.map(((limit, keep)) => terms_of(limit.duration(), keep))
  expect_real_savings(run_traffic(terms, traffic).0, terms, traffic)
}

test "a replay that's cut short saves what the broker really would on the traffic that it has" (
  choices: [(Limit, Keep); 3],
  pattern: [Publication; 7],
) {
  // No pause is long enough for the traffic to last an hour.
  traffic =
    List.filled_by(5_100, n => Publication { ..pattern[n % 7], pause: pattern[n % 7].pause % 3 })
  terms = choices.map(((limit, keep)) => terms_of(limit.duration(), keep))
  (analysis, _) = run_traffic(terms, traffic)
  expect analysis.messages == 5_000
  expect_real_savings(analysis, terms, traffic.last_items(5_000))
}

// A flurry's lines come together, and are so long that 46 of them fill a backlog.
type Count = Int where 1 <= it <= 30
data Flurry { pause: Ms, topic: Topic, count: Count }
type Flurries = List<Flurry> where it.size <= 12

// Returns what the question goes by, how often the ring was woken, and whether it missed a message.
fn run_flurries(
  terms: [Terms],
  flurries: [Flurry],
  question: Question = :report,
) -> (Snapshot, Int, Bool) {
  var broker = Broker.new<Wearer>(2ms), now = Clock.monotonic(), wakeups = 0, has_missed = false
  broker.register(:ann, "ann", 1472)
  for topic in Topic.all {
    broker.subscribe(:ann, name_of(topic.name), terms[Int(topic)])
  }

  line = line_of("x".repeat(1400))
  for flurry in flurries {
    now += 250ms * flurry.pause
    if not broker.take_bursts(now - 1us).is_empty() { wakeups += 1 }
    for _ in 0..flurry.count {
      if broker.publish(name_of(flurry.topic.name), line, now).skipped > 0 { has_missed = true }
      if terms[Int(flurry.topic)].limit <= 2ms and not broker.take_bursts(now).is_empty() {
        wakeups += 1
      }
    }
  }

  snapshot = broker.snapshot("ann", question, now)
  if not broker.take_bursts(now + 25h).is_empty() { wakeups += 1 }
  (snapshot, wakeups, has_missed)
}

test "a saving is flagged exactly when the broker would really skip a message" (
  choices: [(Limit, Keep); 3],
  flurries: Flurries,
) {
  terms = choices.map(((limit, keep)) => terms_of(limit.duration(), keep))
  (snapshot, wakeups, _) = run_flurries(terms, flurries)
  analysis = snapshot.analyze()
  expect analysis.wakeups == wakeups

  for cost in analysis.costs {
    topic = Topic.from_name(cost.topic) else panic("not a topic")
    for saving in cost.savings {
      var relaxed = copy terms
      relaxed[Int(topic)].limit = saving.limit
      (_, relaxed_wakeups, has_missed) = run_flurries(relaxed, flurries)
      expect saving.wakeups == wakeups - relaxed_wakeups and saving.overflows == has_missed
    }
  }
}

fn answer_lines(snapshot: Snapshot) -> List<Text> {
  snapshot.write().flat_map(datagram => datagram).utf8_lossy().lines().map(line => Text(line))
}

// Checks what an answer says of the changed terms against a broker that had them from the start.
fn expect_real_outcome(label: Str, lines: [Text], was: Int, changed: [Terms], flurries: [Flurry]) {
  (_, wakeups, has_missed) = run_flurries(changed, flurries)
  expect lines.has("{label}: {wakeups.with_noun("wakeup")}, saves {was - wakeups}")
  expect lines[lines.size - 1].starts_with("* ") == has_missed
}

test "a try gives the wakeups and the warning that the broker really has with those limits" (
  choices: [(Limit, Keep); 3],
  changes: [Limit?; 3],
  flurries: Flurries,
) {
  terms = choices.map(((limit, keep)) => terms_of(limit.duration(), keep))
  var changed = copy terms, limits = Map<Name, DelayLimit>()
  for topic in Topic.all.reversed() {
    limit = changes[Int(topic)] else continue
    changed[Int(topic)] = terms_of(limit.duration(), terms[Int(topic)].keep)
    limits[name_of(topic.name)] = changed[Int(topic)].limit
  }

  (snapshot, wakeups, _) = run_flurries(terms, flurries, :trial(limits))
  expect_real_outcome("tried", answer_lines(snapshot), wakeups, changed, flurries)
}

test "a ring that sends a plan's lines really has the wakeups and the warning that it gives" (
  choices: [(Limit, Keep); 3],
  caps: [Limit?; 3],
  flurries: Flurries,
) {
  terms = choices.map(((limit, keep)) => terms_of(limit.duration(), keep))
  limits = Map.of_pairs(Topic.all.filter_map(topic => {
    (name_of(topic.name), limit_of((try caps[Int(topic)]).duration()))
  }))

  rates: List<Rate> = [0, 1800]
  for rate in rates {
    (snapshot, wakeups, _) = run_flurries(terms, flurries, :plan(rate, limits))
    lines = answer_lines(snapshot)
    var changed = copy terms
    for line in lines {
      if protocol.parse(line) is some(:subscribe(topic, planned)) {
        at = Int(Topic.from_name(topic) else panic("not a topic"))
        expect terms[at].limit < planned.limit <= (limits.get(topic) else 24h)
        expect planned.keep == terms[at].keep
        changed[at] = planned
      }
    }

    expect_real_outcome("planned", lines, wakeups, changed, flurries)
  }
}
