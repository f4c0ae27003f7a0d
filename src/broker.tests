import sim
import ./costs { Analysis }
import ./terms { DelayLimit, Keep, Rate }
import ./testing/driver { Burst, Driver }
import ./testing/values { limit_of, line_of, name_of, terms_of }

test "a full broker refuses only new rings" {
  var broker = Broker.new<Int>(0s)
  for n in 0..max_rings { broker.register(n, "ring{n}", 20) }

  expect broker.register(-1, "extra", 20) fails :too_many_rings
  expect broker.register(-1, "ring0", 20) succeeds
  broker.forget("ring1")
  expect broker.register(1, "extra", 20) succeeds
}

// All of a topic's subscribers would do this in the same request, and no burst is sent meanwhile.
test "a ring's 4,097th message doesn't move its whole history" {
  var broker = Broker.new<Int>(10ms)
  broker.register(0, "ann", 20)
  broker.subscribe(0, "a", Terms { limit: 24h, keep: :latest })
  line = line_of("a 1")
  now = Clock.monotonic()
  for _ in 0..4096 { _ = broker.publish("a", line, now) }

  expect sim.bytes_allocated(() => { _ = broker.publish("a", line, now) }) < 1000
}

// What happens between two floods of messages.
type Interlude = nothing | burst | resubscribe | move | start_over

// 256 rings may do this in one request. Filling 8 MB of new memory takes about half the margin.
const most_for_one_ring = 32_000

test "no publication takes much memory at once, whatever came before" {
  keep = each(Keep.all, Keep.latest)
  interlude = each(Interlude.all)
  terms = Terms { limit: 24h, keep }
  line = line_of("a 1")
  var driver = Driver.new<Int>(10ms)
  driver.broker.register(0, "ann", 20)
  for count in [100, history.max_arrivals + 1] {
    driver.broker.subscribe(0, "a", terms)
    for _ in 0..count {
      bytes = sim.bytes_allocated(() => { _ = driver.broker.publish("a", line, driver.now) })
      expect bytes <= most_for_one_ring
    }

    match interlude {
      :nothing => {}
      :burst => driver.wait(24h)
      :resubscribe => driver.broker.unsubscribe(0, "a")
      :move => for address in [1, 0] { driver.broker.register(address, "ann", 20) }
      :start_over => {
        driver.broker.forget("ann")
        driver.broker.register(0, "ann", 20)
      }
    }
  }
}

// The model counts time in milliseconds. With few values, steps often meet and tie.
type Wearer = ann | bo
type Topic = a | b | c
type Ms = Int where 0 <= it <= 12
type Padding = Int where 0 <= it <= 20

type Step =
  | subscribe(Wearer, Topic, Ms, Keep)
  | unsubscribe(Wearer, Topic)
  | number(Wearer, is_on: Bool)
  | publish(Topic, Padding)
  | wait(Ms)
  | register_again(Wearer)
  | start_over(Wearer)

const margin_ms = 2
const size_limits = [20, 40]

// A burst's lines are in order of topic, since the spec doesn't say which topic goes first.
data Wakeup { ms: Int, wearer: Wearer, lines: List<Text> }

fn by_topic(lines: [Text]) -> List<Text> { lines.sorted_by(line => line[0]) }

fn register(edit driver: Driver<Wearer>, wearer: Wearer) {
  driver.broker.register(wearer, name_of(wearer.name), size_limits[Int(wearer)])
}

// Returns a datagram's number line, which may be empty, and its messages.
fn split_heading(datagram: Str) -> (Str, Str) {
  start = if datagram.starts_with("#") { datagram.find_or_end('\n') + 1 } else { 0 }
  (datagram[..start], datagram[start..])
}

// The spec, as plainly as it can be put. Each message has its own deadline, and the model looks at
// all of them in every millisecond.
data Held { wearer: Wearer, topic: Topic, text: Text, arrived: Int, deadline: Int }

type Model {
  subscriptions: Map<(Wearer, Topic), (Int, Keep)> = Map(),
  numbered: Map<Wearer, Int> = Map(),  // the datagrams that each has had since numbering began
  held: List<Held> = [],
  ms: Int = 0,
  wakeups: List<Wakeup> = [],
}

fn Model.subscribe(edit self, wearer: Wearer, topic: Topic, limit: Int, keep: Keep) {
  @subscriptions[(wearer, topic)] = (limit, keep)
  for edit each in @held {
    if each.wearer == wearer and each.topic == topic {
      each.deadline = min(each.deadline, each.arrived + limit)
    }
  }
}

fn Model.drop(edit self, wearer: Wearer, topic: Topic) {
  @held.retain(each => each.wearer != wearer or each.topic != topic)
}

// Returns false if it's refused.
fn Model.number(edit self, wearer: Wearer, is_on: Bool) -> Bool {
  if not is_on {
    @numbered.swap_remove(wearer)
    return true
  }

  for each in @held.filter(each => each.wearer == wearer) {
    if "#001\n{each.text}\n".size > size_limits[Int(wearer)] { return false }
  }

  if not @numbered.has(wearer) { @numbered[wearer] = 0 }
  true
}

fn Model.take_heading(edit self, wearer: Wearer) -> Text {
  edit count = @numbered.get(wearer) else return ""
  count += 1
  "#{count / 100 % 10}{count / 10 % 10}{count % 10}\n"
}

fn Model.publish(edit self, topic: Topic, text: Str) {
  for wearer in Wearer.all {
    (limit, keep) = @subscriptions.get((wearer, topic)) else continue
    alone = if @numbered.has(wearer) { "#001\n{text}\n" } else { "{text}\n" }
    if alone.size > size_limits[Int(wearer)] { continue }

    var message = Held { wearer, topic, text, arrived: @ms, deadline: @ms + limit }
    if keep == :latest {
      for replaced in @held.filter(each => each.wearer == wearer and each.topic == topic) {
        message.arrived = min(message.arrived, replaced.arrived)
        message.deadline = min(message.deadline, replaced.deadline)
      }

      @drop(wearer, topic)
    }

    @held.push(message)
  }
}

fn Model.wait(edit self, ms: Int) {
  for _ in 0..ms {
    for wearer in Wearer.all {
      waiting = @held.filter(each => each.wearer == wearer)
      if waiting.any(each => each.deadline - margin_ms <= @ms) {
        @wakeups.push(Wakeup { ms: @ms, wearer, lines: by_topic(waiting.map(each => each.text)) })
        @held.retain(each => each.wearer != wearer)
      }
    }

    @ms += 1
  }
}

// Checks each datagram's number against the model's, and returns the burst as the model has it.
fn read_burst(burst: Burst<Wearer>, start: MonotonicTime, edit model: Model) -> Wakeup {
  var lines = List<Text>()
  for datagram in burst.datagrams {
    (heading, messages) = split_heading(datagram)
    expect heading == model.take_heading(burst.address)
    expect messages != "" and datagram.size <= size_limits[Int(burst.address)]
    for line in messages.lines() { lines.push(line) }
  }

  Wakeup { ms: (burst.time - start).ms(), wearer: burst.address, lines: by_topic(lines) }
}

// Returns the broker's wakeups.
fn run_beside_model(steps: [Step]) -> List<Wakeup> {
  // Ann begins with every topic, so that few runs are silent.
  opening = Topic.all.map(topic => Step.subscribe(:ann, topic, 9, :latest))
  var driver = Driver.new<Wearer>(2ms), model = Model {}, wakeups = List<Wakeup>()
  start = driver.now
  for wearer in Wearer.all { register(edit driver, wearer) }

  for n, step in opening + steps + [Step.wait(12)] {
    match step {
      :subscribe(wearer, topic, limit, keep) => {
        driver.broker.subscribe(wearer, name_of(topic.name), terms_of(1ms * limit, keep))
        model.subscribe(wearer, topic, limit, keep)
      }
      :unsubscribe(wearer, topic) => {
        driver.broker.unsubscribe(wearer, name_of(topic.name))
        model.subscriptions.swap_remove((wearer, topic))
        model.drop(wearer, topic)
      }
      :number(wearer, is_on) => if model.number(wearer, is_on) {
        driver.broker.set_numbering(wearer, is_on)
      } else {
        expect driver.broker.set_numbering(wearer, is_on) fails :too_large
      }
      :publish(topic, padding) => {
        text = "{topic.name} {n}{".".repeat(padding)}"
        _ = driver.broker.publish(name_of(topic.name), line_of(text), driver.now)
        model.publish(topic, text)
      }
      :register_again(wearer) => register(edit driver, wearer)
      :start_over(wearer) => {
        driver.broker.forget(name_of(wearer.name))
        register(edit driver, wearer)
        model.subscriptions.retain((key, _) => key.0 != wearer)
        model.held.retain(each => each.wearer != wearer)
        model.numbered.swap_remove(wearer)
      }
      :wait(ms) => {
        driver.wait(1ms * ms)
        model.wait(ms)
        for burst in driver.take_bursts() { wakeups.push(read_burst(burst, start, edit model)) }
      }
    }
  }

  expect wakeups.sorted_by(wakeup => (wakeup.ms, Int(wakeup.wearer))) == model.wakeups
  expect driver.broker.waiting_count() == 0
  wakeups
}

test "the broker sends what a plain model does, at the same times" (steps: List<Step>) {
  _ = run_beside_model(steps)
}

test "numbering never costs a wakeup, and changes no burst unless a message is too large for it" (
  steps: List<Step>,
) {
  numbered = run_beside_model([Step.number(:ann, true)] + steps)

  // A message's text has its step's position, so a step that does nothing stands in for each.
  plain = run_beside_model(
    [Step.wait(0)] + steps.map(step => if step is :number(_, _) { Step.wait(0) } else { step })
  )

  for wearer in Wearer.all {
    expect numbered.count(each => each.wearer == wearer)
      <= plain.count(each => each.wearer == wearer)
  }

  // Each of Bo's messages leaves room for a number.
  expect numbered.filter(each => each.wearer == :bo) == plain.filter(each => each.wearer == :bo)
}

// These are in quarters of a second, so that the limits which a report tries make a difference.
data Publication { pause: Ms, topic: Topic }

// A limit is either below or around the margin, or holds a message for some quarters of a second.
type ShortMs = Int where 0 <= it <= 3
type Limit = short(ShortMs) | quarters(Ms)

fn Limit.duration(self) -> Duration {
  match self {
    :short(ms) => 1ms * ms
    :quarters(count) => 250ms * count + 1ms * margin_ms
  }
}

// Returns Ann's report on the traffic, and how often she was really woken.
fn run_traffic(terms: [Terms], traffic: [Publication]) -> (Analysis, Int) {
  var driver = Driver.new<Wearer>(2ms)
  register(edit driver, :ann)
  for topic in Topic.all {
    driver.broker.subscribe(:ann, name_of(topic.name), terms[Int(topic)])
  }

  for each in traffic {
    driver.wait(250ms * each.pause)
    _ = driver.broker.publish(name_of(each.topic.name), line_of(each.topic.name), driver.now)

    // A server that isn't busy sends such a message before it reads the next.
    if terms[Int(each.topic)].limit <= 1ms * margin_ms { expect driver.send_bursts() == 1 }
  }

  analysis = driver.broker.snapshot("ann", :report, driver.now).analyze()
  driver.wait(25h)
  (analysis, driver.bursts.size)
}

fn expect_real_savings(analysis: Analysis, terms: [Terms], traffic: [Publication]) {
  wakeups = run_traffic(terms, traffic).1
  expect analysis.wakeups == wakeups and analysis.costs.sum(cost => cost.wakeups) == wakeups

  for cost in analysis.costs {
    topic = Topic.from_name(cost.topic) else panic("not a topic")
    for saving in cost.savings {
      var relaxed = copy terms
      relaxed[Int(topic)].limit = saving.limit
      expect saving.wakeups == wakeups - run_traffic(relaxed, traffic).1 and saving.wakeups >= 0
    }
  }
}

test "a report's savings are what the broker really saves with those limits" (
  choices: [(Limit, Keep); 3],
  traffic: List<Publication>,
) {
  terms = choices.map(((limit, keep)) => terms_of(limit.duration(), keep))
  expect_real_savings(run_traffic(terms, traffic).0, terms, traffic)
}

test "a replay that's cut short saves what the broker really would on the traffic that it has" (
  choices: [(Limit, Keep); 3],
  pattern: [Publication; 7],
) {
  // No pause is long enough for the traffic to last an hour.
  traffic =
    List.filled_by(5_100, n => Publication { ..pattern[n % 7], pause: pattern[n % 7].pause % 3 })
  terms = choices.map(((limit, keep)) => terms_of(limit.duration(), keep))
  (analysis, _) = run_traffic(terms, traffic)
  expect analysis.messages == 5_000
  expect_real_savings(analysis, terms, traffic.last_items(5_000))
}

// A flurry's lines come together, and are so long that 46 of them fill a backlog.
type Count = Int where 1 <= it <= 30
data Flurry { pause: Ms, topic: Topic, count: Count }
type Flurries = List<Flurry> where it.size <= 12

// Returns what the question goes by, how often the ring was woken, and whether it missed a message.
fn run_flurries(
  terms: [Terms],
  flurries: [Flurry],
  question: Question = :report,
) -> (Snapshot, Int, Bool) {
  var driver = Driver.new<Wearer>(2ms), has_missed = false
  driver.broker.register(:ann, "ann", 1472)
  for topic in Topic.all {
    driver.broker.subscribe(:ann, name_of(topic.name), terms[Int(topic)])
  }

  line = line_of("x".repeat(1400))
  for flurry in flurries {
    driver.wait(250ms * flurry.pause)
    for _ in 0..flurry.count {
      receipt = driver.broker.publish(name_of(flurry.topic.name), line, driver.now)
      if receipt.skipped > 0 { has_missed = true }
      if terms[Int(flurry.topic)].limit <= 1ms * margin_ms { _ = driver.send_bursts() }
    }
  }

  snapshot = driver.broker.snapshot("ann", question, driver.now)
  driver.wait(25h)
  (snapshot, driver.bursts.size, has_missed)
}

test "a saving is flagged exactly when the broker would really skip a message" (
  choices: [(Limit, Keep); 3],
  flurries: Flurries,
) {
  terms = choices.map(((limit, keep)) => terms_of(limit.duration(), keep))
  (snapshot, wakeups, _) = run_flurries(terms, flurries)
  analysis = snapshot.analyze()
  expect analysis.wakeups == wakeups

  for cost in analysis.costs {
    topic = Topic.from_name(cost.topic) else panic("not a topic")
    for saving in cost.savings {
      var relaxed = copy terms
      relaxed[Int(topic)].limit = saving.limit
      (_, relaxed_wakeups, has_missed) = run_flurries(relaxed, flurries)
      expect saving.wakeups == wakeups - relaxed_wakeups and saving.overflows == has_missed
    }
  }
}

fn answer_lines(snapshot: Snapshot) -> List<Text> {
  snapshot.write().flat_map(datagram => datagram).utf8_lossy().lines().map(line => Text(line))
}

// Checks what an answer says of the changed terms against a broker that had them from the start.
fn expect_real_forecast(label: Str, lines: [Text], was: Int, changed: [Terms], flurries: [Flurry]) {
  (_, wakeups, has_missed) = run_flurries(changed, flurries)
  expect lines.has("{label}: {wakeups.with_noun("wakeup")}, saves {was - wakeups}")
  expect lines[lines.size - 1].starts_with("* ") == has_missed
}

test "a try gives the wakeups and the warning that the broker really has with those limits" (
  choices: [(Limit, Keep); 3],
  changes: [Limit?; 3],
  flurries: Flurries,
) {
  terms = choices.map(((limit, keep)) => terms_of(limit.duration(), keep))
  var changed = copy terms, limits = Map<Name, DelayLimit>()
  for topic in Topic.all.reversed() {
    limit = changes[Int(topic)] else continue
    changed[Int(topic)] = terms_of(limit.duration(), terms[Int(topic)].keep)
    limits[name_of(topic.name)] = changed[Int(topic)].limit
  }

  (snapshot, wakeups, _) = run_flurries(terms, flurries, :trial(limits))
  expect_real_forecast("tried", answer_lines(snapshot), wakeups, changed, flurries)
}

test "a ring that sends a plan's lines really has the wakeups and the warning that it gives" (
  choices: [(Limit, Keep); 3],
  caps: [Limit?; 3],
  flurries: Flurries,
) {
  terms = choices.map(((limit, keep)) => terms_of(limit.duration(), keep))
  limits = Map.of_pairs(Topic.all.filter_map(topic => {
    (name_of(topic.name), limit_of((try caps[Int(topic)]).duration()))
  }))

  rates: List<Rate> = [0, 1800]
  for rate in rates {
    (snapshot, wakeups, _) = run_flurries(terms, flurries, :plan(rate, limits))
    lines = answer_lines(snapshot)
    var changed = copy terms
    for line in lines {
      if protocol.parse(line) is some(:subscribe(topic, planned)) {
        at = Int(Topic.from_name(topic) else panic("not a topic"))
        expect terms[at].limit < planned.limit <= (limits.get(topic) else 24h)
        expect planned.keep == terms[at].keep
        changed[at] = planned
      }
    }

    expect_real_forecast("planned", lines, wakeups, changed, flurries)
  }
}
