// These tests speak the protocol to a broker with one ring. They check its answers to questions,
// and how much memory a request takes.
import sim
import ./terms { Keep }
import ./testing/driver { Driver }

type Topic = a | b | c

// The tables have few values, so that counts often tie and land on a history's limits.
table Limit | ms: Int {
  at_once   | 0
  second    | 1_000
  hour      | 3_600_000
}

table Amount | count: Int {
  one        | 1
  two        | 2
  half       | 2_500
  almost_all | 4_999
  all        | 5_000
}

table Pause | length: Duration {
  tick      | 1us
  second    | 1s
  half_hour | 30m
  hour      | 1h
}

type Step =
  | subscribe(Topic, Limit, Keep)
  | unsubscribe(Topic)
  | publish(Topic, Amount)
  | publish_too_large(Topic)
  | wait(Pause)
  | move
  | start_over

type Steps = List<Step> where it.size <= 12

// What a report has to go by, with no limit on memory.
type Diary {
  subscriptions: Map<Topic, (Limit, Keep)> = Map(),
  kept: Deque<(Topic, MonotonicTime)> = Deque(),
  pushed_out: List<(Topic, MonotonicTime)> = [],
  woken_by: List<Text> = [],  // each burst's first topic, since the subscriptions last changed
}

fn Diary.subscribe(edit self, topic: Topic, terms: (Limit, Keep)) {
  if @subscriptions.put(topic, terms) != terms { @woken_by.clear() }
}

fn Diary.unsubscribe(edit self, topic: Topic) {
  if @subscriptions.swap_remove(topic) is not none { @woken_by.clear() }
  @kept.retain(each => each.0 != topic)
  @pushed_out.retain(each => each.0 != topic)
}

fn Diary.publish(edit self, topic: Topic, now: MonotonicTime) {
  if @subscriptions.has(topic) { @kept.push_back((topic, now)) }
  if @kept.size > 5_000 and @kept.pop_front() is some(oldest) { @pushed_out.push(oldest) }
}

// The lines between `replayed:` and the table, whose first row is given.
fn Diary.verdict(self, now: MonotonicTime, first_row: [Str]) -> List<Text> {
  if not @pushed_out.any(each => now - each.1 <= 1h) {
    [topic, _, _, _, wakeups, ..] = first_row else return []
    return if wakeups == "0" { [] } else { ["costliest: {topic}"] }
  }

  var lines: List<Text> = ["cut short: older messages of the last hour were left out"]
  counts = Topic.all.map(topic => @woken_by.count(each => each == topic.name))
  if counts.max() is some(most) and most > 0 and counts.find(most) is some(at) {
    lines.push("costliest: {Topic.all[at].name} (real bursts: {most} of {@woken_by.size})")
  }

  lines
}

const developer = -1

// A broker with one ring, and the diary that its reports are checked against.
type Bench { driver: Driver<Int>, address: Int = 0, diary: Diary = Diary {} }

fn Bench.new(size_limit: Int = 20) -> Bench {
  var bench = Bench { driver: Driver.new<Int>(10ms) }
  bench.request("ring ann {size_limit}")
  bench
}

fn Bench.submit(edit self, request: Str, sender: Int, is_busy: Bool = false) -> Response {
  respond(edit @driver.broker, sender, request, @driver.now, is_busy)
}

// The ring makes a request that has to succeed.
fn Bench.request(edit self, request: Str) {
  expect @submit(request, @address) is :reply(text) and text.starts_with("+")
  @send_bursts()
}

fn Bench.wait(edit self, length: Duration) {
  @driver.wait(length)
  @send_bursts()
}

fn Bench.send_bursts(edit self) {
  _ = @driver.send_bursts()
  for burst in @driver.take_bursts() { @diary.woken_by.push(burst.datagrams[0].cut(' ').0) }
}

fn Bench.run(edit self, step: Step) {
  match step {
    :subscribe(topic, limit, keep) => {
      @diary.subscribe(topic, (limit, keep))
      @request("sub {topic.name} {limit.ms} {keep.name}")
    }
    :unsubscribe(topic) => {
      @diary.unsubscribe(topic)
      @request("unsub {topic.name}")
    }
    :publish(topic, amount) => for _ in 0..amount.count {
      @diary.publish(topic, @driver.now)
      @request("pub {topic.name} 1234")
    }
    :publish_too_large(topic) => @request("pub {topic.name} {"x".repeat(20)}")
    :wait(pause) => @wait(pause.length)
    :move => {
      @address += 1
      @request("ring ann 20")
    }
    :start_over => {
      @diary = Diary {}
      @request("forget ann")
      @request("ring ann 20")
    }
  }
}

fn Bench.ask(edit self, request: Str, sender: Int = developer, is_busy: Bool = false) -> Text {
  match @submit(request, sender, is_busy) {
    :nothing => ""
    :reply(text) => text.utf8_lossy()
    :question(snapshot) => snapshot.write().flat_map(datagram => datagram).utf8_lossy()
  }
}

fn Bench.report(edit self) -> Text { @ask("report ann") }

fn Bench.check_report(edit self) {
  text = @report()
  lines = text.lines()
  heading = lines.find_where(line => line.starts_with("topic ")) else panic("it has no table")
  first_row = (lines.get(heading + 1) else "").words().list()
  replayed = @diary.kept.count(each => @driver.now - each.1 <= 1h)

  expect lines[0] == "+report ann {lines.size - 1}"
  expect lines[2].starts_with("replayed: {replayed.with_commas()} message")
  expect lines[3..heading].map(line => Text(line)) == @diary.verdict(@driver.now, first_row)
}

test "a report says when it has lost messages, and then blames what really woke the ring most" (
  limits: [Limit; 3],
  steps: Steps,
) {
  // It begins with every topic and a full history, so that most runs lose something.
  opening = Topic.all.reversed().map(topic => Step.subscribe(topic, limits[Int(topic)], :all))
    + [Step.publish(:c, :one), Step.publish(:b, :almost_all)]
  var bench = Bench()
  for step in opening + steps {
    bench.run(step)
    bench.check_report()
  }
}

test "15,000 values between calls never take the blame" {
  var bench = Bench()
  bench.run(:subscribe(:b, :at_once, :all))
  bench.run(:subscribe(:a, :hour, :latest))
  for _ in 0..30 { bench.run(:publish(:b, :one)) }

  for _ in 0..10 {
    bench.run(:publish(:b, :one))
    for _ in 0..6 {
      bench.run(:publish(:a, :half))
      bench.check_report()
      expect bench.report().contains("\ncostliest: b")
    }
  }
}

test "a lost message counts until it's over an hour old" {
  var bench = Bench()
  for step in [Step.subscribe(:a, :hour, :latest), :publish(:a, :one), :publish(:a, :all)] {
    bench.run(step)
  }

  bench.run(:wait(:hour))
  expect bench.report().contains("\ncut short: ")
  bench.run(:wait(:tick))
  expect not bench.report().contains("\ncut short: ")
}

test "a subscription that's refused leaves the count of real bursts alone" {
  var bench = Bench()
  for n in 0..31 { bench.request("sub other{n} 0 all") }

  for step in [Step.subscribe(:a, :at_once, :all), :publish(:a, :one), :publish(:a, :all)] {
    bench.run(step)
  }

  expect bench.ask("sub b 0 all", bench.address) == "-too many topics\n"
  expect bench.report().contains("\ncostliest: a (real bursts: 5001 of 5001)\n")
}

fn ring_with(subscriptions: [Str]) -> Bench {
  var bench = Bench(size_limit: 64)
  for subscription in subscriptions { bench.request("sub {subscription}") }

  bench
}

// A minute in which `hr` and `spo2` come on the same tick.
fn the_minute(hr_ms: Int = 200, spo2_ms: Int = 250) -> Bench {
  var bench =
    ring_with(["hr {hr_ms} latest", "spo2 {spo2_ms} latest", "call 0 all", "steps 30000 all"])
  for second in 0..60 {
    for topic in ["hr", "spo2", "steps"] { bench.request("pub {topic} {second}") }

    bench.wait(500ms)
    if second is 10 | 30 | 59 { bench.request("pub call mum") }
    bench.wait(500ms)
  }

  bench
}

const replayed_minute = "replayed: 183 messages over 59s, 63 wakeups"
const would_fill = "* a backlog would fill up, and the ring would miss messages"

fn as_lines(lines: [Str]) -> Text { lines.join("\n") + "\n" }

test "a try replays with all of its limits together, longer or shorter" {
  (pairs, tried) = each(
    ("hr 2000", "tried: 63 wakeups, saves 0"),
    ("hr 2000 spo2 2000", "tried: 31 wakeups, saves 32"),
    ("hr 0 spo2 0 steps 0", "tried: 183 wakeups, saves -120"),
  )
  var bench = the_minute()
  expect bench.ask("try ann {pairs}") == as_lines(["+try ann 2", replayed_minute, tried])
}

fn steady_log() -> Bench {
  var bench = ring_with(["log 1000 all"])
  for _ in 0..1051 {
    bench.request("pub log 1")
    bench.wait(10ms)
  }

  bench
}

const replayed_log = "replayed: 1,051 messages over 10s, 11 wakeups"

test "a try warns if a backlog would fill up, and writes its counts with commas" {
  var bench = steady_log()
  expect bench.ask("try ann log 5000")
    == as_lines(["+try ann 2", replayed_log, "tried: 3 wakeups, saves 8"])
  expect bench.ask("try ann log 10600")
    == as_lines(["+try ann 3", replayed_log, "tried: 1 wakeup, saves 10", would_fill])
  expect bench.ask("try ann log 0")
    == as_lines(["+try ann 2", replayed_log, "tried: 1,051 wakeups, saves -1,040"])
}

fn calls_and_then_motion() -> Bench {
  var bench = ring_with(["call 0 all", "motion 3600000 latest"])
  for _ in 0..30 { bench.request("pub call mum") }

  for n in 0..5_000 {
    bench.request("pub motion {n}")
    bench.wait(100us)
  }

  bench
}

test "a try says when its replay is cut short" {
  var bench = calls_and_then_motion()
  expect bench.ask("try ann call 1000") == """
    +try ann 3
    replayed: 5,000 messages over 0s, 1 wakeup
    cut short: older messages of the last hour were left out
    tried: 1 wakeup, saves 0

    """
}

test "a try needs whole pairs, with no topic twice and no limit over a day" {
  request = each("try ann", "try ann hr", "try ann hr 1 hr 2", "try ann hr 86400001")
  var bench = the_minute()
  expect bench.ask(request) == "-bad request\n"
}

test "a question gets the first refusal that applies" {
  var bench = the_minute()
  expect bench.ask("try bob temp", bench.address, is_busy: true) == "-bad request\n"
  expect bench.ask("try bob temp 0", bench.address, is_busy: true) == "-not for rings\n"
  expect bench.ask("try bob temp 0", is_busy: true) == "-busy\n"
  expect bench.ask("try bob temp 0") == "-no such ring\n"
  expect bench.ask("try ann hr 0 temp 0") == "-no such topic\n"
}

test "a plan relaxes two topics together, and really saves what it says" {
  var bench = the_minute()
  report = bench.report()
  plan = bench.ask("plan ann 1800 call 0")
  expect plan == """
    +plan ann 5
    replayed: 183 messages over 59s, 63 wakeups
    budget: 30 wakeups
    planned: 21 wakeups, saves 42
    sub hr 2100 latest
    sub spo2 2100 latest

    """
  expect bench.report() == report

  for line in plan.lines()[4..] { bench.request(line) }

  expect bench.report().contains("\nreplayed: 183 messages over 59s, 21 wakeups\n")

  var fresh = the_minute(hr_ms: 2100, spo2_ms: 2100)
  fresh.wait(1h)
  expect fresh.diary.woken_by.size == 21
}

fn expect_plan_for_the_minute(request: Str, lines: [Str]) {
  var bench = the_minute()
  expect bench.ask(request) == "+plan ann {lines.size + 1}\n{replayed_minute}\n{as_lines(lines)}"
}

test "a plan relaxes no more than its budget needs" {
  expect_plan_for_the_minute("plan ann 1800", [
    "budget: 30 wakeups",
    "planned: 30 wakeups, saves 33",
    "sub call 600 all",
    "sub hr 1600 latest",
    "sub spo2 1600 latest",
  ])
  expect_plan_for_the_minute("plan ann 3784", [
    "budget: 63 wakeups",
    "planned: 63 wakeups, saves 0",
  ])
  expect_plan_for_the_minute("plan ann 3783", [
    "budget: 62 wakeups",
    "planned: 60 wakeups, saves 3",
    "sub hr 600 latest",
    "sub spo2 600 latest",
  ])
}

test "a plan whose budget is out of reach saves all that its caps allow" {
  expect_plan_for_the_minute("plan ann 600 call 0 hr 2050", [
    "budget: 10 wakeups, out of reach",
    "planned: 31 wakeups, saves 32",
    "sub hr 1600 latest",
    "sub spo2 1600 latest",
  ])
  expect_plan_for_the_minute("plan ann 600 hr 100", [
    "budget: 10 wakeups, out of reach",
    "planned: 61 wakeups, saves 2",
    "sub call 600 all",
  ])
}

test "a plan spares the shortest present limit first, and a tie goes by name" {
  var bench = ring_with(["b 100 all", "a 100 all"])
  for (pause, topic) in [(0s, "a"), (1s, "b"), (9.5s, "b"), (1s, "a")] {
    bench.wait(pause)
    bench.request("pub {topic}")
  }

  opening = """
    +plan ann 4
    replayed: 4 messages over 11s, 4 wakeups
    budget: 3 wakeups
    planned: 3 wakeups, saves 1
    """
  expect bench.ask("plan ann 700") == as_lines([opening, "sub b 1100 all"])
  bench.request("sub a 200 all")
  expect bench.ask("plan ann 700") == as_lines([opening, "sub a 1100 all"])
}

test "a backlog that would fill up is noted, and doesn't alter the plan" {
  var bench = steady_log()
  expect bench.ask("plan ann 0") == """
    +plan ann 5
    replayed: 1,051 messages over 10s, 11 wakeups
    budget: 1 wakeup
    planned: 1 wakeup, saves 10
    sub log 10600 all
    * a backlog would fill up, and the ring would miss messages

    """
  expect bench.ask("plan ann 3600000").contains("\nbudget: 10,001 wakeups\n")
}

test "a plan for no traffic changes nothing" {
  var bench = ring_with(["call 0 all", "motion 3600000 latest"])
  expect bench.ask("plan ann 60") == """
    +plan ann 3
    replayed: 0 messages over 0s, 0 wakeups
    budget: 1 wakeup
    planned: 0 wakeups, saves 0

    """
}

test "a plan says when its replay is cut short" {
  var bench = calls_and_then_motion()
  expect bench.ask("plan ann 60") == """
    +plan ann 4
    replayed: 5,000 messages over 0s, 1 wakeup
    cut short: older messages of the last hour were left out
    budget: 1 wakeup
    planned: 1 wakeup, saves 0

    """
}

test "a plan is refused as a try is, or if its rate is missing or too high" {
  var bench = the_minute()
  for request in ["plan ann", "plan ann 3600001", "plan bob 60 hr"] {
    expect bench.ask(request) == "-bad request\n"
  }

  expect bench.ask("plan bob 60 temp 0") == "-no such ring\n"
  expect bench.ask("plan ann 60 temp 0") == "-no such topic\n"
  expect bench.ask("plan ann 60", bench.address) == "-not for rings\n"
}

// 256 questions may be waiting ahead of a call. Filling 8 MB of new memory takes about half the
// margin.
const most_for_one_question = 32_000

fn Bench.cost_of(edit self, request: Str) -> Int {
  sim.bytes_allocated(() => { _ = @submit(request, developer) })
}

test "a question about a full replay doesn't copy it" {
  var bench = calls_and_then_motion()
  question = each("report ann", "plan ann 0", "try ann motion 0")
  expect bench.cost_of(question) <= most_for_one_question
}

table Opening | text: Str {
  report      | "report ann"
  plan        | "plan ann 0"
  trial       | "try ann a 0"
  publish     | "pub a"
  subscribe   | "sub a 0 all"
  register    | "ring bo 20"
}

table Filler | text: Str {
  spaces     | " "
  pairs      | " b 0"
  digits     | "0"
}

test "no request takes much memory, whatever the ring's history and whatever questions are pending" (
  steps: Steps,
  requests: List<(Opening, Filler, u16?)>,
) {
  var bench = Bench(), pending = List<Response>()
  for topic in Topic.all { bench.run(:subscribe(topic, :hour, :latest)) }

  for step in [Step.publish(:a, :all)] + steps { bench.run(step) }

  for (opening, filler, size) in requests {
    request = opening.text + filler.text.repeat(Int(size else 0) / filler.text.size)
    expect bench.cost_of(request) <= most_for_one_question + 3 * request.size
    pending.push(bench.submit(request, developer))
  }
}
