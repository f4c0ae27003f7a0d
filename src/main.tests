// Starts the broker for the tests in scenes/, which run it on a simulated network and clock.
import tasks
import server/scenarios

const host = "127.0.0.1"

// This lets another file run main with providers of its own.
pub fn run_main() -> u8 { main() }

// Runs the scenario against `program`, which is main, or main with some of its providers replaced.
pub fn with_program(program: concurrent fn() -> u8, margin: Duration? = none, scenario: fn()) {
  var arguments: List<Text> = ["--listen", "{host}:{scenarios.port}"]
  if margin is some(time) { arguments += ["--margin", "{time.ms()}ms"] }
  scenarios.run(program, settings: arguments.map(each => each[..]), scenario)
}

pub fn with_broker(margin: Duration? = none, scenario: fn()) {
  with_program(main, margin, scenario)
}

// Work takes no time in a scene, so this stands for a broker that spends a minute on an answer.
// It does that once, when it has run for `after`.
fn main_with_slow_answers(after: Duration) -> u8 {
  socket = net.listen_udp(host, scenarios.port) catch _ { return 1 }
  var broker = Broker.new<net.Peer>(10ms)
  with Questions = questions.Queues() {
    tasks.cancel_when(
      () => { _ = serve(socket, edit broker) },
      () => {
        _ = tasks.within(after, questions.run)
        if tasks.sleep(1m) is :woke { questions.run() }
      },
    )
  }

  0
}

pub fn with_slow_answers(after: Duration = 0s, scenario: fn()) {
  with_program(() => main_with_slow_answers(after), scenario)
}

test "a long sleep ends before a message is due, even if it overruns by 0.5%" {
  until_due = each(101ms, 25s, 24h)
  sleep = sleep_for(until_due)
  expect until_due / 2 < sleep and sleep + sleep / 200 < until_due
}
