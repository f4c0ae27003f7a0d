// Shares the broker's time between bursts and requests. Neither can simply go first: a request
// that's unread may be the most urgent message of all, and a flood of them never ends.

// This is about twice what it takes to send one datagram to every ring.
const longest_turn = 2ms

// With no time to spare, bursts get this many times as long as requests.
const haste = 20

// What the broker has to send soon, once something is due.
pub data Load {
  time_left: Duration,  // until the earliest deadline
  reserve: Duration,    // how much of that to keep back, in case the machine slows down
  messages: i128,       // no fewer than it needs datagrams
}

pub type Turns {
  // How much longer the bursts' turn lasts. If it's negative, requests are owed that much.
  pub readonly left: Duration = longest_turn,

  // The due datagrams that have been sent in a row, and how long they took.
  datagrams: Int = 0,
  busy: Duration = 0s,
  borrowed: Duration = 0s,  // what requests have taken meanwhile, with no time to spare
}
  claim -2ms <= @left <= 2ms

pub fn Turns.new() -> Turns { Turns {} }

pub fn Turns.count_datagram(edit self, took: Duration, was_due: Bool) {
  if was_due {
    @datagrams += 1
    @busy += took
    @set_left(@left - took)
  } else {
    self = Turns {}
    @set_left(-took)
  }
}

fn Turns.has_time_for(self, load: Load) -> Bool {
  @busy <= 0s or load.messages <= (load.time_left - load.reserve) * @datagrams / @busy
}

// `was_due` says whether anything was due before the request, and `load` is what's due after it.
pub fn Turns.count_request(edit self, took: Duration, was_due: Bool, load: Load?) {
  due = load else return @set_left(@left + took)
  if not was_due {
    // A message that can't wait goes to all its rings before the next one is read.
    self = Turns {}
  } else if @has_time_for(due) {
    @set_left(@left + took)
  } else {
    // A few hundred requests that come together cost little, so only a flood is slowed.
    @borrowed += took
    @set_left(if @borrowed <= due.time_left / 50 { @left + took } else { took * haste })
  }
}

// No request was waiting.
pub fn Turns.pass(edit self) { @left = longest_turn }

fn Turns.set_left(edit self, time: Duration) { @left = max(min(time, longest_turn), -longest_turn) }
