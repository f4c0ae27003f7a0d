// Shares the broker's time between bursts and requests. Neither can simply go first: a request
// that's unread may be the most urgent message of all, and a flood of them never ends.
//
// So they take turns, and each earns as much time as the other takes. Only a flood that might make
// what's due late gets less. The server records what it has done, and this says whose turn it is.
import ./dispatch { Workload }
import ./terms { Margin }

// This is about twice what it takes to send one datagram to every ring.
const longest_turn = 2ms

// There's time to spare only if what's due would go with this much of the margin left, in case the
// machine slows down.
fn reserve(margin: Margin) -> Duration { margin / 3 }

// With no time to spare, requests may still borrow this much. A few hundred that come together cost
// little, and one of them may be urgent.
fn most_to_borrow(workload: Workload) -> Duration { workload.time_left / 50 }

// Requests that have borrowed more are a flood, and bursts earn this many times as long as they
// take.
const flood_penalty = 20

pub type Event =
  | sent_due(took: Duration)                     // a datagram that was due
  | sent_rider(took: Duration)                   // a datagram of messages that could have waited
  | served(took: Duration, workload: Workload?)  // a request, and what's due after it
  | became_due                                   // a request, with nothing due until after it
  | nothing_to_send
  | nothing_to_read

// Whose turn it is, and how much longer it lasts.
pub type Turn = bursts(left: Duration) | requests(left: Duration)

const whole_turn_for_bursts = Turn.bursts(longest_turn)

// The side that's owed more time has the turn, for the difference.
fn turn_for(bursts: Duration, requests: Duration) -> Turn {
  if bursts >= requests {
    :bursts(min(bursts - requests, longest_turn))
  } else {
    :requests(min(requests - bursts, longest_turn))
  }
}

fn Turn.after_sending(self, took: Duration) -> Turn {
  match self {
    :bursts(left) => turn_for(bursts: left, requests: took)
    :requests(left) => turn_for(bursts: 0s, requests: left + took)
  }
}

fn Turn.after_serving(self, took: Duration) -> Turn {
  match self {
    :bursts(left) => turn_for(bursts: left + took, requests: 0s)
    :requests(left) => turn_for(bursts: took, requests: left)
  }
}

// The due datagrams that have been sent in a row, which give the pace for those that are left.
data Streak {
  datagrams: Int = 0,
  sending_time: Duration = 0s,
  borrowed: Duration = 0s,  // what requests have taken meanwhile, with no time to spare
}

pub type Turns {
  pub readonly turn: Turn = whole_turn_for_bursts,
  streak: Streak = Streak {},
  margin: Margin,
}
  claim @turn is :bursts(left) | :requests(left) and 0s <= left <= 2ms

pub fn Turns.new(margin: Margin) -> Turns { Turns { margin } }

pub fn Turns.record(edit self, event: Event) {
  match event {
    :sent_due(took) => {
      @streak.datagrams += 1
      @streak.sending_time += took
    }
    :served(took, some(workload)) if not @has_time_to_spare(workload) => @streak.borrowed += took
    :served(_, _) | :nothing_to_read => {}
    :sent_rider(_) | :became_due | :nothing_to_send => @streak = Streak {}
  }

  @turn = @turn_after(event)
}

fn Turns.turn_after(self, event: Event) -> Turn {
  match event {
    :sent_due(took) => @turn.after_sending(took)

    // Nothing is due, so the bursts give up the rest of their turn.
    :sent_rider(took) => turn_for(bursts: 0s, requests: took)
    :served(took, some(workload)) if @is_flooded(workload) =>
      turn_for(bursts: took * flood_penalty, requests: 0s)
    :served(took, _) => @turn.after_serving(took)

    // A whole turn lets a message that can't wait go to all its rings before the next one is read.
    :became_due | :nothing_to_send | :nothing_to_read => whole_turn_for_bursts
  }
}

// Whether the workload would be sent in good time, at the pace so far.
fn Turns.has_time_to_spare(self, workload: Workload) -> Bool {
  if @streak.sending_time <= 0s { return true }
  time = workload.time_left - reserve(@margin)
  workload.messages <= time * @streak.datagrams / @streak.sending_time
}

fn Turns.is_flooded(self, workload: Workload) -> Bool {
  @streak.borrowed > most_to_borrow(workload) and not @has_time_to_spare(workload)
}
