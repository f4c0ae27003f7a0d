// A datagram is normally filled, but that takes time which another ring's deadline may not leave.
// The broker then hurries: it leaves out the messages that can wait, and they follow in the same
// burst.
import ./backlog { Message }
import ./ring { Datagram, Ring }
import ./tally

// Filling a datagram with the shortest messages takes up to a third of this.
const time_to_fill = 500us

// A message can wait if its deadline is more than this after that of its datagram's first, which is
// enough for every other ring to be sent one.
const time_for_a_round = 3ms

// A datagram takes this many anyway, which costs about as much as sending another would.
const min_messages = 8

// Whether filling that many datagrams first might make a message with that deadline late.
pub fn is_needed(datagrams_ahead: Size, deadline: MonotonicTime, now: MonotonicTime) -> Bool {
  claim if deadline <= now - 1ms { result }

  // A message doesn't count as late until it's a little past its deadline. Without that allowance,
  // a limit of 0 would cause a hurry whenever two rings shared it.
  sent_at = now + time_to_fill * datagrams_ahead
  deadline <= sent_at - tally.resolution
}

// Whether a datagram that's filled in a hurry ends before this message.
pub fn leaves_out(message: Message, datagram: Datagram) -> Bool {
  datagram.message_count >= min_messages and message.deadline > datagram.deadline + time_for_a_round
}

// Says that no message after the eighth could have waited much longer than the first.
pub spec fn takes_only_what_is_urgent(datagram: Datagram) -> Bool {
  every at, entry in datagram.entries {
    at < 8 or entry.message.deadline <= datagram.deadline + 3ms
  }
}

// Says that the datagram has eight messages or more, and that the rest of its burst can wait.
pub spec fn leaves_only_what_can_wait(datagram: Datagram, ring: Ring) -> Bool {
  datagram.entries.size >= 8 and every _, backlog in ring.backlogs {
    backlog.leaving == 0 or backlog.deadline > datagram.deadline + 3ms
  }
}
