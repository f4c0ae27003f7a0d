// The messages that are waiting under one subscription, in the order that they came.
import ./terms { DelayLimit, Keep, Line }

pub const max_messages = 1_000
pub const max_bytes = 65_536

pub data Message {
  line: Line,
  since: MonotonicTime,  // when it came, or when the one that it replaced did
  deadline: MonotonicTime,
}

pub fn Message.new(line: Line, now: MonotonicTime, limit: DelayLimit) -> Message {
  claim result.line == line and result.since == now and result.deadline == now + limit

  Message { line, since: now, deadline: now + limit }
}

spec fn Message.tightened(self, limit: DelayLimit) -> Message {
  Message { ..self, deadline: min(@deadline, @since + limit) }
}

pub type Backlog {
  pub readonly messages: Deque<Message>,
  pub readonly byte_count: Size,
  pub readonly deadline: MonotonicTime,
  pub readonly leaving: Size = 0,  // how many of the oldest belong to a burst that's under way
}
  claim 1 <= @messages.size <= max_messages and @leaving <= @messages.size
  claim @byte_count == @messages.items().sum(message => message.line.size)
  claim @deadline == @messages.items()[0].deadline

pub fn Backlog.new(take message: Message) -> Backlog {
  claim result.messages.items() == [old message] and result.leaving == 0

  var messages = Deque<Message>()
  messages.push_back(message)
  Backlog { byte_count: messages[0].line.size, deadline: messages[0].deadline, messages }
}

pub fn Backlog.has_room(self, line: Line, keep: Keep) -> Bool {
  claim result
    == (keep == :latest
      or (@messages.size < max_messages
        and @messages.items().sum(each => each.line.size) + line.size <= max_bytes))

  keep == :latest or (@messages.size < max_messages and @byte_count + line.size <= max_bytes)
}

// Says that the message has joined the others, or replaced them and taken over the oldest's times.
pub spec fn has_added(message: Message, keep: Keep, was: Backlog, backlog: Backlog) -> Bool {
  before = was.messages.items()
  after = backlog.messages.items()
  backlog.deadline == was.deadline and match keep {
    :all => after == before + [message] and backlog.leaving == was.leaving
    :latest => after == [Message { ..before[0], line: message.line }]
      and backlog.leaving == min(was.leaving, 1)
  }
}

pub fn Backlog.add(edit self, take message: Message, keep: Keep) {
  proved require @has_room(message.line, keep)
  claim has_added(old message, keep, old self, self)

  if keep == :latest {
    message.since = @messages[0].since
    message.deadline = @deadline
    @messages.clear()
    @byte_count = 0
    @leaving = min(@leaving, 1)
  }

  @byte_count += message.line.size
  @messages.push_back(message)
}

// Says that a shorter limit has been applied to what's waiting, and a longer one hasn't.
pub spec fn has_tightened(limit: DelayLimit, was: Backlog, backlog: Backlog) -> Bool {
  backlog.leaving == was.leaving
    and backlog.deadline <= was.deadline
    and backlog.messages.size == was.messages.size
    and every at, before in was.messages.items() {
      backlog.messages.items()[at] == before.tightened(limit)
    }
}

pub fn Backlog.tighten(edit self, limit: DelayLimit) {
  claim has_tightened(limit, old self, self)

  for at in 0..@messages.size {
    invariant @messages.size == old @messages.size
    invariant @byte_count == @messages.items().sum(each => each.line.size)
    invariant every i, before in (old @messages).items() {
      @messages.items()[i] == if i < at { before.tightened(limit) } else { before }
    }

    edit message = @messages[at]
    message.deadline = min(message.deadline, message.since + limit)
  }

  @deadline = @messages[0].deadline
}

pub fn Backlog.join_burst(edit self) {
  claim @leaving == @messages.size and identical(@messages, old @messages)

  @leaving = @messages.size
}

pub fn Backlog.drop_first(edit self) {
  proved require @messages.size > 1 and @leaving > 0
  claim @messages.items() == (old @messages).items()[1..] and @leaving == old @leaving - 1

  @leaving -= 1
  @byte_count -= @messages[0].line.size
  @messages.pop_front()
  @deadline = @messages[0].deadline
}
