// The messages that are waiting under one subscription. They leave together, so they share the
// deadline of the oldest.
import ./packing { Line }
import ./terms { DelayLimit, Keep }

pub const max_messages = 1_000
pub const max_bytes = 65_536

pub type Backlog {
  pub readonly lines: List<Line>,
  pub readonly byte_count: Size,
  pub readonly since: MonotonicTime,  // when the first message came, even if it has been replaced
  pub readonly deadline: MonotonicTime,
}
  claim 1 <= @lines.size <= max_messages
  claim @byte_count == @lines.sum(line => line.size)

pub fn Backlog.new(line: Line, now: MonotonicTime, limit: DelayLimit) -> Backlog {
  claim result.lines == [line] and result.since == now and result.deadline == now + limit

  Backlog { lines: [line], byte_count: line.size, since: now, deadline: now + limit }
}

pub fn Backlog.has_room(self, line: Line, keep: Keep) -> Bool {
  claim result
    == (keep == :latest
      or (@lines.size < max_messages and @lines.sum(each => each.size) + line.size <= max_bytes))

  keep == :latest or (@lines.size < max_messages and @byte_count + line.size <= max_bytes)
}

pub fn Backlog.add(edit self, line: Line, keep: Keep) {
  proved require @has_room(line, keep)
  claim @lines == if keep == :latest { [line] } else { old @lines + [line] }
  claim @deadline == old @deadline and @since == old @since

  if keep == :latest {
    @lines.clear()
    @byte_count = 0
  }

  @lines.push(line)
  @byte_count += line.size
}

// A shorter limit applies to what's already waiting, and a longer one doesn't.
pub fn Backlog.tighten(edit self, limit: DelayLimit) {
  claim @deadline == min(old @deadline, @since + limit)
  claim @lines == old @lines and @since == old @since

  @deadline = min(@deadline, @since + limit)
}

pub fn Backlog.into_lines(take self) -> List<Line> { take @lines }
