import ./testing/values { line_of }

fn line_of_size(size: Int) -> Line { line_of("x".repeat(size - 1)) }

test "a newer value replaces what's waiting, and inherits its deadline" {
  start = Clock.monotonic()
  var backlog = Backlog(Message(line_of_size(2), start, 5s))
  backlog.add(Message(line_of_size(3), start + 1s, 5s), :all)
  backlog.add(Message(line_of_size(4), start + 2s, 5s), :latest)
  expect backlog.messages == Deque.of([Message(line_of_size(4), start, 5s)])
  expect backlog.deadline == start + 5s
}

test "a new limit can bring each deadline forward, but can't put it back" {
  start = Clock.monotonic()
  var backlog = Backlog(Message(line_of_size(2), start, 5s))
  backlog.add(Message(line_of_size(2), start + 1s, 5s), :all)
  backlog.tighten(2s)
  backlog.tighten(9s)
  expect backlog.deadline == start + 2s
  backlog.join_burst()
  backlog.drop_first()
  expect backlog.deadline == start + 3s
}

test "a backlog holds 1,000 messages or 64 KiB, and always has room to replace them" {
  (size, count) = each((2, 1000), (1024, 64))
  message = Message(line_of_size(size), Clock.monotonic(), 5s)
  var backlog = Backlog(message)
  while backlog.has_room(message.line, :all) { backlog.add(message, :all) }

  expect backlog.messages.size == count and backlog.has_room(message.line, :latest)
}
