fn line_of_size(size: Int) -> Line {
  Line.of(copy "{"x".repeat(size - 1)}\n".bytes) else panic("not a line")
}

test "a newer value replaces what's waiting, and inherits its deadline" {
  start = Clock.monotonic()
  var backlog = Backlog(line_of_size(2), start, 5s)
  backlog.add(line_of_size(3), :all)
  backlog.add(line_of_size(4), :latest)
  expect backlog.lines == [line_of_size(4)] and backlog.deadline == start + 5s
}

test "a new limit can bring the deadline forward, but can't put it back" {
  start = Clock.monotonic()
  var backlog = Backlog(line_of_size(2), start, 5s)
  backlog.tighten(2s)
  backlog.tighten(9s)
  expect backlog.deadline == start + 2s
}

test "a backlog holds 1,000 messages or 64 KiB, and always has room to replace them" {
  (size, count) = each((2, 1000), (1024, 64))
  line = line_of_size(size)
  var backlog = Backlog(line, Clock.monotonic(), 5s)
  while backlog.has_room(line, :all) { backlog.add(line, :all) }

  expect backlog.lines.size == count and backlog.has_room(line, :latest)
}
