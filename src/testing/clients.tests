// What rings, publishers and developers do in a scene. Each client is known by a name.
import server/scenarios { udp_connect_to, write_bytes }

// Gives the named client an address of its own.
pub fn connect(client: Str) { udp_connect_to(client, scenarios.port) }

// Sends a request from the named client's own address, and returns the next datagram that it gets.
pub fn ask(client: Str, request: Str) -> Text {
  connect(client)
  write_bytes(client, request, 5ms).bytes().utf8_lossy()
}

// Returns the next datagram that the client gets within the time limit.
pub fn hear(client: Str, limit: Duration) -> Text {
  write_bytes(client, "", limit).bytes().utf8_lossy()
}

pub fn add_ring(name: Str, size_limit: Int, subscriptions: [Str]) {
  expect ask(name, "ring {name} {size_limit}") == "+ring\n"
  for subscription in subscriptions { expect ask(name, "sub {subscription}") == "+sub\n" }
}

pub fn publish(message: Str) -> Text { ask("publisher", "pub {message}") }

pub fn set_numbering(ring: Str, setting: Str) {
  expect ask(ring, "number {setting}") == "+number\n"
}

// Publishes a call, and returns the next datagram that the ring gets.
pub fn call(ring: Str, subscribers: Int = 1) -> Text {
  expect publish("call 1") == "+pub {subscribers} 0\n"
  datagram = hear(ring, 1s)
  expect datagram != ""
  datagram
}

pub fn wake_ann_with_30_calls() {
  add_ring("ann", 64, ["call 0 all", "motion 3600000 latest"])
  for _ in 0..30 { _ = call("ann") }
}

pub fn publish_motion(count: Int) {
  for n in 0..count { expect publish("motion {n}") == "+pub 1 0\n" }
}

// The report's first line, and those between `replayed:` and the table.
pub fn verdict_on_ann() -> List<Text> {
  lines = ask("developer", "report ann").lines().map(line => Text(line))
  heading = lines.find_where(line => line.starts_with("topic ")) else panic("it has no table")
  lines[..1] + lines[3..heading]
}

// Begins a burst of 31,001 datagrams, which takes 31 s over the slow link.
pub fn begin_the_longest_burst() {
  add_ring("long", 20, ["call 0 all"])
  add_ring("bob", 1472, ["doc 0 all"])
  for topic in 1..32 {
    expect ask("long", "sub t{topic} 86400000 all") == "+sub\n"
    for n in 0..1000 { expect publish("t{topic} {n.zero_pad(14)}") == "+pub 1 0\n" }
  }

  expect publish("call 1") == "+pub 1 0\n"
}
