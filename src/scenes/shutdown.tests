// Stopping the broker, and its count of the messages that it drops.
import server/scenarios { checkpoint, send_sigterm }
import /src/main { with_broker }
import /src/testing/clients { add_ring, hear, publish }
import /src/testing/machine { Machine, Percent, Script, Speed, flurry, log_line, publisher }

with scenarios, Machine = machine.State()

test "a shutdown is prompt, and wakes no ring" {
  with_broker(() => {
    add_ring("ann", 20, ["a 60000 all"])
    for _ in 0..2 { _ = publish("a 1") }

    since = checkpoint()
    send_sigterm()
    expect since.exit_codes() == [0] and checkpoint().at - since.at < 1000
    expect since.was_logged("2 unsent") and hear("ann", 2m) == ""
  })
}

test "a shutdown counts the messages that are due, and finishes no burst" {
  (arrived, unsent) = flurry(300).stop_at(1550ms)
  expect arrived + unsent == 76_500 and 0 < arrived < 15_000
}

test "a shutdown before the bursts counts every message, once for each ring" {
  expect flurry(300).stop_at(1s) == (0, 76_500)
}

test "a shutdown counts the messages that were riding along" {
  var script = Script {}
  script.add_rings(255, 20, ["log 60000 all", "go 0 all"])
  for n in 0..300 { script.send(170us * n, publisher, "pub {log_line(n)}") }

  script.send(1s, publisher, "pub go 1")
  (arrived, unsent) = script.stop_at(1050ms)
  expect arrived + unsent == 76_755 and 0 < arrived < 15_000
}

test "whenever the broker stops, what arrived and what it counts add up to what it accepted" (
  time: Percent,
  size_left_out: Percent,
  is_numbered: Bool,
  are_riders: Bool,
) {
  var script = Script {}
  script.add_rings(20, 120 - size_left_out, [
    "log {if are_riders { 60000 } else { 2000 }} all",
    "go 0 all",
  ])
  for ring in 1..=20 {
    script.send(0s, ring, if is_numbered { "number on" } else { "number off" })
  }

  for n in 0..50 { script.send(170us * n, publisher, "pub log {n}") }

  script.send(1500ms, publisher, "pub go")
  (arrived, unsent) = script.stop_at(1501ms + 1ms * time, Speed { datagram: 300us })
  expect arrived + unsent == 20 * 51
}
