// These tests run the real main on a simulated network and clock.
import server/scenarios { checkpoint, send_sigterm, udp_connect_to, write_bytes }

with scenarios

fn with_broker(scenario: fn()) {
  scenarios.run(main, settings: ["--listen", "127.0.0.1:8090"], scenario)
}

// Sends a request from the named client's own address, and returns the next datagram that it gets.
fn ask(client: Str, request: Str) -> Text {
  udp_connect_to(client, 8090)
  write_bytes(client, request, 5ms).bytes().utf8_lossy()
}

test "a ring registers, and may repeat that or move" {
  with_broker(() => {
    expect ask("ann", "ring ann 20") == "+ring\n"
    expect ask("ann", "ring ann 20") == "+ring\n"
    expect ask("ann", "ring bo 20") == "-address in use\n"
    expect ask("elsewhere", "ring ann 20") == "+ring\n"
    expect ask("ann", "ring bo 20") == "+ring\n"
  })
}

test "a ring's size limit is fixed until it's forgotten" {
  with_broker(() => {
    expect ask("ann", "ring ann 20") == "+ring\n"
    expect ask("ann", "ring ann 40") == "-size differs\n"
    expect ask("developer", "forget ann") == "+forget\n"
    expect ask("ann", "ring ann 40") == "+ring\n"
  })
}

test "a bad request is refused, and anything else gets no reply" {
  with_broker(() => {
    expect ask("ann", "ring ann 3") == "-bad request\n"
    expect ask("ann", "-bad request\n") == ""
  })
}

test "a shutdown is prompt" {
  with_broker(() => {
    since = checkpoint()
    send_sigterm()
    expect since.exit_codes() == [0] and checkpoint().at - since.at < 1000
  })
}
